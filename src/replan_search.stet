// The stages that a replan adds to the search. A device is "home" when it's on its saved frequency.
part of search

const equipment_ranks: List<Rank> = [:settled, :saved, :other]

// A sweeping try checks every neighbor again, which is slow, so only one in this many is.
const sweep_interval = 16

pub fn propose_again(show: Show, baseline: Baseline, moves: Size, tries: Size) -> List<Carrier> {
  claim have_same_commentators(show, result, placed_first(show, baseline, tries))
  claim if moves == 0 { is_no_worse_for_tries(show, baseline, tries, result) }

  var search = without_moves(show, baseline, tries)
  search.spend_moves(moves, tries)

  // The order decides who gets which spares, so it mustn't depend on how the search got here.
  spec unsorted = search.on_air
  sorted = search.on_air.sorted_by(carrier => carrier.device)
  proof same_devices_same_count(baseline.homes, sorted, unsorted)
  sorted
}

// Rule 13. This is only here to be proved, and nothing calls it.
pub fn tries_switch_no_more_off(show: Show, baseline: Baseline, tries: Size) -> ProofOnly<Bool> {
  claim result

  tried = propose_again(show, baseline, 0, tries)
  untried = propose_again(show, baseline, 0, 0)

  proof_only(
    if have_same_commentators(show, tried, untried) {
      switched_off_by(baseline.homes, tried) <= switched_off_by(baseline.homes, untried)
    }
  )
}

// Rule 13, as one call can promise it: with no tries it sets the mark, and with some it meets it.
spec fn is_no_worse_for_tries(
  show: Show,
  baseline: Baseline,
  tries: Size,
  on_air: [Carrier],
) -> Bool {
  off = switched_off_by(baseline.homes, on_air)
  most = switched_off_by(baseline.homes, run_stages(show, baseline, 0).on_air)
  if tries == 0 {
    off == most
  } else {
    off <= most or not have_same_commentators(show, on_air, placed_first(show, baseline, 0))
  }
}

proof fn same_devices_same_count(homes: [Carrier], a: [Carrier], b: [Carrier]) {
  require every id: DeviceId { is_off_air(a, id) == is_off_air(b, id) }
  claim switched_off_by(homes, a) == switched_off_by(homes, b)
}

// Each stage's tries look after one rank, so they can leave the next with less room than it had. If
// that switches more devices off, the plan with no tries is taken instead.
fn without_moves(show: Show, baseline: Baseline, tries: Size) -> Search {
  claim identical(result.show, show)
  claim have_same_commentators(show, result.on_air, placed_first(show, baseline, tries))
  claim is_no_worse_for_tries(show, baseline, tries, result.on_air)

  untried = run_stages(show, baseline, 0)
  if tries == 0 { return untried }

  tried = run_stages(show, baseline, tries)
  is_worse = commentators_match(show, tried.on_air, untried.on_air)
    and switched_off_count(baseline.homes, tried.on_air)
      > switched_off_count(baseline.homes, untried.on_air)
  if is_worse { untried } else { tried }
}

fn run_stages(show: Show, baseline: Baseline, tries: Size) -> Search {
  claim identical(result.show, show)
  claim have_same_commentators(show, result.on_air, placed_first(show, baseline, tries))

  var search = place_commentators(show, baseline, tries)
  search.baseline = baseline
  search.make_way_for_commentators(tries)
  search.place_the_rest(tries)
  search
}

fn commentators_match(show: Show, a: [Carrier], b: [Carrier]) -> Bool {
  claim result == have_same_commentators(show, a, b)

  for id, device in show.devices {
    if device.is_commentator and is_on_air(a, id) != is_on_air(b, id) { return false }
  }

  true
}

fn switched_off_count(homes: [Carrier], on_air: [Carrier]) -> Int {
  claim result == switched_off_by(homes, on_air)

  homes.count(was => not is_on_air(on_air, was.device))
}

// Puts on the settled devices that can stay beside the commentators, and fixes them there.
fn Search.make_way_for_commentators(edit self, tries: Size) {
  claim @has_commentators_of(old self)

  @move_to_harmless_frequencies()
  @disturb_fewer(tries)

  // A commentator that others gave way to has to stay, or they'd have changed for nothing.
  @fixed = @on_air.filter(carrier => {
    @baseline.locked_and_settled.has(carrier)
      or not @harmless_runs(@on_air, carrier.device).any(run => run.has(carrier.frequency))
  })
}

// One commentator's move may free a frequency for another, so this goes on until none can move.
fn Search.move_to_harmless_frequencies(edit self) {
  claim @has_commentators_of(old self)

  loop {
    before = copy @on_air
    for index, carrier in before {
      if @harmless_alternative(@on_air, carrier) is some(moved) { @on_air[index] = moved }
    }

    if @on_air == before { break }
  }

  @on_air = unproved_join_each(@show, @on_air, @away(@on_air))
}

// Moves the commentators to keep more devices on the air, and after that, more of them home.
fn Search.disturb_fewer(edit self, tries: Size) {
  claim @has_commentators_of(old self)

  left_out = @commentators_left_out(:other)
  var stranded = @stranded_count()
  for attempt in 0..tries {
    home = @rng.choice(@away(@on_air)) else break

    // Only a sweeping try may disturb more devices, which is of no use unless someone is stranded.
    is_sweeping = stranded > 0 and attempt % sweep_interval == 0
    trial = @rearranged_around(home, is_sweeping) else continue
    if (trial.size < @on_air.size and not is_sweeping)
        or trial.all(carrier => @on_air.has(carrier))
        or @leaves_room(trial, left_out) {
      continue
    }

    // A commentator has to take any harmless frequency, so that comes before judging the try.
    before = replace(edit @on_air, trial)
    @move_to_harmless_frequencies()
    would_strand = @stranded_count()
    if would_strand < stranded or (would_strand == stranded and @on_air.size >= before.size) {
      stranded = would_strand
    } else {
      @on_air = before
    }
  }
}

// Sends a settled device home, and finds a few commentators new frequencies, for which a few other
// settled devices may give way instead. In a sweeping try any number may. Returns none if any of
// the commentators can't be placed.
fn Search.rearranged_around(edit self, home: Carrier, is_sweeping: Bool) -> List<Carrier>? {
  proved require not is_commentators(@show, home)
  claim identical(@show, old @show) and @on_air == old @on_air
  claim if result is some(trial) { have_same_commentators(@show, trial, @on_air) }

  suspects = @movable_near(home.area).filter(id => @show.devices[id].is_commentator)
  moved = @rng.sample(suspects, 1 + @rng.below(max_moved))
  area = @show.devices[try moved.first()].area
  neighbors = @movable_near(area).filter(id => not @show.devices[id].is_commentator)
  giving_way = if is_sweeping { neighbors } else { @rng.sample(neighbors, @rng.below(max_moved)) }

  var trial =
    @on_air.filter(carrier => not moved.has(carrier.device) and not giving_way.has(carrier.device))
  prove every carrier in @on_air {
    if is_commentators(@show, carrier) { moved.has(carrier.device) or trial.has(carrier) }
  }

  // Half of the sweeping tries leave the device away, as a new frequency may be all it can get.
  if not is_sweeping or @rng.chance(0.5) {
    if not unproved_can_join(@show, trial, home) { return none }
    trial.push(home)
  }

  @put_back(edit trial, moved)
  if not waiting(moved, trial).is_empty() { return none }
  prove every id in moved { not is_off_air(trial, id) and not is_off_air(@on_air, id) }
  prove have_same_commentators(@show, trial, @on_air)

  // Those who were home go first, so that the work of earlier tries isn't undone.
  unproved_join_each(@show, trial, @equipment_in(@on_air) + @away(@on_air))
}

// The homes of the settled devices that aren't on them.
fn Search.away(self, on_air: [Carrier]) -> List<Carrier> {
  @equipment_in(@baseline.locked_and_settled).filter(home => not on_air.has(home))
}

// Only these are ever sent home, since a commentator is either fixed there or shut out of it.
fn Search.equipment_in(self, carriers: [Carrier]) -> List<Carrier> {
  claim every carrier in result { not is_commentators(@show, carrier) }

  carriers.filter(carrier => not @show.devices[carrier.device].is_commentator)
}

// About how many devices that were on the air would be switched off. It retunes them all together,
// since each may have room alone but not beside the rest.
fn Search.stranded_count(self) -> Int {
  ids = @equipment_in(@baseline.homes).map(home => home.device)
  var retuned = copy @on_air
  fill(@show, edit retuned, ids)
  waiting(ids, retuned).size
}

// Where a commentator that disturbs a settled device could go, and disturb none.
fn Search.harmless_alternative(self, on_air: [Carrier], carrier: Carrier) -> Carrier? {
  claim if result is some(moved) { moved.device == carrier.device }

  if not @show.devices[carrier.device].is_commentator or @baseline.locked_and_settled.has(carrier) {
    return none
  }

  harmless = @harmless_runs(on_air, carrier.device)
  if harmless.any(run => run.has(carrier.frequency)) { return none }

  left_out = @commentators_left_out(:other)
  for run in harmless {
    for frequency in [run.low, run.high] {
      moved = @show.carrier(carrier.device, frequency)
      trial = on_air.map(other => if other == carrier { moved } else { other })
      if not @leaves_room(trial, left_out) { return moved }
    }
  }

  none
}

// What's clear for a commentator beside the other commentators, with every settled device home.
fn Search.harmless_runs(self, on_air: [Carrier], id: DeviceId) -> List<Run> {
  commentators = all_but(@show.with_priority(on_air), id)
    .filter(other => not @baseline.locked_and_settled.has(other))
  unproved_clear_runs(@show, @baseline.locked_and_settled + commentators, id)
}

// Whether a try has moved the commentators so that one disturbs a settled device without need.
fn Search.disturbs_needlessly(self, trial: [Carrier]) -> Bool {
  not @away(trial).is_empty()
    and not @show.with_priority(trial).all(carrier => @on_air.has(carrier))
    and trial.any(carrier => @harmless_alternative(trial, carrier) is not none)
}

fn Search.place_the_rest(edit self, tries: Size) {
  claim @has_commentators_of(old self)

  // Those who gave way choose first, but needn't take a frequency that someone else could keep.
  homes = @equipment_in(@baseline.homes)
  var everyone_home = unproved_join_each(@show, @on_air, homes)
  fill(@show, edit everyone_home, @unfixed(:settled))
  @on_air = @down_to(:settled, everyone_home)
  @place(:settled, tries)

  @on_air = unproved_join_each(@show, @on_air, homes)
  @place(:saved, tries)
  @tidy()

  @place(:other, tries)
  @tidy()
}

// Tries may have freed a device's home, or a frequency for one who outranks its present holder.
// Each change here adds to a higher rank or sends a device home, so they come to an end.
fn Search.tidy(edit self) {
  claim @has_commentators_of(old self)

  loop {
    before = copy @on_air
    for home in @equipment_in(@baseline.homes) {
      if @on_air.has(home) { continue }
      others = all_but(@on_air, home.device)
      if unproved_can_join(@show, others, home) { @on_air = others + [home] }
    }

    for rank in equipment_ranks {
      var ahead = @down_to(rank, @on_air)
      fill(@show, edit ahead, @unfixed(rank))
      if ahead.any(carrier => not @on_air.has(carrier)) {
        @on_air = unproved_join_each(@show, ahead, @on_air)
      }
    }

    if @on_air == before { return }
  }
}

// Retunes up to `moves` more settled devices. Each try that's kept adds a device, and loses none.
fn Search.spend_moves(edit self, moves: Size, tries: Size) {
  claim @has_commentators_of(old self)
  claim if moves == 0 { @on_air == old @on_air }

  if moves == 0 { return }

  gave_way = @away(@on_air)
  left_out = @commentators_left_out(:other)
  @fixed = @show.with_priority(@fixed)

  var spent = 0
  for rank in equipment_ranks {
    hopeful = with_room(@show, @fixed, waiting(@unfixed(rank), @on_air))
    for attempt in 0..tries {
      if spent == moves { return }

      // The early tries may spend only one move each, so that the moves go further.
      limit = min(moves, spent + 1 + attempt * max_moved / tries)
      newcomer = @rng.choice(waiting(hopeful, @on_air)) else break
      if deadlock_checks.has(attempt) and @is_deadlocked(rank, hopeful, tries) { break }

      // Moving devices at random suits a wide dial, but seldom clears a narrow one.
      trial = if attempt % 4 != 0 {
        @rearranged_for(newcomer)
      } else {
        blockers = @blockers_of(newcomer) else continue
        @rearranged(newcomer, blockers)
      }

      if trial.size <= @on_air.size
          or @moves_spent(trial, gave_way) > limit
          or @leaves_room(trial, left_out)
          or @disturbs_needlessly(trial) {
        continue
      }

      before = replace(edit @on_air, trial)
      @tidy()
      cost = @moves_spent(@on_air, gave_way)
      loses_nobody = before.all(was => is_on_air(@on_air, was.device))
      if cost <= limit and loses_nobody and @on_air.size > before.size {
        spent = cost
      } else {
        @on_air = before
      }
    }
  }
}

// Picks one of the newcomer's frequencies, and a few devices whose moving would clear it. Returns
// none if it would take more than a few.
fn Search.blockers_of(edit self, newcomer: DeviceId) -> List<DeviceId>? {
  claim identical(@show, old @show) and @on_air == old @on_air
  claim if result is some(ids) {
    every id in ids { not is_off_air(@on_air, id) }
  }

  device = @show.devices[newcomer]
  run = try @rng.choice(unproved_clear_runs(@show, @fixed, newcomer))
  frequency = run.low + device.step * @rng.below(device.step_count(run))

  // Surveying the rest of the dial too would take far longer.
  var narrowed = copy @show
  narrowed.devices[newcomer].tuning = Run { low: frequency, high: frequency }

  movable = @movable_near(device.area)
  var blockers = List<DeviceId>()
  while blockers.size <= max_moved {
    rest = @on_air.filter(carrier => not blockers.has(carrier.device))
    conflict = Survey(narrowed, rest, newcomer).conflict_at(frequency) else return blockers
    blockers.push(try @rng.choice(conflict.devices().filter(id => movable.has(id))))
  }

  none
}

// A device that gave way counts too, if later moves mean that no commentator needs it to.
fn Search.moves_spent(self, on_air: [Carrier], gave_way: [Carrier]) -> Int {
  max(
    @away(on_air).count(home => not gave_way.has(home)),
    optional_changes(@show, @baseline.locked_and_settled, on_air),
  )
}
