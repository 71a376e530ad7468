// Stage 2 of a replan: the commentators disturb as little other equipment as they can.
part of search

// A sweeping try checks every neighbor again, which is slow, so only one in this many is.
const sweep_interval = 16

// Puts on the settled devices that can stay beside the commentators, and fixes them there.
fn Search.make_way_for_commentators(edit self, tries: Size) {
  claim @has_commentators_of(old self)

  @move_to_harmless_frequencies()
  @disturb_fewer(tries)

  // A commentator that others gave way to has to stay, or they'd have changed for nothing.
  @fixed = @on_air.filter(carrier => {
    @baseline.locked_and_settled.has(carrier)
      or not @harmless_runs(@on_air, carrier.device).any(run => run.has(carrier.frequency))
  })
}

// One commentator's move may free a frequency for another, so this goes on until none can move.
fn Search.move_to_harmless_frequencies(edit self) {
  claim @has_commentators_of(old self)

  loop {
    before = copy @on_air
    for index, carrier in before {
      if @harmless_alternative(@on_air, carrier) is some(moved) { @on_air[index] = moved }
    }

    if @on_air == before { break }
  }

  @on_air = unproved_join_each(@show, @on_air, @away(@on_air))
}

// Where a commentator that disturbs a settled device could go, and disturb none.
fn Search.harmless_alternative(self, on_air: [Carrier], carrier: Carrier) -> Carrier? {
  claim if result is some(moved) { moved.device == carrier.device }

  if not @show.devices[carrier.device].is_commentator or @baseline.locked_and_settled.has(carrier) {
    return none
  }

  harmless = @harmless_runs(on_air, carrier.device)
  if harmless.any(run => run.has(carrier.frequency)) { return none }

  left_out = @commentators_left_out(:other)
  for run in harmless {
    for frequency in [run.low, run.high] {
      moved = @show.carrier(carrier.device, frequency)
      trial = on_air.map(other => if other == carrier { moved } else { other })
      if not @leaves_room(trial, left_out) { return moved }
    }
  }

  none
}

// What's clear for a commentator beside the other commentators, with every settled device home.
fn Search.harmless_runs(self, on_air: [Carrier], id: DeviceId) -> List<Run> {
  commentators = all_but(@show.with_priority(on_air), id)
    .filter(other => not @baseline.locked_and_settled.has(other))
  unproved_clear_runs(@show, @baseline.locked_and_settled + commentators, id)
}

// Whether a try has moved the commentators so that one disturbs a settled device without need.
fn Search.disturbs_needlessly(self, trial: [Carrier]) -> Bool {
  not @away(trial).is_empty()
    and not @show.with_priority(trial).all(carrier => @on_air.has(carrier))
    and trial.any(carrier => @harmless_alternative(trial, carrier) is not none)
}

// About how many devices that were on the air would be switched off. It retunes them all together,
// since each may have room alone but not beside the rest.
fn Search.stranded_count(self) -> Int {
  ids = @equipment_in(@baseline.homes).map(home => home.device)
  var retuned = copy @on_air
  fill(@show, edit retuned, ids)
  waiting(ids, retuned).size
}

// Moves the commentators to keep more devices on the air, and after that, more of them home.
fn Search.disturb_fewer(edit self, tries: Size) {
  claim @has_commentators_of(old self)

  left_out = @commentators_left_out(:other)
  var stranded = @stranded_count()
  for attempt in 0..tries {
    home = @rng.choice(@away(@on_air)) else break

    // Only a sweeping try may disturb more devices, which is of no use unless someone is stranded.
    is_sweeping = stranded > 0 and attempt % sweep_interval == 0
    trial = @rearranged_around(home, is_sweeping) else continue
    if (trial.size < @on_air.size and not is_sweeping)
        or trial.all(carrier => @on_air.has(carrier))
        or @leaves_room(trial, left_out) {
      continue
    }

    // A commentator has to take any harmless frequency, so that comes before judging the try.
    before = replace(edit @on_air, trial)
    @move_to_harmless_frequencies()
    would_strand = @stranded_count()
    if would_strand < stranded or (would_strand == stranded and @on_air.size >= before.size) {
      stranded = would_strand
    } else {
      @on_air = before
    }
  }
}

// Sends a settled device home, and finds a few commentators new frequencies, for which a few other
// settled devices may give way instead. In a sweeping try any number may. Returns none if any of
// the commentators can't be placed.
fn Search.rearranged_around(edit self, home: Carrier, is_sweeping: Bool) -> List<Carrier>? {
  proved require not is_commentators(@show, home)
  claim identical(@show, old @show) and @on_air == old @on_air
  claim if result is some(trial) { have_same_commentators(@show, trial, @on_air) }

  suspects = @movable_near(home.area).filter(id => @show.devices[id].is_commentator)
  moved = @rng.sample(suspects, 1 + @rng.below(max_moved))
  area = @show.devices[try moved.first()].area
  neighbors = @movable_near(area).filter(id => not @show.devices[id].is_commentator)
  giving_way = if is_sweeping { neighbors } else { @rng.sample(neighbors, @rng.below(max_moved)) }

  var trial =
    @on_air.filter(carrier => not moved.has(carrier.device) and not giving_way.has(carrier.device))
  prove every carrier in @on_air {
    if is_commentators(@show, carrier) { moved.has(carrier.device) or trial.has(carrier) }
  }

  // Half of the sweeping tries leave the device away, as a new frequency may be all it can get.
  if not is_sweeping or @rng.chance(0.5) {
    if not unproved_can_join(@show, trial, home) { return none }
    trial.push(home)
  }

  @put_back(edit trial, moved)
  if not waiting(moved, trial).is_empty() { return none }
  prove every id in moved { not is_off_air(trial, id) and not is_off_air(@on_air, id) }
  prove have_same_commentators(@show, trial, @on_air)

  // Those who were home go first, so that the work of earlier tries isn't undone.
  unproved_join_each(@show, trial, @equipment_in(@on_air) + @away(@on_air))
}
