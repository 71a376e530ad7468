// Stage 2 of a replan: the commentators disturb as little equipment as they can.
//
// A commentator's frequency is *harmless* if it lets every settled device stay home. Equipment is
// *stranded* if it was on the air, and there's no room to retune it. A try moves a few commentators
// for the sake of one device that's away. A *narrow* try lets a few other devices give way instead,
// and a *sweeping* try lets any number.
part of search

// A sweeping try checks every neighbor again, which is slow, so only one in this many is.
const sweep_interval = 16

// Puts on the settled devices that can stay beside the commentators, and fixes them there.
fn Search.make_way_for_commentators(edit self, tries: Size) {
  claim @has_commentators_of(old self)

  @on_air = @made_harmless(@on_air)
  @disturb_fewer(tries)

  // A commentator that others gave way to has to stay, or they'd have changed for nothing.
  @fixed = @on_air.filter(carrier => {
    @baseline.locked_and_settled.has(carrier)
      or not @harmless_runs(@on_air, carrier.device).any(run => run.has(carrier.frequency))
  })
}

// Moves each commentator that can to a harmless frequency, and sends home whoever then fits.
fn Search.made_harmless(self, trial: [Carrier]) -> List<Carrier> {
  claim have_same_commentators(@show, result, trial)

  // One commentator's move may free a frequency for another, so this goes on until none can move.
  var on_air = copy trial
  loop {
    before = copy on_air
    for index, carrier in before {
      if @harmless_alternative(on_air, carrier) is some(moved) { on_air[index] = moved }
    }

    if on_air == before { break }
  }

  unproved_join_each(@show, on_air, @away(on_air))
}

// Where a commentator that disturbs a settled device could go, and disturb none.
fn Search.harmless_alternative(self, on_air: [Carrier], carrier: Carrier) -> Carrier? {
  claim if result is some(moved) { moved.device == carrier.device }

  if not @show.devices[carrier.device].is_commentator or @baseline.locked_and_settled.has(carrier) {
    return none
  }

  harmless = @harmless_runs(on_air, carrier.device)
  if harmless.any(run => run.has(carrier.frequency)) { return none }

  left_out = @commentators_left_out(:other)
  for run in harmless {
    for frequency in [run.low, run.high] {
      moved = @show.carrier(carrier.device, frequency)
      trial = on_air.map(other => if other == carrier { moved } else { other })
      if not @leaves_room(trial, left_out) { return moved }
    }
  }

  none
}

// What's clear for a commentator beside the other commentators, with every settled device home.
fn Search.harmless_runs(self, on_air: [Carrier], id: DeviceId) -> List<Run> {
  commentators = all_but(@show.with_priority(on_air), id)
    .filter(other => not @baseline.locked_and_settled.has(other))
  unproved_clear_runs(@show, @baseline.locked_and_settled + commentators, id)
}

// Whether a try has moved the commentators so that one disturbs a settled device without need.
fn Search.disturbs_needlessly(self, trial: [Carrier]) -> Bool {
  not @away(trial).is_empty()
    and not @show.with_priority(trial).all(carrier => @on_air.has(carrier))
    and trial.any(carrier => @harmless_alternative(trial, carrier) is not none)
}

// Moves the commentators to strand fewer devices, and after that, to have more of them home.
fn Search.disturb_fewer(edit self, tries: Size) {
  claim @has_commentators_of(old self)

  left_out = @commentators_left_out(:other)
  var stranded = @stranded_count(@on_air)
  for attempt in 0..tries {
    home = @rng.choice(@away(@on_air)) else break

    // Disturbing more devices is of no use unless someone is stranded.
    trial = if stranded > 0 and attempt % sweep_interval == 0 {
      @sweeping_try(home) else continue
    } else {
      @narrow_try(home) else continue
    }

    if trial.all(carrier => @on_air.has(carrier)) or @leaves_room(trial, left_out) { continue }

    // A commentator has to take any harmless frequency, so that comes before judging the try.
    outcome = @made_harmless(trial)
    would_strand = @stranded_count(outcome)
    if would_strand < stranded or (would_strand == stranded and outcome.size >= @on_air.size) {
      @on_air = outcome
      stranded = would_strand
    }
  }
}

// This is an estimate. It retunes the equipment all together, since each device may have room alone
// but not beside the rest.
fn Search.stranded_count(self, on_air: [Carrier]) -> Int {
  ids = @equipment_in(@baseline.homes).map(home => home.device)
  var retuned = copy on_air
  fill(@show, edit retuned, ids)
  waiting(ids, retuned).size
}

// Sends the device home. Returns none if that fails, or leaves more devices away than before.
fn Search.narrow_try(edit self, home: Carrier) -> List<Carrier>? {
  proved require not is_commentators(@show, home)
  claim identical(@show, old @show) and @on_air == old @on_air
  claim if result is some(trial) { have_same_commentators(@show, trial, @on_air) }

  moved = @some_commentators_near(home.area)
  neighbors = @equipment_near(try moved.first())
  giving_way = @rng.sample(neighbors, @rng.below(max_moved))
  trial = try @with_commentators_moved(moved, giving_way, home)
  if trial.size < @on_air.size { none } else { trial }
}

// Half of these leave the device away, since a new frequency may be all that it can get.
fn Search.sweeping_try(edit self, home: Carrier) -> List<Carrier>? {
  proved require not is_commentators(@show, home)
  claim identical(@show, old @show) and @on_air == old @on_air
  claim if result is some(trial) { have_same_commentators(@show, trial, @on_air) }

  moved = @some_commentators_near(home.area)
  giving_way = @equipment_near(try moved.first())
  sent_home = if @rng.chance(0.5) { some(home) } else { none }
  @with_commentators_moved(moved, giving_way, sent_home)
}

fn Search.some_commentators_near(edit self, area: AreaId) -> List<DeviceId> {
  claim identical(@show, old @show) and @on_air == old @on_air
  claim every id in result { not is_off_air(@on_air, id) }

  suspects = @movable_near(area).filter(id => @show.devices[id].is_commentator)
  @rng.sample(suspects, 1 + @rng.below(max_moved))
}

fn Search.equipment_near(self, commentator: DeviceId) -> List<DeviceId> {
  claim every id in result { is_of_rank(@show, id, :other) }

  @movable_near(@show.devices[commentator].area).filter(id => not @show.devices[id].is_commentator)
}

// Finds the `moved` commentators new frequencies, with `giving_way` off the air and `sent_home` on
// it. Returns none if any of them, or `sent_home`, doesn't fit.
fn Search.with_commentators_moved(
  edit self,
  moved: [DeviceId],
  giving_way: [DeviceId],
  sent_home: Carrier?,
) -> List<Carrier>? {
  proved require every id in moved { not is_off_air(@on_air, id) }
  proved require every id in giving_way { is_of_rank(@show, id, :other) }
  proved require if sent_home is some(home) { not is_commentators(@show, home) }
  claim identical(@show, old @show) and @on_air == old @on_air
  claim if result is some(trial) { have_same_commentators(@show, trial, @on_air) }

  var trial =
    @on_air.filter(carrier => not moved.has(carrier.device) and not giving_way.has(carrier.device))
  prove every carrier in @on_air {
    if is_commentators(@show, carrier) { moved.has(carrier.device) or trial.has(carrier) }
  }

  if sent_home is some(home) {
    if not unproved_can_join(@show, trial, home) { return none }
    trial.push(home)
  }

  @put_back(edit trial, moved)
  if not waiting(moved, trial).is_empty() { return none }
  prove every id in moved { not is_off_air(trial, id) and not is_off_air(@on_air, id) }
  prove have_same_commentators(@show, trial, @on_air)

  // Those who were home go first, so that the work of earlier tries isn't undone.
  unproved_join_each(@show, trial, @equipment_in(@on_air) + @away(@on_air))
}
