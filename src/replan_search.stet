// The stages that a replan adds to the search. A device is "home" when it's on its saved frequency.
part of search

const equipment_ranks: List<Rank> = [:settled, :saved, :other]

pub fn propose_again(show: Show, baseline: Baseline, tries: Size) -> List<Carrier> {
  claim have_same_commentators(show, result, placed_first(show, baseline, tries))

  var search = place_commentators(show, baseline, tries)
  search.baseline = baseline
  search.make_way_for_commentators()
  search.place_the_rest(tries)

  // The order decides who gets which spares, so it mustn't depend on how the search got here.
  search.on_air.sorted_by(carrier => carrier.device)
}

// Puts on the settled devices that can stay beside the commentators, and fixes them there.
fn Search.make_way_for_commentators(edit self) {
  @move_to_harmless_frequencies()
  @on_air = join_each(@show, @on_air, @baseline.settled)

  // A commentator that others gave way to has to stay, or they'd have changed for nothing.
  @fixed = @on_air.filter(carrier => {
    @baseline.settled.has(carrier)
      or @survey_beside_settled(@on_air, carrier.device).conflict_at(carrier.frequency) is not none
  })
}

// One commentator's move may free a frequency for another, so this goes on until none can move.
fn Search.move_to_harmless_frequencies(edit self) {
  loop {
    before = copy @on_air
    for index, carrier in before {
      if @harmless_alternative(@on_air, carrier) is some(moved) { @on_air[index] = moved }
    }

    if @on_air == before { return }
  }
}

// Where a commentator that disturbs a settled device could go, and disturb none.
fn Search.harmless_alternative(self, on_air: [Carrier], carrier: Carrier) -> Carrier? {
  if not @show.devices[carrier.device].is_commentator or @baseline.settled.has(carrier) {
    return none
  }

  survey = @survey_beside_settled(on_air, carrier.device)
  if survey.conflict_at(carrier.frequency) is none { return none }

  left_out = @commentators_left_out(:other)
  for run in survey.clear {
    for frequency in [run.low, run.high] {
      moved = @show.carrier(carrier.device, frequency)
      trial = on_air.map(other => if other == carrier { moved } else { other })
      if not @leaves_room(trial, left_out) { return moved }
    }
  }

  none
}

// Surveys a commentator's dial beside the other commentators, and with every settled device home.
fn Search.survey_beside_settled(self, on_air: [Carrier], id: DeviceId) -> Survey {
  commentators = @show.with_priority(on_air)
    .filter(other => other.device != id and not @baseline.settled.has(other))
  Survey(@show, @baseline.settled + commentators, id)
}

// Whether a try has moved the commentators so that one disturbs a settled device without need.
fn Search.disturbs_needlessly(self, trial: [Carrier]) -> Bool {
  not @baseline.settled.all(carrier => trial.has(carrier))
    and not @show.with_priority(trial).all(carrier => @on_air.has(carrier))
    and trial.any(carrier => @harmless_alternative(trial, carrier) is not none)
}

fn Search.place_the_rest(edit self, tries: Size) {
  // Those who gave way choose first, but needn't take a frequency that someone else could keep.
  var everyone_home = join_each(@show, @on_air, @baseline.saved)
  fill(@show, edit everyone_home, @unfixed(:settled))
  @on_air = @down_to(:settled, everyone_home)
  @place(:settled, tries)

  @on_air = join_each(@show, @on_air, @baseline.saved)
  @place(:saved, tries)
  @place(:other, tries)
  @tidy()
}

// Tries may have freed a device's home, or a frequency for one who outranks its present holder.
// Each change here adds to a higher rank or sends a device home, so they come to an end.
fn Search.tidy(edit self) {
  loop {
    before = copy @on_air
    for home in @baseline.saved {
      if @on_air.has(home) { continue }
      others = @on_air.filter(carrier => carrier.device != home.device)
      if can_join(@show, others, home) { @on_air = others + [home] }
    }

    for rank in equipment_ranks {
      var ahead = @down_to(rank, @on_air)
      fill(@show, edit ahead, @unfixed(rank))
      if ahead.any(carrier => not @on_air.has(carrier)) {
        @on_air = join_each(@show, ahead, @on_air)
      }
    }

    if @on_air == before { return }
  }
}
