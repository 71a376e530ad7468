// Looks for frequencies for as many devices as it can. What it finds is only a proposal, which
// Plan checks.
import random
import ./rules { have_same_commentators, is_off_air }
import ./show { Carrier, DeviceId, Show }
import ./soundness { mixing_partners }
import ./survey { Survey }

pub const default_tries = 2000

// The most devices that one try takes off the air to make room.
const max_moved = 4

// Commentators matter most, and which of them are on is final once their own stage ends.
const commentator_rounds = 2

type Search { show: read Show, on_air: List<Carrier>, rng: random.Rng }

// Whoever is left out has no clear frequency. A commentator who is left out has none even with
// only the locks and the other commentators on the air.
pub fn propose(show: Show, locked: [Carrier], tries: Size) -> List<Carrier> {
  claim have_same_commentators(show, result, placed_first(show, locked, tries))

  var search = place_commentators(show, locked, tries)
  search.place_others(locked, tries)
  search.on_air
}

// What the search has placed before any other unlocked equipment goes on the air.
pub spec fn placed_first(show: Show, locked: [Carrier], tries: Size) -> [Carrier] {
  place_commentators(show, locked, tries).on_air
}

fn place_commentators(show: Show, locked: [Carrier], tries: Size) -> Search {
  claim identical(result.show, show)
  claim every carrier in result.on_air {
    not is_off_air(locked, carrier.device) or show.devices[carrier.device].is_commentator
  }

  // The seed is fixed, so that reprinting a show gives the same sheets.
  var search = Search { show, on_air: locked, rng: random.new(0) }
  commentators = commentators_off_air(show, locked)
  fill(show, edit search.on_air, commentators)

  hopeful = with_room(show, locked, commentators)
  for _ in 0..commentator_rounds * tries {
    invariant brings_in_only(locked, search.on_air, commentators)

    newcomer = search.rng.choice(waiting(hopeful, search.on_air)) else break
    prove commentators.has(newcomer)  // It's hopeful, and only commentators are.
    trial = search.rearranged_for(newcomer)

    // A result that's only as good is kept too, which lets the search wander out of a dead end.
    if trial.size >= search.on_air.size { search.on_air = trial }
  }

  fill(show, edit search.on_air, commentators)
  search
}

fn commentators_off_air(show: Show, on_air: [Carrier]) -> List<DeviceId> {
  show.off_air(on_air).filter(id => show.devices[id].is_commentator)
}

// A try may move commentators to other frequencies. But it may not lose one, gain one or leave room
// for one, since whether that one is on would then depend on the other equipment.
fn Search.place_others(edit self, locked: [Carrier], tries: Size) {
  claim have_same_commentators(@show, @on_air, old @on_air)

  left_out = with_room(@show, locked, commentators_off_air(@show, @on_air))
  others = @show.off_air(locked).filter(id => not @show.devices[id].is_commentator)
  fill(@show, edit @on_air, others)

  hopeful = with_room(@show, locked, others)
  for _ in 0..tries {
    newcomer = @rng.choice(waiting(hopeful, @on_air)) else break
    trial = @rearranged_for(newcomer)
    if trial.size >= @on_air.size
        and keeps_commentators(@show, @on_air, trial)
        and not leaves_room_for_a_commentator(@show, trial, left_out) {
      @on_air = trial
    }
  }

  fill(@show, edit @on_air, others)
}

// Moving the others can't help a device that the venue and the locks already shut out.
fn with_room(show: Show, locked: [Carrier], ids: [DeviceId]) -> List<DeviceId> {
  claim every id in result { ids.has(id) }

  ids.filter(id => not Survey(show, locked, id).clear.is_empty())
}

fn keeps_commentators(show: Show, before: [Carrier], after: [Carrier]) -> Bool {
  before.all(was => {
    not show.devices[was.device].is_commentator or after.any(now => now.device == was.device)
  })
}

fn leaves_room_for_a_commentator(show: Show, on_air: [Carrier], left_out: [DeviceId]) -> Bool {
  with_priority = show.with_priority(on_air)
  left_out.any(id => not Survey(show, with_priority, id).clear.is_empty())
}

fn waiting(wanted: [DeviceId], on_air: [Carrier]) -> List<DeviceId> {
  claim every id in result { wanted.has(id) }

  placed = Set.of(on_air.map(carrier => carrier.device))
  wanted.filter(id => not placed.has(id))
}

// Gives each waiting device its lowest clear frequency, if it has one. Whoever has the fewest to
// choose from goes first.
fn fill(show: Show, edit on_air: List<Carrier>, wanted: [DeviceId]) {
  claim brings_in_only(old on_air, on_air, wanted)
  claim every carrier in old on_air { on_air.has(carrier) }

  queue = waiting(wanted, on_air).map(id => (Survey(show, on_air, id).clear_count(), id))
  for (_, id) in queue.sorted() {
    survey = Survey(show, on_air, id)
    if survey.clear.first() is some(run) { on_air.push(show.carrier(id, run.low)) }
  }
}

// Takes a few devices off the air, places the newcomer, and puts them back wherever they still fit.
fn Search.rearranged_for(edit self, newcomer: DeviceId) -> List<Carrier> {
  claim @on_air == old @on_air and brings_in_only(@on_air, result, [newcomer])

  movable = mixing_partners(@show, @on_air, @show.devices[newcomer].area)
    .map(carrier => carrier.device)
    .filter(id => @show.devices[id].lock is none)
  count = min(1 + @rng.below(max_moved), movable.size)
  moved = @rng.sample(movable, count)

  var trial = @on_air.filter(carrier => not moved.has(carrier.device))
  for id in [newcomer] + moved {
    survey = Survey(@show, trial, id)
    run = @rng.choice(survey.clear) else continue

    // The end of a clear run wastes less room than its middle.
    frequency = if @rng.chance(0.5) { run.low } else { run.high }
    trial.push(@show.carrier(id, frequency))
  }

  trial
}

spec fn brings_in_only(before: [Carrier], after: [Carrier], ids: [DeviceId]) -> Bool {
  every carrier in after {
    ids.has(carrier.device) or not is_off_air(before, carrier.device)
  }
}
