// Looks for frequencies for as many devices as it can. What it finds is only a proposal, which
// Plan checks.
import random
import ./rules { commentators_on_air, is_off_air }
import ./show { Carrier, DeviceId, Show }
import ./soundness { mixing_partners }
import ./survey { Survey }

pub const default_tries = 2000

// The most devices that one try takes off the air to make room.
const max_moved = 4

type Search { show: read Show, on_air: List<Carrier>, tries: Size, rng: random.Rng }

// Whoever is left out has no clear frequency. A commentator who is left out has none even with
// only the locks and the other commentators on the air.
pub fn propose(show: Show, locked: [Carrier], tries: Size) -> List<Carrier> {
  claim commentators_on_air(show, result) == commentators_that_fit_alone(show, locked, tries)

  unlocked = show.off_air(locked)
  commentators = unlocked_commentators(show, locked)
  others = unlocked.filter(id => not show.devices[id].is_commentator)

  var search = place_commentators(show, locked, tries)
  loop {
    invariant commentators_on_air(show, search.on_air)
      >= commentators_that_fit_alone(show, locked, tries)

    search.place(others, unlocked)

    // That may have moved commentators, and so made room for one more if the others give way.
    var with_priority = show.with_priority(search.on_air)
    count = with_priority.size
    fill(show, edit with_priority, commentators)
    if with_priority.size == count { return search.on_air }
    search.on_air = with_priority
  }
}

// How many commentators the search places before any other unlocked equipment goes on the air.
pub fn commentators_that_fit_alone(show: Show, locked: [Carrier], tries: Size) -> Int {
  score(show, place_commentators(show, locked, tries).on_air).0
}

fn place_commentators(show: Show, locked: [Carrier], tries: Size) -> Search {
  claim identical(result.show, show)
  claim every carrier in result.on_air {
    not is_off_air(locked, carrier.device) or show.devices[carrier.device].is_commentator
  }

  // The seed is fixed, so that reprinting a show gives the same sheets.
  var search = Search { show, on_air: locked, tries, rng: random.new(0) }
  commentators = unlocked_commentators(show, locked)
  search.place(commentators, commentators)
  search
}

fn unlocked_commentators(show: Show, locked: [Carrier]) -> List<DeviceId> {
  show.off_air(locked).filter(id => show.devices[id].is_commentator)
}

// Keeps trying while one of `wanted` is off the air. A try may bring in any of `candidates`, since
// which commentators are on can decide whether there's room for someone else.
fn Search.place(edit self, wanted: [DeviceId], candidates: [DeviceId]) {
  claim brings_in_only(old @on_air, @on_air, candidates)
  claim commentators_on_air(@show, @on_air) >= commentators_on_air(@show, old @on_air)

  fill(@show, edit @on_air, candidates)

  // Moving the others can't help a device that the venue and the locks already shut out.
  locked = @on_air.filter(carrier => @show.devices[carrier.device].lock is not none)
  hopeful = candidates.filter(id => not Survey(@show, locked, id).clear.is_empty())
  for _ in 0..@tries {
    invariant brings_in_only(old @on_air, @on_air, candidates)

    off_air = waiting(hopeful, @on_air)
    if not off_air.any(id => wanted.has(id)) { break }

    newcomer = off_air[@rng.below(off_air.size)]
    prove candidates.has(newcomer)  // It's hopeful, and only candidates are.
    @try_to_make_room(newcomer)
  }

  fill(@show, edit @on_air, candidates)
}

fn waiting(wanted: [DeviceId], on_air: [Carrier]) -> List<DeviceId> {
  claim every id in result { wanted.has(id) }

  placed = Set.of(on_air.map(carrier => carrier.device))
  wanted.filter(id => not placed.has(id))
}

// Gives each waiting device its lowest clear frequency, if it has one. Commentators go first, and
// then whoever has the fewest to choose from.
fn fill(show: Show, edit on_air: List<Carrier>, wanted: [DeviceId]) {
  claim brings_in_only(old on_air, on_air, wanted)
  claim commentators_on_air(show, on_air) >= commentators_on_air(show, old on_air)

  queue = waiting(wanted, on_air).map(id => {
    (not show.devices[id].is_commentator, Survey(show, on_air, id).clear_count(), id)
  })

  for (_, _, id) in queue.sorted() {
    survey = Survey(show, on_air, id)
    if survey.clear.first() is some(run) { on_air.push(show.carrier(id, run.low)) }
  }
}

// Takes a few devices off the air, places the newcomer, and puts them back wherever they still fit.
// A result that's only as good is kept too, which lets the search wander out of a dead end.
fn Search.try_to_make_room(edit self, newcomer: DeviceId) {
  claim brings_in_only(old @on_air, @on_air, [newcomer])
  claim commentators_on_air(@show, @on_air) >= commentators_on_air(@show, old @on_air)

  movable = mixing_partners(@show, @on_air, @show.devices[newcomer].area)
    .map(carrier => carrier.device)
    .filter(id => @show.devices[id].lock is none)
  count = min(1 + @rng.below(max_moved), movable.size)
  moved = @rng.sample(movable, count)

  var trial = @on_air.filter(carrier => not moved.has(carrier.device))
  for id in [newcomer] + moved {
    survey = Survey(@show, trial, id)
    run = @rng.choice(survey.clear) else continue

    // The end of a clear run wastes less room than its middle.
    frequency = if @rng.chance(0.5) { run.low } else { run.high }
    trial.push(@show.carrier(id, frequency))
  }

  if score(@show, trial) >= score(@show, @on_air) { @on_air = trial }
}

// One commentator's device outweighs any number of others.
fn score(show: Show, on_air: [Carrier]) -> (Int, Int) {
  claim result.0 == commentators_on_air(show, on_air)

  (on_air.count(carrier => show.devices[carrier.device].is_commentator), on_air.size)
}

spec fn brings_in_only(before: [Carrier], after: [Carrier], ids: [DeviceId]) -> Bool {
  every carrier in after {
    ids.has(carrier.device) or not is_off_air(before, carrier.device)
  }
}
