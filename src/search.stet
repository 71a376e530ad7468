// Looks for frequencies for as many devices as it can. What it finds is only a proposal, which
// Plan checks.
import random
import ./baseline { Baseline, Rank }
import ./room { unproved_clear_runs, unproved_can_join, unproved_join_each }
import ./rules { have_same_commentators, is_commentators, is_off_air, switched_off_by }
import ./show { AreaId, Carrier, DeviceId, Show, all_but, is_on_air }
import ./soundness { mixing_partners, optional_changes }
import ./survey { Run, Survey }

part replan_search, replan_making_way, replan_placing, replan_fallback, replan_moves

pub const default_tries = 2000

// The most devices that one try takes off the air to make room.
const max_moved = 4

// Commentators matter most, and which of them are on is final once their own stage ends.
const commentator_rounds = 2

// The tries before which the search looks for a deadlock. Tries change who's in the way, so once
// isn't enough, but looking can be slow beside many fixed devices.
const deadlock_checks: List<Int> = [0, 200, 800]

type Search {
  show: read Show,
  baseline: Baseline,
  fixed: List<Carrier>,  // No try moves these.
  on_air: List<Carrier>,
  rng: random.Rng,
}

// Whoever is left out has no clear frequency. A commentator who is left out has none even with
// only the locks and the other commentators on the air.
pub fn propose(show: Show, locked: [Carrier], tries: Size) -> List<Carrier> {
  claim have_same_commentators(
    show,
    result,
    placed_first(show, Baseline { locked_and_settled: locked }, tries),
  )

  var search = place_commentators(show, Baseline { locked_and_settled: locked }, tries)
  search.place(:other, tries)
  search.on_air
}

// What the search has placed before any other unlocked equipment goes on the air.
pub spec fn placed_first(show: Show, baseline: Baseline, tries: Size) -> [Carrier] {
  place_commentators(show, baseline, tries).on_air
}

fn place_commentators(show: Show, baseline: Baseline, tries: Size) -> Search {
  claim identical(result.show, show)
  claim every carrier in result.on_air {
    show.devices.get(carrier.device) is some(device)
      and (device.lock is not none or device.is_commentator)
  }

  fixed = show.with_priority(baseline.locked_and_settled)
  var search = Search {
    show,
    baseline: Baseline { homes: show.with_priority(baseline.homes), locked_and_settled: fixed },
    fixed,
    on_air: fixed,
    rng: random.new(0),  // The seed is fixed, so that reprinting a show gives the same sheets.
  }

  search.place(:saved_commentator, commentator_rounds * tries)
  search.place(:commentator, commentator_rounds * tries)
  search
}

// Places as many devices of one rank as it can. A try may move those of a higher rank to other
// frequencies, but it may not lose one or gain one. Nor may it leave room for a commentator of a
// higher rank, since whether that one is on would then depend on these devices.
fn Search.place(edit self, rank: Rank, tries: Int) {
  claim identical(@show, old @show)
  claim every carrier in @on_air {
    not is_off_air(old @on_air, carrier.device) or is_of_rank(@show, carrier.device, rank)
  }

  claim if rank is :settled | :saved | :other { @has_commentators_of(old self) }

  wanted = @unfixed(rank)
  left_out = @commentators_left_out(rank)
  fill(@show, edit @on_air, wanted)

  hopeful = with_room(@show, @fixed, wanted)
  for attempt in 0..tries {
    newcomer = @next_newcomer(rank, hopeful, attempt, tries) else break
    trial = @rearranged_for(newcomer)

    // A result that's only as good is kept too, which lets the search wander out of a dead end.
    if @merit(trial) >= @merit(@on_air)
        and @keeps_those_above(rank, trial)
        and not @leaves_room(trial, left_out)
        and not @disturbs_needlessly(trial) {
      @on_air = trial
    }
  }

  fill(@show, edit @on_air, wanted)
}

// Picks the device that a try will make room for. Returns none if more tries would be of no use,
// because everyone is on or those who aren't are deadlocked.
fn Search.next_newcomer(
  edit self,
  rank: Rank,
  hopeful: [DeviceId],
  attempt: Int,
  tries: Int,
) -> DeviceId? {
  claim identical(@show, old @show) and @on_air == old @on_air
  claim if result is some(id) { hopeful.has(id) }

  newcomer = try @rng.choice(waiting(hopeful, @on_air))
  if deadlock_checks.has(attempt) and @is_deadlocked(rank, hopeful, tries) { return none }
  newcomer
}

// Whether those who are waiting are shut out by a few devices, whatever becomes of the rest. It
// makes the tries with the rest switched off, where they're both quicker and likelier to succeed.
fn Search.is_deadlocked(self, rank: Rank, hopeful: [DeviceId], tries: Int) -> Bool {
  stuck = waiting(hopeful, @on_air)
  var involved = Set.of(stuck)
  movable = @on_air.filter(carrier => not @fixed.has(carrier))
  for id in stuck {
    involved.extend(Survey(@show, @on_air, id).blocked.flat_map(each => each.conflict.devices()))

    // With most of the plan involved, this would be no quicker than the real tries.
    if 2 * movable.count(carrier => involved.has(carrier.device)) > movable.size { return false }
  }

  var few = Search {
    ..self,
    on_air: @fixed + movable.filter(carrier => involved.has(carrier.device)),
  }

  for _ in 0..tries {
    newcomer = few.rng.choice(waiting(involved.keys(), few.on_air)) else panic("it has yet to grow")
    trial = few.rearranged_for(newcomer)
    if trial.size < few.on_air.size or not few.keeps_those_above(rank, trial) { continue }
    if trial.size > few.on_air.size { return false }
    few.on_air = trial
  }

  true
}

// More devices on the air is better, and after that, more of them on their saved frequencies.
fn Search.merit(self, on_air: [Carrier]) -> (Int, Int) {
  (on_air.size, @baseline.homes.count(carrier => on_air.has(carrier)))
}

fn Search.rank(self, id: DeviceId) -> Rank { @baseline.rank(@show, id) }

fn Search.unfixed(self, rank: Rank) -> List<DeviceId> {
  claim every id in result { is_of_rank(@show, id, rank) }

  @show.off_air(@fixed).filter(id => @rank(id) == rank)
}

// Those who outrank `rank`, and for whom a try could make room.
fn Search.commentators_left_out(self, rank: Rank) -> List<DeviceId> {
  ids = @show.off_air(@on_air)
    .filter(id => @show.devices[id].is_commentator and @rank(id).beats(rank))
  with_room(@show, @show.with_priority(@baseline.locked_and_settled), ids)
}

// Moving the others can't help a device that the venue and the fixed carriers already shut out.
fn with_room(show: Show, fixed: [Carrier], ids: [DeviceId]) -> List<DeviceId> {
  claim every id in result { ids.has(id) }

  ids.filter(id => not unproved_clear_runs(show, fixed, id).is_empty())
}

fn Search.keeps_those_above(self, rank: Rank, trial: [Carrier]) -> Bool {
  claim if result and rank is :settled | :saved | :other {
    every was in @on_air {
      if is_commentators(@show, was) { not is_off_air(trial, was.device) }
    }
  }

  @on_air.all(was => not @rank(was.device).beats(rank) or is_on_air(trial, was.device))
}

// Whether any of those left out would fit, if everyone of a lower rank were switched off.
fn Search.leaves_room(self, trial: [Carrier], left_out: [DeviceId]) -> Bool {
  left_out.any(id => not unproved_clear_runs(@show, @down_to(@rank(id), trial), id).is_empty())
}

fn Search.down_to(self, rank: Rank, carriers: [Carrier]) -> List<Carrier> {
  carriers.filter(carrier => not rank.beats(@rank(carrier.device)))
}

fn waiting(wanted: [DeviceId], on_air: [Carrier]) -> List<DeviceId> {
  claim every id in result { wanted.has(id) }
  claim every id in wanted { result.has(id) == is_off_air(on_air, id) }

  placed = Set.of(on_air.map(carrier => carrier.device))
  wanted.filter(id => not placed.has(id))
}

// Gives each waiting device its lowest clear frequency, if it has one. Whoever has the fewest to
// choose from goes first.
fn fill(show: Show, edit on_air: List<Carrier>, wanted: [DeviceId]) {
  claim brings_in_only(old on_air, on_air, wanted)
  claim every carrier in old on_air { on_air.has(carrier) }

  queue = waiting(wanted, on_air).map(
    id => (unproved_clear_runs(show, on_air, id).sum(run => show.devices[id].step_count(run)), id)
  )
  for (_, id) in queue.sorted() {
    if unproved_clear_runs(show, on_air, id).first() is some(run) {
      on_air.push(show.carrier(id, run.low))
    }
  }
}

// Takes a few devices off the air, places the newcomer, and puts them back wherever they still fit.
fn Search.rearranged_for(edit self, newcomer: DeviceId) -> List<Carrier> {
  claim identical(@show, old @show)
  claim @on_air == old @on_air and brings_in_only(@on_air, result, [newcomer])

  movable = @movable_near(@show.devices[newcomer].area)
  count = min(1 + @rng.below(max_moved), movable.size)
  moved = @rng.sample(movable, count)
  @rearranged(newcomer, moved)
}

fn Search.rearranged(edit self, newcomer: DeviceId, moved: [DeviceId]) -> List<Carrier> {
  proved require every id in moved { not is_off_air(@on_air, id) }
  claim identical(@show, old @show)
  claim @on_air == old @on_air and brings_in_only(@on_air, result, [newcomer])

  var trial = @on_air.filter(carrier => not moved.has(carrier.device))
  @put_back(edit trial, [newcomer] + moved)
  trial
}

fn Search.movable_near(self, area: AreaId) -> List<DeviceId> {
  claim every id in result { not is_off_air(@on_air, id) }

  mixing_partners(@show, @on_air, area)
    .filter(carrier => not @fixed.has(carrier))
    .map(carrier => carrier.device)
}

// Each device in turn takes a clear frequency. A settled one takes its own if it can. Any other
// that was on the air does so half of the time, since its own may be the one that's in the way.
fn Search.put_back(edit self, edit trial: List<Carrier>, ids: [DeviceId]) {
  claim identical(@show, old @show) and @on_air == old @on_air
  claim brings_in_only(old trial, trial, ids)
  claim every carrier in old trial { trial.has(carrier) }

  for id in ids {
    if @baseline.home_of(id) is some(home)
        and (@baseline.locked_and_settled.has(home) or @rng.chance(0.5))
        and unproved_can_join(@show, trial, home) {
      trial.push(home)
      continue
    }

    run = @rng.choice(unproved_clear_runs(@show, trial, id)) else continue

    // The end of a clear run wastes less room than its middle.
    frequency = if @rng.chance(0.5) { run.low } else { run.high }
    trial.push(@show.carrier(id, frequency))
  }
}

spec fn brings_in_only(before: [Carrier], after: [Carrier], ids: [DeviceId]) -> Bool {
  every carrier in after {
    ids.has(carrier.device) or not is_off_air(before, carrier.device)
  }
}

spec fn Search.has_commentators_of(self, earlier: Search) -> Bool {
  identical(@show, earlier.show) and have_same_commentators(@show, @on_air, earlier.on_air)
}

// All that the proofs need of a rank is whether it's a commentator's.
spec fn is_of_rank(show: Show, id: DeviceId, rank: Rank) -> Bool {
  show.devices.get(id) is some(device)
    and (rank is :locked or device.is_commentator == (rank is :saved_commentator | :commentator))
}
