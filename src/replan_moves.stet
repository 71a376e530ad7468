// Stage 5 of a replan: `--moves` retunes settled devices, to put more devices on the air.
part of search

// Retunes up to `moves` more settled devices. Each try that's kept adds a device, and loses none.
fn Search.spend_moves(edit self, moves: Size, tries: Size) {
  claim @has_commentators_of(old self)
  claim if moves == 0 { @on_air == old @on_air }

  if moves == 0 { return }

  gave_way = @away(@on_air)
  left_out = @commentators_left_out(:other)
  @fixed = @show.with_priority(@fixed)

  var spent = 0
  for rank in equipment_ranks {
    hopeful = with_room(@show, @fixed, waiting(@unfixed(rank), @on_air))
    for attempt in 0..tries {
      if spent == moves { return }
      newcomer = @next_newcomer(rank, hopeful, attempt, tries) else break
      trial = @making_room_for(newcomer, attempt) else continue

      // The early tries may spend only one move each, so that the moves go further.
      limit = min(moves, spent + 1 + attempt * max_moved / tries)
      @on_air = @gain_from(trial, limit, gave_way, left_out) else continue
      spent = @moves_spent(@on_air, gave_way)
    }
  }
}

// Moving devices at random suits a wide dial, but seldom clears a narrow one. So every fourth try
// moves just those that block one frequency.
fn Search.making_room_for(edit self, newcomer: DeviceId, attempt: Int) -> List<Carrier>? {
  claim identical(@show, old @show) and @on_air == old @on_air
  claim if result is some(trial) { brings_in_only(@on_air, trial, [newcomer]) }

  if attempt % 4 != 0 { return @rearranged_for(newcomer) }
  blockers = try @blockers_of(newcomer)
  @rearranged(newcomer, blockers)
}

// Picks one of the newcomer's frequencies, and a few devices whose moving would clear it. Returns
// none if it would take more than a few.
fn Search.blockers_of(edit self, newcomer: DeviceId) -> List<DeviceId>? {
  claim identical(@show, old @show) and @on_air == old @on_air
  claim if result is some(ids) {
    every id in ids { not is_off_air(@on_air, id) }
  }

  device = @show.devices[newcomer]
  run = try @rng.choice(unproved_clear_runs(@show, @fixed, newcomer))
  frequency = run.low + device.step * @rng.below(device.step_count(run))

  // Surveying the rest of the dial too would take far longer.
  var narrowed = copy @show
  narrowed.devices[newcomer].tuning = Run { low: frequency, high: frequency }

  movable = @movable_near(device.area)
  var blockers = List<DeviceId>()
  while blockers.size <= max_moved {
    rest = @on_air.filter(carrier => not blockers.has(carrier.device))
    conflict = Survey(narrowed, rest, newcomer).conflict_at(frequency) else return blockers
    blockers.push(try @rng.choice(conflict.devices().filter(id => movable.has(id))))
  }

  none
}

// The plan that a try leads to, if that adds a device, loses none, and brings the moves spent to at
// most `limit`. `left_out` are the commentators that it mustn't leave room for.
fn Search.gain_from(
  self,
  trial: [Carrier],
  limit: Int,
  gave_way: [Carrier],
  left_out: [DeviceId],
) -> List<Carrier>? {
  claim if result is some(outcome) {
    have_same_commentators(@show, outcome, trial)
      and every was in @on_air { not is_off_air(outcome, was.device) }
  }

  if trial.size <= @on_air.size
      or @moves_spent(trial, gave_way) > limit
      or @leaves_room(trial, left_out)
      or @disturbs_needlessly(trial) {
    return none
  }

  outcome = @with_homes_and_ranks_restored(trial)
  is_gain = outcome.size > @on_air.size and @on_air.all(was => is_on_air(outcome, was.device))
  if is_gain and @moves_spent(outcome, gave_way) <= limit { outcome } else { none }
}

// A device that gave way counts too, if later moves mean that no commentator needs it to.
fn Search.moves_spent(self, on_air: [Carrier], gave_way: [Carrier]) -> Int {
  max(
    @away(on_air).count(home => not gave_way.has(home)),
    optional_changes(@show, @baseline.locked_and_settled, on_air),
  )
}
