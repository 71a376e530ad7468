// Stage 5 of a replan: `--moves` retunes settled devices, to put more devices on the air.
part of search

// Retunes up to `moves` more settled devices. Each try that's kept adds a device, and loses none.
fn Search.spend_moves(edit self, moves: Size, tries: Size) {
  claim @has_commentators_of(old self)
  claim if moves == 0 { @on_air == old @on_air }

  if moves == 0 { return }

  gave_way = @away(@on_air)
  left_out = @commentators_left_out(:other)
  @fixed = @show.with_priority(@fixed)

  var spent = 0
  for rank in equipment_ranks {
    hopeful = with_room(@show, @fixed, waiting(@unfixed(rank), @on_air))
    for attempt in 0..tries {
      if spent == moves { return }

      // The early tries may spend only one move each, so that the moves go further.
      limit = min(moves, spent + 1 + attempt * max_moved / tries)
      newcomer = @rng.choice(waiting(hopeful, @on_air)) else break
      if deadlock_checks.has(attempt) and @is_deadlocked(rank, hopeful, tries) { break }

      // Moving devices at random suits a wide dial, but seldom clears a narrow one.
      trial = if attempt % 4 != 0 {
        @rearranged_for(newcomer)
      } else {
        blockers = @blockers_of(newcomer) else continue
        @rearranged(newcomer, blockers)
      }

      if trial.size <= @on_air.size
          or @moves_spent(trial, gave_way) > limit
          or @leaves_room(trial, left_out)
          or @disturbs_needlessly(trial) {
        continue
      }

      before = replace(edit @on_air, trial)
      @tidy()
      cost = @moves_spent(@on_air, gave_way)
      loses_nobody = before.all(was => is_on_air(@on_air, was.device))
      if cost <= limit and loses_nobody and @on_air.size > before.size {
        spent = cost
      } else {
        @on_air = before
      }
    }
  }
}

// Picks one of the newcomer's frequencies, and a few devices whose moving would clear it. Returns
// none if it would take more than a few.
fn Search.blockers_of(edit self, newcomer: DeviceId) -> List<DeviceId>? {
  claim identical(@show, old @show) and @on_air == old @on_air
  claim if result is some(ids) {
    every id in ids { not is_off_air(@on_air, id) }
  }

  device = @show.devices[newcomer]
  run = try @rng.choice(unproved_clear_runs(@show, @fixed, newcomer))
  frequency = run.low + device.step * @rng.below(device.step_count(run))

  // Surveying the rest of the dial too would take far longer.
  var narrowed = copy @show
  narrowed.devices[newcomer].tuning = Run { low: frequency, high: frequency }

  movable = @movable_near(device.area)
  var blockers = List<DeviceId>()
  while blockers.size <= max_moved {
    rest = @on_air.filter(carrier => not blockers.has(carrier.device))
    conflict = Survey(narrowed, rest, newcomer).conflict_at(frequency) else return blockers
    blockers.push(try @rng.choice(conflict.devices().filter(id => movable.has(id))))
  }

  none
}

// A device that gave way counts too, if later moves mean that no commentator needs it to.
fn Search.moves_spent(self, on_air: [Carrier], gave_way: [Carrier]) -> Int {
  max(
    @away(on_air).count(home => not gave_way.has(home)),
    optional_changes(@show, @baseline.locked_and_settled, on_air),
  )
}
