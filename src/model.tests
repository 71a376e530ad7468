// The rules in NOTES.md, worked out slowly. This shares no logic with the program.
import ./show { Carrier, Show }
import ./survey { Conflict }

pub fn dial(show: Show, id: Int) -> List<Int> {
  device = show.devices[id]
  var frequencies = List<Int>(), frequency: Int = device.tuning.low
  while frequency <= device.tuning.high {
    frequencies.push(frequency)
    frequency += device.step
  }

  frequencies
}

pub fn hears(show: Show, a: Carrier, b: Carrier) -> Bool {
  (here, there) = (show.devices[a.device].area, show.devices[b.device].area)
  here == there or show.neighbors.has((here, there)) or show.neighbors.has((there, here))
}

// Whether the sum of these multiples of the sources is less than `limit` from the victim.
pub fn disturbs(show: Show, terms: [(Int, Carrier)], victim: Carrier, limit: Int) -> Bool {
  product = terms.sum(((times, source)) => times * source.frequency).abs()
  if product <= victim.frequency - limit or product >= victim.frequency + limit { return false }

  involved = terms.map(term => term.1) + [victim]
  Set.of(involved.map(carrier => carrier.device)).size == involved.size
    and involved.any(mixer => involved.all(other => hears(show, mixer, other)))
}

pub fn is_in_a_band(show: Show, frequency: Int) -> Bool {
  (bottom, top) = (frequency - show.spacing.band_edge, frequency + show.spacing.band_edge)
  show.bands.any(band => band.low <= bottom and top <= band.high)
}

pub fn touches_channel(show: Show, channel: Int, frequency: Int) -> Bool {
  band = show.occupied[channel].band
  (band.low <= frequency and frequency <= band.high)
    or (frequency - band.low).abs() < show.spacing.occupied
    or (frequency - band.high).abs() < show.spacing.occupied
}

pub fn is_clean(show: Show, carriers: [Carrier]) -> Bool {
  limits = show.spacing
  for victim in carriers {
    if carriers.count(other => other.device == victim.device) != 1 { return false }
    if not dial(show, victim.device).has(victim.frequency) { return false }
    if not is_in_a_band(show, victim.frequency) { return false }
    for channel in 0..show.occupied.size {
      if touches_channel(show, channel, victim.frequency) { return false }
    }

    for a in carriers {
      if disturbs(show, [(1, a)], victim, limits.transmitter) { return false }
      for b in carriers {
        if disturbs(show, [(2, a), (-1, b)], victim, limits.third_order) { return false }
        if disturbs(show, [(3, a), (-2, b)], victim, limits.fifth_order) { return false }
        for c in carriers {
          if disturbs(show, [(1, a), (1, b), (-1, c)], victim, limits.three_way) { return false }
        }
      }
    }
  }

  true
}

// Whether the newcomer is a source or the victim of any clash. The others may clash among
// themselves.
pub fn has_a_part_in_a_clash(show: Show, others: [Carrier], newcomer: Carrier) -> Bool {
  limits = show.spacing
  for a in others {
    if disturbs(show, [(1, a)], newcomer, limits.transmitter) { return true }
    for b in others {
      for (first, second, victim) in [(a, b, newcomer), (a, newcomer, b), (newcomer, a, b)] {
        if disturbs(show, [(2, first), (-1, second)], victim, limits.third_order) { return true }
        if disturbs(show, [(3, first), (-2, second)], victim, limits.fifth_order) { return true }
      }

      for c in others {
        for (first, third, victim) in [(b, c, newcomer), (b, newcomer, c), (newcomer, b, c)] {
          if disturbs(show, [(1, a), (1, first), (-1, third)], victim, limits.three_way) {
            return true
          }
        }
      }
    }
  }

  false
}

pub fn at(show: Show, device: Int, frequency: Int) -> Carrier {
  Carrier { device, area: show.devices[device].area, frequency }
}

pub fn with_priority(show: Show, carriers: [Carrier]) -> List<Carrier> {
  carriers.filter(carrier => {
    show.devices[carrier.device].is_commentator or show.devices[carrier.device].lock is not none
  })
}

// The saved carriers that are settled, in the order that they're taken.
pub fn settled(show: Show, saved: [Carrier]) -> List<Carrier> {
  var locks = List<Carrier>(), kept = List<Carrier>()
  for id, device in show.devices {
    if device.lock is some(lock) { locks.push(at(show, id, lock)) }
  }

  for commentators in [true, false] {
    for id, device in show.devices {
      if device.lock is not none or device.is_commentator != commentators { continue }
      was = saved.first_where(carrier => carrier.device == id) else continue
      if is_clean(show, locks + kept + [was]) { kept.push(was) }
    }
  }

  kept
}

// Every frequency on which the device could join the others.
pub fn clear_frequencies(show: Show, others: [Carrier], device: Int) -> List<Int> {
  dial(show, device).filter(frequency => is_clean(show, others + [at(show, device, frequency)]))
}

// The saved spares that a device on the air takes first, if `saved` is where everyone was.
pub fn kept_spares(
  show: Show,
  on_air: [Carrier],
  carrier: Carrier,
  saved: [Carrier],
  saved_spares: [Carrier],
  count: Int,
) -> List<Carrier> {
  if not saved.has(carrier) or show.devices[carrier.device].lock is not none { return [] }

  var usable = List<Carrier>()
  for spare in saved_spares.filter(each => each.device == carrier.device) {
    moved = on_air.map(other => if other == carrier { spare } else { other })
    if is_clean(show, moved) and is_apart(show, spare.frequency, usable + [carrier]) {
      usable.push(spare)
    }
  }

  usable.truncate(count)
  usable
}

pub fn is_apart(show: Show, frequency: Int, taken: [Carrier]) -> Bool {
  taken.all(carrier => (carrier.frequency - frequency).abs() >= show.spacing.transmitter)
}

// The size of the largest set of these rising frequencies that are all at least `gap` apart.
pub fn most_apart(frequencies: [Int], gap: Int) -> Int {
  var most_ending_at = List<Int>()
  for index, frequency in frequencies {
    var most = 1
    for earlier in 0..index {
      if frequency - frequencies[earlier] >= gap { most = max(most, most_ending_at[earlier] + 1) }
    }

    most_ending_at.push(most)
  }

  most_ending_at.max() else 0
}

// Of all the sets of `count` of these rising frequencies that are at least `gap` apart, the fewest
// that any has among `shared`. It's none if there's no such set.
pub fn fewest_shared(frequencies: [Int], shared: [Int], gap: Int, count: Int) -> Int? {
  if count == 0 { return 0 }

  // For sets of one size after another, the fewest in any that ends on each frequency.
  var fewest: List<Int?> = frequencies.map(frequency => some(Int(shared.has(frequency))))
  for _ in 1..count {
    fewest = frequencies.map(frequency => {
      below = frequencies.count(earlier => frequency - earlier >= gap)
      fewest[..below]
        .filter_map(each => each)
        .min()
        .map(least => least + Int(shared.has(frequency)))
    })
  }

  fewest.filter_map(each => each).min()
}

// Whether this conflict really arises, and involves the newcomer, when it joins the others.
pub fn is_real(show: Show, others: [Carrier], newcomer: Carrier, conflict: Conflict) -> Bool {
  on_air = Map.of(others + [newcomer], carrier => (carrier.device, carrier))
  signal: (List<(Int, Int)>, Int, Int) = match conflict {
    :outside_bands => return not is_in_a_band(show, newcomer.frequency)
    :occupied(channel) => return touches_channel(show, channel, newcomer.frequency)
    :too_close(a) => ([(1, a)], newcomer.device, show.spacing.transmitter)
    :mixing(:third_order(a, b), hit) => ([(2, a), (-1, b)], hit, show.spacing.third_order)
    :mixing(:fifth_order(a, b), hit) => ([(3, a), (-2, b)], hit, show.spacing.fifth_order)
    :mixing(:three_way(a, b, c), hit) => ([(1, a), (1, b), (-1, c)], hit, show.spacing.three_way)
  }

  (terms, victim, limit) = signal
  sources =
    terms.map(((times, id)) => (times, on_air.get(id) else panic("a source is off the air")))
  (victim == newcomer.device or terms.any(term => term.1 == newcomer.device))
    and disturbs(show, sources, on_air.get(victim) else panic("the victim is off the air"), limit)
}

pub fn printed(kilohertz: Int) -> Text { (F64(kilohertz) / 1000.0).to_fixed(3) }
