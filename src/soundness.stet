// The check that every planned or spare frequency has to pass. It's proved to match rules.stet.
import ./rules {
  changes_for_no_commentator, has_no_repeats, is_allowed, is_sound, joined, one_disturbs,
  pairs_are_clear, quartets_are_clear, switching_off_is_safe, three_disturb, trios_are_clear,
  two_disturb,
}
import ./show { AreaId, Carrier, Show }

fn too_close(show: Show, a: Carrier, b: Carrier) -> Bool {
  claim result == one_disturbs(show, a, b)

  (a.frequency - b.frequency).abs() < show.spacing.transmitter
    and a.device != b.device
    and show.in_range(a.area, b.area)
}

// Whether 2a - b or 3a - 2b disturbs the victim.
fn two_hit(show: Show, a: Carrier, b: Carrier, victim: Carrier) -> Bool {
  claim result == two_disturb(show, a, b, victim)

  (lands_on(2 * a.frequency - b.frequency, victim, show.spacing.third_order)
      or lands_on(3 * a.frequency - 2 * b.frequency, victim, show.spacing.fifth_order))
    and are_different(a, b, victim)
    and trio_can_mix(show, a.area, b.area, victim.area)
}

// Whether a + b - c disturbs the victim.
fn three_hit(show: Show, a: Carrier, b: Carrier, c: Carrier, victim: Carrier) -> Bool {
  claim result == three_disturb(show, a, b, c, victim)

  lands_on(a.frequency + b.frequency - c.frequency, victim, show.spacing.three_way)
    and are_different(a, b, c)
    and are_different(a, b, victim)
    and c.device != victim.device
    and quartet_can_mix(show, a.area, b.area, c.area, victim.area)
}

fn lands_on(product: Int, victim: Carrier, limit: Int) -> Bool {
  (product.abs() - victim.frequency).abs() < limit
}

fn are_different(a: Carrier, b: Carrier, c: Carrier) -> Bool {
  a.device != b.device and a.device != c.device and b.device != c.device
}

// Signals mix inside one of the devices involved, so that one has to be in range of all the rest.
pub fn trio_can_mix(show: Show, a: AreaId, b: AreaId, c: AreaId) -> Bool {
  (show.in_range(a, b) and show.in_range(a, c))
    or (show.in_range(b, a) and show.in_range(b, c))
    or (show.in_range(c, a) and show.in_range(c, b))
}

pub fn quartet_can_mix(show: Show, a: AreaId, b: AreaId, c: AreaId, d: AreaId) -> Bool {
  reaches_all(show, a, b, c, d)
    or reaches_all(show, b, a, c, d)
    or reaches_all(show, c, a, b, d)
    or reaches_all(show, d, a, b, c)
}

fn reaches_all(show: Show, mixer: AreaId, a: AreaId, b: AreaId, c: AreaId) -> Bool {
  show.in_range(mixer, a) and show.in_range(mixer, b) and show.in_range(mixer, c)
}

// Whether a device that's off the air can join a sound plan. This only looks at the combinations
// that the newcomer is part of.
pub fn can_join(show: Show, others: [Carrier], newcomer: Carrier) -> Bool {
  claim if is_sound(show, others) {
    result == (not others.has(newcomer) and is_sound(show, others + [newcomer]))
  }

  partners = mixing_partners(show, others, newcomer.area)
  proof only_partners_matter(show, others, partners, newcomer)
  prove if is_sound(show, others) { is_sound(show, partners) }

  prove if is_sound(show, others + [newcomer]) { is_sound(show, partners + [newcomer]) } by {
    switching_off_is_safe(show, others + [newcomer], partners + [newcomer])
  }

  may_use(show, newcomer)
    and others.all(a => a.device != newcomer.device)
    and keeps_pairs_clear(show, others, newcomer)
    and keeps_trios_clear(show, partners, newcomer)
    and keeps_quartets_clear(show, partners, newcomer)
}

// Puts each candidate on the air in turn, if its device is off and it breaks no rule.
pub fn join_each(show: Show, take on_air: List<Carrier>, candidates: [Carrier]) -> List<Carrier> {
  claim if is_sound(show, old on_air) { result == joined(show, old on_air, candidates) }
  claim every carrier in old on_air { result.has(carrier) }
  claim every carrier in result { (old on_air).has(carrier) or candidates.has(carrier) }

  for candidate in candidates {
    if not on_air.has(candidate) and can_join(show, on_air, candidate) { on_air.push(candidate) }
  }

  on_air
}

// Counts the settled devices that change without a commentator's device making them.
pub fn optional_changes(show: Show, locked_and_settled: [Carrier], on_air: [Carrier]) -> Int {
  claim if is_sound(show, on_air) {
    result == changes_for_no_commentator(show, locked_and_settled, on_air)
  }

  staying = on_air.filter(
    carrier => show.devices[carrier.device].is_commentator or locked_and_settled.has(carrier)
  )
  prove if is_sound(show, on_air) { is_sound(show, staying) }
  locked_and_settled.count(was => not on_air.has(was) and can_join(show, staying, was))
}

// A device can only mix with those in range of it, and with those in range of one of them.
pub fn mixing_partners(show: Show, others: [Carrier], area: AreaId) -> List<Carrier> {
  claim are_partners(show, others, area, result)
  claim if has_no_repeats(others) { has_no_repeats(result) }

  areas = Set.of(others.map(other => other.area))
  mixers = areas.keys().filter(mixer => show.in_range(area, mixer))
  others.filter(other => mixers.any(mixer => show.in_range(mixer, other.area)))
}

pub spec fn are_partners(show: Show, others: [Carrier], area: AreaId, partners: [Carrier]) -> Bool {
  (every partner in partners { others.has(partner) }) and every mixer in others {
    every other in others {
      if show.in_range(area, mixer.area) and show.in_range(mixer.area, other.area) {
        partners.has(other)
      }
    }
  }
}

// Any group with the newcomer in it has a mixer in range of them all, so the rest are partners.
proof fn only_partners_matter(
  show: Show,
  others: [Carrier],
  partners: [Carrier],
  newcomer: Carrier,
) {
  require are_partners(show, others, newcomer.area, partners)
  claim if trios_are_clear(show, others) and trios_are_clear(show, partners + [newcomer]) {
    trios_are_clear(show, others + [newcomer])
  }

  claim if quartets_are_clear(show, others) and quartets_are_clear(show, partners + [newcomer]) {
    quartets_are_clear(show, others + [newcomer])
  }
}

fn may_use(show: Show, carrier: Carrier) -> Bool {
  claim result == is_allowed(show, carrier)

  device = show.devices[carrier.device]
  frequency = carrier.frequency
  margin = show.spacing.band_edge

  carrier.area == device.area
    and device.can_tune(frequency)
    and show.bands.any(band => band.low + margin <= frequency <= band.high - margin)
    and show.occupied.all(channel => {
      distance = max(channel.band.low - frequency, frequency - channel.band.high)
      distance > 0 and distance >= show.spacing.occupied
    })
}

fn keeps_pairs_clear(show: Show, others: [Carrier], newcomer: Carrier) -> Bool {
  claim if pairs_are_clear(show, others) { result == pairs_are_clear(show, others + [newcomer]) }

  others.all(a => not too_close(show, a, newcomer))
}

fn keeps_trios_clear(show: Show, others: [Carrier], newcomer: Carrier) -> Bool {
  claim if trios_are_clear(show, others) { result == trios_are_clear(show, others + [newcomer]) }

  others.all(a => others.all(b => {
    not two_hit(show, a, b, newcomer)
      and not two_hit(show, a, newcomer, b)
      and not two_hit(show, newcomer, a, b)
  }))
}

fn keeps_quartets_clear(show: Show, others: [Carrier], newcomer: Carrier) -> Bool {
  claim if quartets_are_clear(show, others) {
    result == quartets_are_clear(show, others + [newcomer])
  }

  if show.spacing.three_way == 0 { return true }

  others.all(a => others.all(b => others.all(c => {
    not three_hit(show, a, b, c, newcomer)
      and not three_hit(show, a, b, newcomer, c)
      and not three_hit(show, newcomer, a, b, c)
  })))
}
