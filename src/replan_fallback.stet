// Stage 4 of a replan, which keeps rule 13, and the proof that it does.
part of search

// Each stage's tries look after one rank, so they can leave the next with less room than it had. If
// that switches more devices off, the plan with no tries is taken instead.
fn without_moves(show: Show, baseline: Baseline, tries: Size) -> Search {
  claim identical(result.show, show)
  claim have_same_commentators(show, result.on_air, placed_first(show, baseline, tries))
  claim is_no_worse_for_tries(show, baseline, tries, result.on_air)

  untried = run_stages(show, baseline, 0)
  if tries == 0 { return untried }

  tried = run_stages(show, baseline, tries)
  is_worse = commentators_match(show, tried.on_air, untried.on_air)
    and switched_off_count(baseline.homes, tried.on_air)
      > switched_off_count(baseline.homes, untried.on_air)
  if is_worse { untried } else { tried }
}

fn commentators_match(show: Show, a: [Carrier], b: [Carrier]) -> Bool {
  claim result == have_same_commentators(show, a, b)

  for id, device in show.devices {
    if device.is_commentator and is_on_air(a, id) != is_on_air(b, id) { return false }
  }

  true
}

fn switched_off_count(homes: [Carrier], on_air: [Carrier]) -> Int {
  claim result == switched_off_by(homes, on_air)

  homes.count(was => not is_on_air(on_air, was.device))
}

// Rule 13, as one call can promise it: with no tries it sets the mark, and with some it meets it.
spec fn is_no_worse_for_tries(
  show: Show,
  baseline: Baseline,
  tries: Size,
  on_air: [Carrier],
) -> Bool {
  off = switched_off_by(baseline.homes, on_air)
  most = switched_off_by(baseline.homes, run_stages(show, baseline, 0).on_air)
  if tries == 0 {
    off == most
  } else {
    off <= most or not have_same_commentators(show, on_air, placed_first(show, baseline, 0))
  }
}

// Rule 13. This is only here to be proved, and nothing calls it.
pub fn tries_switch_no_more_off(show: Show, baseline: Baseline, tries: Size) -> ProofOnly<Bool> {
  claim result

  tried = propose_again(show, baseline, 0, tries)
  untried = propose_again(show, baseline, 0, 0)

  proof_only(
    if have_same_commentators(show, tried, untried) {
      switched_off_by(baseline.homes, tried) <= switched_off_by(baseline.homes, untried)
    }
  )
}

proof fn same_devices_same_count(homes: [Carrier], a: [Carrier], b: [Carrier]) {
  require every id: DeviceId { is_off_air(a, id) == is_off_air(b, id) }
  claim switched_off_by(homes, a) == switched_off_by(homes, b)
}
