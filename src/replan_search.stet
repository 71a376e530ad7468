// The search for a replan. An unlocked device is *home* when it's on its saved frequency, and a
// settled one is *away* when it isn't. *Equipment* is whatever isn't a commentator's.
//
// The stages, in order:
// 1. The commentators are placed beside only the locks, as for a first plan, except that the
//    settled ones stay home. Which of them are on is then final (search.stet).
// 2. Those that needed a frequency move to where they disturb the least, and the settled equipment
//    that fits beside them is fixed at home (replan_making_way.stet).
// 3. The rest is placed: first what gave way, then what else was on the air, and then what wasn't
//    (replan_placing.stet).
// 4. If stages 1 to 3 switch fewer devices off with no tries, and have the same commentators on,
//    that plan is taken instead (replan_fallback.stet).
// 5. `--moves` retunes more settled equipment, to put more devices on the air (replan_moves.stet).
part of search

const equipment_ranks: List<Rank> = [:settled, :saved, :other]

pub fn propose_again(show: Show, baseline: Baseline, moves: Size, tries: Size) -> List<Carrier> {
  claim have_same_commentators(show, result, placed_first(show, baseline, tries))
  claim if moves == 0 { is_no_worse_for_tries(show, baseline, tries, result) }

  var search = without_moves(show, baseline, tries)
  search.spend_moves(moves, tries)

  // The order decides who gets which spares, so it mustn't depend on how the search got here.
  spec unsorted = search.on_air
  sorted = search.on_air.sorted_by(carrier => carrier.device)
  proof same_devices_same_count(baseline.homes, sorted, unsorted)
  sorted
}

// Stages 1 to 3.
fn run_stages(show: Show, baseline: Baseline, tries: Size) -> Search {
  claim identical(result.show, show)
  claim have_same_commentators(show, result.on_air, placed_first(show, baseline, tries))

  var search = place_commentators(show, baseline, tries)
  search.baseline = baseline
  search.make_way_for_commentators(tries)
  search.place_the_rest(tries)
  search
}

// The homes of the settled devices that aren't on them.
fn Search.away(self, on_air: [Carrier]) -> List<Carrier> {
  @equipment_in(@baseline.locked_and_settled).filter(home => not on_air.has(home))
}

// Only these are ever sent home, since a commentator is either fixed there or shut out of it.
fn Search.equipment_in(self, carriers: [Carrier]) -> List<Carrier> {
  claim every carrier in result { not is_commentators(@show, carrier) }

  carriers.filter(carrier => not @show.devices[carrier.device].is_commentator)
}
