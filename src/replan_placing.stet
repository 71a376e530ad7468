// Stage 3 of a replan: the equipment fits around the commentators, one rank at a time.
part of search

fn Search.place_the_rest(edit self, tries: Size) {
  claim @has_commentators_of(old self)

  // Those who gave way choose first, but needn't take a frequency that someone else could keep.
  homes = @equipment_in(@baseline.homes)
  var everyone_home = unproved_join_each(@show, @on_air, homes)
  fill(@show, edit everyone_home, @unfixed(:settled))
  @on_air = @down_to(:settled, everyone_home)
  @place(:settled, tries)

  @on_air = unproved_join_each(@show, @on_air, homes)
  @place(:saved, tries)
  @on_air = @with_homes_and_ranks_restored(@on_air)

  @place(:other, tries)
  @on_air = @with_homes_and_ranks_restored(@on_air)
}

// Tries may have freed a device's home, or a frequency for one who outranks its present holder.
// This sends the first home, and gives the second the frequency.
fn Search.with_homes_and_ranks_restored(self, trial: [Carrier]) -> List<Carrier> {
  claim have_same_commentators(@show, result, trial)

  // Each change adds to a higher rank or sends a device home, so they come to an end.
  var on_air = copy trial
  loop {
    before = copy on_air
    for home in @equipment_in(@baseline.homes) {
      if on_air.has(home) { continue }
      others = all_but(on_air, home.device)
      if unproved_can_join(@show, others, home) { on_air = others + [home] }
    }

    for rank in equipment_ranks {
      var ahead = @down_to(rank, on_air)
      fill(@show, edit ahead, @unfixed(rank))
      if ahead.any(carrier => not on_air.has(carrier)) {
        on_air = unproved_join_each(@show, ahead, on_air)
      }
    }

    if on_air == before { return on_air }
  }
}
