// The lemmas behind the claims about spare seats.
part of spare_seats

proof fn overflow_leaves_no_turn(party: Party, start: Invited, wish: Wish, limits: Limits) {
  require not is_within(party, start, limits)
  claim is_filled_in_turn(party, start, wish, limits, start)
}

proof fn group_shares_its_turn(
  party: Party,
  start: Invited,
  wish: Wish,
  limits: Limits,
  invited: Invited,
  first: HouseholdId,
) {
  require honors_obligations(party, invited)
    and has_had_turn(party, start, wish, limits, invited, first)
  claim every id: HouseholdId {
    if come_together(party, first, id) { has_had_turn(party, start, wish, limits, invited, id) }
  }

  prove every id: HouseholdId {
    if come_together(party, first, id) {
      people_brought(party, start, [id]) == people_brought(party, start, [first])
    }
  }
}

pub proof fn left_out_for_lack_of_space(
  party: Party,
  start: Invited,
  wish: Wish,
  limits: Limits,
  filled: Invited,
  final: Invited,
) {
  require is_filled_in_turn(party, start, wish, limits, filled)
  require every id in start { final.has(id) }
  require every id in filled { final.has(id) }
  claim every id, household in party.households {
    if household.wish == wish and not final.has(id) { has_no_space(party, final, id, limits) }
  } by {
    prove has_had_turn(party, start, wish, limits, filled, id)
  }
}
