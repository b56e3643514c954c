// Gives out the seats that a list leaves over.
import ./groups { come_together, groups }
import ./guests { added_people, people_brought }
import ./limits { Limits, fits, is_within, shorter_list_fits }
import ./obligations { Invited, brings, honors_obligations, invite }
import ./party { HouseholdId, Party, Wish }

part proofs/spare_seats

// Gives spare seats to the households that have this wish. Those that bring the fewest people go
// first, so that one large group doesn't use up the seats of several small ones. One that
// would go over a limit is passed over.
pub fn fill(party: Party, start: Invited, wish: Wish, limits: Limits) -> Invited {
  proved require honors_obligations(party, start)
  claim honors_obligations(party, result) and every id in start { result.has(id) }
  claim is_within(party, result, limits) or identical(result, start)
  claim adds_only_hopefuls(party, start, wish, result)
  claim is_filled_in_turn(party, start, wish, limits, result)

  if not fits(party, start, limits) {
    proof overflow_leaves_no_turn(party, start, wish, limits)
    return start
  }

  queue = turns(party, start, wish)
  var invited = copy start
  for done, turn in queue {
    invariant honors_obligations(party, invited) and is_within(party, invited, limits)
    invariant every id in start { invited.has(id) }
    invariant every id in invited { start.has(id) or party.households.has(id) }
    invariant every id in invited {
      start.has(id) or any at in 0..done {
        invited.has(queue[at].household) and brings(party, queue[at].household, id)
      }
    }

    invariant every at in 0..done {
      has_had_turn(party, start, wish, limits, invited, queue[at].household)
    }

    larger = invite(party, invited, [turn.household])
    prove every list: Invited {
      if honors_obligations(party, list)
          and list.has(turn.household)
          and has_those_ahead(party, start, wish, invited, turn.people, list) {
        is_within(party, larger, limits) or not is_within(party, list, limits)
      }
    } by {
      prove every id in invited { list.has(id) }
      shorter_list_fits(party, larger, list, limits)
    }

    if fits(party, larger, limits) { invited = larger }
  }

  prove every turn in queue {
    every id: HouseholdId {
      if come_together(party, turn.household, id) {
        has_had_turn(party, start, wish, limits, invited, id)
      }
    }
  } by {
    group_shares_its_turn(party, start, wish, limits, invited, turn.household)
  }

  invited
}

data Turn { household: HouseholdId, people: Int }

// A group's households all bring the same people, so its first hopeful stands for the rest.
fn turns(party: Party, start: Invited, wish: Wish) -> List<Turn> {
  proved require honors_obligations(party, start)
  claim every turn in result {
    has_wish(party, turn.household, wish)
      and turn.people == people_brought(party, start, [turn.household])
  }

  claim every id: HouseholdId {
    if has_wish(party, id, wish) {
      any turn in result { come_together(party, turn.household, id) }
    }
  }

  claim every later in 0..result.size {
    every earlier in 0..later { result[earlier].people <= result[later].people }
  }

  var found = List<Turn>()
  all_groups = groups(party)
  for done, group in all_groups {
    invariant every earlier in all_groups[..done] {
      every id in earlier {
        if has_wish(party, id, wish) {
          any turn in found { come_together(party, turn.household, id) }
        }
      }
    }

    household = group.first_where(id => party.household(id).wish == wish) else continue
    found.push(Turn { household, people: added_people(party, start, [household]) })
  }

  found.sorted_by(turn => (turn.people, Int(turn.household)))
}

spec fn has_wish(party: Party, id: HouseholdId, wish: Wish) -> Bool {
  party.households.get(id) is some(household) and household.wish == wish
}

// Whoever is added has this wish, or is brought by someone on the list who does.
pub spec fn adds_only_hopefuls(party: Party, start: Invited, wish: Wish, invited: Invited) -> Bool {
  every id in invited {
    if not start.has(id) {
      party.households.has(id)
        and any from in invited { has_wish(party, from, wish) and brings(party, from, id) }
    }
  }
}

// A household that has this wish is only left out if it doesn't fit beside `start` and those whose
// turn came first: the invited ones that have the same wish, and bring no more people than it does.
pub spec fn is_filled_in_turn(
  party: Party,
  start: Invited,
  wish: Wish,
  limits: Limits,
  invited: Invited,
) -> Bool {
  every id: HouseholdId {
    if has_wish(party, id, wish) { has_had_turn(party, start, wish, limits, invited, id) }
  }
}

spec fn has_had_turn(
  party: Party,
  start: Invited,
  wish: Wish,
  limits: Limits,
  invited: Invited,
  id: HouseholdId,
) -> Bool {
  invited.has(id) or every list: Invited {
    if honors_obligations(party, list)
        and list.has(id)
        and has_those_ahead(party, start, wish, invited, people_brought(party, start, [id]), list) {
      not is_within(party, list, limits)
    }
  }
}

spec fn has_those_ahead(
  party: Party,
  start: Invited,
  wish: Wish,
  invited: Invited,
  people: Int,
  list: Invited,
) -> Bool {
  every id in start { list.has(id) } and every id in invited {
    if has_wish(party, id, wish) and people_brought(party, start, [id]) <= people { list.has(id) }
  }
}

// Any list that has all of `invited` and this household too would overflow, or cost too much.
pub spec fn has_no_space(party: Party, invited: Invited, id: HouseholdId, limits: Limits) -> Bool {
  every list: Invited {
    if honors_obligations(party, list)
        and list.has(id)
        and every kept in invited { list.has(kept) } {
      not is_within(party, list, limits)
    }
  }
}
