// Where the parents have drawn their line: who's essential, and who else is worth a bigger room.
import ./guests { headcount, people_on }
import ./obligations { Invited, brings, honors_obligations, invite }
import ./party { HouseholdId, Party, Wish }

// The essential households, and all that they oblige.
pub fn essential_guests(party: Party) -> Invited {
  claim identical(result, down_to(party, :essential))

  down_to(party, :essential)
}

// How many seats they need. No room with fewer can be recommended, or kept as the pick.
pub fn essential_count(party: Party) -> Int {
  claim result == people_on(party, down_to(party, :essential))

  headcount(party, essential_guests(party))
}

// The households that are essential or worth a bigger room, and all that they oblige.
pub fn above_line(party: Party) -> Invited {
  claim identical(result, down_to(party, :wanted))

  down_to(party, :wanted)
}

// How many of the people above the line a list leaves out.
pub fn people_cut(party: Party, invited: Invited) -> Int {
  claim result == people_on(party, above_line(party).difference(invited))

  headcount(party, above_line(party).difference(invited))
}

// The households that are wanted at least as much as `weakest`, and all that they oblige.
pub fn down_to(party: Party, weakest: Wish) -> Invited {
  claim honors_obligations(party, result)
  claim has_all_down_to(party, result, weakest)
  claim has_only_down_to(party, result, weakest)
  claim every other: Invited {
    if honors_obligations(party, other) and has_all_down_to(party, other, weakest) {
      every id in result { other.has(id) }
    }
  }

  invite(party, Set(), party.households_where(household => Int(household.wish) <= Int(weakest)))
}

pub spec fn has_all_down_to(party: Party, invited: Invited, weakest: Wish) -> Bool {
  every id, household in party.households {
    if is_at_least(household.wish, weakest) { invited.has(id) }
  }
}

// Each household on the list is wanted at least this much, or is brought by one there that is.
pub spec fn has_only_down_to(party: Party, invited: Invited, weakest: Wish) -> Bool {
  every id in invited {
    party.households.has(id) and any from, household in party.households {
      is_at_least(household.wish, weakest) and invited.has(from) and brings(party, from, id)
    }
  }
}

// The code goes by the order of Wish's rows, so the claims spell that order out for themselves.
pub spec fn is_at_least(wish: Wish, weakest: Wish) -> Bool {
  match weakest {
    :essential => wish is :essential
    :wanted => wish is :essential | :wanted
    :if_space => wish is :essential | :wanted | :if_space
    :undecided => wish is not :if_obliged
    :if_obliged => true
  }
}

// Only these are ever given a seat for their own sake.
pub spec fn is_hoped_for(party: Party, id: HouseholdId) -> Bool {
  party.households.get(id) is some(household) and household.wish is :essential | :wanted | :if_space
}
