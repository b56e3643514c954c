// What a button would do to the list. An answer, Invite and Take off each show this first.
import ./obligations { Invited }
import ./party { HouseholdId }
import ./plan { Plan }

// `plan` is the one that the button leads to. Spare seats are given out afresh for it, so besides
// what the button is for, other households may be `gaining` a seat or `leaving` the list.
pub data Preview { plan: Plan, gaining: Invited, leaving: Invited }

// `expected` is today's list, with the households that the button is for put on it or taken off.
// The page names those anyway, so they're not among the others.
pub fn Preview.new(take plan: Plan, expected: Invited) -> Preview {
  claim identical(result.plan, old plan)
  claim every id: HouseholdId {
    result.gaining.has(id) == (result.plan.invited.has(id) and not expected.has(id))
      and result.leaving.has(id) == (expected.has(id) and not result.plan.invited.has(id))
  }

  Preview {
    gaining: plan.invited.difference(expected),
    leaving: expected.difference(plan.invited),
    plan,
  }
}
