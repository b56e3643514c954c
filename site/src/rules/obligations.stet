// Follows the obligations from one household to the next.
import ./party { HouseholdId, Party, Tie, has_someone_in }

// A guest list is a set of households, so there's no way to write one that splits a household.
pub type Invited = Set<HouseholdId>

// Whether the parents have said that inviting `from` means inviting `to`, either outright or by
// calling a circle that has someone from each "all or none".
pub spec fn obliges(party: Party, from: HouseholdId, to: HouseholdId) -> Bool {
  first = party.households.get(from) else return false
  second = party.households.get(to) else return false
  party.ties.has(Tie { from, to }) or any id, circle in party.circles {
    circle.rule == :all_or_none and has_someone_in(first, id) and has_someone_in(second, id)
  }
}

pub spec fn honors_obligations(party: Party, invited: Invited) -> Bool {
  every from in invited {
    every to: HouseholdId {
      if obliges(party, from, to) { invited.has(to) }
    }
  }
}

// Whether there's no way to invite `from` without `to`, however long the chain between them.
pub spec fn brings(party: Party, from: HouseholdId, to: HouseholdId) -> Bool {
  every list: Invited {
    if honors_obligations(party, list) and list.has(from) { list.has(to) }
  }
}

// Whether inviting `added` would put a household on a list that doesn't have it yet.
pub spec fn is_newcomer(
  party: Party,
  already: Invited,
  added: [HouseholdId],
  id: HouseholdId,
) -> Bool {
  not already.has(id) and any from in added { brings(party, from, id) }
}

// The households that inviting `from` brings in a single step.
pub fn obliged_by(party: Party, from: HouseholdId) -> List<HouseholdId> {
  claim every to: HouseholdId { result.has(to) == obliges(party, from, to) }

  first = party.households.get(from) else return []
  ties = party.ties.filter(tie => tie.from == from)
  circles = party.circles.filter((id, circle) => circle.rule == :all_or_none and first.is_in(id))
  if ties.is_empty() and circles.is_empty() { return [] }
  var found = List<HouseholdId>()
  for to, second in party.households {
    if ties.has(Tie { from, to }) or circles.any((id, _) => second.is_in(id)) { found.push(to) }
  }

  found
}

// Adds households to a list, along with all that they oblige, however long or circular the chain.
pub fn invite(party: Party, already: Invited, added: [HouseholdId]) -> Invited {
  claim every id in already { result.has(id) }
  claim every id in added { result.has(id) }
  claim if honors_obligations(party, already) { honors_obligations(party, result) }

  // Nobody is added without need: any list that would do has all of this one in it.
  claim every other: Invited {
    if would_do(party, other, already, added) {
      every id in result { other.has(id) }
    }
  }

  claim every id in result { already.has(id) or is_newcomer(party, already, added, id) }
  claim every id in result { already.has(id) or added.has(id) or party.households.has(id) }

  var invited = copy already
  var waiting: List<HouseholdId> = copy added
  while waiting.pop() is some(id) {
    invariant every kept in added { invited.has(kept) or waiting.has(kept) }
    invariant every from in invited {
      already.has(from) or every to: HouseholdId {
        if obliges(party, from, to) { invited.has(to) or waiting.has(to) }
      }
    }

    invariant every other: Invited {
      if would_do(party, other, already, added) { would_do(party, other, invited, waiting) }
    }

    invariant every kept in invited {
      already.has(kept) or is_newcomer(party, already, added, kept)
    }

    invariant every next in waiting {
      any from in added { brings(party, from, next) }
    }

    invariant every next in waiting { added.has(next) or party.households.has(next) }

    if invited.add(id) { waiting.extend(obliged_by(party, id)) }
  }

  invited
}

spec fn would_do(party: Party, list: Invited, already: Invited, added: [HouseholdId]) -> Bool {
  honors_obligations(party, list)
    and every id in already { list.has(id) }
    and every id in added { list.has(id) }
}
