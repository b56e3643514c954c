// Chooses an id for a new household or circle, so that it inherits nothing from an earlier one.
import ../party { CircleId, HouseholdId, Party, has_someone_in, own_household }

// In a file that was edited by hand, a tie may outlast its household. The parents' id isn't given
// out again either, or a guest's household would be taken for theirs.
pub fn unused_household_id(party: Party) -> HouseholdId {
  claim result != own_household and not party.households.has(result)
  claim not is_in_a_tie(party, result)

  ties = party.ties + party.denied_ties
  used = party.households.keys() + [own_household] + ties.map(it => it.from) + ties.map(it => it.to)
  HouseholdId(unused_number(used.map(id => Int(id))))
}

pub spec fn is_in_a_tie(party: Party, id: HouseholdId) -> Bool {
  any tie in party.ties + party.denied_ties { tie.from == id or tie.to == id }
}

pub fn unused_circle_id(party: Party) -> CircleId {
  claim not party.circles.has(result)
  claim every _, household in party.households { not has_someone_in(household, result) }

  joined =
    party.households.values().flat_map(it => it.members.flat_map(person => copy person.circles))
  CircleId(unused_number((party.circles.keys() + joined).map(id => Int(id))))
}

// Ids give the order in which things were listed, so this is above them all if it can be.
fn unused_number(used: [Int]) -> Int {
  claim not used.has(result)

  var number = (used.max() else -1).checked_add(1) else 0
  while used.has(number) { number += 1 }
  number
}
