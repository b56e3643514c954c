// The lemmas behind the claims about headcounts.
part of guests

proof fn sums_in_any_order(party: Party, ids: [HouseholdId]) {
  require ids.all_distinct(id => id)
  claim ids.sum(id => household_size(party, id))
    == party.households.keys().sum(id => if ids.has(id) { size_of(party, id) } else { 0 })

  if ids.last() is some(last) {
    rest = ids[..ids.size - 1]
    sums_in_any_order(party, rest)
    if party.households.keys().find(last) is some(at) {
      sum_differs_at(
        party.households.keys(),
        at,
        id => if ids.has(id) { size_of(party, id) } else { 0 },
        id => if rest.has(id) { size_of(party, id) } else { 0 },
      )
    }
  }
}

pub proof fn longer_list_has_more_people(party: Party, shorter: Invited, longer: Invited) {
  require every id in shorter { longer.has(id) }
  claim people_on(party, shorter) <= people_on(party, longer)
}
