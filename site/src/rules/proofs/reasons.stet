// The lemmas behind the claim that a list is explained in full.
part of reasons

proof fn arrivals_extend_list(
  party: Party,
  invited: Invited,
  explained: [Arrival],
  already: Invited,
  chosen: [HouseholdId],
  more: [Arrival],
) {
  require honors_obligations(party, invited) and is_part_of_list(party, invited, explained)
  require every id: HouseholdId { already.has(id) == lists(explained, id) }
  require every id in chosen { invited.has(id) and is_hoped_for(party, id) }
  require every id: HouseholdId { lists(more, id) == is_newcomer(party, already, chosen, id) }
  require more.all_distinct(arrival => arrival.household)
  require every arrival in more {
    (arrival.reason == :own_sake) == chosen.has(arrival.household)
  }

  require every at, arrival in more { is_true(party, arrival, more[..at]) }
  claim is_part_of_list(party, invited, explained + more)

  reasons_stay_true(party, explained, more)
  prove every arrival in more {
    invited.has(arrival.household) and not lists(explained, arrival.household)
  }

  prove every arrival in more {
    every to: HouseholdId {
      if obliges(party, arrival.household, to) { lists(explained, to) or lists(more, to) }
    }
  }
}

proof fn reasons_stay_true(party: Party, first: [Arrival], second: [Arrival]) {
  spec both = first + second
  claim every id: HouseholdId { lists(both, id) == (lists(first, id) or lists(second, id)) }
  claim if every at, arrival in first { is_true(party, arrival, first[..at]) }
      and every at, arrival in second { is_true(party, arrival, second[..at]) } {
    every at, arrival in both { is_true(party, arrival, both[..at]) }
  }
}
