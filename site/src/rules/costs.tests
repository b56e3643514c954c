import ./fixtures { ids, party_of }

// Household 0 has three adults, two children and a baby, and the other is never invited.
fn cost_of_family(prices: Prices) -> Int {
  var party = party_of([(6, :essential), (4, :undecided)])
  for position, age in [Age.child, :baby, :child] {
    party.household(HouseholdId(0)).members[position].age = age
  }

  cost(party, prices, Set.of(ids([0])))
}

test cost_of_family {
  Prices { adult: 100 }                               => 500
  Prices { adult: 100, child: 0 }                     => 300
  Prices { adult: 100, child: 10, fee: 1 }            => 321
  Prices { adult: 100, child: 10, minimum_adults: 3 } => 320
  Prices { adult: 100, child: 10, minimum_adults: 4 } => 420
  Prices { adult: 0, child: 10, minimum_adults: 9 }   => 20
}

test "an empty list still pays the fee and the minimum" {
  expect cost(party_of([]), Prices { adult: 100, fee: 7, minimum_adults: 2 }, Set()) == 207
}
