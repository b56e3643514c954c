import ./fixtures { PricedSketch, party_of }
import ./model { recommend_slowly }
import ./party { Prices }

test "with a budget, the recommended room is the slow model's" (sketch: PricedSketch) {
  for budget in 0..50 by 7 {
    party = Party { ..sketch.party(), budget }
    expect recommended_room(party) == recommend_slowly(party, budget)
  }
}

test "of two rooms that do equally well, the first listed is recommended" {
  rooms = ["Hanok", "Garden"].map(name => Room { name, seats: 10, prices: Prices { adult: 100 } })
  party = Party { ..party_of([(3, :essential), (2, :wanted)]), rooms, budget: each(0, 300, 500) }
  expect recommended_room(party)?.name == "Hanok"
}
