import ./fixtures { PricedSketch, numbers, party_of, tie }
import ./party { HouseholdId, Prices }

fn recommended(party: Party) -> Room? { recommendation(party, plan(party)) }

test "the smallest room for the wanted guests is recommended, in whatever order rooms are listed" {
  party = party_of([(4, :essential), (8, :wanted), (9, :if_space)], rooms: [40, 11, 12])
  found = plan(party)
  expect recommended(party)?.seats == 12
  expect numbers(found.invited) == [0, 1] and found.headcount == 12
}

test "spare seats go to the smallest groups, and never to the undecided or the unwanted" {
  var party = party_of([
    (4, :essential), (1, :if_space), (4, :undecided), (2, :if_space), (3, :if_space),
    (1, :undecided), (1, :if_obliged),
  ])
  party.ties = [tie(1, 2)]
  expect numbers(plan(party).invited) == [0, 3, 4]
}

test "in a room that's too small for everyone, the wanted come before the others" {
  party = party_of([(4, :essential), (1, :if_space), (6, :wanted), (7, :wanted)], rooms: [5, 10])
  expect recommended(party)?.seats == 10
  expect numbers(plan(party).invited) == [0, 2]
}

test "an obligation outweighs a wish" {
  party = Party { ..party_of([(4, :essential), (7, :if_obliged)]), ties: [tie(0, 1)] }
  expect numbers(plan(party).invited) == [0, 1] and plan(party).room.seats == 20
}

test "when the essential guests exceed every room, none is recommended and nobody is dropped" {
  party = Party { ..party_of([(12, :essential), (9, :undecided), (1, :wanted)]), ties: [tie(0, 1)] }
  expect recommended(party) is none and plan(party).overflows()
  expect numbers(plan(party).invited) == [0, 1] and plan(party).headcount == 21
}

test "a chosen room is used until the essential guests outgrow it" {
  var party = Party { ..party_of([(10, :essential), (3, :wanted)]), picked_room: "Room for 10" }
  expect plan(party).room.seats == 10 and recommended(party)?.seats == 20
  party.ties = [tie(0, 1)]
  expect plan(party).room.seats == 20
}

test "a party with no households has an empty list in the smallest room" {
  expect plan(party_of([])).headcount == 0 and plan(party_of([])).room.seats == 10
}

test "prices and ages alone change no list or recommendation" (sketch: PricedSketch) {
  priced = Party { ..sketch.party(), budget: none }
  var plain = copy priced
  for edit room in plain.rooms { room.prices = none }
  for _, edit household in plain.households {
    for edit person in household.members { person.age = :adult }
  }

  expect recommended(priced)?.name == recommended(plain)?.name
  for index, room in priced.rooms {
    expect propose(priced, room) == propose(plain, plain.rooms[index])
  }
}

test "a household that costs too much is passed over with whom it brings, and a later one may come" {
  var party = party_of([(2, :essential), (1, :wanted), (1, :if_obliged), (3, :wanted)], rooms: [10])
  party.ties = [tie(1, 2)]
  for edit person in party.household(HouseholdId(3)).members { person.age = :child }
  party.rooms[0].prices = Prices { adult: 100, child: 50 }
  (budget, invited) = each<(Int, List<Int>)>((0, [0]), (349, [0]), (399, [0, 3]), (400, [0, 1, 2]))
  party.budget = budget
  expect numbers(plan(party).invited) == invited
}

test "a pick is kept while it seats the essential guests, however far over budget" {
  var party = party_of([(3, :essential), (2, :wanted)])
  (party.rooms[0].prices, party.rooms[1].prices) = (Prices { adult: 1 }, Prices { adult: 100 })
  (party.budget, party.picked_room) = (5, "Room for 20")
  found = plan(party)
  expect (recommended(party)?.seats, found.room.seats, found.headcount, found.cost)
    == (10, 20, 3, 300)
}
