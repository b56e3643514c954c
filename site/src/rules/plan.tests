import ./fixtures { Sketch, numbers, party_of, tie }

test "the smallest room for the wanted guests is recommended, in whatever order rooms are listed" {
  found = plan(party_of([(4, :essential), (8, :wanted), (9, :if_space)], rooms: [40, 11, 12]))
  expect found.recommended?.seats == 12
  expect numbers(found.invited) == [0, 1] and found.headcount == 12
}

test "spare seats go to the smallest groups, and never to the undecided or the unwanted" {
  var party = party_of([
    (4, :essential), (1, :if_space), (4, :undecided), (2, :if_space), (3, :if_space),
    (1, :undecided), (1, :if_obliged),
  ])
  party.ties = [tie(1, 2)]
  expect numbers(plan(party).invited) == [0, 3, 4]
}

test "in a room that's too small for everyone, the wanted come before the others" {
  party = party_of([(4, :essential), (1, :if_space), (6, :wanted), (7, :wanted)], rooms: [5, 10])
  expect plan(party).recommended?.seats == 10
  expect numbers(plan(party).invited) == [0, 2]
}

test "an obligation outweighs a wish" {
  party = Party { ..party_of([(4, :essential), (7, :if_obliged)]), ties: [tie(0, 1)] }
  expect numbers(plan(party).invited) == [0, 1] and plan(party).room.seats == 20
}

test "when the essential guests exceed every room, none is recommended and nobody is dropped" {
  party = Party { ..party_of([(12, :essential), (9, :undecided), (1, :wanted)]), ties: [tie(0, 1)] }
  expect plan(party).recommended is none
  expect numbers(plan(party).invited) == [0, 1] and plan(party).headcount == 21
}

test "a chosen room is used until the essential guests outgrow it" {
  var party = Party { ..party_of([(10, :essential), (3, :wanted)]), chosen_room: "Room for 10" }
  expect plan(party).room.seats == 10 and plan(party).recommended?.seats == 20
  party.ties = [tie(0, 1)]
  expect plan(party).room.seats == 20
}

test "a party with no households has an empty list in the smallest room" {
  expect plan(party_of([])).headcount == 0 and plan(party_of([])).room.seats == 10
}

test "nobody who's hoped for is left out while their group would still fit" (sketch: Sketch) {
  party = sketch.party()
  for room in party.rooms {
    invited = propose(party, room.seats)
    for id in party.households_where(household => household.wish is :wanted | :if_space) {
      expect invited.has(id) or headcount(party, invite(party, invited, [id])) > room.seats
    }
  }
}
