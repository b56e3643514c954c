import ./fixtures { Few, PricedSketch, Sketch, ids, party_of }
import ./model { cost_slowly }
import ./party { Prices }

test "an extra invitation always lands on the list, in the room that was named" (
  sketch: Sketch,
  choice: Few,
) {
  var party = sketch.party()
  party.picked_room = party.rooms.get(choice)?.name
  for extra in extras(party, plan(party)) {
    offer = extra.offer else continue
    var changed = copy party
    invite_extra(edit changed, offer)
    after = plan(changed)
    expect after.room == offer.room and extra.group.all(id => after.invited.has(id))
  }
}

test "an invitation only picks a room if that isn't the recommended one" {
  (wish, picked) = each<(Wish, Text?)>((:wanted, none), (:if_space, "Room for 20"))
  var party = party_of([(4, :essential), (5, wish), (3, :undecided)])
  offer = Offer { group: ids([2]), room: party.rooms[1], raised_budget: none }
  invite_extra(edit party, offer)
  expect party.picked_room == picked
}

test "with a budget, an invitation lands as its card said, and within the budget" (
  sketch: PricedSketch,
  choice: Few,
) {
  var party = sketch.party()
  party.picked_room = party.rooms.get(choice)?.name
  budget = party.budget else panic("the sketch has a budget")
  current = plan(party)
  for extra in extras(party, current) {
    offer = extra.offer else continue
    needed = cost_slowly(party, offer.room, invite(party, current.invited, extra.group))
    expect offer.raised_budget == if needed > budget { Budget.of(needed) } else { none }

    var changed = copy party
    invite_extra(edit changed, offer)
    after = plan(changed)
    paid = cost_slowly(changed, offer.room, after.invited)
    expect after.room == offer.room and extra.group.all(id => after.invited.has(id))
    expect changed.budget == max(budget, needed) and paid <= max(budget, needed)
    expect preview_invite(party, current, offer).plan.cost == paid
  }
}

// The two smaller houses take the small room's seats first, so House 3 has to be essential. Then
// only the large room has seats for either of them.
test "an invitation stays in its room when making the group essential would recommend another" {
  var party =
    party_of([(1, :essential), (2, :wanted), (2, :wanted), (3, :undecided)], rooms: [5, 8])
  for id in ids([1, 2]) {
    for edit person in party.household(id).members { person.age = :child }
  }

  party.rooms[0].prices = Prices { adult: 1, child: 0 }
  party.rooms[1].prices = Prices { adult: 1, child: 2 }
  party.budget = 8
  room = copy party.rooms[0]
  after = invite_extra(edit party, Offer { group: ids([3]), room, raised_budget: none })
  expect after.room == room
    and recommendation(party, after) != room
    and after.invited.has(HouseholdId(3))
}

test "the dearest list that a room can hold is within the largest budget" {
  var party = party_of([(1, :essential), (999, :undecided)], rooms: [1000])
  party.rooms[0].prices = Prices { adult: 100_000_000, fee: 100_000_000, minimum_adults: 1000 }
  for edit person in party.household(HouseholdId(1)).members { person.age = :child }
  party.budget = 0
  expect extras(party, plan(party))[0].offer?.raised_budget == 200_000_000_000
}
