import ./fixtures { Few, Sketch, ids, party_of }

test "an extra invitation always lands on the list, in the room that was named" (
  sketch: Sketch,
  choice: Few,
) {
  var party = sketch.party()
  party.chosen_room = party.rooms.get(choice)?.name
  for extra in extras(party, plan(party)) {
    room = extra.room else continue
    var changed = copy party
    invite_extra(edit changed, extra.group, room)
    after = plan(changed)
    expect after.room == room and extra.group.all(id => after.invited.has(id))
  }
}

test "an invitation only picks a room if that isn't the recommended one" {
  (wish, picked) = each<(Wish, Text?)>((:wanted, none), (:if_space, "Room for 20"))
  var party = party_of([(4, :essential), (5, wish), (3, :undecided)])
  invite_extra(edit party, ids([2]), party.rooms[1])
  expect party.chosen_room == picked
}
