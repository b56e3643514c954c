import ./fixtures { Few, Sketch }

test "an extra invitation always lands on the list, in the room that was named" (
  sketch: Sketch,
  choice: Few,
) {
  var party = sketch.party()
  party.chosen_room = party.rooms.get(choice)?.name
  for extra in extras(party, plan(party)) {
    room = extra.room else continue
    var changed = copy party
    invite_extra(edit changed, extra.group, room)
    after = plan(changed)
    expect after.room == room and extra.group.all(id => after.invited.has(id))
  }
}
