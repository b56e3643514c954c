import ../rules/fixtures { Few, Sketch }
import ../rules/interview { Topic, questions, record }
import ../rules/plan { plan }

test "whichever of the offered answers are given, in any room, no question comes back" (
  sketch: Sketch,
  steps: [(u8, Few); 11],
) {
  var party = sketch.party()
  var answered = List<Topic>()
  loop {
    (choice, room) = steps[answered.size % 11]
    party.chosen_room = party.rooms.get(room)?.name
    invited = plan(party).invited
    open = questions(party, invited)
    expect open.all(question => not answered.has(question.topic))
    if open.is_empty() { break }

    // "Ask me later" can bring any of them to the front.
    question = open[Int(choice) / 5 % open.size]
    offered = choices(party, invited, question)
    answered.push(question.topic)
    record(edit party, offered[Int(choice) % offered.size].answer)
  }
}
