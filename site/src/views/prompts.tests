import ../rules/fixtures { Few, Sketch, add_circle, ids }
import ../rules/interview { Topic, questions, record }
import ../rules/plan { plan }

test "whichever of the offered answers are given, in any room, no question comes back" (
  sketch: Sketch,
  steps: [(u8, Few); 11],
) {
  var party = sketch.party()
  var answered = List<Topic>()
  loop {
    (choice, room) = steps[answered.size % 11]
    party.picked_room = party.rooms.get(room)?.name
    invited = plan(party).invited
    open = questions(party, invited)
    expect open.all(question => not answered.has(question.topic))
    if open.is_empty() { break }

    // "Ask me later" can bring any of them to the front.
    question = open[Int(choice) / 5 % open.size]
    offered = choices(party, question)
    answered.push(question.topic)
    record(edit party, offered[Int(choice) % offered.size].answer)
  }
}

test "after \"nobody else\", no tie to that household is asked about from anyone then in its circles" (
  sketch: Sketch,
  steps: [(u8, Few); 11],
) {
  var party = sketch.party(), settled = List<Tie>(), turn = 0

  // The question could only come back if others in a circle join the list later.
  party.ties.truncate(2)
  party.set_wish(ids([2, 3, 4, 5]), :undecided)
  add_circle(edit party, :pick_and_choose, [(0, 0), (1, 0), (2, 0), (3, 0)])
  add_circle(edit party, :undecided, [(1, 0), (3, 0), (4, 0), (5, 0)])
  loop {
    (choice, room) = steps[turn % 11]
    turn += 1
    party.picked_room = party.rooms.get(room)?.name
    invited = plan(party).invited
    open = questions(party, invited)
    expect not settled.any(tie => open.any(question => question.topic == :tie(tie)))
    if open.is_empty() { break }

    question = open[Int(choice) / 5 % open.size]
    offered = choices(party, question)
    given = offered.first_where(it => it.label == "No, and nobody else does")
      else offered[Int(choice) % offered.size]
    record(edit party, given.answer)
    if question.topic is :tie(asked) and given.label == "No, and nobody else does" {
      for circle in party.household(asked.to).members.flat_map(person => copy person.circles) {
        settled.extend(party.households_in(circle).map(from => Tie { from, to: asked.to }))
      }

      // Removing a tie by hand mustn't raise the question either.
      party.ties.retain(tie => tie.to != asked.to)
    }
  }
}
