import ./fixtures { Sketch, add_circle, ids, party_of, tie }
import ./plan { plan }

fn asked(party: Party) -> List<(Topic, Int)> {
  questions(party, plan(party).invited).map(question => (question.topic, question.stake))
}

fn about(household: Int) -> Topic { :group_wish(HouseholdId(household)) }

test "a small household that brings a crowd is asked about before a large one" {
  var party = party_of([(3, :essential), (5, :undecided), (1, :undecided), (6, :if_obliged)])
  party.ties = [tie(2, 3), tie(2, 0)]
  expect asked(party) == [(about(2), 7), (about(1), 5)]
}

test "a circle's rule comes first, and all or none leaves one question for the whole circle" {
  var party = party_of([(1, :undecided), (2, :undecided), (3, :undecided)])
  add_circle(edit party, :undecided, [(0, 0), (1, 0), (2, 0)])
  expect asked(party)[..2] == [(:circle_rule(CircleId(0)), 6), (:circle_wish(CircleId(0)), 6)]
  record(edit party, :rule(CircleId(0), :all_or_none))
  expect asked(party) == [(about(0), 6)]
}

test "an aunt who's left out is asked about until every tie to her is ruled out" {
  var party = party_of([(2, :essential), (2, :wanted), (3, :undecided)])
  add_circle(edit party, :pick_and_choose, [(0, 0), (1, 0), (2, 0)])
  expect asked(party) == [(:tie(tie(1, 2)), 3), (about(2), 3)]
  record(edit party, :no_ties([tie(1, 2)]))
  expect asked(party) == [(about(2), 3)]
  record(edit party, :wish(ids([2]), :if_obliged))
  expect asked(party) == [(:tie(tie(0, 2)), 3)]
  record(edit party, :no_ties([tie(0, 2)]))
  expect asked(party).is_empty()
}

test "a group that gains an undecided household is a new question, about that household" {
  party = Party { ..party_of([(2, :if_obliged), (3, :undecided)]), ties: [tie(0, 1), tie(1, 0)] }
  expect asked(party) == [(about(1), 5)]
}

test "a tie is asked about however far apart a file has put the two ids" {
  var party = party_of([(2, :essential), (1, :essential)])
  add_circle(edit party, :pick_and_choose, [(0, 0), (1, 0)])
  party.households[HouseholdId(Int.min_value())] = party.Household {
    ..party.household(HouseholdId(0)),
    wish: :if_obliged,
  }

  expect asked(party) == [(:tie(tie(0, Int.min_value())), 2)]
}

fn some_answer(question: Question, choice: Int) -> Answer {
  wish = [Wish.essential, :wanted, :if_space, :if_obliged][choice % 4]
  match question.topic {
    :circle_rule(circle) =>
      :rule(circle, if choice % 3 == 0 { :all_or_none } else { :pick_and_choose })
    :tie(link) => if choice % 3 == 0 { :ties([link]) } else { :no_ties([link]) }
    :circle_wish(circle) if choice % 3 == 0 => :mixed_wishes(circle)
    :circle_wish(_) | :group_wish(_) => :wish(question.households, wish)
  }
}

test "any interview ends, repeats nothing and leaves out nobody unasked" (
  sketch: Sketch,
  choices: [u8; 11],
) {
  var party = sketch.party()
  var seen = List<Topic>()
  while questions(party, plan(party).invited).first() is some(question) {
    expect question.stake > 0 and not seen.has(question.topic)
    seen.push(question.topic)
    record(edit party, some_answer(question, choices[seen.size % 11]))
  }

  expect party.households.all((id, it) => it.wish != :undecided or plan(party).invited.has(id))
}
