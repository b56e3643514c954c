// Puts each question into words, with the answers that it can have.
import ../rules/interview { Answer, Question, is_from_its_circles, ties_from_circles }
import ../rules/party { HouseholdId, Party, Tie }
import ./wording { group_name }

pub data Choice { key label: Text, answer: Answer }

pub fn prompt(party: Party, question: Question) -> Text {
  match question.topic {
    :circle_rule(circle) =>
      "If you invite anyone from {party.circle(circle).name}, must you invite them all?"
    :tie(tie) =>
      "Does inviting {party.household(tie.from).name} mean inviting {party.household(tie.to).name}?"
    :circle_wish(circle) if question.households.size < party.households_in(circle).size =>
      "How much do you want the rest of {party.circle(circle).name} there?"
    :circle_wish(circle) => "How much do you want {party.circle(circle).name} there?"
    :group_wish(_) => "How much do you want {group_name(party, question.households)} there?"
  }
}

pub fn choices(party: Party, question: Question) -> List<Choice> {
  claim result.size > 1 and every choice in result { answers(choice.answer, question) }

  // A tie's third answer rules out that pair. There's a fourth just when it would rule out more,
  // and then it leaves no tie to that household to be asked about from anyone in its circles.
  claim if question.topic is :tie(asked) {
    result.size >= 3
      and result[2].answer == :no_ties([asked])
      and if any other: Tie {
        other != asked and is_from_its_circles(party, other, asked.to) and not party.ties.has(other)
      } {
        result.size == 4
          and result[3].answer is :no_ties(ties)
          and every tie: Tie { ties.has(tie) == is_from_its_circles(party, tie, asked.to) }
      } else {
        result.size == 3
      }
  }

  match question.topic {
    :circle_rule(circle) => [
      Choice { label: "Yes, it's all or none", answer: :rule(circle, :all_or_none) },
      Choice { label: "No, we can pick and choose", answer: :rule(circle, :pick_and_choose) },
    ]
    :tie(tie) => tie_choices(party, tie)
    :circle_wish(circle) => wish_choices(question.households)
      + [Choice { label: "It depends on the household", answer: :mixed_wishes(circle) }]
    :group_wish(_) => wish_choices(question.households)
  }
}

// An answer only touches what its question was about.
spec fn answers(answer: Answer, question: Question) -> Bool {
  match answer {
    :rule(circle, rule) => question.topic == :circle_rule(circle) and rule != :undecided
    :mixed_wishes(circle) => question.topic == :circle_wish(circle)
    :ties(ties) => question.topic is :tie(asked) and ties.has(asked) and every tie in ties {
      tie == asked or (tie.from == asked.to and tie.to == asked.from)
    }
    :no_ties(ties) => question.topic is :tie(asked) and every tie in ties { tie.to == asked.to }
    :wish(households, wish) => households == question.households and wish != :undecided
  }
}

fn tie_choices(party: Party, tie: Tie) -> List<Choice> {
  var found: List<Choice> = [
    Choice { label: "Yes, it does", answer: :ties([tie]) },
    Choice { label: "Yes, and the other way too", answer: :ties([tie, tie.reversed()]) },
    Choice { label: "No, it doesn't", answer: :no_ties([tie]) },
  ]

  // A tie that's been stated stays. Its no only counts if it's removed later.
  ties = ties_from_circles(party, tie.to)
  if ties.any(other => other != tie and not party.ties.has(other)) {
    found.push(Choice { label: "No, and nobody else does", answer: :no_ties(ties) })
  }

  found
}

fn wish_choices(households: List<HouseholdId>) -> List<Choice> {
  [
    Choice { label: "They're essential", answer: :wish(households, :essential) },
    Choice { label: "We'd book a bigger room for them", answer: :wish(households, :wanted) },
    Choice { label: "Only if there's space", answer: :wish(households, :if_space) },
    Choice { label: "Only if we have to", answer: :wish(households, :if_obliged) },
  ]
}
