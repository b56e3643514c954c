// Chooses what to ask the parents next, and records their answers.
import ./groups { Group, groups }
import ./guests { added_people, people_brought }
import ./obligations { Invited, honors_obligations }
import ./party { CircleId, CircleRule, HouseholdId, Party, Tie, Wish }

pub type Topic =
  | circle_rule(CircleId)    // Does inviting one of this circle mean inviting them all?
  | tie(Tie)                 // Does inviting this household mean inviting that one?
  | circle_wish(CircleId)    // How much is the undecided part of this circle wanted?
  | group_wish(HouseholdId)  // How much is this undecided household's group wanted?

// `households` are those being asked about, and `stake` is how many people they'd add to the list.
pub data Question { topic: Topic, households: List<HouseholdId>, stake: Int }

// The open questions about a list, with those that could add the most people first.
pub fn questions(party: Party, invited: Invited) -> List<Question> {
  claim every i in 1..result.size { result[i - 1].stake >= result[i].stake }
  claim if honors_obligations(party, invited) {
    every question in result {
      question.stake == people_brought(party, invited, question.households)
    }
  }

  all_groups = groups(party)

  // The sort is stable, so where stakes are equal, obligations are settled before wishes.
  open = circle_rule_topics(party, invited)
    + tie_topics(party, invited)
    + circle_wish_topics(party, invited, all_groups)
    + group_wish_topics(party, invited, all_groups)
  open
    .map(((topic, households)) => Question {
      topic,
      households,
      stake: added_people(party, invited, households),
    })
    .sorted_by(question => -question.stake)
}

type Topics = List<(Topic, List<HouseholdId>)>

fn left_out_of(party: Party, invited: Invited, circle: CircleId) -> List<HouseholdId> {
  party.households_in(circle).filter(id => not invited.has(id))
}

fn is_undecided(party: Party, id: HouseholdId) -> Bool { party.household(id).wish == :undecided }

// A circle's rule matters once the list splits it, or while some of it may yet be invited.
fn circle_rule_topics(party: Party, invited: Invited) -> Topics {
  var topics: Topics = []
  for id, circle in party.circles {
    size = party.households_in(id).size
    if circle.rule != :undecided or size < 2 { continue }
    left_out = left_out_of(party, invited, id)
    if 0 < left_out.size < size or left_out.any(other => is_undecided(party, other)) {
      topics.push((:circle_rule(id), left_out))
    }
  }

  topics
}

// Asking about every pair would take all day, so this only asks where it could be awkward: one
// household is on the list, and another from the same circle isn't.
fn tie_topics(party: Party, invited: Invited) -> Topics {
  var topics: Topics = []
  for to, household in party.households {
    // After one no, it's quicker to ask whether the household is wanted for its own sake.
    is_waiting = household.wish == :undecided and party.denied_ties.any(tie => tie.to == to)
    if invited.has(to) or is_waiting { continue }
    if possible_ties(party, invited, to).first() is some(tie) { topics.push((:tie(tie), [to])) }
  }

  topics
}

// The ties that could put a household on the list and haven't been ruled out. People list their
// aunts side by side, so the nearest neighbor comes first.
pub fn possible_ties(party: Party, invited: Invited, to: HouseholdId) -> List<Tie> {
  circles = party.circles.filter(
    (id, circle) => circle.rule == :pick_and_choose and party.household(to).is_in(id)
  )
  party
    .households_where(household => circles.any((id, _) => household.is_in(id)))
    .map(from => Tie { from, to })
    .filter(tie => invited.has(tie.from) and not party.denied_ties.has(tie))
    .sorted_by(tie => (Int(tie.from) - Int(to)).abs())
}

// One answer may do for a whole circle, which saves asking about each of its groups.
fn circle_wish_topics(party: Party, invited: Invited, all_groups: [Group]) -> Topics {
  var topics: Topics = []
  for id, circle in party.circles {
    undecided = left_out_of(party, invited, id).filter(other => is_undecided(party, other))
    group_count = all_groups.count(group => group.any(other => undecided.has(other)))
    if group_count > 2 and not circle.has_mixed_wishes {
      topics.push((:circle_wish(id), undecided))
    }
  }

  topics
}

fn group_wish_topics(party: Party, invited: Invited, all_groups: [Group]) -> Topics {
  var topics: Topics = []
  for group in all_groups {
    undecided = group.first_where(id => is_undecided(party, id)) else continue
    if not invited.has(undecided) { topics.push((:group_wish(undecided), group)) }
  }

  topics
}

pub type Answer =
  | rule(CircleId, CircleRule)
  | ties(List<Tie>)
  | no_ties(List<Tie>)
  | wish(List<HouseholdId>, Wish)
  | mixed_wishes(CircleId)

pub fn record(edit party: Party, answer: Answer) {
  match answer {
    :rule(circle, rule) => party.circle(circle).rule = rule
    :ties(ties) => for tie in ties { party.add_tie(tie) }
    :no_ties(ties) => party.denied_ties.extend(ties)
    :wish(households, wish) => for id in households { party.household(id).wish = wish }
    :mixed_wishes(circle) => party.circle(circle).has_mixed_wishes = true
  }
}
