// Chooses what to ask the parents next, tries their answers out, and records them.
import ./above_line { essential_count }
import ./groups { Group, groups, is_group }
import ./guests { added_people, people_brought }
import ./obligations { Invited, honors_obligations, obliges }
import ./party {
  Circle, CircleId, CircleRule, HouseholdId, Party, Tie, Wish, has_set_wish, has_someone_in,
  names_tell_rooms_apart,
}
import ./plan { Plan, plan }
import ./previews { Preview }

pub type Topic =
  | circle_rule(CircleId)    // Does inviting one of this circle mean inviting them all?
  | tie(Tie)                 // Does inviting this household mean inviting that one?
  | circle_wish(CircleId)    // How much is the undecided part of this circle wanted?
  | group_wish(HouseholdId)  // How much is this undecided household's group wanted?

// `households` are those being asked about, and `stake` is how many people they'd add to the list.
pub data Question { topic: Topic, households: List<HouseholdId>, stake: Int }

// The open questions about a list, with those that could add the most people first.
pub fn questions(party: Party, invited: Invited) -> List<Question> {
  claim every i in 1..result.size { result[i - 1].stake >= result[i].stake }
  claim if honors_obligations(party, invited) {
    every question in result {
      question.stake == people_brought(party, invited, question.households)
    }
  }

  claim if honors_obligations(party, invited) {
    every question in result { is_open(party, invited, question.topic, question.households) }
  }

  // Nobody is left off the list without the parents being asked.
  claim if honors_obligations(party, invited) {
    every id, household in party.households {
      if household.wish == :undecided and not invited.has(id) {
        any question in result { question.households.has(id) }
      }
    }
  }

  all_groups = groups(party)

  // The sort is stable, so where stakes are equal, obligations are settled before wishes.
  open = circle_rule_topics(party, invited)
    + tie_topics(party, invited)
    + circle_wish_topics(party, invited, all_groups)
    + group_wish_topics(party, invited, all_groups)
  open
    .map(((topic, households)) => Question {
      topic,
      households,
      stake: added_people(party, invited, households),
    })
    .sorted_by(question => -question.stake)
}

// A question is about something that's undecided, and about just the households that it could add.
spec fn is_open(party: Party, invited: Invited, topic: Topic, asked: [HouseholdId]) -> Bool {
  match topic {
    :circle_rule(circle) => party.circles.get(circle)?.rule == :undecided
      and every id: HouseholdId { asked.has(id) == is_left_out_of(party, invited, circle, id) }
    :tie(tie) => asked == [tie.to]
      and invited.has(tie.from)
      and not invited.has(tie.to)
      and not party.denied_ties.has(tie)
    :circle_wish(circle) => every id: HouseholdId {
      asked.has(id)
        == (is_left_out_of(party, invited, circle, id)
          and party.households.get(id)?.wish == :undecided)
    }
    :group_wish(first) => party.households.get(first)?.wish == :undecided
      and asked.has(first)
      and is_group(party, asked)
      and every id in asked { not invited.has(id) }
  }
}

spec fn is_left_out_of(party: Party, invited: Invited, circle: CircleId, id: HouseholdId) -> Bool {
  party.households.get(id) is some(household)
    and has_someone_in(household, circle)
    and not invited.has(id)
}

type Topics = List<(Topic, List<HouseholdId>)>

fn left_out_of(party: Party, invited: Invited, circle: CircleId) -> List<HouseholdId> {
  claim every id: HouseholdId { result.has(id) == is_left_out_of(party, invited, circle, id) }

  party.households_in(circle).filter(id => not invited.has(id))
}

fn is_undecided(party: Party, id: HouseholdId) -> Bool { party.household(id).wish == :undecided }

// A circle's rule matters once the list splits it, or while some of it may yet be invited.
fn circle_rule_topics(party: Party, invited: Invited) -> Topics {
  claim every (topic, asked) in result { is_open(party, invited, topic, asked) }

  var topics: Topics = []
  for id, circle in party.circles {
    size = party.households_in(id).size
    if circle.rule != :undecided or size < 2 { continue }
    left_out = left_out_of(party, invited, id)
    if 0 < left_out.size < size or left_out.any(other => is_undecided(party, other)) {
      topics.push((:circle_rule(id), left_out))
    }
  }

  topics
}

// Asking about every pair would take all day, so this only asks where it could be awkward: one
// household is on the list, and another from the same circle isn't.
fn tie_topics(party: Party, invited: Invited) -> Topics {
  claim every (topic, asked) in result { is_open(party, invited, topic, asked) }

  var topics: Topics = []
  for to, household in party.households {
    // After one no, it's quicker to ask whether the household is wanted for its own sake.
    is_waiting = household.wish == :undecided and party.denied_ties.any(tie => tie.to == to)
    if invited.has(to) or is_waiting { continue }
    if possible_ties(party, invited, to).first() is some(tie) { topics.push((:tie(tie), [to])) }
  }

  topics
}

// The ties that could put a household on the list and haven't been ruled out. People list their
// aunts side by side, so the nearest neighbor comes first.
fn possible_ties(party: Party, invited: Invited, to: HouseholdId) -> List<Tie> {
  claim every tie in result {
    tie.to == to and invited.has(tie.from) and not party.denied_ties.has(tie)
  }

  claim every from in invited {
    if not party.denied_ties.has(Tie { from, to }) {
      result.has(Tie { from, to }) == is_within_a_circle(party, Tie { from, to })
    }
  }

  circles = party.circles.filter(
    (id, circle) => circle.rule == :pick_and_choose and party.household(to).is_in(id)
  )
  ties = party
    .households_where(household => circles.any((id, _) => household.is_in(id)))
    .map(from => Tie { from, to })
  prove every from: HouseholdId {
    ties.has(Tie { from, to }) == is_within_a_circle(party, Tie { from, to })
  }

  // A large circle can have a no for every pair, so those are only gone through once.
  denied = party.denied_ties.filter(tie => tie.to == to)
  ties
    .filter(tie => invited.has(tie.from) and not denied.has(tie))
    .sorted_by(tie => (i128(Int(tie.from)) - Int(to)).abs())
}

spec fn is_within_a_circle(party: Party, tie: Tie) -> Bool {
  first = party.households.get(tie.from) else return false
  second = party.households.get(tie.to) else return false
  any id, circle in party.circles {
    circle.rule == :pick_and_choose and has_someone_in(first, id) and has_someone_in(second, id)
  }
}

// The ties that "nobody else does" says no to. They're from households on the list or off it, in
// circles with any rule, since either can change later.
pub fn ties_from_circles(party: Party, to: HouseholdId) -> List<Tie> {
  claim every tie: Tie { result.has(tie) == is_from_its_circles(party, tie, to) }

  second = party.households.get(to) else return []
  circles = party.circles.filter((id, _) => second.is_in(id))
  var ties = List<Tie>()
  for from, first in party.households {
    invariant every tie: Tie {
      ties.has(tie) == (is_from_its_circles(party, tie, to) and not _rest.has(tie.from))
    }

    if from == to or not circles.any((id, _) => first.is_in(id)) { continue }
    if not party.denied_ties.has(Tie { from, to }) { ties.push(Tie { from, to }) }
  }

  ties
}

// The tie is to this household, from another in one of its circles, and hasn't had a no.
pub spec fn is_from_its_circles(party: Party, tie: Tie, to: HouseholdId) -> Bool {
  first = party.households.get(tie.from) else return false
  second = party.households.get(to) else return false
  tie.to == to
    and tie.from != to
    and not party.denied_ties.has(tie)
    and any id, _ in party.circles { has_someone_in(first, id) and has_someone_in(second, id) }
}

// One answer may do for a whole circle, which saves asking about each of its groups.
fn circle_wish_topics(party: Party, invited: Invited, all_groups: [Group]) -> Topics {
  claim every (topic, asked) in result { is_open(party, invited, topic, asked) }

  var topics: Topics = []
  for id, circle in party.circles {
    undecided = left_out_of(party, invited, id).filter(other => is_undecided(party, other))
    group_count = all_groups.count(group => group.any(other => undecided.has(other)))
    if group_count > 2 and not circle.has_mixed_wishes {
      topics.push((:circle_wish(id), undecided))
    }
  }

  topics
}

fn group_wish_topics(party: Party, invited: Invited, all_groups: [Group]) -> Topics {
  proved require every group in all_groups { is_group(party, group) }
  claim if honors_obligations(party, invited) {
    every (topic, asked) in result { is_open(party, invited, topic, asked) }
  }

  claim if honors_obligations(party, invited) {
    every group in all_groups { is_asked_about(party, invited, group, result) }
  }

  var topics: Topics = []
  for done, group in all_groups {
    invariant if honors_obligations(party, invited) {
      every earlier in all_groups[..done] { is_asked_about(party, invited, earlier, topics) }
    }

    undecided = group.first_where(id => is_undecided(party, id)) else continue
    if not invited.has(undecided) { topics.push((:group_wish(undecided), group)) }
  }

  topics
}

spec fn is_asked_about(party: Party, invited: Invited, group: Group, topics: Topics) -> Bool {
  every id in group {
    if party.households.get(id)?.wish == :undecided and not invited.has(id) {
      any (_, asked) in topics { asked.has(id) }
    }
  }
}

pub type Answer =
  | rule(CircleId, CircleRule)
  | ties(List<Tie>)
  | no_ties(List<Tie>)
  | wish(List<HouseholdId>, Wish)
  | mixed_wishes(CircleId)

pub fn record(edit party: Party, answer: Answer) {
  claim is_recorded(old party, party, answer)

  // Earlier obligations stand, unless the answer is a new rule for an all-or-none circle, and
  // `questions` never asks for one of those.
  claim if not (answer is :rule(id, _) and (old party).circles.get(id)?.rule == :all_or_none) {
    every from: HouseholdId {
      every to: HouseholdId {
        if obliges(old party, from, to) { obliges(party, from, to) }
      }
    }
  }

  match answer {
    :rule(circle, rule) => party.circle(circle).rule = rule
    :ties(ties) => for tie in ties { party.add_tie(tie) }
    :no_ties(ties) => party.denied_ties.extend(ties)
    :wish(households, wish) => party.set_wish(households, wish)
    :mixed_wishes(circle) => party.circle(circle).has_mixed_wishes = true
  }
}

// The answer is kept, and nothing else has changed.
spec fn is_recorded(before: Party, after: Party, answer: Answer) -> Bool {
  match answer {
    :rule(id, rule) => before.circles.get(id) is some(circle)
      and has_set_circle(before, after, id, Circle { ..circle, rule })
    :mixed_wishes(id) => before.circles.get(id) is some(circle)
      and has_set_circle(before, after, id, Circle { ..circle, has_mixed_wishes: true })
    :ties(ties) => identical(after, Party {
      ..before,
      ties: after.ties,
      denied_ties: after.denied_ties,
    })
      and every tie: Tie {
        after.ties.has(tie) == (before.ties.has(tie) or ties.has(tie))
          and after.denied_ties.has(tie) == (before.denied_ties.has(tie) and not ties.has(tie))
      }
    :no_ties(ties) => identical(after, Party { ..before, denied_ties: after.denied_ties })
      and after.denied_ties == before.denied_ties + ties
    :wish(households, wish) => identical(after, Party { ..before, households: after.households })
      and has_set_wish(before, after, households, wish)
  }
}

spec fn has_set_circle(before: Party, after: Party, id: CircleId, circle: Circle) -> Bool {
  identical(after, Party { ..before, circles: after.circles }) and every other: CircleId {
    after.circles.get(other) == if other == id { some(circle) } else { before.circles.get(other) }
  }
}

// Tries an answer on a copy of the party.
pub fn preview_answer(party: Party, current: Plan, answer: Answer) -> Preview {
  spec answered = with_answer(party, answer)
  spec promised = plan(answered)
  claim identical(result.plan, promised)

  // Nobody loses a seat without being named, and nobody else is named.
  claim every id: HouseholdId {
    result.leaving.has(id) == (current.invited.has(id) and not promised.invited.has(id))
  }

  // No answer moves the party out of a picked room while that holds the essential guests.
  claim every room in party.rooms {
    if party.picked_room == room.name and essential_count(answered) <= room.seats {
      promised.room.name == room.name and if names_tell_rooms_apart(party) { promised.room == room }
    }
  }

  var imagined = copy party
  record(edit imagined, answer)
  Preview(plan(imagined), current.invited)
}

// The party as an answer's button leaves it.
spec fn with_answer(party: Party, answer: Answer) -> Party {
  var changed = party
  record(edit changed, answer)
  changed
}
