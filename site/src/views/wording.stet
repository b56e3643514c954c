// Phrases that several views use.
import ../rules/party { Household, HouseholdId, Party, Person }
import ../rules/plan { Plan }
import ../rules/reasons { Reason }

pub fn people(count: Int) -> Text { count.with_noun("person", "people") }
pub fn seats(count: Int) -> Text { count.with_noun("seat", "seats") }
pub fn won(amount: Int) -> Text { "₩{amount.with_commas()}" }

pub fn more_or_less(change: Int) -> Text {
  "{won(change.abs())} {if change > 0 { "more" } else { "less" }}"
}

pub fn member_names(household: Household) -> Text {
  household.members.map(person => copy person.name).join(", ")
}

// An age is written as it's typed on a circle's line.
pub fn name_and_age(person: Person) -> Text {
  if person.age == :adult { person.name } else { "{person.name} ({person.age.name})" }
}

// Lists up to three names, or else two of them and how many more there are.
pub fn few_names(names: [Text]) -> Text {
  match names {
    [] => ""
    [only] => only
    [first, second] => "{first} and {second}"
    [first, second, third] => "{first}, {second} and {third}"
    else => "{names[0]}, {names[1]} and {names.size - 2} more"
  }
}

expect few_names(["A", "B", "C"]) == "A, B and C"
expect few_names(["A", "B", "C", "D", "E"]) == "A, B and 3 more"

// Names a group by its all-or-none circles, and then by any households that those leave out.
pub fn group_name(party: Party, group: [HouseholdId]) -> Text {
  var names = List<Text>(), named = List<HouseholdId>()
  for id, circle in party.circles {
    households = party.households_in(id)
    if circle.rule == :all_or_none and households.size > 1 and households.all(it => group.has(it)) {
      names.push(circle.name)
      named.extend(households)
    }
  }

  few_names(names + group.filter(id => not named.has(id)).map(id => copy party.household(id).name))
}

pub fn reason_text(party: Party, reason: Reason) -> Text? {
  match reason {
    :own_sake => none
    :tie(from) => "Comes with {party.household(from).name}"
    :circle(circle, _) => "{party.circle(circle).name}: all or none"
  }
}

pub fn outcome_text(plan: Plan) -> Text {
  room = if plan.overflows() { "no room is big enough" } else { plan.room.name[..] }
  "{people(plan.headcount)}, {room}"
}
