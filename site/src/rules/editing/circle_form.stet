// Opens and saves the form for a circle, which can add many households at once.
import unicode
import ../guests { Guest, circle_members }
import ../party { Circle, CircleId, CircleRule, Household, Party }
import ./circles {
  differs_only_in_circle, find_circle, find_or_add_circle, has_just, people_listed, set_members,
}
import ./households { put_household }
import ./names { looks_blank }
import ./refusal { Refusal }
import ./typed_lines { TypedLine, people_read, read_lines }

// `members` are already listed, and `new_households` has a line for each household to add.
pub data CircleForm {
  name: Text = "",
  rule: CircleRule = :undecided,
  members: List<Guest> = [],
  // What's been typed to find another member, who hasn't been picked yet.
  search: Text = "",
  new_households: Text = "",
}

pub fn circle_form(party: Party, id: CircleId) -> CircleForm {
  circle = party.circle(id)
  CircleForm { name: circle.name, rule: circle.rule, members: circle_members(party, id) }
}

pub fn with_circle(take party: Party, id: CircleId?, form: CircleForm) -> Party {
  claim if succeeds {
    identical(result, Party { ..old party, households: result.households, circles: result.circles })
      and any changed: CircleId {
        (id == changed or (id is none and not (old party.circles).has(changed)))
          and result.circles.get(changed)?.rule == form.rule
          and differs_only_in_circle(old party, result, changed)
          and has_just(form.members, old party, result, changed)
      }
  }

  // It adds the households that the form showed, and no others.
  claim if succeeds {
    has_added(read_lines(form.new_households), old party, result)
  }

  name = unicode.trim(form.name)
  if looks_blank(name) { fail Refusal { message: "Give the circle a name." } }
  if find_circle(party, name) is some(other) and other != id {
    fail Refusal { message: "There's already a circle called {name}." }
  }

  if not looks_blank(form.search) {
    fail Refusal {
      message: "\"{unicode.trim(form.search)}\" hasn't been added. Pick someone from the list, or clear that search.",
    }
  }

  circle = id else find_or_add_circle(edit party, name)
  edit saved = party.circles.get_or_insert(circle, Circle { name })
  (saved.name, saved.rule) = (name, form.rule)
  set_members(edit party, circle, form.members)
  add_households(edit party, read_lines(form.new_households), circle)
  party
}

fn add_households(edit party: Party, lines: [TypedLine], circle: CircleId) {
  claim identical(party, Party { ..old party, households: party.households })
  claim every id, kept in old party.households { party.households.get(id) == kept }
  claim if succeeds { has_added(lines, old party, party) }

  for done, line in lines {
    invariant has_added(lines[..done], old party, party)

    put_household(edit party, none, household_in(circle, line))
  }
}

// The first person on a line is the one in the circle.
fn household_in(circle: CircleId, line: TypedLine) -> Household {
  claim if succeeds { line is :household(shown) and reads_the_same(shown, result) }

  var household = match line {
    :household(found) => copy found
    :unreadable(_, refusal) => fail copy refusal
  }

  household.members[0].circles.push(circle)
  household
}

// After the households that were there comes one for each line, with its name and its people, and
// they come to the form's total.
spec fn has_added(lines: [TypedLine], before: Party, after: Party) -> Bool {
  people_listed(after) == people_listed(before) + people_read(lines)
    and after.households.size == before.households.size + lines.size
    and every index, line in lines {
      line is :household(shown)
        and reads_the_same(shown, after.households.values()[before.households.size + index])
    }
}

spec fn reads_the_same(shown: Household, saved: Household) -> Bool {
  (saved.name, saved.members.size) == (shown.name, shown.members.size)
    and every position, person in shown.members {
      saved.members[position].name == person.name and saved.members[position].age == person.age
    }
}
