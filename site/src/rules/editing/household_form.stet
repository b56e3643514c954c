// Opens and saves the form for one household.
import unicode
import ../party { Age, Household, HouseholdId, Party, Person, Wish }
import ./circles { find_or_add_circle, names_a_circle }
import ./households { name_after, new_household, put_household }
import ./names { looks_blank }
import ./refusal { Refusal }

// Circles are given by name, since some may not exist yet.
pub data MemberForm { name: Text = "", circles: List<Text> = [], age: Age = :adult }

// `name` is none while it follows the members, which it does until one is typed.
pub data HouseholdForm { name: Text? = "", members: List<MemberForm>, wish: Wish = :undecided }

pub fn HouseholdForm.shown_name(self) -> Text { copy @name else name_after(names_on(@members)) }

fn names_on(rows: [MemberForm]) -> List<Text> {
  claim result == typed_names(rows)

  var names = List<Text>()
  for done, row in rows {
    invariant names == typed_names(rows[..done])

    name = unicode.trim(row.name)
    if not looks_blank(name) { names.push(name) }
  }

  names
}

pub fn household_form(party: Party, id: HouseholdId?) -> HouseholdForm {
  // A form opens with the household's people and its name, which follows just if it's the page's
  // own.
  claim if id is some(existing) {
    party.households.get(existing) is some(opened)
      and result.members.map(row => row.name) == opened.members.map(person => person.name)
      and result.members.map(row => row.age) == opened.members.map(person => person.age)
      and result.shown_name() == opened.name
      and (result.name is none) == (opened.name == name_after(names_on(result.members)))
  }

  household = party.household(id else return HouseholdForm { members: [MemberForm {}] })
  members = household.members.map(person => MemberForm {
    name: person.name,
    circles: person.circles.filter_map(circle => copy party.circles.get(circle)?.name),
    age: person.age,
  })

  name: Text? = if household.name == name_after(names_on(members)) { none } else { household.name }
  HouseholdForm { name, members, wish: household.wish }
}

// Saves a form over the household that has this id, or as a new one. Blank rows are ignored.
pub fn with_household(take party: Party, id: HouseholdId?, form: HouseholdForm) -> Party {
  claim if succeeds {
    identical(result, Party { ..old party, households: result.households, circles: result.circles })
      and every other, household in old party.households {
        other == id or result.households.get(other) == household
      }
      and every other, circle in old party.circles { result.circles.get(other) == circle }
  }

  // The household is saved, with its name, its wish and a member for each name on the form.
  claim if succeeds {
    any place, saved in result.households {
      (id == place or (id is none and not (old party.households).has(place)))
        and is_named_as_on(form, saved)
        and saved.wish == form.wish
        and saved.members.size
          == form.members.count(member => not looks_blank(unicode.trim(member.name)))
    }
  }

  // A name that follows the members is the one that the form showed.
  claim if succeeds
      and form.name is none
      and id is some(place)
      and form.shown_name() returns shown {
    result.households.get(place)?.name == shown
  }

  members = read_members(edit party, form.members)
  household = new_household(form.name, members, form.wish)
  prove is_named_as_on(form, household)
  put_household(edit party, id, household)
  party
}

// Adds any circles that don't exist yet.
fn read_members(edit party: Party, rows: [MemberForm]) -> List<Person> {
  claim identical(party, Party { ..old party, circles: party.circles })
  claim every other, kept in old party.circles { party.circles.get(other) == kept }
  claim if succeeds { result.map(person => person.name) == typed_names(rows) }
  claim if succeeds { result.map(person => person.age) == typed_ages(rows) }
  claim if succeeds {
    result.size == rows.count(row => not looks_blank(unicode.trim(row.name)))
  }

  var members = List<Person>()
  for done, member in rows {
    invariant members.map(person => person.name) == typed_names(rows[..done])
    invariant members.map(person => person.age) == typed_ages(rows[..done])
    invariant members.size == rows[..done].count(row => not looks_blank(unicode.trim(row.name)))

    name = unicode.trim(member.name)
    named = member.circles.filter(circle => names_a_circle(party, circle))
    if looks_blank(name) and named.is_empty() { continue }
    if looks_blank(name) {
      fail Refusal { message: "Someone has a circle but no name." }
    }

    circles = Set.of(named.map(circle => find_or_add_circle(edit party, circle)))
    members.push(Person { name, circles: circles.keys(), age: member.age })
  }

  members
}

// It has the form's people, with their ages. A name that's typed wins, and any other is the page's
// own.
spec fn is_named_as_on(form: HouseholdForm, saved: Household) -> Bool {
  names = saved.members.map(person => person.name)
  names == typed_names(form.members)
    and saved.members.map(person => person.age) == typed_ages(form.members)
    and if form.name is some(typed) and not looks_blank(unicode.trim(typed)) {
      saved.name == unicode.trim(typed)
    } else {
      saved.name == name_after(names)
    }
}

spec fn typed_names(rows: [MemberForm]) -> [Text] {
  rows.map(row => Text(unicode.trim(row.name))).filter(name => not looks_blank(name))
}

spec fn typed_ages(rows: [MemberForm]) -> [Age] {
  rows.filter(row => not looks_blank(unicode.trim(row.name))).map(row => row.age)
}
