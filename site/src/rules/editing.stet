// Adds, changes and removes households, circles and rooms, from what the parents type.
import unicode
import ./editing/baby { with_baby }
import ./editing/names { is_same_name, looks_blank, name_key }
import ./editing/refusal { Refusal }
import ./guests { Guest, circle_members }
import ./party {
  Age, Circle, CircleId, CircleRule, Household, HouseholdId, Party, Person, Wish, has_someone_in,
  own_household,
}

// Circles are given by name, since some may not exist yet.
pub data MemberForm { name: Text = "", circles: List<Text> = [], age: Age = :adult }

// `name` is none while it follows the members, which it does until one is typed.
pub data HouseholdForm { name: Text? = "", members: List<MemberForm>, wish: Wish = :undecided }

// The page's own name for a household of these people.
fn name_after(people: [Text]) -> Text {
  match people {
    [] => ""
    [only] => only
    [first, second] => "{first} and {second}"
    [first, ..] => "{first}'s family"
  }
}

fn names_on(rows: [MemberForm]) -> List<Text> {
  claim result == typed_names(rows)

  var names = List<Text>()
  for done, row in rows {
    invariant names == typed_names(rows[..done])

    name = unicode.trim(row.name)
    if not looks_blank(name) { names.push(name) }
  }

  names
}

spec fn typed_names(rows: [MemberForm]) -> [Text] {
  rows.map(row => Text(unicode.trim(row.name))).filter(name => not looks_blank(name))
}

spec fn typed_ages(rows: [MemberForm]) -> [Age] {
  rows.filter(row => not looks_blank(unicode.trim(row.name))).map(row => row.age)
}

pub fn HouseholdForm.shown_name(self) -> Text { copy @name else name_after(names_on(@members)) }

pub fn household_form(party: Party, id: HouseholdId?) -> HouseholdForm {
  // A form opens with the household's people and its name, which follows just if it's the page's
  // own.
  claim if id is some(existing) {
    party.households.get(existing) is some(opened)
      and result.members.map(row => row.name) == opened.members.map(person => person.name)
      and result.members.map(row => row.age) == opened.members.map(person => person.age)
      and result.shown_name() == opened.name
      and (result.name is none) == (opened.name == name_after(names_on(result.members)))
  }

  household = party.household(id else return HouseholdForm { members: [MemberForm {}] })
  members = household.members.map(person => MemberForm {
    name: person.name,
    circles: person.circles.filter_map(circle => copy party.circles.get(circle)?.name),
    age: person.age,
  })

  name: Text? = if household.name == name_after(names_on(members)) { none } else { household.name }
  HouseholdForm { name, members, wish: household.wish }
}

// Saves a form over the household that has this id, or as a new one. Blank rows are ignored.
pub fn with_household(take party: Party, id: HouseholdId?, form: HouseholdForm) -> Party {
  claim if succeeds {
    identical(result, Party { ..old party, households: result.households, circles: result.circles })
      and every other, household in old party.households {
        other == id or result.households.get(other) == household
      }
      and every other, circle in old party.circles { result.circles.get(other) == circle }
  }

  // The household is saved, with its name, its wish and a member for each name on the form.
  claim if succeeds {
    any place, saved in result.households {
      (id == place or (id is none and not (old party.households).has(place)))
        and is_named_as_on(form, saved)
        and saved.wish == form.wish
        and saved.members.size
          == form.members.count(member => not looks_blank(unicode.trim(member.name)))
    }
  }

  // A name that follows the members is the one that the form showed.
  claim if succeeds
      and form.name is none
      and id is some(place)
      and form.shown_name() returns shown {
    result.households.get(place)?.name == shown
  }

  members = read_members(edit party, form.members)
  household = new_household(form.name, members, form.wish)
  prove is_named_as_on(form, household)
  put_household(edit party, id, household)
  party
}

// Adds any circles that don't exist yet.
fn read_members(edit party: Party, rows: [MemberForm]) -> List<Person> {
  claim identical(party, Party { ..old party, circles: party.circles })
  claim every other, kept in old party.circles { party.circles.get(other) == kept }
  claim if succeeds { result.map(person => person.name) == typed_names(rows) }
  claim if succeeds { result.map(person => person.age) == typed_ages(rows) }
  claim if succeeds {
    result.size == rows.count(row => not looks_blank(unicode.trim(row.name)))
  }

  var members = List<Person>()
  for done, member in rows {
    invariant members.map(person => person.name) == typed_names(rows[..done])
    invariant members.map(person => person.age) == typed_ages(rows[..done])
    invariant members.size == rows[..done].count(row => not looks_blank(unicode.trim(row.name)))

    name = unicode.trim(member.name)
    named = member.circles.filter(circle => names_a_circle(party, circle))
    if looks_blank(name) and named.is_empty() { continue }
    if looks_blank(name) {
      fail Refusal { message: "Someone has a circle but no name." }
    }

    circles = Set.of(named.map(circle => find_or_add_circle(edit party, circle)))
    members.push(Person { name, circles: circles.keys(), age: member.age })
  }

  members
}

// A blank name makes no circle. An older list may have such a circle, though, and its people stay.
fn names_a_circle(party: Party, name: Str) -> Bool {
  not looks_blank(name) or party.circles.any((_, circle) => circle.name == name)
}

// It has the form's people, with their ages. A name that's typed wins, and any other is the page's
// own.
spec fn is_named_as_on(form: HouseholdForm, saved: Household) -> Bool {
  names = saved.members.map(person => person.name)
  names == typed_names(form.members)
    and saved.members.map(person => person.age) == typed_ages(form.members)
    and if form.name is some(typed) and not looks_blank(unicode.trim(typed)) {
      saved.name == unicode.trim(typed)
    } else {
      saved.name == name_after(names)
    }
}

// A household that isn't given a name is called after its members.
fn new_household(typed_name: Text?, take members: List<Person>, wish: Wish) -> Household {
  if members.is_empty() {
    fail Refusal { message: "A household needs at least one person." }
  }

  if typed_name is some(typed) and not looks_blank(unicode.trim(typed)) {
    return Household { name: unicode.trim(typed), members, wish }
  }

  Household { name: name_after(members.map(person => copy person.name)), members, wish }
}

// The questions name households, so two with one name couldn't be told apart.
fn put_household(edit party: Party, id: HouseholdId?, take household: Household) {
  claim identical(party, Party { ..old party, households: party.households })
  claim every other, kept in old party.households {
    other == id or party.households.get(other) == kept
  }

  claim if succeeds and id is none {
    party.households.values() == (old party.households).values() + [household]
  }

  // A new household starts with no ties, and none ruled out.
  claim if id is none {
    every added, _ in party.households {
      (old party.households).has(added) or not is_in_a_tie(party, added)
    }
  }

  if party.households.any((other, it) => other != id and is_same_name(it.name, household.name)) {
    fail Refusal { message: "There's already a household called {household.name}." }
  }

  place = id else unused_household_id(party)
  party.households[place] = household
}

// In a file that was edited by hand, a tie may outlast its household. The parents' id isn't given
// out again either, or a guest's household would be taken for theirs.
fn unused_household_id(party: Party) -> HouseholdId {
  claim result != own_household and not party.households.has(result)
  claim not is_in_a_tie(party, result)

  ties = party.ties + party.denied_ties
  used = party.households.keys() + [own_household] + ties.map(it => it.from) + ties.map(it => it.to)
  HouseholdId(unused_number(used.map(id => Int(id))))
}

fn unused_circle_id(party: Party) -> CircleId {
  claim not party.circles.has(result)
  claim every _, household in party.households { not has_someone_in(household, result) }

  joined =
    party.households.values().flat_map(it => it.members.flat_map(person => copy person.circles))
  CircleId(unused_number((party.circles.keys() + joined).map(id => Int(id))))
}

spec fn is_in_a_tie(party: Party, id: HouseholdId) -> Bool {
  any tie in party.ties + party.denied_ties { tie.from == id or tie.to == id }
}

// Ids give the order in which things were listed, so this is above them all if it can be.
fn unused_number(used: [Int]) -> Int {
  claim not used.has(result)

  var number = (used.max() else -1).checked_add(1) else 0
  while used.has(number) { number += 1 }
  number
}

// A saved list can have two circles that read the same, so the exact spelling comes first.
fn find_circle(party: Party, name: Str) -> CircleId? {
  ids = party.circles.keys()
  if ids.first_where(id => party.circle(id).name == name) is some(exact) { return exact }
  ids.first_where(id => is_same_name(party.circle(id).name, name))
}

fn find_or_add_circle(edit party: Party, name: Str) -> CircleId {
  claim identical(party, Party { ..old party, circles: party.circles })
  claim every other, kept in old party.circles { party.circles.get(other) == kept }

  // A new circle starts with nobody in it.
  claim (old party.circles).has(result)
    or every _, household in party.households { not has_someone_in(household, result) }

  if find_circle(party, name) is some(found) { return found }
  id = unused_circle_id(party)
  party.circles[id] = Circle { name: unicode.trim(name) }
  id
}

pub fn remove_household(edit party: Party, id: HouseholdId) {
  claim party.ties == (old party.ties).filter(tie => tie.from != id and tie.to != id)
  claim party.denied_ties == (old party.denied_ties).filter(tie => tie.from != id and tie.to != id)
  claim every other: HouseholdId {
    party.households.get(other)
      == if other == id { none } else { (old party.households).get(other) }
  }

  claim identical(party, Party {
    ..old party,
    households: party.households,
    ties: party.ties,
    denied_ties: party.denied_ties,
  })

  party.households.retain((other, _) => other != id)
  party.ties.retain(tie => tie.from != id and tie.to != id)
  party.denied_ties.retain(tie => tie.from != id and tie.to != id)
}

// `members` are already listed, and `new_households` has a line for each household to add.
pub data CircleForm {
  name: Text = "",
  rule: CircleRule = :undecided,
  members: List<Guest> = [],
  // What's been typed to find another member, who hasn't been picked yet.
  search: Text = "",
  new_households: Text = "",
}

pub fn circle_form(party: Party, id: CircleId) -> CircleForm {
  circle = party.circle(id)
  CircleForm { name: circle.name, rule: circle.rule, members: circle_members(party, id) }
}

pub fn with_circle(take party: Party, id: CircleId?, form: CircleForm) -> Party {
  claim if succeeds {
    identical(result, Party { ..old party, households: result.households, circles: result.circles })
      and any changed: CircleId {
        (id == changed or (id is none and not (old party.circles).has(changed)))
          and result.circles.get(changed)?.rule == form.rule
          and differs_only_in_circle(old party, result, changed)
          and has_just(form.members, old party, result, changed)
      }
  }

  // It adds the households that the form showed, and no others.
  claim if succeeds {
    has_added(read_lines(form.new_households), old party, result)
  }

  name = unicode.trim(form.name)
  if looks_blank(name) { fail Refusal { message: "Give the circle a name." } }
  if find_circle(party, name) is some(other) and other != id {
    fail Refusal { message: "There's already a circle called {name}." }
  }

  if not looks_blank(form.search) {
    fail Refusal {
      message: "\"{unicode.trim(form.search)}\" hasn't been added. Pick someone from the list, or clear that search.",
    }
  }

  circle = id else find_or_add_circle(edit party, name)
  edit saved = party.circles.get_or_insert(circle, Circle { name })
  (saved.name, saved.rule) = (name, form.rule)
  set_members(edit party, circle, form.members)
  add_households(edit party, read_lines(form.new_households), circle)
  party
}

fn add_households(edit party: Party, lines: [Line], circle: CircleId) {
  claim identical(party, Party { ..old party, households: party.households })
  claim every id, kept in old party.households { party.households.get(id) == kept }
  claim if succeeds { has_added(lines, old party, party) }

  for done, line in lines {
    invariant has_added(lines[..done], old party, party)

    put_household(edit party, none, household_in(circle, line))
  }
}

// The first person on a line is the one in the circle.
fn household_in(circle: CircleId, line: Line) -> Household {
  claim if succeeds { line is :household(shown) and reads_the_same(shown, result) }

  var household = match line {
    :household(found) => copy found
    :unreadable(_, refusal) => fail copy refusal
  }

  household.members[0].circles.push(circle)
  household
}

// After the households that were there comes one for each line, with its name and its people, and
// they come to the form's total.
spec fn has_added(lines: [Line], before: Party, after: Party) -> Bool {
  people_listed(after) == people_listed(before) + people_read(lines)
    and after.households.size == before.households.size + lines.size
    and every index, line in lines {
      line is :household(shown)
        and reads_the_same(shown, after.households.values()[before.households.size + index])
    }
}

spec fn people_listed(party: Party) -> Int {
  party.households.values().sum(household => household.members.size)
}

spec fn reads_the_same(shown: Household, saved: Household) -> Bool {
  (saved.name, saved.members.size) == (shown.name, shown.members.size)
    and every position, person in shown.members {
      saved.members[position].name == person.name and saved.members[position].age == person.age
    }
}

// Everyone is still in their household, with its wish, and the other circles are as they were.
spec fn differs_only_in_circle(before: Party, after: Party, changed: CircleId) -> Bool {
  every id, circle in before.circles { id == changed or after.circles.get(id) == circle }
    and every id, household in before.households {
      after.households.get(id) is some(kept) and is_same_apart_from(changed, household, kept)
    }
}

// Of the people who were already listed, the circle has these and no others.
spec fn has_just(members: [Guest], before: Party, after: Party, circle: CircleId) -> Bool {
  every id, _ in before.households {
    after.households.get(id) is some(household) and has_just_at(members, id, household, circle)
  }
}

spec fn has_just_at(members: [Guest], id: HouseholdId, home: Household, circle: CircleId) -> Bool {
  every position, person in home.members {
    person.circles.has(circle) == members.has(Guest { household: id, position })
  }
}

spec fn is_same_apart_from(changed: CircleId, before: Household, after: Household) -> Bool {
  (after.name, after.wish, after.members.size) == (before.name, before.wish, before.members.size)
    and every position, person in before.members {
      after.members[position].name == person.name
        and after.members[position].age == person.age
        and every id: CircleId {
          id == changed or after.members[position].circles.has(id) == person.circles.has(id)
        }
    }
}

// What a line of a circle's form would make. The form shows these, and saving it adds them.
pub type Line = household(Household) | unreadable(typed: Text, refusal: Refusal)

pub fn read_lines(typed: Str) -> List<Line> {
  typed.lines().filter(line => not looks_blank(line)).map(line => {
    Line.household(read_household(line)) catch refusal { :unreadable(unicode.trim(line), refusal) }
  })
}

pub fn people_on_lines(lines: [Line]) -> Int {
  claim result == people_read(lines)

  lines.sum(line => if line is :household(household) { household.members.size } else { 0 })
}

// The same total, for claims, in which it can't overflow.
spec fn people_read(lines: [Line]) -> Int {
  lines.sum(line => if line is :household(household) { household.members.size } else { 0 })
}

// Reads "Jiho and Nari" or "Cousin Jiho: Jiho, Nari".
fn read_household(line: Str) -> Household {
  with_plain_colons = line.replace("：", ":")
  (before, after) = with_plain_colons.cut(':')
  people = after else before
  members = read_names(people).map(name => read_person(name))
  if has_count(people) or members.any(person => marked_age(person.name) is not none) {
    fail Refusal {
      message: "In \"{unicode.trim(line)}\", give each person a name, even one such as \"Minsu's guest\".",
    }
  }

  new_household(if after is none { none } else { Text(before) }, members, :undecided)
}

// People are separated by a comma, by "&", or by the word "and" standing alone.
fn read_names(people: Str) -> List<Text> {
  var names = List<Text>()
  for part in unicode.split_where(people, c => c is ',' | '&' | '，' | '＆' | '、' | '､') {
    var name = "", rest = part
    while not rest.is_empty() {
      (word, after_word) = unicode.split_prefix_where(rest, c => not c.is_space())
      (gap, after_gap) = unicode.split_prefix_where(after_word, c => c.is_space())
      if is_same_name(word, "and") {
        names.push(replace(edit name, ""))
      } else {
        name += word + gap
      }

      rest = after_gap
    }

    names.push(name)
  }

  names.map(name => "{unicode.trim(name)}").filter(name => not looks_blank(name))
}

// Reads "Doyun" or "Doyun (child)". Any other brackets are part of the name.
fn read_person(typed: Str) -> Person {
  var name = "", age = Age.adult, bracket = 0
  for c in typed.chars {
    if c is '(' | '（' { bracket = name.size }
    name.push_char(c)
    if c is ')' | '）'
        and not looks_blank(name[..bracket])
        and marked_age(name[bracket..]) is some(marked) {
      (name, age, bracket) = (Text(unicode.trim(name[..bracket])), marked, 0)
    }
  }

  Person { name, age }
}

fn marked_age(typed: Str) -> Age? {
  match name_key(typed).replace(" ", "") {
    "(child)" => :child
    "(baby)" => :baby
    else => none
  }
}

// Whether some people are counted and not named, as in "Minsu +1" or "The Parks (4)".
fn has_count(people: Str) -> Bool {
  plain = unicode.nfkc(people)  // This turns full-width signs and digits into the usual ones.
  plain.has('+') or plain.split('(').list()[1..].any(opened => {
    (inside, after) = opened.cut(')')
    words = unicode.split_where(inside, c => not unicode.is_word_char(c))
    after is not none
      and words.any(word => word.char_list().any(unicode.is_digit) and not is_ordinal(word))
  })
}

fn is_ordinal(word: Str) -> Bool {
  (_, ending) = unicode.split_prefix_where(word, unicode.is_digit)
  ["st", "nd", "rd", "th"].any(it => ending.equals_no_case_ascii(it))
}

fn set_members(edit party: Party, circle: CircleId, members: [Guest]) {
  claim identical(party, Party { ..old party, households: party.households })
  claim party.households.size == old party.households.size
  claim people_listed(party) == people_listed(old party)
  claim differs_only_in_circle(old party, party, circle)
  claim has_just(members, old party, party, circle)

  for id in party.households.keys() {
    set_members_at(edit party.household(id), id, circle, members)
  }
}

fn set_members_at(edit home: Household, id: HouseholdId, circle: CircleId, members: [Guest]) {
  claim is_same_apart_from(circle, old home, home)
  claim has_just_at(members, id, home, circle)

  for position, edit person in home.members {
    set_membership(edit person, circle, members.has(Guest { household: id, position }))
  }
}

fn set_membership(edit person: Person, circle: CircleId, is_member: Bool) {
  claim person.name == old person.name and person.age == old person.age and every id: CircleId {
    person.circles.has(id) == if id == circle { is_member } else { (old person.circles).has(id) }
  }

  if not is_member {
    person.circles.retain(other => other != circle)
  } else if not person.circles.has(circle) {
    person.circles.push(circle)
  }
}

pub fn remove_circle(edit party: Party, id: CircleId) {
  claim identical(party, Party {
    ..old party,
    households: party.households,
    circles: party.circles,
  })

  claim not party.circles.has(id) and differs_only_in_circle(old party, party, id)

  set_members(edit party, id, [])
  party.circles.retain((other, _) => other != id)
}

// An older list may have been saved with a baby's name that has nothing to see.
pub fn with_unseen_baby_name_cleared(take party: Party) -> Party {
  if party.baby.is_empty() or not looks_blank(party.baby) { party } else { with_baby(party, "") }
}
