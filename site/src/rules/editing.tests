import ./editing/names { new_namesakes, spellings }
import ./editing/rooms_form { RoomForm, with_rooms }
import ./fixtures { Sketch, add_circle, ids, party_of, tie }
import ./plan { plan }
import ./starts

fn member(name: Str, circles: List<Text> = []) -> MemberForm { MemberForm { name, circles } }

// The claims share this function with the code. The third case is Hangul typed as separate letters.
test is_same_name {
  "Bomm", "BOMM"                   => true
  "Bomm", "Bom"                    => false
  "봄", "\u{1107}\u{1169}\u{11B7}" => true
  "봄", "봉"                       => false
}

test "a circle is the same one however its name is typed" {
  members = [member(" Jiho ", ["Cousins", "COUSINS "]), member(""), member("Nari", ["cousins"])]
  party = with_household(party_of([]), none, HouseholdForm { members })
  expect party.circles.size == 1
  expect party.household(HouseholdId(1)).name == "Jiho and Nari"
  expect household_form(party, HouseholdId(1)) == HouseholdForm {
    name: none,
    members: [member("Jiho", ["Cousins"]), member("Nari", ["Cousins"])],
  }
}

test "a household needs people with names, and a name of its own" {
  form = each(
    HouseholdForm { name: "Empty", members: [member("\u{3000}")] },
    HouseholdForm { members: [member("Jiho"), member("", ["Cousins"])] },
    HouseholdForm { name: "house 0", members: [member("Jiho")] },
  )
  expect with_household(party_of([(1, :wanted)]), none, form) fails Refusal { .. }
}

test "only the page's exact name follows the members, and only the name and the members change" {
  (name, renamed) = each(
    ("Hana and Kevin", "Hana's family"),
    ("hana and kevin", "hana and kevin"),
    ("Kevin and Hana", "Kevin and Hana"),
    ("Hana's family", "Hana's family"),
    ("Hana", "Hana"),
  )
  id = HouseholdId(1)
  var party = Party { ..party_of([(1, :essential), (2, :wanted)]), ties: [tie(0, 1), tie(1, 0)] }
  party.household(id).name = name
  party.household(id).members = ["Hana", "Kevin"].map(it => Person { name: it })
  add_circle(edit party, :all_or_none, [(1, 1)])
  var form = household_form(party, id)
  form.members += [member(" "), member(" Bo ")]

  var expected = copy party
  expected.household(id).name = renamed
  expected.household(id).members.push(Person { name: "Bo" })
  expect form.shown_name() == renamed and with_household(party, id, form) == expected
}

test "a circle takes people who are listed, and a line for each new household" {
  members = [Guest { household: HouseholdId(0), position: 1 }]
  form = CircleForm {
    name: "Office",
    members,
    new_households: "민지\n\nThe boss: Han, Lee,\nA, B, C\n",
  }

  party = with_circle(party_of([(2, :wanted), (1, :wanted)]), none, form)
  expect party.households_in(CircleId(0)) == ids([0, 2, 3, 4])
  expect party.households.map((_, it) => "{it.name} {it.members.size}")[2..]
    == ["민지 1", "The boss 2", "A's family 3"]
  expect with_circle(party, none, CircleForm { name: "office" }) fails Refusal { .. }
}

test "a new household or circle inherits nothing from one that was removed" {
  var party = Party { ..party_of([(1, :wanted); 3]), ties: [tie(0, 1), tie(0, 2), tie(2, 1)] }
  party.denied_ties = [tie(1, 2)]
  add_circle(edit party, :all_or_none, [(0, 0), (1, 0)])
  remove_household(edit party, HouseholdId(2))
  remove_circle(edit party, CircleId(0))
  party = with_household(party, none, HouseholdForm { members: [member("New", ["Neighbors"])] })
  expect party.ties == [tie(0, 1)] and party.denied_ties.is_empty()
  expect party.households_in(CircleId(0)) == ids([2])
}

test "a repeated name is reported only by the edit that repeats it" {
  before = party_of([(1, :wanted)])
  after =
    with_household(before, none, HouseholdForm { members: [member("person 0.0"), member("Bo")] })
  expect new_namesakes(before, after) == ["Person 0.0"] and new_namesakes(after, after).is_empty()
}

// What a pasted name can have where a space shows, and where nothing does.
table Gap  | text: Str {
  space    | " "
  doubled  | "  "
  tab      | "\t"
  no_break | "\u{A0}"
  wide     | "\u{3000}"
}

table Unseen  | text: Str {
  nothing     | ""
  zero_width  | "\u{200B}"
  direction   | "\u{202A}"
  soft_hyphen | "\u{AD}"
  order_mark  | "\u{FEFF}"
  filler      | "\u{3164}"
}

test "names that read the same are one name, for a person, a household, a circle or a room" (
  gap: Gap,
  unseen: [Unseen; 3],
) {
  plain = "Choi 예진"
  pasted =
    "{unseen[0].text}{each("CHOI", "Ｃｈｏｉ")}{gap.text}예{unseen[1].text}진 {unseen[2].text}"
  before = with_household(party_of([]), none, HouseholdForm { members: [member(plain, [plain])] })
  again = HouseholdForm { members: [member(pasted, [pasted])] }
  after = with_household(before, none, HouseholdForm { ..again, name: "The boss" })
  expect new_namesakes(before, after) == [plain] and after.circles.size == 1
  expect with_household(before, none, again) fails Refusal { .. }
  expect with_circle(before, none, CircleForm { name: pasted }) fails Refusal { .. }
  rooms = [RoomForm { name: plain, seats: 10 }, RoomForm { name: pasted, seats: 20 }]
  expect with_rooms(before, rooms, "") fails Refusal { .. }
}

test "a name with nothing to see is no name, in any form" (gap: Gap, unseen: Unseen) {
  name = "{unseen.text}{gap.text}{unseen.text}"
  expect circle_with("{name}\n{name}: Sora,{name}") == circle_with("Sora")
  form = HouseholdForm { name, members: [member(name), member("Sora")] }
  saved = household_form(with_household(party_of([]), none, form), HouseholdId(1))
  expect saved == HouseholdForm { name: none, members: [member("Sora")] }
  expect saved.shown_name() == "Sora"
  expect with_circle(party_of([]), none, CircleForm { name }) fails Refusal { .. }
  expect with_rooms(party_of([]), [RoomForm { name, seats: 10 }], "") fails Refusal { .. }
}

test "a name with nothing to see is as if nothing was typed, for the baby or a person's circle" (
  gap: Gap,
  unseen: [Unseen; 2],
) {
  name = "{unseen[0].text}{gap.text}{unseen[1].text}"
  expect starts.blank(name) == starts.blank("")
  expect with_baby(starts.blank("Bom"), name) == starts.blank("")
  form = HouseholdForm { members: [member("Sora", [name, "Office"]), member("", [name])] }
  expect with_household(party_of([]), none, form)
    == with_household(party_of([]), none, HouseholdForm { members: [member("Sora", ["Office"])] })
}

test "whatever the baby is called, saving the family's form unchanged drops nobody" (
  unseen: Unseen,
  typed: Text,
) {
  name = "{unseen.text}{typed}"
  party = if each(true, false) { starts.blank(name) } else { with_baby(starts.sample(), name) }
  expect with_household(party, own_household, household_form(party, own_household)) == party
}

// A list may have been saved with such circles, though the forms now refuse them.
test "saving a household leaves its people in the right circle, even a blank one or a lookalike" {
  var party = party_of([(1, :wanted), (1, :wanted)])
  add_circle(edit party, :all_or_none, [(0, 0)])
  add_circle(edit party, :all_or_none, [(1, 0)])
  party.circle(CircleId(1)).name = each("Circle  0", "CIRCLE 0", "\u{3164}")
  id = HouseholdId(each(0, 1))
  expect with_household(party, id, household_form(party, id)) == party
}

// Most of these have something in them that's nearly a separator, or nearly a count.
table TypedName | text: Str {
  hangul        | "민지"
  two_words     | "Choi  Yejin"
  and_within    | "Sandy"
  and_first     | "Andrew"
  and_last      | "Uncle Roland"
  and_joined    | "Jo-and-Ann"
  numbered      | "Child 1"
  with_note     | "Mina (2nd cousin)"
}

table Separator  | text: Str {
  comma          | ","
  ampersand      | "&"
  spaced         | " & "
  word           | " and "
  capitals       | "\tAND\u{3000}"
  comma_word     | ",And "
  doubled        | " and and& "
  wide_comma     | "，"
  wide_ampersand | "＆"
  wide_word      | "\u{3000}ａｎｄ\u{3000}"
  list_comma     | "、"
  narrow_comma   | "､"
}

fn circle_with(line: Str) -> Party {
  with_circle(party_of([]), none, CircleForm { name: "Friends", new_households: line })
}

fn joined(people: [(TypedName, Separator)]) -> Text {
  people.map(((name, separator)) => "{name.text}{separator.text}").join("")
}

test "each person on a line gets a seat, however they're separated" (
  others: List<(TypedName, Separator)>,
  last: TypedName,
) {
  colon = each("", ":", "：")
  title = if colon.is_empty() { "" } else { "Kim and Lee & co, +1 (4){colon}" }
  household = copy circle_with("{title}{joined(others)}{last.text}").households.values()[0]
  expect household.members.map(person => copy person.name)
    == others.map(((name, _)) => "{name.text}") + ["{last.text}"]
  expect title.is_empty() or "{household.name}{colon}" == title
}

test "a circle adds the total that its lines showed, and blank lines aren't shown" (
  rows: List<(List<(TypedName, Separator)>, TypedName, Gap)>,
) {
  var typed = ""
  for index, (others, last, gap) in rows {
    typed.add("House {index}: {joined(others)}{last.text}\n{gap.text}\n")
  }

  lines = read_lines(typed)
  expect lines.size == rows.size
  expect people_on_lines(lines) == rows.sum(((others, _, _)) => others.size + 1)
  expect people_on_lines(lines) == guests.everyone(circle_with(typed)).size
}

test "a count is refused wherever it stands among the people on a line" (
  before: List<(TypedName, Separator)>,
  after: List<(TypedName, Separator)>,
) {
  for counted in [
    "Minsu +1", "Minsu+wife", "+", "Minsu ＋1", "The Parks (4)", "( 12 ) Parks", "Parks（４）",
    "Parks (next door) (4)", "Parks (family of 4)", "Parks (2 adults and 2 children)",
  ] {
    expect circle_with("{joined(before)}{counted}, {joined(after)}") fails Refusal { .. }
  }
}

test "a number in brackets is a count, whatever word it touches" (count: u8) {
  before = each("", "x", "총", "어른 ")
  after = each("", "명", "인 가족", "ppl", "people", "students")
  expect circle_with("The Parks ({before}{count}{after})") fails Refusal { .. }
}

test "an ordinal in brackets is a note about one person" {
  line = "Mina ({each("1st", "2nd", "3RD", "12th")} floor)"
  expect circle_with(line).households.values()[0].name == line
}

fn name_and_age(typed: Str) -> (Text, Age) { (read_person(typed).name, read_person(typed).age) }

test name_and_age {
  "Doyun (Child)"             => ("Doyun", :child)
  "봄(BABY)"                  => ("봄", :baby)
  "Bom\u{3000}（ｂａｂｙ）"   => ("Bom", :baby)
  "Bom ( baby )"              => ("Bom", :baby)
  "Mina (2nd cousin) (child)" => ("Mina (2nd cousin)", :child)
  "Mina (child) (2nd cousin)" => ("Mina (2nd cousin)", :child)
  "Bom (child) (baby)"        => ("Bom", :baby)
  "Mina (babysitter)"         => ("Mina (babysitter)", :adult)
  "Mina (child"               => ("Mina (child", :adult)
  "Julia Child"               => ("Julia Child", :adult)
  "(baby) Bom"                => ("(baby) Bom", :adult)
}

test "each person on a line has the age that's after their name, and the name is without it" (
  people: List<(TypedName, Age, Separator)>,
) {
  typed = people.map(((name, age, separator)) => {
    mark = if age == :adult { "" } else { " ({age.label})" }
    "{name.text}{mark}{separator.text}"
  })

  household = copy circle_with("Us (baby): Mom, {typed.join("")}").households.values()[0]
  expect household.name == "Us (baby)"
  expect household.members[1..] == people.map(((name, age, _)) => Person { name: name.text, age })
}

test "an age needs a name, and doesn't hide a count" {
  line = each("Jiho, (baby)", "(Child)", "Jiho and \u{200B}(child) (baby)", "Twins (2) (baby)")
  expect circle_with(line) fails Refusal { .. }
}

test "a line of separators alone has nobody on it" {
  expect circle_with(each("and", "The Kims: &, AND")) fails Refusal { .. }
}

// The fixture can put someone in a circle twice, which a form tidies up.
test "saving any form unchanged leaves every circle with the same people" (sketch: Sketch) {
  party = sketch.party()
  var saved = copy party
  for id, _ in party.households { saved = with_household(saved, id, household_form(saved, id)) }
  for id, _ in party.circles { saved = with_circle(saved, id, circle_form(saved, id)) }

  expect party.circles.all((id, _) => circle_form(saved, id) == circle_form(party, id))
  expect plan(saved) == plan(party) and spellings(saved) == spellings(party)
}
