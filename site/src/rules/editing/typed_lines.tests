import ../guests { everyone }
import ./typing { Gap, circle_with }

// Most of these have something in them that's nearly a separator, or nearly a count.
table TypedName | text: Str {
  hangul        | "민지"
  two_words     | "Choi  Yejin"
  and_within    | "Sandy"
  and_first     | "Andrew"
  and_last      | "Uncle Roland"
  and_joined    | "Jo-and-Ann"
  numbered      | "Child 1"
  with_note     | "Mina (2nd cousin)"
}

table Separator  | text: Str {
  comma          | ","
  ampersand      | "&"
  spaced         | " & "
  word           | " and "
  capitals       | "\tAND\u{3000}"
  comma_word     | ",And "
  doubled        | " and and& "
  wide_comma     | "，"
  wide_ampersand | "＆"
  wide_word      | "\u{3000}ａｎｄ\u{3000}"
  list_comma     | "、"
  narrow_comma   | "､"
}

fn joined(people: [(TypedName, Separator)]) -> Text {
  people.map(((name, separator)) => "{name.text}{separator.text}").join("")
}

test "each person on a line gets a seat, however they're separated" (
  others: List<(TypedName, Separator)>,
  last: TypedName,
) {
  colon = each("", ":", "：")
  title = if colon.is_empty() { "" } else { "Kim and Lee & co, +1 (4){colon}" }
  household = copy circle_with("{title}{joined(others)}{last.text}").households.values()[0]
  expect household.members.map(person => copy person.name)
    == others.map(((name, _)) => "{name.text}") + ["{last.text}"]
  expect title.is_empty() or "{household.name}{colon}" == title
}

test "a circle adds the total that its lines showed, and blank lines aren't shown" (
  rows: List<(List<(TypedName, Separator)>, TypedName, Gap)>,
) {
  var typed = ""
  for index, (others, last, gap) in rows {
    typed.add("House {index}: {joined(others)}{last.text}\n{gap.text}\n")
  }

  lines = read_lines(typed)
  expect lines.size == rows.size
  expect people_on_lines(lines) == rows.sum(((others, _, _)) => others.size + 1)
  expect people_on_lines(lines) == everyone(circle_with(typed)).size
}

test "a count is refused wherever it stands among the people on a line" (
  before: List<(TypedName, Separator)>,
  after: List<(TypedName, Separator)>,
) {
  for counted in [
    "Minsu +1", "Minsu+wife", "+", "Minsu ＋1", "The Parks (4)", "( 12 ) Parks", "Parks（４）",
    "Parks (next door) (4)", "Parks (family of 4)", "Parks (2 adults and 2 children)",
  ] {
    expect circle_with("{joined(before)}{counted}, {joined(after)}") fails Refusal { .. }
  }
}

test "a number in brackets is a count, whatever word it touches" (count: u8) {
  before = each("", "x", "총", "어른 ")
  after = each("", "명", "인 가족", "ppl", "people", "students")
  expect circle_with("The Parks ({before}{count}{after})") fails Refusal { .. }
}

test "an ordinal in brackets is a note about one person" {
  line = "Mina ({each("1st", "2nd", "3RD", "12th")} floor)"
  expect circle_with(line).households.values()[0].name == line
}

fn name_and_age(typed: Str) -> (Text, Age) { (read_person(typed).name, read_person(typed).age) }

test name_and_age {
  "Doyun (Child)"             => ("Doyun", :child)
  "봄(BABY)"                  => ("봄", :baby)
  "Bom\u{3000}（ｂａｂｙ）"   => ("Bom", :baby)
  "Bom ( baby )"              => ("Bom", :baby)
  "Mina (2nd cousin) (child)" => ("Mina (2nd cousin)", :child)
  "Mina (child) (2nd cousin)" => ("Mina (2nd cousin)", :child)
  "Bom (child) (baby)"        => ("Bom", :baby)
  "Mina (babysitter)"         => ("Mina (babysitter)", :adult)
  "Mina (child"               => ("Mina (child", :adult)
  "Julia Child"               => ("Julia Child", :adult)
  "(baby) Bom"                => ("(baby) Bom", :adult)
}

test "each person on a line has the age that's after their name, and the name is without it" (
  people: List<(TypedName, Age, Separator)>,
) {
  typed = people.map(((name, age, separator)) => {
    mark = if age == :adult { "" } else { " ({age.label})" }
    "{name.text}{mark}{separator.text}"
  })

  household = copy circle_with("Us (baby): Mom, {typed.join("")}").households.values()[0]
  expect household.name == "Us (baby)"
  expect household.members[1..] == people.map(((name, age, _)) => Person { name: name.text, age })
}

test "an age needs a name, and doesn't hide a count" {
  line = each("Jiho, (baby)", "(Child)", "Jiho and \u{200B}(child) (baby)", "Twins (2) (baby)")
  expect circle_with(line) fails Refusal { .. }
}

test "a line of separators alone has nobody on it" {
  expect circle_with(each("and", "The Kims: &, AND")) fails Refusal { .. }
}
