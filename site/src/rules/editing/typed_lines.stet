// Reads the new households that are typed in a circle's form, one on each line.
import unicode
import ../party { Age, Household, Person }
import ./households { new_household }
import ./names { is_same_name, looks_blank, name_key }
import ./refusal { Refusal }

// What a line of a circle's form would make. The form shows these, and saving it adds them.
pub type TypedLine = household(Household) | unreadable(typed: Text, refusal: Refusal)

pub fn read_lines(typed: Str) -> List<TypedLine> {
  typed.lines().filter(line => not looks_blank(line)).map(line => {
    TypedLine.household(read_household(line)) catch refusal {
      :unreadable(unicode.trim(line), refusal)
    }
  })
}

pub fn people_on_lines(lines: [TypedLine]) -> Int {
  claim result == people_read(lines)

  lines.sum(line => if line is :household(household) { household.members.size } else { 0 })
}

// The same total, for claims, in which it can't overflow.
pub spec fn people_read(lines: [TypedLine]) -> Int {
  lines.sum(line => if line is :household(household) { household.members.size } else { 0 })
}

// Reads "Jiho and Nari" or "Cousin Jiho: Jiho, Nari".
fn read_household(line: Str) -> Household {
  with_plain_colons = line.replace("：", ":")
  (before, after) = with_plain_colons.cut(':')
  people = after else before
  members = read_names(people).map(name => read_person(name))
  if has_count(people) or members.any(person => marked_age(person.name) is not none) {
    fail Refusal {
      message: "In \"{unicode.trim(line)}\", give each person a name, even one such as \"Minsu's guest\".",
    }
  }

  new_household(if after is none { none } else { Text(before) }, members, :undecided)
}

// People are separated by a comma, by "&", or by the word "and" standing alone.
fn read_names(people: Str) -> List<Text> {
  var names = List<Text>()
  for part in unicode.split_where(people, c => c is ',' | '&' | '，' | '＆' | '、' | '､') {
    var name = "", rest = part
    while not rest.is_empty() {
      (word, after_word) = unicode.split_prefix_where(rest, c => not c.is_space())
      (gap, after_gap) = unicode.split_prefix_where(after_word, c => c.is_space())
      if is_same_name(word, "and") {
        names.push(replace(edit name, ""))
      } else {
        name += word + gap
      }

      rest = after_gap
    }

    names.push(name)
  }

  names.map(name => "{unicode.trim(name)}").filter(name => not looks_blank(name))
}

// Reads "Doyun" or "Doyun (child)". Any other brackets are part of the name.
fn read_person(typed: Str) -> Person {
  var name = "", age = Age.adult, bracket = 0
  for c in typed.chars {
    if c is '(' | '（' { bracket = name.size }
    name.push_char(c)
    if c is ')' | '）'
        and not looks_blank(name[..bracket])
        and marked_age(name[bracket..]) is some(marked) {
      (name, age, bracket) = (Text(unicode.trim(name[..bracket])), marked, 0)
    }
  }

  Person { name, age }
}

fn marked_age(typed: Str) -> Age? {
  match name_key(typed).replace(" ", "") {
    "(child)" => :child
    "(baby)" => :baby
    else => none
  }
}

// Whether some people are counted and not named, as in "Minsu +1" or "The Parks (4)".
fn has_count(people: Str) -> Bool {
  plain = unicode.nfkc(people)  // This turns full-width signs and digits into the usual ones.
  plain.has('+') or plain.split('(').list()[1..].any(opened => {
    (inside, after) = opened.cut(')')
    words = unicode.split_where(inside, c => not unicode.is_word_char(c))
    after is not none
      and words.any(word => word.char_list().any(unicode.is_digit) and not is_ordinal(word))
  })
}

fn is_ordinal(word: Str) -> Bool {
  (_, ending) = unicode.split_prefix_where(word, unicode.is_digit)
  ["st", "nd", "rd", "th"].any(it => ending.equals_no_case_ascii(it))
}
