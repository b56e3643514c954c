// Compares names as they read, and finds those that are repeated.
import unicode
import ../party { Party }

// A name as it reads, whatever its capitals, the width of its letters and its gaps, and any
// characters that don't show. Pasted text often has those.
pub fn name_key(name: Str) -> Text {
  shown = unicode.split_where(name, unicode.is_default_ignorable).join("")
  unicode.name_key(unicode.words(unicode.nfkc(shown)).join(" "))
}

pub fn is_same_name(first: Str, second: Str) -> Bool { name_key(first) == name_key(second) }

pub fn looks_blank(typed: Str) -> Bool { name_key(typed).is_empty() }

// The names that an edit has repeated. Someone who's typed in twice would be counted twice, and
// only the parents know whether that's one person or two.
pub fn new_namesakes(before: Party, after: Party) -> List<Text> {
  earlier = spellings(before)
  spellings(after)
    .filter((key, names) => names.size > (earlier.get(key)?.size else 1))
    .map((_, names) => copy names[0])
}

fn spellings(party: Party) -> Map<Text, List<Text>> {
  var found = Map<Text, List<Text>>()
  for _, household in party.households {
    for person in household.members {
      found.get_or_insert(name_key(person.name), []).push(person.name)
    }
  }

  found
}
