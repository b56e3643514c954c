// What the forms' tests type.
import ../fixtures { party_of }
import ../party { Party }
import ./circle_form { CircleForm, with_circle }
import ./household_form { MemberForm }

pub fn member(name: Str, circles: List<Text> = []) -> MemberForm { MemberForm { name, circles } }

pub fn circle_with(line: Str) -> Party {
  with_circle(party_of([]), none, CircleForm { name: "Friends", new_households: line })
}

// What a pasted name can have where a space shows, and where nothing does.
pub table Gap | text: Str {
  space       | " "
  doubled     | "  "
  tab         | "\t"
  no_break    | "\u{A0}"
  wide        | "\u{3000}"
}

pub table Unseen | text: Str {
  nothing        | ""
  zero_width     | "\u{200B}"
  direction      | "\u{202A}"
  soft_hyphen    | "\u{AD}"
  order_mark     | "\u{FEFF}"
  filler         | "\u{3164}"
}
