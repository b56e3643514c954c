import ../fixtures { party_of }
import ../party { HouseholdId }
import ../starts
import ./baby { with_baby }
import ./circle_form { CircleForm, with_circle }
import ./household_form { HouseholdForm, household_form, with_household }
import ./refusal { Refusal }
import ./rooms_form { RoomForm, with_rooms }
import ./typing { Gap, Unseen, circle_with, member }

// The claims share this function with the code. The third case is Hangul typed as separate letters.
test is_same_name {
  "Bomm", "BOMM"                   => true
  "Bomm", "Bom"                    => false
  "봄", "\u{1107}\u{1169}\u{11B7}" => true
  "봄", "봉"                       => false
}

test "a repeated name is reported only by the edit that repeats it" {
  before = party_of([(1, :wanted)])
  after =
    with_household(before, none, HouseholdForm { members: [member("person 0.0"), member("Bo")] })
  expect new_namesakes(before, after) == ["Person 0.0"] and new_namesakes(after, after).is_empty()
}

test "names that read the same are one name, for a person, a household, a circle or a room" (
  gap: Gap,
  unseen: [Unseen; 3],
) {
  plain = "Choi 예진"
  pasted =
    "{unseen[0].text}{each("CHOI", "Ｃｈｏｉ")}{gap.text}예{unseen[1].text}진 {unseen[2].text}"
  before = with_household(party_of([]), none, HouseholdForm { members: [member(plain, [plain])] })
  again = HouseholdForm { members: [member(pasted, [pasted])] }
  after = with_household(before, none, HouseholdForm { ..again, name: "The boss" })
  expect new_namesakes(before, after) == [plain] and after.circles.size == 1
  expect with_household(before, none, again) fails Refusal { .. }
  expect with_circle(before, none, CircleForm { name: pasted }) fails Refusal { .. }
  rooms = [RoomForm { name: plain, seats: 10 }, RoomForm { name: pasted, seats: 20 }]
  expect with_rooms(before, rooms, "") fails Refusal { .. }
}

test "a name with nothing to see is no name, in any form" (gap: Gap, unseen: Unseen) {
  name = "{unseen.text}{gap.text}{unseen.text}"
  expect circle_with("{name}\n{name}: Sora,{name}") == circle_with("Sora")
  form = HouseholdForm { name, members: [member(name), member("Sora")] }
  saved = household_form(with_household(party_of([]), none, form), HouseholdId(1))
  expect saved == HouseholdForm { name: none, members: [member("Sora")] }
  expect saved.shown_name() == "Sora"
  expect with_circle(party_of([]), none, CircleForm { name }) fails Refusal { .. }
  expect with_rooms(party_of([]), [RoomForm { name, seats: 10 }], "") fails Refusal { .. }
}

test "a name with nothing to see is as if nothing was typed, for the baby or a person's circle" (
  gap: Gap,
  unseen: [Unseen; 2],
) {
  name = "{unseen[0].text}{gap.text}{unseen[1].text}"
  expect starts.blank(name) == starts.blank("")
  expect with_baby(starts.blank("Bom"), name) == starts.blank("")
  form = HouseholdForm { members: [member("Sora", [name, "Office"]), member("", [name])] }
  expect with_household(party_of([]), none, form)
    == with_household(party_of([]), none, HouseholdForm { members: [member("Sora", ["Office"])] })
}
