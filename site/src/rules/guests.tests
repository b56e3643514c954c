import ./fixtures { add_circle, ids, party_of }
import ./obligations

test "someone in two circles takes one seat, and their whole household comes" {
  var party = party_of([(3, :undecided), (1, :undecided), (1, :undecided), (4, :undecided)])
  add_circle(edit party, :all_or_none, [(0, 0), (1, 0)])
  add_circle(edit party, :all_or_none, [(0, 0), (2, 0)])
  invited = obligations.invite(party, Set(), ids([1, 2]))
  names = guests(party, invited).map(guest => copy person(party, guest).name).sorted()
  expect headcount(party, invited) == 5
  expect names == ["Person 0.0", "Person 0.1", "Person 0.2", "Person 1.0", "Person 2.0"]
}
