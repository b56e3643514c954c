import ./fixtures { Few, Sketch, ids, party_of, tie }
import ./obligations { invite }

test "a ring is one group, and a household that it only leads to is another" {
  ties = [tie(3, 1), tie(1, 0), tie(0, 3), tie(3, 2)]
  expect groups(Party { ..party_of([(1, :undecided); 4]), ties }) == [ids([0, 1, 3]), ids([2])]
}

test "two households share a group just when each brings the other" (
  sketch: Sketch,
  a: Few,
  b: Few,
) {
  party = sketch.party()
  (first, second) = (HouseholdId(a), HouseholdId(b))
  is_mutual =
    invite(party, Set(), [first]).has(second) and invite(party, Set(), [second]).has(first)
  expect groups(party).count(group => group.has(first) and group.has(second)) == Int(is_mutual)
}

test "the check passes the true groups, and none that are split, joined, repeated or missing" {
  party = Party { ..party_of([(1, :undecided); 3]), ties: [tie(0, 1), tie(1, 0), tie(1, 2)] }
  links = links_of(party)
  expect passes_check(party, links, [ids([2]), ids([0, 1])])
  expect not passes_check(party, links, [ids([2]), ids([0]), ids([1])])
  expect not passes_check(party, links, [ids(each([0, 1, 2], [2, 0, 1]))])
  expect not passes_check(party, links, [ids([2]), ids([0, 1]), ids([2])])
  expect not passes_check(party, links, [ids([2])])
}
