import ./fixtures { Few, Sketch, ids, party_of, tie }
import ./obligations { invite }

test "a ring is one group, and a household that it only leads to is another" {
  ties = [tie(3, 1), tie(1, 0), tie(0, 3), tie(3, 2)]
  expect groups(Party { ..party_of([(1, :undecided); 4]), ties }) == [ids([0, 1, 3]), ids([2])]
}

test "two households share a group just when each brings the other" (
  sketch: Sketch,
  a: Few,
  b: Few,
) {
  party = sketch.party()
  (first, second) = (HouseholdId(a), HouseholdId(b))
  is_mutual =
    invite(party, Set(), [first]).has(second) and invite(party, Set(), [second]).has(first)
  expect groups(party).count(group => group.has(first) and group.has(second)) == Int(is_mutual)
}

test "the check passes the true groups, and none that are split, joined, repeated or missing" {
  party = Party { ..party_of([(1, :undecided); 3]), ties: [tie(0, 1), tie(1, 0), tie(1, 2)] }
  links = links_of(party)
  expect passes_check(party, links, [ids([2]), ids([0, 1])])
  expect not passes_check(party, links, [ids([2]), ids([0]), ids([1])])
  expect not passes_check(party, links, [ids(each([0, 1, 2], [2, 0, 1]))])
  expect not passes_check(party, links, [ids([2]), ids([0, 1]), ids([2])])
  expect not passes_check(party, links, [ids([2])])
}

test "the search passes its check on large parties too" (links: [(u8, u8); 90], count: u8) {
  ties = links[..count % 91].map(((from, to)) => tie(from % 60, to % 60))
  expect groups(Party { ..party_of([(1, :undecided); 60]), ties }).sum(group => group.size) == 60
}

test "a chain of a thousand households is one group only once it's closed" {
  (links, count) = each((999, 1000), (1000, 1))
  ties = List.filled_by(links, n => tie(n, (n + 1) % 1000))
  expect groups(Party { ..party_of([(1, :undecided); 1000]), ties }).size == count
}
