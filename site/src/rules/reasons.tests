import ./fixtures { Few, Sketch, add_circle, ids, numbers, party_of, tie }
import ./obligations { invite }
import ./plan { plan }

test "each arrival names the tie or the circle that brings it, even round a ring" {
  var party = Party { ..party_of([(1, :undecided); 4]), ties: [tie(0, 1), tie(2, 0), tie(2, 3)] }
  add_circle(edit party, :pick_and_choose, [(1, 0), (2, 0)])
  add_circle(edit party, :all_or_none, [(1, 0), (2, 0)])
  expect arrivals(party, Set.of(ids([3])), ids([0])).map(arrival => arrival.reason)
    == [:own_sake, :tie(HouseholdId(0)), :circle(CircleId(1), HouseholdId(1))]
}

test "the arrivals are just those whom the invitation adds" (
  sketch: Sketch,
  first: Few,
  second: Few,
) {
  party = sketch.party()
  before = invite(party, Set(), ids([first]))
  explained = arrivals(party, before, ids([second])).map(arrival => Int(arrival.household))
  expect explained.sorted() == numbers(invite(party, before, ids([second])).difference(before))
}

test "a proposed list is explained in full, with each household once" (sketch: Sketch) {
  party = sketch.party()
  invited = plan(party).invited
  expect explain(party, invited).map(arrival => Int(arrival.household)).sorted() == numbers(invited)
}
