import ./fixtures { Few, Sketch, add_circle, ids, numbers, party_of, tie }

fn brought_by(party: Party, household: Int) -> List<Int> {
  numbers(invite(party, Set(), ids([household])))
}

fn five_couples() -> Party { party_of([(2, :undecided); 5]) }

test "a tie is followed down a chain, and only in its own direction" {
  party = Party { ..five_couples(), ties: [tie(0, 1), tie(1, 2)] }
  expect brought_by(party, 0) == [0, 1, 2]
  expect brought_by(party, 2) == [2]
}

test "a ring of ties comes whole, wherever it's entered" {
  party = Party { ..five_couples(), ties: [tie(0, 1), tie(1, 2), tie(2, 0), tie(1, 1)] }
  expect brought_by(party, each(0..3)) == [0, 1, 2]
}

test "an obligation passes from one circle to another through a spouse" {
  var party = five_couples()
  add_circle(edit party, :all_or_none, [(0, 0), (1, 0)])
  add_circle(edit party, :all_or_none, [(1, 1), (2, 0)])
  add_circle(edit party, each(:pick_and_choose, :undecided), [(2, 0), (3, 0)])
  expect brought_by(party, 0) == [0, 1, 2]
}

test "a tie to a household that isn't there brings nobody" {
  expect brought_by(Party { ..five_couples(), ties: [tie(0, 9)] }, 0) == [0]
}

test "it agrees with applying every obligation over and over" (sketch: Sketch, start: Few) {
  party = sketch.party()
  var comes = [false; 7]
  comes[start] = true
  for _ in 0..7 {
    for link in party.ties {
      if comes[Int(link.from)] { comes[Int(link.to)] = true }
    }

    for (rule, members) in sketch.circles {
      if rule == :all_or_none and members.any(((house, _)) => comes[house]) {
        for (house, _) in members { comes[house] = true }
      }
    }
  }

  expect brought_by(party, start) == [0, 1, 2, 3, 4, 5, 6].filter(house => comes[house])
}
