import ./fixtures { Sketch }
import ./guests { headcount }

// Offers the spare seats to each hopeful household in turn, with no thought of groups.
fn fill_slowly(party: Party, start: Invited, wish: Wish, seats: Int) -> Invited {
  hopefuls = party.households_where(household => household.wish == wish)
  var invited = copy start
  for id in hopefuls.sorted_by(it => added_people(party, start, [it])) {
    if headcount(party, invited) + added_people(party, invited, [id]) <= seats {
      invited = invite(party, invited, [id])
    }
  }

  invited
}

test "spare seats go where they would if each household were asked" (sketch: Sketch) {
  party = sketch.party()
  for wish in Wish.all {
    for seats in 0..30 by 3 {
      expect fill(party, Set(), wish, Limits { seats }) == fill_slowly(party, Set(), wish, seats)
    }
  }
}
