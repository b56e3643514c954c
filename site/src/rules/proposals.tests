import ./costs { cost_in }
import ./fixtures { PricedSketch, Sketch }
import ./model { cost_slowly, list_slowly }
import ./obligations { invite }

test "nobody who's hoped for is left out while their group would still fit" (sketch: Sketch) {
  party = sketch.party()
  for room in party.rooms {
    invited = propose(party, room)
    for id in party.households_where(household => household.wish is :wanted | :if_space) {
      expect invited.has(id) or headcount(party, invite(party, invited, [id])) > room.seats
    }
  }
}

test "with a budget, each room's list and its cost are those of the slow model" (
  sketch: PricedSketch,
) {
  party = sketch.party()
  for room in party.rooms {
    invited = propose(party, room)
    expect invited == list_slowly(party, room)
    expect cost_in(party, room, invited) == cost_slowly(party, room, invited)
  }
}
