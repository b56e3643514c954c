import ./fixtures { PricedSketch }
import ./plan { plan }

fn cut_with(party: Party, budget: Int) -> Int {
  people_cut(party, plan(Party { ..party, budget }).invited)
}

test "the least budget brings everyone above the line to its room, and no lower one does" (
  sketch: PricedSketch,
) {
  party = sketch.party()
  if least_budget(party, plan(party)) is some(remedy) {
    expect cut_with(party, remedy.budget) == 0
    expect plan(Party { ..party, budget: remedy.budget }).room == remedy.room
    for lower in 0..remedy.budget { expect cut_with(party, lower) > 0 }
  } else {
    expect people_cut(party, plan(party).invited) == 0 or cut_with(party, 1_000_000) > 0
  }
}
