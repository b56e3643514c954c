// Sorts the households by how strong their claim to a seat is.
import ./above_line { above_line, down_to, essential_guests }
import ./guests { headcount }
import ./party { HouseholdId, Party, Wish }

pub data Band { key wish: Wish, households: List<HouseholdId>, headcount: Int }

// A household is in the band of its own wish, unless one that's hoped for more would bring it.
pub fn bands(party: Party) -> List<Band> {
  claim result.map(band => band.wish) == Wish.all
  claim every band in result {
    every id, _ in party.households { band.households.has(id) == (band.wish == band_of(party, id)) }
  }

  essential = essential_guests(party)
  above = above_line(party)
  hoped_for = down_to(party, :if_space)
  Wish.all.map(wish => {
    households = party.households.keys().filter(id => {
      if essential.has(id) { return wish == :essential }
      if above.has(id) { return wish == :wanted }
      if hoped_for.has(id) { return wish == :if_space }
      party.household(id).wish == wish
    })

    Band { wish, headcount: headcount(party, Set.of(households)), households }
  })
}

spec fn band_of(party: Party, id: HouseholdId) -> Wish? {
  if essential_guests(party).has(id) { return :essential }
  if above_line(party).has(id) { return :wanted }
  if down_to(party, :if_space).has(id) { return :if_space }
  party.households.get(id)?.wish
}
