// Sorts the households by how strong their claim to a seat is.
import ./guests { headcount }
import ./party { HouseholdId, Party, Wish }
import ./plan { down_to }

pub data Band { key wish: Wish, households: List<HouseholdId>, headcount: Int }

// A household is in the band of its own wish, unless one that's hoped for more would bring it.
pub fn bands(party: Party) -> List<Band> {
  reaches = [Wish.essential, :wanted, :if_space].map(wish => (wish, down_to(party, wish)))
  Wish.all.map(wish => {
    households = party.households.keys().filter(id => {
      for (strongest, reach) in reaches {
        if reach.has(id) { return strongest == wish }
      }

      party.household(id).wish == wish
    })

    Band { wish, headcount: headcount(party, Set.of(households)), households }
  })
}
