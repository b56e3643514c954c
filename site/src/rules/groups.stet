// Finds the households that must come together.
import graph
import ./obligations { obliged_by }
import ./party { HouseholdId, Party }

// Households of which each obliges all the others, directly or down a chain.
pub type Group = List<HouseholdId>

// Every household is in just one group, which may have nobody else in it. The groups and their
// households are in the order that they were listed.
pub fn groups(party: Party) -> List<Group> {
  households = party.households.keys()
  edges = households.flat_map(from => obliged_by(party, from).map(to => (from, to)))
  graph.strongly_connected_components(households, edges)
    .map(group => group.sorted_by(id => Int(id)))
    .sorted_by(group => Int(group[0]))
}
