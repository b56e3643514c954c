// Explains why one invitation leads to another.
import graph
import ./obligations { Invited, obliged_by }
import ./party { CircleId, HouseholdId, Party, Tie, Wish }

pub type Reason = own_sake | tie(from: HouseholdId) | circle(circle: CircleId, from: HouseholdId)

pub data Arrival { key household: HouseholdId, reason: Reason }

// The households that inviting `added` would put on a list. Each comes after the one that brings
// it, so an explanation never goes round in a circle, even if the obligations do.
pub fn arrivals(party: Party, already: Invited, added: [HouseholdId]) -> List<Arrival> {
  newcomers = graph.reachable(
    added.filter(id => not already.has(id)),
    from => obliged_by(party, from).filter(to => not already.has(to)),
  )
  var reasons = Map.of(added, id => (id, Reason.own_sake))
  for from in newcomers {
    for to in obliged_by(party, from) {
      if not reasons.has(to) { reasons[to] = reason_for(party, Tie { from, to }) }
    }
  }

  newcomers.map(household => Arrival {
    household,
    reason: reasons.get(household) else panic("every newcomer was added or obliged"),
  })
}

// Every household on a proposed list, each with the strongest reason that it's there.
pub fn explain(party: Party, invited: Invited) -> List<Arrival> {
  var explained = List<Arrival>()
  for wish in [Wish.essential, :wanted, :if_space] {
    chosen =
      party.households_where(household => household.wish == wish).filter(id => invited.has(id))
    explained.append(arrivals(party, Set.of(explained.map(arrival => arrival.household)), chosen))
  }

  explained
}

fn reason_for(party: Party, step: Tie) -> Reason {
  if party.ties.has(step) { return :tie(step.from) }
  for id, circle in party.circles {
    has_both = party.household(step.from).is_in(id) and party.household(step.to).is_in(id)
    if circle.rule == :all_or_none and has_both { return :circle(id, step.from) }
  }

  panic("an obligation comes from a tie or a circle")
}
