// Explains why one invitation leads to another.
import ./above_line { has_only_down_to, is_hoped_for }
import ./obligations { Invited, brings, honors_obligations, is_newcomer, obliged_by, obliges }
import ./party { CircleId, HouseholdId, Party, Tie, Wish, has_someone_in }

part proofs/reasons

pub type Reason = own_sake | tie(from: HouseholdId) | circle(circle: CircleId, from: HouseholdId)

pub data Arrival { key household: HouseholdId, reason: Reason }

// The households that inviting `added` would put on a list. Each comes after the one that brings
// it, so an explanation never goes round in a circle, even if the obligations do.
pub fn arrivals(party: Party, already: Invited, added: [HouseholdId]) -> List<Arrival> {
  claim result.all_distinct(arrival => arrival.household)
  claim if honors_obligations(party, already) {
    every id: HouseholdId { lists(result, id) == is_newcomer(party, already, added, id) }
  }

  claim every arrival in result {
    (arrival.reason == :own_sake) == added.has(arrival.household)
  }

  claim every at, arrival in result { is_true(party, arrival, result[..at]) }

  var found = List<Arrival>(), seen = copy already
  for done, household in added {
    invariant every id: HouseholdId { seen.has(id) == (already.has(id) or lists(found, id)) }
    invariant every id in added[..done] { seen.has(id) }
    invariant found.all_distinct(arrival => arrival.household)
    invariant every arrival in found {
      arrival.reason == :own_sake
        and added.has(arrival.household)
        and not already.has(arrival.household)
    }

    if seen.add(household) { found.push(Arrival { household, reason: :own_sake }) }
  }

  var next = 0
  while next < found.size {
    invariant is_explained(party, already, added, seen, found)
    invariant every at in 0..next {
      every to: HouseholdId {
        if obliges(party, found[at].household, to) { seen.has(to) }
      }
    }

    from = found[next].household
    obliged = obliged_by(party, from)
    for done, to in obliged {
      invariant is_explained(party, already, added, seen, found)
      invariant every id in obliged[..done] { seen.has(id) }

      if seen.add(to) {
        found.push(Arrival { household: to, reason: reason_for(party, Tie { from, to }) })
      }
    }

    next += 1
  }

  prove if honors_obligations(party, already) { honors_obligations(party, seen) }
  found
}

spec fn is_explained(
  party: Party,
  already: Invited,
  added: [HouseholdId],
  seen: Invited,
  found: [Arrival],
) -> Bool {
  every id: HouseholdId { seen.has(id) == (already.has(id) or lists(found, id)) }
    and every id in added { seen.has(id) }
    and found.all_distinct(arrival => arrival.household)
    and every arrival in found { is_newcomer(party, already, added, arrival.household) }
    and every arrival in found {
      (arrival.reason == :own_sake) == added.has(arrival.household)
    }
    and every at, arrival in found { is_true(party, arrival, found[..at]) }
}

pub spec fn lists(listed: [Arrival], id: HouseholdId) -> Bool {
  any arrival in listed { arrival.household == id }
}

// The parents stated the tie or the circle that's given, and it comes from an earlier household.
spec fn is_true(party: Party, arrival: Arrival, earlier: [Arrival]) -> Bool {
  match arrival.reason {
    :own_sake => true
    :tie(from) | :circle(_, from) =>
      lists(earlier, from) and is_stated(party, arrival.reason, Tie { from, to: arrival.household })
  }
}

spec fn is_stated(party: Party, reason: Reason, step: Tie) -> Bool {
  match reason {
    :own_sake => false
    :tie(from) => from == step.from and party.ties.has(step)
    :circle(id, from) => from == step.from
      and party.circles.get(id)?.rule == :all_or_none
      and party.households.get(from) is some(first)
      and has_someone_in(first, id)
      and party.households.get(step.to) is some(second)
      and has_someone_in(second, id)
  }
}

// A shortest chain from one household to another, with both ends. It's empty if there's none.
pub fn chain(party: Party, first: HouseholdId, last: HouseholdId) -> List<Arrival> {
  var steps = List<Arrival>(), sought = last
  for arrival in reverse arrivals(party, Set(), [first]) {
    if arrival.household != sought { continue }
    steps.push(arrival)
    if arrival.reason is :tie(from) | :circle(_, from) { sought = from }
  }

  steps.reversed()
}

// Every household on a proposed list, each with the strongest reason that it's there.
pub fn explain(party: Party, invited: Invited) -> List<Arrival> {
  claim if honors_obligations(party, invited) and has_only_down_to(party, invited, :if_space) {
    is_part_of_list(party, invited, result) and every id in invited { lists(result, id) }
  }

  var explained = List<Arrival>()
  explain_wish(party, invited, :essential, edit explained)
  explain_wish(party, invited, :wanted, edit explained)
  explain_wish(party, invited, :if_space, edit explained)
  explained
}

// Adds the invited households that have this wish and whom they bring, unless they're there
// already.
fn explain_wish(party: Party, invited: Invited, wish: Wish, edit explained: List<Arrival>) {
  proved require wish is :essential | :wanted | :if_space
  spec is_sound =
    honors_obligations(party, invited) and is_part_of_list(party, invited, old explained)
  claim if is_sound { is_part_of_list(party, invited, explained) }
  claim every id: HouseholdId {
    if lists(old explained, id) { lists(explained, id) }
  }

  claim every id, household in party.households {
    if is_sound and household.wish == wish and invited.has(id) {
      every to: HouseholdId {
        if brings(party, id, to) { lists(explained, to) }
      }
    }
  }

  chosen = party.households_where(household => household.wish == wish).filter(id => invited.has(id))
  already = Set.of(explained.map(arrival => arrival.household))
  prove every id: HouseholdId { already.has(id) == lists(explained, id) }
  prove if is_sound { honors_obligations(party, already) }
  more = arrivals(party, already, chosen)
  proof reasons_stay_true(party, explained, more)
  prove if is_sound { is_part_of_list(party, invited, explained + more) } by {
    arrivals_extend_list(party, invited, explained, already, chosen, more)
  }

  explained.append(more)
}

// Each household here is invited, appears once, has a true reason, and has all that it obliges.
spec fn is_part_of_list(party: Party, invited: Invited, explained: [Arrival]) -> Bool {
  explained.all_distinct(arrival => arrival.household)
    and every at, arrival in explained { is_true(party, arrival, explained[..at]) }
    and every arrival in explained {
      invited.has(arrival.household)
        and (arrival.reason != :own_sake or is_hoped_for(party, arrival.household))
        and every to: HouseholdId {
          if obliges(party, arrival.household, to) { lists(explained, to) }
        }
    }
}

fn reason_for(party: Party, step: Tie) -> Reason {
  claim is_stated(party, result, step)

  if party.ties.has(step) { return :tie(step.from) }
  for id, circle in party.circles {
    has_both = party.household(step.from).is_in(id) and party.household(step.to).is_in(id)
    if circle.rule == :all_or_none and has_both { return :circle(id, step.from) }
  }

  panic("an obligation comes from a tie or a circle")
}
