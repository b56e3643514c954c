// Finds the households that must come together.
import graph
import ./obligations { Invited, brings, honors_obligations, obliged_by, obliges }
import ./party { HouseholdId, Party }

// Households of which each obliges all the others, directly or down a chain.
pub type Group = List<HouseholdId>

pub spec fn come_together(party: Party, first: HouseholdId, second: HouseholdId) -> Bool {
  brings(party, first, second) and brings(party, second, first)
}

pub spec fn is_group(party: Party, group: [HouseholdId]) -> Bool {
  group.size > 0 and every member in group {
    party.households.has(member)
      and every id: HouseholdId { group.has(id) == come_together(party, member, id) }
  }
}

spec fn are_the_groups(party: Party, all: [Group]) -> Bool {
  every group in all { is_group(party, group) }
    and every id, _ in party.households { all.count(group => group.has(id)) == 1 }
}

// Every household is in just one group, which may have nobody else in it. The groups and their
// households are in the order that they were listed.
pub fn groups(party: Party) -> List<Group> {
  claim are_the_groups(party, result)

  links = links_of(party)
  households = party.households.keys()
  edges = households.flat_map(from => links[from].map(to => (from, to)))
  found = graph.strongly_connected_components(households, edges)
    .map(group => group.sorted_by(id => Int(id)))

  // The library's search isn't proved, so its answer has to pass a check that is.
  if not passes_check(party, links, found) { panic("the search found the wrong groups") }
  found.sorted_by(group => Int(group[0]))
}

// Whom each household brings in a single step.
type Links = Map<HouseholdId, List<HouseholdId>>

spec fn are_links_of(party: Party, links: Links) -> Bool {
  every from: HouseholdId { links.has(from) == party.households.has(from) }
    and every from, obliged in links {
      every to: HouseholdId { obliged.has(to) == obliges(party, from, to) }
    }
}

fn links_of(party: Party) -> Links {
  claim are_links_of(party, result)

  var links: Links = Map()
  for id, _ in party.households { links[id] = obliged_by(party, id) }

  links
}

// Each group has to come after those that it obliges, which is the order that the search gives. No
// chain can then leave a group and come back, so none of them is a piece of a larger one.
fn passes_check(party: Party, links: Links, found: [Group]) -> Bool {
  proved require are_links_of(party, links)
  claim if result { are_the_groups(party, found) }

  var placed: Invited = Set()
  for done, group in found {
    invariant honors_obligations(party, placed)
    invariant every earlier in found[..done] { is_group(party, earlier) }
    invariant every id: HouseholdId {
      found[..done].count(earlier => earlier.has(id)) == Int(placed.has(id))
    }

    if group.is_empty() or group.any(id => placed.has(id) or not links.has(id)) { return false }
    if group.size > 1
        and not (is_chained(party, links, group, :from_first)
          and is_chained(party, links, group, :to_first)) {
      return false
    }

    spec before = placed
    placed.extend(group)
    if not group.all(from => links[from].all(to => placed.has(to))) { return false }
    proof is_whole(party, before, group, placed)
  }

  links.all((id, _) => placed.has(id))
}

proof fn is_whole(party: Party, before: Invited, group: [HouseholdId], after: Invited) {
  require honors_obligations(party, before) and honors_obligations(party, after)
  require every id: HouseholdId { after.has(id) == (before.has(id) or group.has(id)) }
  require group.size > 0 and every id in group {
    party.households.has(id) and not before.has(id) and come_together(party, group[0], id)
  }

  claim is_group(party, group)
}

type Direction = from_first | to_first

// Whether chains of obligations lead from a group's first household to all the rest, or back.
fn is_chained(party: Party, links: Links, group: [HouseholdId], direction: Direction) -> Bool {
  proved require are_links_of(party, links) and group.size > 0
  claim if result {
    every id in group { has_chain(party, group[0], id, direction) }
  }

  var waiting: List<HouseholdId> = [group[0]], unreached: List<HouseholdId> = copy group[1..]
  while not unreached.is_empty() and waiting.pop() is some(reached) {
    invariant every id in waiting { has_chain(party, group[0], id, direction) }
    invariant every id in group {
      unreached.has(id) or has_chain(party, group[0], id, direction)
    }

    next = unreached.filter(id => match direction {
      :from_first => links[reached].has(id)
      :to_first => links[id].has(reached)
    })

    unreached.retain(id => not next.has(id))
    waiting.extend(next)
  }

  unreached.is_empty()
}

spec fn has_chain(
  party: Party,
  first: HouseholdId,
  other: HouseholdId,
  direction: Direction,
) -> Bool {
  match direction {
    :from_first => brings(party, first, other)
    :to_first => brings(party, other, first)
  }
}
