// Takes a household off the guest list.
import ./above_line { is_hoped_for }
import ./obligations { Invited, brings, honors_obligations, invite }
import ./party { HouseholdId, Party, has_set_wish, own_household }
import ./plan { Plan, plan }
import ./previews { Preview }

// A party with a household taken off. `bringers` could have brought that household back, so they're
// "only if we have to" as well.
pub data Trim { party: Party, bringers: List<HouseholdId>, preview: Preview }

// The page shows this, and then saves its party. It's none for the parents' own household, and for
// any that they bring.
pub fn take_off(party: Party, current: Plan, id: HouseholdId) -> Trim? {
  claim (result is none) == brings(party, own_household, id)
  claim if result is some(trim) {
    identical(trim.preview.plan, plan(trim.party)) and not trim.preview.plan.invited.has(id)
  }

  // It stays off, and so do those that were taken off before it.
  claim if result is some(trim) {
    is_kept_off(trim.party, id) and every other: HouseholdId {
      if is_kept_off(party, other) { is_kept_off(trim.party, other) }
    }
  }

  // All that changes is the wish of this household, and of the hoped-for ones that bring it.
  claim if result is some(trim) {
    identical(trim.party, Party { ..party, households: trim.party.households })
      and has_set_wish(party, trim.party, [id] + trim.bringers, :if_obliged)
      and are_hopeful_bringers(party, id, trim.bringers)
  }

  // Nobody comes on or goes off without being named, and nobody else is named.
  claim if result is some(trim) {
    after = trim.preview.plan.invited
    every other: HouseholdId {
      trim.preview.gaining.has(other) == (after.has(other) and not current.invited.has(other))
        and trim.preview.leaving.has(other)
          == (other != id and current.invited.has(other) and not after.has(other))
    }
  }

  // Trimming never breaks an obligation, changes the parents' own household, or drops an essential
  // guest who could have come without this one.
  claim if result is some(trim) { honors_obligations(party, trim.preview.plan.invited) }
  claim if result is some(trim) {
    trim.party.households.get(own_household) == party.households.get(own_household)
  }

  claim every other, household in party.households {
    if result is some(trim) and household.wish == :essential and not brings(party, other, id) {
      trim.preview.plan.invited.has(other)
    }
  }

  if would_bring(party, own_household, id) { return none }

  bringers = hopeful_bringers(party, id)
  prove id != own_household and not bringers.has(own_household)
  var trimmed = copy party
  trimmed.set_wish([id] + copy bringers, :if_obliged)
  proof same_chains(party, trimmed)
  prove is_kept_off(trimmed, id)
  proof kept_off_still(party, trimmed, [id] + bringers)
  after = plan(trimmed)
  prove not after.invited.has(id)
  Trim { party: trimmed, bringers, preview: Preview(after, all_but(current.invited, id)) }
}

fn all_but(invited: Invited, id: HouseholdId) -> Invited {
  claim every other: HouseholdId { result.has(other) == (other != id and invited.has(other)) }

  invited.filter(other => other != id)
}

// One that's off today's list could get a seat later, so it counts as well.
fn hopeful_bringers(party: Party, id: HouseholdId) -> List<HouseholdId> {
  claim are_hopeful_bringers(party, id, result)

  // The chains from those that are `cleared` don't reach this one, and aren't followed again.
  var found = List<HouseholdId>(), cleared: Invited = Set()
  for from, household in party.households {
    invariant honors_obligations(party, cleared) and not cleared.has(id)
    invariant every other: HouseholdId {
      found.has(other) == (is_hopeful_bringer(party, other, id) and not _rest.has(other))
    }

    if from == id or household.wish is :undecided | :if_obliged { continue }
    reached = invite(party, cleared, [from])
    if reached.has(id) { found.push(from) } else { cleared = reached }
  }

  found
}

spec fn are_hopeful_bringers(party: Party, id: HouseholdId, found: [HouseholdId]) -> Bool {
  every from: HouseholdId { found.has(from) == is_hopeful_bringer(party, from, id) }
}

spec fn is_hopeful_bringer(party: Party, from: HouseholdId, id: HouseholdId) -> Bool {
  from != id and is_hoped_for(party, from) and brings(party, from, id)
}

spec fn is_kept_off(party: Party, id: HouseholdId) -> Bool {
  every from: HouseholdId { not (is_hoped_for(party, from) and brings(party, from, id)) }
}

// No rooms, pick or budget can put such a household back on the list.
pub proof fn stays_off(party: Party, later: Party, id: HouseholdId) {
  require is_kept_off(party, id)
  require identical(later, Party {
    ..party,
    rooms: later.rooms,
    picked_room: later.picked_room,
    budget: later.budget,
  })

  claim if plan(later) returns after { not after.invited.has(id) }

  same_chains(party, later)
  prove is_kept_off(later, id)
}

// Marking households "only if we have to" brings back none that was kept off.
proof fn kept_off_still(before: Party, after: Party, marked: [HouseholdId]) {
  require has_set_wish(before, after, marked, :if_obliged)
  require identical(after.ties, before.ties) and identical(after.circles, before.circles)
  claim every id: HouseholdId {
    if is_kept_off(before, id) { is_kept_off(after, id) }
  }

  same_chains(before, after)
}

// Who brings whom doesn't depend on wishes, rooms or money.
proof fn same_chains(party: Party, other: Party) {
  require identical(other.ties, party.ties) and identical(other.circles, party.circles)
  require every id: HouseholdId {
    other.households.get(id)?.members == party.households.get(id)?.members
  }

  claim every from: HouseholdId {
    every to: HouseholdId { brings(other, from, to) == brings(party, from, to) }
  }
}

fn would_bring(party: Party, from: HouseholdId, to: HouseholdId) -> Bool {
  claim result == brings(party, from, to)

  invite(party, Set(), [from]).has(to)
}
