// Takes a household off the guest list.
import ./obligations { Invited, brings, honors_obligations, invite }
import ./party { HouseholdId, Party, has_set_wish, own_household }
import ./plan { Plan, plan }

// A party with a household taken off, and its plan. `bringers` would have brought that household
// back, so they're "only if we have to" as well. The others that are `gaining` or `leaving` are
// those that come on today's list, or go off it.
pub data Trim {
  party: Party,
  plan: Plan,
  bringers: List<HouseholdId>,
  gaining: Invited,
  leaving: Invited,
}

// The page shows this, and then saves its party. It's none if the parents' own household would have
// to come off.
pub fn take_off(party: Party, current: Plan, id: HouseholdId) -> Trim? {
  claim if result is none { brings(party, own_household, id) }
  claim if result is some(trim) {
    identical(trim.plan, plan(trim.party)) and not trim.plan.invited.has(id)
  }

  // It stays off, and so do those that were taken off before it.
  claim if result is some(trim) {
    is_kept_off(trim.party, id) and every other: HouseholdId {
      if is_kept_off(party, other) { is_kept_off(trim.party, other) }
    }
  }

  // All that changes is the wish of this household, and of some that bring it.
  claim if result is some(trim) {
    identical(trim.party, Party { ..party, households: trim.party.households })
      and has_set_wish(party, trim.party, [id] + trim.bringers, :if_obliged)
      and every from in trim.bringers { brings(party, from, id) }
  }

  // It's never done while the parents are essential and bring this household.
  claim if party.households.get(own_household)?.wish == :essential
      and brings(party, own_household, id) {
    result is none
  }

  // Nobody comes on or goes off without being named, and nobody else is named.
  claim if result is some(trim) {
    every other: HouseholdId {
      trim.gaining.has(other) == (trim.plan.invited.has(other) and not current.invited.has(other))
        and trim.leaving.has(other)
          == (other != id and current.invited.has(other) and not trim.plan.invited.has(other))
    }
  }

  // Trimming never breaks an obligation, changes the parents' own household, or drops an essential
  // guest who could have come without this one.
  claim if result is some(trim) { honors_obligations(party, trim.plan.invited) }
  claim if result is some(trim) {
    trim.party.households.get(own_household) == party.households.get(own_household)
  }

  claim every other, household in party.households {
    if result is some(trim) and household.wish == :essential and not brings(party, other, id) {
      trim.plan.invited.has(other)
    }
  }

  if id == own_household { return none }

  // Each round frees some seats, which may go to another household that brings this one.
  var bringers = List<HouseholdId>()
  loop {
    invariant not bringers.has(own_household)

    var trimmed = copy party
    trimmed.set_wish([id] + copy bringers, :if_obliged)
    after = plan(trimmed)
    if not after.invited.has(id) {
      return Trim {
        gaining: after.invited.difference(current.invited),
        leaving: current.invited.difference(after.invited).filter(other => other != id),
        party: trimmed,
        plan: after,
        bringers,
      }
    }

    if after.invited.has(own_household) and would_bring(party, own_household, id) { return none }
    hoped_for = trimmed.households_where(it => it.wish is :essential | :wanted | :if_space)
    bringers.extend(
      hoped_for.filter(from => after.invited.has(from) and would_bring(party, from, id))
    )
  }
}

// Nobody who could be given a seat for their own sake brings this household.
spec fn is_kept_off(party: Party, id: HouseholdId) -> Bool {
  every from, household in party.households {
    not (household.wish is :essential | :wanted | :if_space and brings(party, from, id))
  }
}

// No rooms, pick or budget can put such a household back on the list.
pub proof fn stays_off(party: Party, later: Party, id: HouseholdId) {
  require is_kept_off(party, id)
  require identical(later, Party {
    ..party,
    rooms: later.rooms,
    chosen_room: later.chosen_room,
    budget: later.budget,
  })

  claim not plan(later).invited.has(id)
}

fn would_bring(party: Party, from: HouseholdId, to: HouseholdId) -> Bool {
  claim result == brings(party, from, to)

  invite(party, Set(), [from]).has(to)
}
