// Turns a list of households into the people who need seats.
import ./obligations { Invited, honors_obligations, invite, is_newcomer }
import ./party { CircleId, HouseholdId, Party, Person }

part proofs/guests

// A person, known by their household and their position in it.
pub data Guest { household: HouseholdId, position: Int }

pub fn person(party: Party, guest: Guest) -> read Person {
  party.household(guest.household).members[guest.position]
}

fn household_size(party: Party, id: HouseholdId) -> Int {
  if party.households.get(id) is some(household) { household.members.size } else { 0 }
}

pub fn headcount(party: Party, invited: Invited) -> Int {
  claim result == people_on(party, invited)

  proof sums_in_any_order(party, invited.keys())
  invited.keys().sum(id => household_size(party, id))
}

// How many people would join a list if these households were invited.
pub fn added_people(party: Party, invited: Invited, added: [HouseholdId]) -> Int {
  claim if honors_obligations(party, invited) { result == people_brought(party, invited, added) }

  headcount(party, invite(party, invited, added)) - headcount(party, invited)
}

// A headcount that's made by going through the party's households and not the list's.
pub spec fn people_on(party: Party, invited: Invited) -> Int {
  party.households.keys().sum(id => if invited.has(id) { size_of(party, id) } else { 0 })
}

// How many people aren't on a list, and would have to be if these households were invited.
pub spec fn people_brought(party: Party, already: Invited, added: [HouseholdId]) -> Int {
  party.households.keys()
    .sum(id => if is_newcomer(party, already, added, id) { size_of(party, id) } else { 0 })
}

spec fn size_of(party: Party, id: HouseholdId) -> Int {
  household = party.households.get(id) else return 0
  household.members.size
}

pub fn guests(party: Party, invited: Invited) -> List<Guest> {
  // No household is split: each of its members is a guest just when the household is invited.
  claim every id, household in party.households {
    every position in 0..household.members.size {
      result.has(Guest { household: id, position }) == invited.has(id)
    }
  }

  // The headcount counts each real person once, however many circles they're in.
  claim result.size == headcount(party, invited)
  claim every guest in result { exists(party, guest) }
  claim has_no_repeats(result)

  var found = List<Guest>()
  households = invited.keys()
  for done, household in households {
    invariant found.size == households[..done].sum(id => household_size(party, id))
    invariant has_no_repeats(found)
    invariant every guest: Guest {
      found.has(guest) == (exists(party, guest) and households[..done].has(guest.household))
    }

    found.extend(members(party, household))
  }

  found
}

pub fn everyone(party: Party) -> List<Guest> { guests(party, Set.of(party.households.keys())) }

pub fn circle_members(party: Party, circle: CircleId) -> List<Guest> {
  everyone(party).filter(guest => person(party, guest).circles.has(circle))
}

fn members(party: Party, household: HouseholdId) -> List<Guest> {
  claim result.size == household_size(party, household)
  claim has_no_repeats(result)
  claim every guest: Guest {
    result.has(guest) == (guest.household == household and exists(party, guest))
  }

  var found = List<Guest>()
  for position in 0..household_size(party, household) {
    invariant every guest: Guest {
      found.has(guest) == (guest.household == household and 0 <= guest.position < position)
    }

    found.push(Guest { household, position })
  }

  found
}

spec fn exists(party: Party, guest: Guest) -> Bool {
  household = party.households.get(guest.household) else return false
  0 <= guest.position < household.members.size
}

spec fn has_no_repeats(people: [Guest]) -> Bool {
  every later in 0..people.size {
    every earlier in 0..later { people[earlier] != people[later] }
  }
}
