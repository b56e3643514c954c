// Makes, adds and removes a household, for a household's form and a circle's lines alike.
import unicode
import ../party { Household, HouseholdId, Party, Person, Wish }
import ./ids { is_in_a_tie, unused_household_id }
import ./names { is_same_name, looks_blank }
import ./refusal { Refusal }

// The page's own name for a household of these people.
pub fn name_after(people: [Text]) -> Text {
  match people {
    [] => ""
    [only] => only
    [first, second] => "{first} and {second}"
    [first, ..] => "{first}'s family"
  }
}

// A household that isn't given a name is called after its members.
pub fn new_household(typed_name: Text?, take members: List<Person>, wish: Wish) -> Household {
  if members.is_empty() {
    fail Refusal { message: "A household needs at least one person." }
  }

  if typed_name is some(typed) and not looks_blank(unicode.trim(typed)) {
    return Household { name: unicode.trim(typed), members, wish }
  }

  Household { name: name_after(members.map(person => copy person.name)), members, wish }
}

// The questions name households, so two with one name couldn't be told apart.
pub fn put_household(edit party: Party, id: HouseholdId?, take household: Household) {
  claim identical(party, Party { ..old party, households: party.households })
  claim every other, kept in old party.households {
    other == id or party.households.get(other) == kept
  }

  claim if succeeds and id is none {
    party.households.values() == (old party.households).values() + [household]
  }

  // A new household starts with no ties, and none ruled out.
  claim if id is none {
    every added, _ in party.households {
      (old party.households).has(added) or not is_in_a_tie(party, added)
    }
  }

  if party.households.any((other, it) => other != id and is_same_name(it.name, household.name)) {
    fail Refusal { message: "There's already a household called {household.name}." }
  }

  place = id else unused_household_id(party)
  party.households[place] = household
}

pub fn remove_household(edit party: Party, id: HouseholdId) {
  claim party.ties == (old party.ties).filter(tie => tie.from != id and tie.to != id)
  claim party.denied_ties == (old party.denied_ties).filter(tie => tie.from != id and tie.to != id)
  claim every other: HouseholdId {
    party.households.get(other)
      == if other == id { none } else { (old party.households).get(other) }
  }

  claim identical(party, Party {
    ..old party,
    households: party.households,
    ties: party.ties,
    denied_ties: party.denied_ties,
  })

  party.households.retain((other, _) => other != id)
  party.ties.retain(tie => tie.from != id and tie.to != id)
  party.denied_ties.retain(tie => tie.from != id and tie.to != id)
}
