// Finds, adds and removes a circle, and sets who's in it.
import unicode
import ../guests { Guest }
import ../older_lists { circle_spelled }
import ../party { Circle, CircleId, Household, HouseholdId, Party, Person, has_someone_in }
import ./ids { unused_circle_id }
import ./names { looks_blank, name_key }

pub fn find_circle(party: Party, name: Str) -> CircleId? {
  if circle_spelled(party, name) is some(exact) { return exact }
  if looks_blank(name) { return none }
  key = name_key(name)
  party.circles.keys().first_where(id => name_key(party.circle(id).name) == key)
}

// Whether this name would make a circle, or finds one.
pub fn names_a_circle(party: Party, name: Str) -> Bool {
  not looks_blank(name) or find_circle(party, name) is not none
}

pub fn find_or_add_circle(edit party: Party, name: Str) -> CircleId {
  claim identical(party, Party { ..old party, circles: party.circles })
  claim every other, kept in old party.circles { party.circles.get(other) == kept }

  // A new circle starts with nobody in it.
  claim (old party.circles).has(result)
    or every _, household in party.households { not has_someone_in(household, result) }

  if find_circle(party, name) is some(found) { return found }
  id = unused_circle_id(party)
  party.circles[id] = Circle { name: unicode.trim(name) }
  id
}

pub fn remove_circle(edit party: Party, id: CircleId) {
  claim identical(party, Party {
    ..old party,
    households: party.households,
    circles: party.circles,
  })

  claim not party.circles.has(id) and differs_only_in_circle(old party, party, id)

  set_members(edit party, id, [])
  party.circles.retain((other, _) => other != id)
}

pub fn set_members(edit party: Party, circle: CircleId, members: [Guest]) {
  claim identical(party, Party { ..old party, households: party.households })
  claim party.households.size == old party.households.size
  claim people_listed(party) == people_listed(old party)
  claim differs_only_in_circle(old party, party, circle)
  claim has_just(members, old party, party, circle)

  for id in party.households.keys() {
    set_members_at(edit party.household(id), id, circle, members)
  }
}

fn set_members_at(edit home: Household, id: HouseholdId, circle: CircleId, members: [Guest]) {
  claim is_same_apart_from(circle, old home, home)
  claim has_just_at(members, id, home, circle)

  for position, edit person in home.members {
    set_membership(edit person, circle, members.has(Guest { household: id, position }))
  }
}

fn set_membership(edit person: Person, circle: CircleId, is_member: Bool) {
  claim person.name == old person.name and person.age == old person.age and every id: CircleId {
    person.circles.has(id) == if id == circle { is_member } else { (old person.circles).has(id) }
  }

  if not is_member {
    person.circles.retain(other => other != circle)
  } else if not person.circles.has(circle) {
    person.circles.push(circle)
  }
}

// Everyone is still in their household, with its wish, and the other circles are as they were.
pub spec fn differs_only_in_circle(before: Party, after: Party, changed: CircleId) -> Bool {
  every id, circle in before.circles { id == changed or after.circles.get(id) == circle }
    and every id, household in before.households {
      after.households.get(id) is some(kept) and is_same_apart_from(changed, household, kept)
    }
}

spec fn is_same_apart_from(changed: CircleId, before: Household, after: Household) -> Bool {
  (after.name, after.wish, after.members.size) == (before.name, before.wish, before.members.size)
    and every position, person in before.members {
      after.members[position].name == person.name
        and after.members[position].age == person.age
        and every id: CircleId {
          id == changed or after.members[position].circles.has(id) == person.circles.has(id)
        }
    }
}

// Of the people who were already listed, the circle has these and no others.
pub spec fn has_just(members: [Guest], before: Party, after: Party, circle: CircleId) -> Bool {
  every id, _ in before.households {
    after.households.get(id) is some(household) and has_just_at(members, id, household, circle)
  }
}

spec fn has_just_at(members: [Guest], id: HouseholdId, home: Household, circle: CircleId) -> Bool {
  every position, person in home.members {
    person.circles.has(circle) == members.has(Guest { household: id, position })
  }
}

pub spec fn people_listed(party: Party) -> Int {
  party.households.values().sum(household => household.members.size)
}
