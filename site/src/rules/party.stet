// Everything that the parents have told the page. The lists, the questions and the recommendation
// are all worked out from this one value.
import json { Json }

pub type HouseholdId = distinct Int
pub type CircleId = distinct Int

// How much the parents want a household, from the most to the least.
pub table Wish | label: Str {
  essential    | "Essential"
  wanted       | "Worth a bigger room"
  if_space     | "If there's space"
  undecided    | "Not decided yet"
  if_obliged   | "Only if we have to"
}

pub table Age | label: Str {
  adult       | "Adult"
  child       | "Child"
  baby        | "Baby"
}

// A person is kept in their household and only names their circles, so joining a second circle
// can't make a second person.
pub data Person { name: Text, circles: List<CircleId> = [], age: Age = :adult }

pub data Household { name: Text, members: List<Person>, wish: Wish = :undecided }
  where members.size > 0

pub table CircleRule | label: Str {
  undecided          | "Not decided yet"
  all_or_none        | "All or none"
  pick_and_choose    | "Pick and choose"
}

pub data Circle {
  name: Text,
  rule: CircleRule = :undecided,
  // The parents have said that no one wish suits all of its households.
  has_mixed_wishes: Bool = false,
}

// Inviting the household `from` means inviting the household `to`.
pub data Tie { from: HouseholdId, to: HouseholdId }

// The floor plan draws every seat, so there has to be a limit.
pub type Seats = Int where 1 <= it <= 1000, "A room has from 1 to 1,000 seats."

// Amounts are in won.
pub const max_price = 100_000_000
pub type Price = Int where 0 <= it <= max_price
pub const max_budget = 1_000_000_000_000
pub type Budget = Int where 0 <= it <= max_budget

// With no price of their own, children pay the adults'.
pub data Prices { adult: Price, child: Price? = none, fee: Price = 0, minimum_adults: Int = 0 }
  where minimum_adults >= 0

pub data Room { name: Text, seats: Seats, prices: Prices? = none }
  where (prices?.minimum_adults else 0) <= seats

pub type Rooms = List<Room> where it.size > 0

pub data Party {
  baby: Text = "",
  is_sample: Bool = false,
  households: Map<HouseholdId, Household> = Map(),
  circles: Map<CircleId, Circle> = Map(),
  ties: List<Tie> = [],
  // The ties that the parents have said no to, so that they aren't asked again. One that's in
  // `ties` as well still holds.
  denied_ties: List<Tie> = [],
  rooms: Rooms,
  // The pick, by its room's name. It may be the recommended room.
  picked_room: Text? = none,
  budget: Budget? = none,
} where budget is none or rooms.all(room => room.prices is not none)

// Saved lists and files have the pick under its older name.
pub Party is Json { picked_room as "chosen_room" }

// Every party starts with the parents' own household, which keeps this id whatever it's called.
pub const own_household = HouseholdId(0)

// What the baby is called as a member of that household.
pub fn listed_name(baby: Str) -> Text {
  claim if baby == "" { result == "Baby" } else { result == baby }

  if baby.is_empty() { "Baby" } else { baby }
}

pub fn Household.is_in(self, circle: CircleId) -> Bool {
  claim result == has_someone_in(self, circle)

  @members.any(person => person.circles.has(circle))
}

// The claims use this and never `is_in`, so that a slip in the code can't change them too.
pub spec fn has_someone_in(household: Household, circle: CircleId) -> Bool {
  any person in household.members {
    any joined in person.circles { joined == circle }
  }
}

pub fn Party.household(self, id: HouseholdId) -> edit Household {
  @households.get(id) else panic("no household has this id")
}

pub fn Party.circle(self, id: CircleId) -> edit Circle {
  @circles.get(id) else panic("no circle has this id")
}

// Every room has prices while there's a budget.
pub fn Room.budgeted_prices(self) -> Prices { @prices else panic("a room has no prices") }

pub fn Party.households_where(self, is_match: pure fn(Household) -> Bool) -> List<HouseholdId> {
  @households.keys().filter(id => is_match(@household(id)))
}

// The households that have at least one member in a circle.
pub fn Party.households_in(self, circle: CircleId) -> List<HouseholdId> {
  claim every id: HouseholdId {
    result.has(id) == (@households.get(id) is some(household) and has_someone_in(household, circle))
  }

  @households_where(household => household.is_in(circle))
}

pub fn Tie.reversed(self) -> Tie { Tie { from: @to, to: @from } }

pub fn Party.add_tie(edit self, tie: Tie) {
  claim @ties.has(tie) and every earlier in old @ties { @ties.has(earlier) }
  claim every kept in @ties { kept == tie or (old @ties).has(kept) }
  claim every other: Tie {
    @denied_ties.has(other) == (other != tie and (old @denied_ties).has(other))
  }

  claim identical(self, Party { ..old self, ties: @ties, denied_ties: @denied_ties })

  if not @ties.has(tie) { @ties.push(tie) }
  @denied_ties.retain(other => other != tie)
}

pub fn Party.remove_tie(edit self, tie: Tie) {
  claim every other: Tie {
    @ties.has(other) == (other != tie and (old @ties).has(other))
  }

  claim identical(self, Party { ..old self, ties: @ties })

  @ties.retain(other => other != tie)
}

// The interview can then ask about any of them again.
pub fn Party.forget_denied_ties(edit self) {
  claim @denied_ties.is_empty() and identical(self, Party { ..old self, denied_ties: @denied_ties })

  @denied_ties.clear()
}

pub fn Party.set_wish(edit self, ids: [HouseholdId], wish: Wish) {
  claim identical(self, Party { ..old self, households: @households })
  claim has_set_wish(old self, self, ids, wish)

  for id in ids { @household(id).wish = wish }
}

// These households have the wish, and nothing else about any household has changed.
pub spec fn has_set_wish(before: Party, after: Party, ids: [HouseholdId], wish: Wish) -> Bool {
  after.households.keys() == before.households.keys()
    and every id in ids { before.households.has(id) }
    and every id, household in before.households {
      after.households.get(id)
        == Household { ..household, wish: if ids.has(id) { wish } else { household.wish } }
    }
}

// A pick is kept by its name, so it could mean either of two rooms that shared one.
pub spec fn names_tell_rooms_apart(party: Party) -> Bool {
  party.rooms.all_distinct(room => room.name)
}

// A household's form gives its circles by name.
pub spec fn names_tell_circles_apart(party: Party) -> Bool {
  every id, circle in party.circles {
    every other_id, other in party.circles { id == other_id or circle.name != other.name }
  }
}
