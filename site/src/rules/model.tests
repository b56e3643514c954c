// README.md's rules for costs and the budget, written slowly and plainly. The tests compare the
// code with these, so they're kept apart from it, however alike the two look.
import ./obligations { Invited, invite }
import ./party { Age, Party, Person, Room, Wish }

pub fn people_of(party: Party, list: Invited) -> List<Person> {
  list.keys().flat_map(id => copy party.household(id).members)
}

pub fn cost_slowly(party: Party, room: Room, list: Invited) -> Int {
  prices = room.prices else panic("the model's rooms have prices")
  people = people_of(party, list)
  prices.fee
    + prices.adult * max(people.count(it => it.age == Age.adult), prices.minimum_adults)
    + (prices.child else prices.adult) * people.count(it => it.age == Age.child)
}

pub fn with_wishes(party: Party, wishes: [Wish]) -> Invited {
  invite(party, Set(), party.households_where(household => wishes.has(household.wish)))
}

pub fn list_slowly(party: Party, room: Room) -> Invited {
  var list = with_wishes(party, [:essential])
  limit = max(party.budget else Int.max_value(), cost_slowly(party, room, list))
  for wish in [Wish.wanted, :if_space] {
    hopefuls = party.households_where(household => household.wish == wish)
    for id in hopefuls.sorted_by(it => people_of(party, invite(party, list, [it])).size) {
      longer = invite(party, list, [id])
      if people_of(party, longer).size <= room.seats and cost_slowly(party, room, longer) <= limit {
        list = longer
      }
    }
  }

  list
}

// Keeps the rooms that do best by one measure.
fn best(rooms: [Room], measure: fn(Room) -> Int) -> List<Room> {
  rooms.filter(room => rooms.all(other => measure(room) <= measure(other)))
}

pub fn recommend_slowly(party: Party, budget: Int) -> Room? {
  (essential, above) = (with_wishes(party, [:essential]), with_wishes(party, [:essential, :wanted]))
  var rooms = party.rooms.filter(room => people_of(party, essential).size <= room.seats)
  rooms = best(rooms, room => max(cost_slowly(party, room, essential), budget))
  rooms = best(rooms, room => people_of(party, above.difference(list_slowly(party, room))).size)
  rooms = best(rooms, room => room.seats)
  best(rooms, room => cost_slowly(party, room, above)).first()
}
