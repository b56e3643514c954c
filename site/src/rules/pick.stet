// Judges the pick, which is the room that the parents have chosen for themselves.
import ./above_line { essential_count }
import ./party { Party, Room }

// A pick is only kept while it holds the essential guests. One that's outgrown is remembered, in
// case they fit again.
pub type Pick = unpicked | kept(Room) | outgrown(room: Room, seats_short: Int)

pub fn pick_of(party: Party) -> Pick {
  claim (result is :unpicked) == every room in party.rooms { party.picked_room != room.name }
  claim (result is :kept(_)) == any room in party.rooms { is_usable_pick(party, room) }
  claim if result is :kept(room) { party.rooms.has(room) and is_usable_pick(party, room) }
  claim if result is :outgrown(room, seats_short) {
    party.rooms.has(room)
      and party.picked_room == room.name
      and seats_short > 0
      and room.seats + seats_short == essential_count(party)
  }

  // Only a list that was edited by hand has two rooms with one name.
  named = party.rooms.filter(room => party.picked_room == room.name)
  picked = named.first() else return :unpicked
  needed = essential_count(party)
  if named.first_where(room => room.seats >= needed) is some(room) { return :kept(room) }
  :outgrown(picked, needed - picked.seats)
}

pub spec fn is_usable_pick(party: Party, room: Room) -> Bool {
  party.picked_room == room.name and essential_count(party) <= room.seats
}
