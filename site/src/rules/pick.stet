// Judges the pick, which is the room that the parents have chosen for themselves.
import ./above_line { down_to }
import ./guests { headcount, people_on }
import ./party { Party, Room }

// How the parents' pick stands. One that's outgrown is remembered, in case the guests fit again.
pub type Pick = unpicked | kept | outgrown(room: Room, seats_short: Int)

pub fn pick_of(party: Party) -> Pick {
  claim (result is :unpicked) == every room in party.rooms { party.chosen_room != room.name }
  claim (result is :kept) == any room in party.rooms { is_usable_pick(party, room) }
  claim if result is :outgrown(room, seats_short) {
    party.rooms.has(room)
      and party.chosen_room == room.name
      and seats_short > 0
      and room.seats + seats_short == people_on(party, down_to(party, :essential))
  }

  picked = party.rooms.first_where(room => party.chosen_room == room.name) else return :unpicked
  if chosen_room(party) is not none { return :kept }
  :outgrown(picked, headcount(party, down_to(party, :essential)) - picked.seats)
}

// The parents' own choice only counts while it holds the essential guests.
pub fn chosen_room(party: Party) -> Room? {
  essential = headcount(party, down_to(party, :essential))
  party.rooms.first_where(room => party.chosen_room == room.name and room.seats >= essential)
}

pub spec fn is_usable_pick(party: Party, room: Room) -> Bool {
  party.chosen_room == room.name and headcount(party, down_to(party, :essential)) <= room.seats
}
