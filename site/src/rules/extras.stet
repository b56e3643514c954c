// What one more invitation would bring.
import ./groups { Group, groups }
import ./party { Party, Room }
import ./plan { Plan, added_people, plan, recommended_room, smallest_room_for }

// `room` would hold the list with the `added` people on it, and is none if no room would.
pub data Extra { group: Group, added: Int, room: Room? }

// Each group that's off the list, with those that bring the fewest people first.
pub fn extras(party: Party, current: Plan) -> List<Extra> {
  var found = List<Extra>()
  for group in groups(party) {
    if current.invited.has(group[0]) { continue }
    added = added_people(party, current.invited, group)
    total = current.headcount + added
    room = if total <= current.room.seats {
      some(current.room)
    } else {
      smallest_room_for(party, total)
    }

    found.push(Extra { group, added, room })
  }

  found.sorted_by(extra => extra.added)
}

// Puts a group on the list, in the room that the parents were told it would need. It's only made
// essential if other guests would otherwise take its seats.
pub fn invite_extra(edit party: Party, group: Group, room: Room) {
  for id in group { party.household(id).wish = :wanted }
  party.chosen_room = if recommended_room(party) == room { none } else { room.name }
  if not plan(party).invited.has(group[0]) {
    for id in group { party.household(id).wish = :essential }
  }
}
