// What one more invitation would bring.
import ./groups { Group, groups }
import ./guests { added_people, people_brought }
import ./obligations { Invited, honors_obligations, invite }
import ./party { HouseholdId, Party, Room }
import ./plan { Plan, plan, recommended_room, smallest_room_for }

// `room` would hold the list with the `added` people on it, and is none if no room would.
pub data Extra { group: Group, added: Int, room: Room? }

// Each group that's off the list, with those that bring the fewest people first.
pub fn extras(party: Party, current: Plan) -> List<Extra> {
  claim if honors_obligations(party, current.invited) {
    every extra in result {
      extra.added == people_brought(party, current.invited, extra.group)
    }
  }

  claim every extra in result { names_the_right_room(party, current, extra) }
  claim every i in 1..result.size { result[i - 1].added <= result[i].added }

  var found = List<Extra>()
  for group in groups(party) {
    if current.invited.has(group[0]) { continue }
    added = added_people(party, current.invited, group)
    total = current.headcount + added
    room = if total <= current.room.seats {
      some(current.room)
    } else {
      smallest_room_for(party, total)
    }

    found.push(Extra { group, added, room })
  }

  found.sorted_by(extra => extra.added)
}

// It's today's room if the added people fit there, or else the smallest that they do fit in.
spec fn names_the_right_room(party: Party, current: Plan, extra: Extra) -> Bool {
  total = current.headcount + extra.added
  if total <= current.room.seats { return extra.room == current.room }
  named = extra.room else return every room in party.rooms { room.seats < total }
  party.rooms.has(named)
    and total <= named.seats
    and every room in party.rooms { room.seats < total or named.seats <= room.seats }
}

// Puts a group on the list, in the room that the parents were told it would need. It's only made
// essential if other guests would otherwise take its seats. Returns the plan that results.
pub fn invite_extra(edit party: Party, group: Group, room: Room) -> ignorable Plan {
  claim identical(result, plan(party))

  for id in group { party.household(id).wish = :wanted }
  if party.chosen_room != room.name {
    party.chosen_room = if recommended_room(party) == room { none } else { room.name }
  }

  as_wanted = plan(party)
  if as_wanted.invited.has(group[0]) { return as_wanted }
  for id in group { party.household(id).wish = :essential }
  plan(party)
}

// The list once a group is invited. Spare seats are then given out afresh, so besides the group and
// whom it obliges, other households may be `joining` the list or `leaving` it.
pub data Forecast { room: Room, headcount: Int, joining: Invited, leaving: Invited }

// Tries the invitation on a copy of the party.
pub fn forecast(party: Party, current: Plan, group: Group, room: Room) -> Forecast {
  spec promised = plan(with_extra(party, group, room))
  claim result.room == promised.room and result.headcount == promised.headcount

  // Nobody comes on or goes off without being named, and nobody else is named.
  spec expected = invite(party, current.invited, group)
  claim every id: HouseholdId {
    result.joining.has(id) == (promised.invited.has(id) and not expected.has(id))
      and result.leaving.has(id) == (current.invited.has(id) and not promised.invited.has(id))
  }

  var imagined = copy party
  after = invite_extra(edit imagined, group, room)
  Forecast {
    room: after.room,
    headcount: after.headcount,
    joining: after.invited.difference(invite(party, current.invited, group)),
    leaving: current.invited.difference(after.invited),
  }
}

// The party as the Invite button leaves it.
spec fn with_extra(party: Party, group: Group, room: Room) -> Party {
  var changed = party
  invite_extra(edit changed, group, room)
  changed
}
