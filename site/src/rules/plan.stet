// Puts the pick, the recommendation and a room's list together, as the plan that the page shows.
import ./above_line { essential_count, essential_guests, has_all_down_to, has_only_down_to }
import ./costs { cost_in, cost_of, is_cost_in }
import ./guests { headcount, people_on }
import ./obligations { Invited, honors_obligations }
import ./party { Party, Room }
import ./pick { is_usable_pick, pick_of }
import ./proposals { propose }
import ./rooms { largest_room, recommended_room }

// The room that the parents are planning for, and its list. When no room can be recommended, `room`
// is the largest, and the list overflows it. `cost` is none if the room has no prices.
pub data Plan { recommended: Room?, room: Room, invited: Invited, headcount: Int, cost: Int? }

pub fn plan(party: Party) -> Plan {
  claim honors_obligations(party, result.invited)
  claim has_all_down_to(party, result.invited, :essential)
  claim result.headcount == headcount(party, result.invited)
  claim is_cost_in(party, result.room, result.invited, result.cost)
  claim party.rooms.has(result.room)
  claim is_plan_of(party, result)

  // What's proved of these functions is then true of the plan that the page shows.
  claim result.recommended == recommended_room(party)
  claim result.room == planned_room(party)
  claim identical(result.invited, propose(party, result.room))

  // Nobody is left without a seat unless the parents are told that no room will do.
  claim result.recommended is none or result.headcount <= result.room.seats
  claim (result.recommended is none)
    == every room in party.rooms { room.seats < essential_count(party) }

  // Parents with a budget are always told a cost, and only the essential guests take it over.
  claim if party.budget is some(budget) {
    result.cost is some(amount)
      and result.room.prices is some(prices)
      and (amount <= budget or amount == cost_of(party, prices, essential_guests(party)))
  }

  // Unless they've picked a room, they're never over budget while one would keep them within it.
  claim if party.budget is some(budget) and party.picked_room is none {
    every room in party.rooms {
      if room.seats >= essential_count(party)
          and room.prices is some(prices)
          and cost_of(party, prices, essential_guests(party)) <= budget {
        result.cost is some(amount) and amount <= budget
      }
    }
  }

  // A picked room is kept while it holds the essential guests. Without one, the plan follows the
  // recommendation, or else overflows by as little as it can.
  claim if any room in party.rooms { is_usable_pick(party, room) } {
    is_usable_pick(party, result.room)
  } else if result.recommended is some(room) {
    result.room == room
  } else {
    every room in party.rooms { room.seats <= result.room.seats }
  }

  recommended = recommended_room(party)
  room = if pick_of(party) is :kept(picked) { picked } else { recommended else largest_room(party) }
  invited = propose(party, room)
  Plan {
    recommended,
    room,
    headcount: headcount(party, invited),
    cost: cost_in(party, room, invited),
    invited,
  }
}

// The plan's room. With a budget the recommendation is slow to find, and a pick doesn't need it.
pub fn planned_room(party: Party) -> Room {
  if pick_of(party) is :kept(room) { return room }
  recommended_room(party) else largest_room(party)
}

// What other claims need to know of a plan that they're given.
pub spec fn is_plan_of(party: Party, given: Plan) -> Bool {
  honors_obligations(party, given.invited)
    and has_all_down_to(party, given.invited, :essential)
    and has_only_down_to(party, given.invited, :if_space)
    and given.headcount == people_on(party, given.invited)
    and party.rooms.has(given.room)
}
