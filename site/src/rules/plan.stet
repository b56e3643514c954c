// Puts the pick, the recommendation and a room's list together, as the plan that the page shows.
import ./above_line { essential_count, essential_guests, has_all_down_to, has_only_down_to }
import ./costs { cost_in, cost_of, is_cost_in }
import ./guests { headcount, longer_list_has_more_people, people_on }
import ./obligations { Invited, honors_obligations }
import ./party { HouseholdId, Party, Room }
import ./pick { is_usable_pick, pick_of }
import ./proposals { propose }
import ./rooms { largest_room, recommended_room }

// The room that the parents are planning for, and its list. `cost` is none if the room has no
// prices. The recommendation is left out for speed: every answer and card needs a plan of its own,
// and with a pick that takes one room's list, where ranking the rooms on a budget takes them all.
pub data Plan { room: Room, invited: Invited, headcount: Int, cost: Int? }

// This is true just when no room is big enough, and the plan is then for the largest.
pub fn Plan.overflows(self) -> Bool { @headcount > @room.seats }

// An equal total isn't enough, since one family may have taken another's seats.
pub fn Plan.keeps_list_and_room(self, earlier: Plan) -> Bool {
  claim result
    == (@room == earlier.room
      and every id: HouseholdId { @invited.has(id) == earlier.invited.has(id) })

  @room == earlier.room and @invited == earlier.invited
}

pub fn plan(party: Party) -> Plan {
  claim honors_obligations(party, result.invited)
  claim has_all_down_to(party, result.invited, :essential)
  claim result.headcount == headcount(party, result.invited)
  claim is_cost_in(party, result.room, result.invited, result.cost)
  claim party.rooms.has(result.room)
  claim is_plan_of(party, result)

  // What's proved of these functions is then true of the plan that the page shows.
  claim result.room == planned_room(party)
  claim identical(result.invited, propose(party, result.room))

  // Nobody is left without a seat unless the parents are told that no room will do.
  spec no_room_will_do = every room in party.rooms { room.seats < essential_count(party) }
  claim no_room_will_do or result.headcount <= result.room.seats
  claim result.overflows() == no_room_will_do
  claim if recommended_room(party) returns recommended {
    result.overflows() == (recommended is none)
  }

  // Parents with a budget are always told a cost, and only the essential guests take it over.
  claim if party.budget is some(budget) {
    result.cost is some(amount)
      and result.room.prices is some(prices)
      and (amount <= budget or amount == cost_of(party, prices, essential_guests(party)))
  }

  // Unless they've picked a room, they're never over budget while one would keep them within it.
  claim if party.budget is some(budget) and party.picked_room is none {
    every room in party.rooms {
      if room.seats >= essential_count(party)
          and room.prices is some(prices)
          and cost_of(party, prices, essential_guests(party)) <= budget {
        result.cost is some(amount) and amount <= budget
      }
    }
  }

  // A picked room is kept while it holds the essential guests. Without one, the plan follows the
  // recommendation, or else overflows by as little as it can.
  claim if any room in party.rooms { is_usable_pick(party, room) } {
    is_usable_pick(party, result.room)
  } else if recommended_room(party) is some(room) {
    result.room == room
  } else {
    every room in party.rooms { room.seats <= result.room.seats }
  }

  room = planned_room(party)
  invited = propose(party, room)
  proof longer_list_has_more_people(party, essential_guests(party), invited)
  Plan { room, headcount: headcount(party, invited), cost: cost_in(party, room, invited), invited }
}

pub fn planned_room(party: Party) -> Room {
  if pick_of(party) is :kept(room) { return room }
  recommended_room(party) else largest_room(party)
}

// The recommended room, given the party's plan. Unless a pick is kept, the rooms were ranked to
// make that plan, and needn't be again.
pub fn recommendation(party: Party, current: Plan) -> Room? {
  claim if plan(party) returns own and identical(current, own) { result == recommended_room(party) }

  if pick_of(party) is :kept(_) { return recommended_room(party) }
  if current.overflows() { none } else { current.room }
}

// What other claims need to know of a plan that they're given.
pub spec fn is_plan_of(party: Party, given: Plan) -> Bool {
  honors_obligations(party, given.invited)
    and has_all_down_to(party, given.invited, :essential)
    and has_only_down_to(party, given.invited, :if_space)
    and given.headcount == people_on(party, given.invited)
    and party.rooms.has(given.room)
}
