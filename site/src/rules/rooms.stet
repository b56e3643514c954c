// Ranks the rooms, and recommends one.
import ./above_line { above_line, essential_count, essential_guests, people_cut }
import ./costs { cost, cost_of }
import ./guests { headcount, longer_list_has_more_people }
import ./party { Budget, Party, Room }
import ./proposals { propose }

// With a budget, it's the first room that has the best standing. Otherwise it's the smallest for
// everyone above the line, or failing that the largest. It's none if even the essential guests
// don't fit anywhere.
pub fn recommended_room(party: Party) -> Room? {
  spec essential = essential_count(party)
  claim (result is none) == every room in party.rooms { room.seats < essential }
  claim if result is some(room) { party.rooms.has(room) and room.seats >= essential }

  spec needed = max(essential, headcount(party, above_line(party)))
  claim every other in party.rooms {
    if party.budget is none and other.seats >= needed {
      result is some(room) and needed <= room.seats <= other.seats
    }
  }

  // A room that's too small for some of them is only recommended if there's none larger.
  claim if party.budget is none and result is some(room) and room.seats < needed {
    room == largest_room(party) and every other in party.rooms { other.seats <= room.seats }
  }

  claim if party.budget is some(budget) and result is some(room) {
    every other in party.rooms {
      other.seats < essential
        or not is_ahead(standing(party, other, budget), standing(party, room, budget))
    }
  }

  candidates = rooms_for_essentials(party)
  if candidates.is_empty() { return none }
  if party.budget is some(budget) {
    return candidates.min_by(room => standing(party, room, budget))
  }

  proof longer_list_has_more_people(party, essential_guests(party), above_line(party))
  smallest_room_for(party, headcount(party, above_line(party))) else largest_room(party)
}

// The rooms that seat the essential guests, in the order that they're listed.
pub fn rooms_for_essentials(party: Party) -> List<Room> {
  needed = essential_count(party)
  party.rooms.filter(room => room.seats >= needed)
}

pub fn smallest_room_for(party: Party, people: Int) -> Room? {
  claim (result is none) == every room in party.rooms { room.seats < people }
  claim if result is some(found) {
    party.rooms.has(found)
      and found.seats >= people
      and every room in party.rooms { room.seats < people or room.seats >= found.seats }
  }

  party.rooms.filter(room => room.seats >= people).min_by(room => room.seats)
}

pub fn largest_room(party: Party) -> Room {
  claim party.rooms.has(result) and every room in party.rooms { room.seats <= result.seats }

  party.rooms.max_by(room => room.seats) else panic("a party has at least one room")
}

// How a room does against a budget. Less is better, and each field only breaks ties in those
// before.
pub data Standing { essentials_over: Int, people_cut: Int, seats: Int, cost_above_line: Int }
pub Standing is Ordered

pub fn standing(party: Party, room: Room, budget: Budget) -> Standing {
  claim room.prices is some(prices)
    and result.essentials_over == max(cost_of(party, prices, essential_guests(party)) - budget, 0)
    and result.cost_above_line == cost_of(party, prices, above_line(party))
  claim result.seats == room.seats
  claim result.people_cut == people_cut(party, propose(party, room))

  prices = room.budgeted_prices()
  Standing {
    essentials_over: max(cost(party, prices, essential_guests(party)) - budget, 0),
    people_cut: people_cut(party, propose(party, room)),
    seats: room.seats,
    cost_above_line: cost(party, prices, above_line(party)),
  }
}

// The code goes by the order of Standing's fields, so the claims spell that order out.
spec fn is_ahead(first: Standing, second: Standing) -> Bool {
  if first.essentials_over != second.essentials_over {
    return first.essentials_over < second.essentials_over
  }

  if first.people_cut != second.people_cut { return first.people_cut < second.people_cut }
  if first.seats != second.seats { return first.seats < second.seats }
  first.cost_above_line < second.cost_above_line
}
