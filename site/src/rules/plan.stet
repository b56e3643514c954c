// Recommends a room, and proposes a guest list for each room.
import ./costs { cost, cost_in, cost_of, is_cost_in, longer_list_costs_more }
import ./guests { headcount, people_on }
import ./limits { Cap, Limits, fits, is_within }
import ./obligations { Invited, brings, honors_obligations, invite }
import ./party { Budget, HouseholdId, Party, Room, Wish }
import ./spare_seats {
  fill, has_no_space, is_filled_in_turn, left_out_for_lack_of_space, adds_only_hopefuls,
}

// The households that are wanted at least as much as `weakest`, and all that they oblige.
pub fn down_to(party: Party, weakest: Wish) -> Invited {
  claim honors_obligations(party, result)
  claim has_all_down_to(party, result, weakest)
  claim has_only_down_to(party, result, weakest)
  claim every other: Invited {
    if honors_obligations(party, other) and has_all_down_to(party, other, weakest) {
      every id in result { other.has(id) }
    }
  }

  invite(party, Set(), party.households_where(household => Int(household.wish) <= Int(weakest)))
}

pub spec fn has_all_down_to(party: Party, invited: Invited, weakest: Wish) -> Bool {
  every id, household in party.households {
    if is_at_least(household.wish, weakest) { invited.has(id) }
  }
}

// Each household on the list is wanted at least this much, or is brought by one there that is.
pub spec fn has_only_down_to(party: Party, invited: Invited, weakest: Wish) -> Bool {
  every id in invited {
    party.households.has(id) and any from, household in party.households {
      is_at_least(household.wish, weakest) and invited.has(from) and brings(party, from, id)
    }
  }
}

// The code goes by the order of Wish's rows, so the claims spell that order out for themselves.
spec fn is_at_least(wish: Wish, weakest: Wish) -> Bool {
  match weakest {
    :essential => wish is :essential
    :wanted => wish is :essential | :wanted
    :if_space => wish is :essential | :wanted | :if_space
    :undecided => wish is not :if_obliged
    :if_obliged => true
  }
}

// How many of the people above the line a list leaves out.
pub fn people_cut(party: Party, invited: Invited) -> Int {
  claim result == people_on(party, down_to(party, :wanted).difference(invited))

  headcount(party, down_to(party, :wanted).difference(invited))
}

pub fn smallest_room_for(party: Party, people: Int) -> Room? {
  claim (result is none) == every room in party.rooms { room.seats < people }
  claim if result is some(found) {
    party.rooms.has(found)
      and found.seats >= people
      and every room in party.rooms { room.seats < people or room.seats >= found.seats }
  }

  party.rooms.filter(room => room.seats >= people).min_by(room => room.seats)
}

pub fn largest_room(party: Party) -> Room {
  claim party.rooms.has(result) and every room in party.rooms { room.seats <= result.seats }

  party.rooms.max_by(room => room.seats) else panic("a party has at least one room")
}

// How a room does against a budget. Less is better, and each field only breaks ties in those
// before.
pub data Standing { essentials_over: Int, people_cut: Int, seats: Int, cost_above_line: Int }
pub Standing is Ordered

pub fn standing(party: Party, room: Room, budget: Budget) -> Standing {
  claim room.prices is some(prices)
    and result.essentials_over
      == max(cost_of(party, prices, down_to(party, :essential)) - budget, 0)
    and result.cost_above_line == cost_of(party, prices, down_to(party, :wanted))
  claim result.seats == room.seats
  claim result.people_cut == people_cut(party, propose(party, room))

  prices = room.budgeted_prices()
  Standing {
    essentials_over: max(cost(party, prices, down_to(party, :essential)) - budget, 0),
    people_cut: people_cut(party, propose(party, room)),
    seats: room.seats,
    cost_above_line: cost(party, prices, down_to(party, :wanted)),
  }
}

// With a budget, it's the first room that has the best standing. Otherwise it's the smallest for
// everyone who's worth a bigger room, or failing that the largest. It's none if even the essential
// guests don't fit anywhere.
pub fn recommended_room(party: Party) -> Room? {
  spec essential_count = headcount(party, down_to(party, :essential))
  claim (result is none) == every room in party.rooms { room.seats < essential_count }
  claim if result is some(room) { party.rooms.has(room) and room.seats >= essential_count }

  spec needed = max(essential_count, headcount(party, down_to(party, :wanted)))
  claim every other in party.rooms {
    if party.budget is none and other.seats >= needed {
      result is some(room) and needed <= room.seats <= other.seats
    }
  }

  // A room that's too small for some of them is only recommended if there's none larger.
  claim if party.budget is none and result is some(room) and room.seats < needed {
    room == largest_room(party) and every other in party.rooms { other.seats <= room.seats }
  }

  claim if party.budget is some(budget) and result is some(room) {
    every other in party.rooms {
      other.seats < essential_count
        or not is_ahead(standing(party, other, budget), standing(party, room, budget))
    }
  }

  essential = headcount(party, down_to(party, :essential))
  if essential > largest_room(party).seats { return none }
  if party.budget is some(budget) {
    return party.rooms
      .filter(room => room.seats >= essential)
      .min_by(room => standing(party, room, budget))
  }

  wanted = max(essential, headcount(party, down_to(party, :wanted)))
  smallest_room_for(party, wanted) else largest_room(party)
}

// The code goes by the order of Standing's fields, so the claims spell that order out.
spec fn is_ahead(first: Standing, second: Standing) -> Bool {
  if first.essentials_over != second.essentials_over {
    return first.essentials_over < second.essentials_over
  }

  if first.people_cut != second.people_cut { return first.people_cut < second.people_cut }
  if first.seats != second.seats { return first.seats < second.seats }
  first.cost_above_line < second.cost_above_line
}

// With a budget, a list may cost that much, or what its essential guests do if that's more.
pub fn limits_in(party: Party, room: Room) -> Limits {
  claim result.seats == room.seats
  claim if party.budget is some(budget) {
    result.cap is some(cap)
      and room.prices == cap.prices
      and cap.most == max(budget, cost_of(party, cap.prices, down_to(party, :essential)))
  } else {
    result.cap is none
  }

  budget = party.budget else return Limits { seats: room.seats }
  prices = room.budgeted_prices()
  most = max(budget, cost(party, prices, down_to(party, :essential)))
  Limits { seats: room.seats, cap: Cap { prices, most } }
}

// The guest list for a room.
pub fn propose(party: Party, room: Room) -> Invited {
  claim honors_obligations(party, result)
  claim has_all_down_to(party, result, :essential)

  // A list only overflows its room if the essential guests do, and then it has nobody else.
  claim headcount(party, result) <= room.seats or identical(result, down_to(party, :essential))

  // A list only costs more than the budget if the essential guests do, and then no more than they.
  claim if party.budget is some(budget) and room.prices is some(prices) {
    cost_of(party, prices, result) <= budget
      or cost_of(party, prices, result) == cost_of(party, prices, down_to(party, :essential))
  }

  // If everyone who's worth a bigger room fits, they all come.
  spec allowed = limits_in(party, room)
  claim if is_within(party, down_to(party, :wanted), allowed) {
    has_all_down_to(party, result, :wanted)
  }

  // An undecided or "only if we have to" household comes only by obligation.
  claim has_only_down_to(party, result, :if_space)

  // "If there's space" gets only the seats and the money that those above the line leave over.
  spec above = seated_above_line(party, allowed)
  claim every id in above { result.has(id) }
  claim is_filled_in_turn(party, above, :if_space, allowed, result)

  // Nobody who's hoped for stays at home while there are seats and money for them and all that they
  // bring.
  claim every id, household in party.households {
    if household.wish is :wanted | :if_space and not result.has(id) {
      has_no_space(party, result, id, allowed)
    }
  }

  limits = limits_in(party, room)
  seated = seated_above_line(party, limits)
  invited = fill(party, seated, :if_space, limits)
  proof fill_adds_only_hopefuls(party, seated, :wanted, invited, :if_space)
  proof left_out_for_lack_of_space(
    party,
    down_to(party, :essential),
    :wanted,
    limits,
    seated,
    invited,
  )
  proof left_out_for_lack_of_space(party, seated, :if_space, limits, invited, invited)
  proof {
    if room.prices is some(prices) {
      longer_list_costs_more(party, prices, down_to(party, :essential), invited)
    }
  }

  invited
}

// As many of those above the line as the limits allow.
fn seated_above_line(party: Party, limits: Limits) -> Invited {
  claim honors_obligations(party, result)
  claim has_all_down_to(party, result, :essential) and has_only_down_to(party, result, :wanted)
  claim is_within(party, result, limits) or identical(result, down_to(party, :essential))
  claim is_filled_in_turn(party, down_to(party, :essential), :wanted, limits, result)
  claim if is_within(party, down_to(party, :wanted), limits) {
    has_all_down_to(party, result, :wanted)
  }

  wanted = down_to(party, :wanted)
  if fits(party, wanted, limits) { return wanted }
  essential = down_to(party, :essential)
  invited = fill(party, essential, :wanted, limits)
  proof fill_adds_only_hopefuls(party, essential, :essential, invited, :wanted)
  invited
}

proof fn fill_adds_only_hopefuls(
  party: Party,
  start: Invited,
  stronger: Wish,
  filled: Invited,
  wish: Wish,
) {
  require has_only_down_to(party, start, stronger) and is_at_least(stronger, wish)
  require every id in start { filled.has(id) }
  require adds_only_hopefuls(party, start, wish, filled)
  claim has_only_down_to(party, filled, wish)
}

// The room that the parents are planning for, and its list. When no room can be recommended, `room`
// is the largest, and the list overflows it. `cost` is none if the room has no prices.
pub data Plan { recommended: Room?, room: Room, invited: Invited, headcount: Int, cost: Int? }

pub fn plan(party: Party) -> Plan {
  claim honors_obligations(party, result.invited)
  claim has_all_down_to(party, result.invited, :essential)
  claim result.headcount == headcount(party, result.invited)
  claim is_cost_in(party, result.room, result.invited, result.cost)
  claim party.rooms.has(result.room)
  claim is_plan_of(party, result)

  // What's proved of these functions is then true of the plan that the page shows.
  claim result.recommended == recommended_room(party)
  claim result.room == planned_room(party)
  claim identical(result.invited, propose(party, result.room))

  // Nobody is left without a seat unless the parents are told that no room will do.
  claim result.recommended is none or result.headcount <= result.room.seats
  claim (result.recommended is none)
    == every room in party.rooms { room.seats < headcount(party, down_to(party, :essential)) }

  // Parents with a budget are always told a cost, and only the essential guests take it over.
  claim if party.budget is some(budget) {
    result.cost is some(amount)
      and result.room.prices is some(prices)
      and (amount <= budget or amount == cost_of(party, prices, down_to(party, :essential)))
  }

  // Unless they've picked a room, they're never over budget while one would keep them within it.
  claim if party.budget is some(budget) and party.chosen_room is none {
    every room in party.rooms {
      if room.seats >= people_on(party, down_to(party, :essential))
          and room.prices is some(prices)
          and cost_of(party, prices, down_to(party, :essential)) <= budget {
        result.cost is some(amount) and amount <= budget
      }
    }
  }

  // A picked room is kept while it holds the essential guests. Without one, the plan follows the
  // recommendation, or else overflows by as little as it can.
  claim if any room in party.rooms { is_usable_pick(party, room) } {
    is_usable_pick(party, result.room)
  } else if result.recommended is some(room) {
    result.room == room
  } else {
    every room in party.rooms { room.seats <= result.room.seats }
  }

  recommended = recommended_room(party)
  room = chosen_room(party) else recommended else largest_room(party)
  invited = propose(party, room)
  Plan {
    recommended,
    room,
    headcount: headcount(party, invited),
    cost: cost_in(party, room, invited),
    invited,
  }
}

// The plan's room. With a budget the recommendation is slow to find, and a pick doesn't need it.
pub fn planned_room(party: Party) -> Room {
  chosen_room(party) else recommended_room(party) else largest_room(party)
}

// What other claims need to know of a plan that they're given.
pub spec fn is_plan_of(party: Party, given: Plan) -> Bool {
  honors_obligations(party, given.invited)
    and has_all_down_to(party, given.invited, :essential)
    and has_only_down_to(party, given.invited, :if_space)
    and given.headcount == people_on(party, given.invited)
    and party.rooms.has(given.room)
}

spec fn is_usable_pick(party: Party, room: Room) -> Bool {
  party.chosen_room == room.name and headcount(party, down_to(party, :essential)) <= room.seats
}

// The parents' own choice only counts while it holds the essential guests.
fn chosen_room(party: Party) -> Room? {
  essential = headcount(party, down_to(party, :essential))
  party.rooms.first_where(room => party.chosen_room == room.name and room.seats >= essential)
}

// How the parents' pick stands. One that's outgrown is remembered, in case the guests fit again.
pub type Pick = unpicked | kept | outgrown(room: Room, seats_short: Int)

pub fn pick_of(party: Party) -> Pick {
  claim (result is :unpicked) == every room in party.rooms { party.chosen_room != room.name }
  claim (result is :kept) == any room in party.rooms { is_usable_pick(party, room) }
  claim if result is :outgrown(room, seats_short) {
    party.rooms.has(room)
      and party.chosen_room == room.name
      and seats_short > 0
      and room.seats + seats_short == people_on(party, down_to(party, :essential))
  }

  picked = party.rooms.first_where(room => party.chosen_room == room.name) else return :unpicked
  if chosen_room(party) is not none { return :kept }
  :outgrown(picked, headcount(party, down_to(party, :essential)) - picked.seats)
}
