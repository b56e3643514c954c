// Proposes a guest list for a room.
import ./above_line { above_line, essential_guests, has_all_down_to, has_only_down_to, is_at_least }
import ./costs { cost, cost_of, longer_list_costs_more }
import ./guests { headcount }
import ./limits { Cap, Limits, fits, is_within }
import ./obligations { Invited, honors_obligations }
import ./party { Party, Room, Wish }
import ./spare_seats {
  adds_only_hopefuls, fill, has_no_space, is_filled_in_turn, left_out_for_lack_of_space,
}

pub fn propose(party: Party, room: Room) -> Invited {
  claim honors_obligations(party, result)
  claim has_all_down_to(party, result, :essential)

  // A list only overflows its room if the essential guests do, and then it has nobody else.
  claim headcount(party, result) <= room.seats or identical(result, essential_guests(party))

  // A list only costs more than the budget if the essential guests do, and then no more than they.
  claim if party.budget is some(budget) and room.prices is some(prices) {
    cost_of(party, prices, result) <= budget
      or cost_of(party, prices, result) == cost_of(party, prices, essential_guests(party))
  }

  // If everyone above the line fits, they all come.
  spec allowed = limits_in(party, room)
  claim if is_within(party, above_line(party), allowed) { has_all_down_to(party, result, :wanted) }

  // An undecided or "only if we have to" household comes only by obligation.
  claim has_only_down_to(party, result, :if_space)

  // "If there's space" gets only the seats and the money that those above the line leave over.
  spec seated_first = seated_above_line(party, allowed)
  claim every id in seated_first { result.has(id) }
  claim is_filled_in_turn(party, seated_first, :if_space, allowed, result)

  // Nobody who's hoped for stays at home while there are seats and money for them and all that they
  // bring.
  claim every id, household in party.households {
    if household.wish is :wanted | :if_space and not result.has(id) {
      has_no_space(party, result, id, allowed)
    }
  }

  limits = limits_in(party, room)
  seated = seated_above_line(party, limits)
  invited = fill(party, seated, :if_space, limits)
  proof fill_adds_only_hopefuls(party, seated, :wanted, invited, :if_space)
  proof left_out_for_lack_of_space(party, essential_guests(party), :wanted, limits, seated, invited)
  proof left_out_for_lack_of_space(party, seated, :if_space, limits, invited, invited)
  proof {
    if room.prices is some(prices) {
      longer_list_costs_more(party, prices, essential_guests(party), invited)
    }
  }

  invited
}

// With a budget, a list may cost that much, or what its essential guests do if that's more.
pub fn limits_in(party: Party, room: Room) -> Limits {
  claim result.seats == room.seats
  claim if party.budget is some(budget) {
    result.cap is some(cap)
      and room.prices == cap.prices
      and cap.most == max(budget, cost_of(party, cap.prices, essential_guests(party)))
  } else {
    result.cap is none
  }

  budget = party.budget else return Limits { seats: room.seats }
  prices = room.budgeted_prices()
  most = max(budget, cost(party, prices, essential_guests(party)))
  Limits { seats: room.seats, cap: Cap { prices, most } }
}

// As many of those above the line as the limits allow.
fn seated_above_line(party: Party, limits: Limits) -> Invited {
  claim honors_obligations(party, result)
  claim has_all_down_to(party, result, :essential) and has_only_down_to(party, result, :wanted)
  claim is_within(party, result, limits) or identical(result, essential_guests(party))
  claim is_filled_in_turn(party, essential_guests(party), :wanted, limits, result)
  claim if is_within(party, above_line(party), limits) { has_all_down_to(party, result, :wanted) }

  above = above_line(party)
  if fits(party, above, limits) { return above }
  essential = essential_guests(party)
  invited = fill(party, essential, :wanted, limits)
  proof fill_adds_only_hopefuls(party, essential, :essential, invited, :wanted)
  invited
}

proof fn fill_adds_only_hopefuls(
  party: Party,
  start: Invited,
  stronger: Wish,
  filled: Invited,
  wish: Wish,
) {
  require has_only_down_to(party, start, stronger) and is_at_least(stronger, wish)
  require every id in start { filled.has(id) }
  require adds_only_hopefuls(party, start, wish, filled)
  claim has_only_down_to(party, filled, wish)
}
