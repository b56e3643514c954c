// What a list has to stay within: a room's seats and, if there's a budget, a cost.
import ./costs { cost, cost_of }
import ./guests { headcount, people_on }
import ./obligations { Invited }
import ./party { Party, Prices }

// At these prices, a list may cost this much.
pub data Cap { prices: Prices, most: Int }
pub data Limits { seats: Int, cap: Cap? = none }

pub fn fits(party: Party, invited: Invited, limits: Limits) -> Bool {
  claim result == is_within(party, invited, limits)

  if headcount(party, invited) > limits.seats { return false }
  cap = limits.cap else return true
  cost(party, cap.prices, invited) <= cap.most
}

pub spec fn is_within(party: Party, invited: Invited, limits: Limits) -> Bool {
  people_on(party, invited) <= limits.seats
    and if limits.cap is some(cap) { cost_of(party, cap.prices, invited) <= cap.most }
}

pub proof fn shorter_list_fits(party: Party, shorter: Invited, longer: Invited, limits: Limits) {
  require every id in shorter { longer.has(id) }
  claim if is_within(party, longer, limits) { is_within(party, shorter, limits) }
}
