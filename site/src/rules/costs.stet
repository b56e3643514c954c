// What a guest list costs, in won.
import ./obligations { Invited }
import ./party { Age, HouseholdId, Party, Prices, Room }

fn count_aged(party: Party, invited: Invited, age: Age) -> Int {
  claim result == aged_on(party, invited, age)

  party.households.keys().sum(id => {
    if invited.has(id) {
      party.household(id).members.count(person => person.age == age)
    } else {
      0
    }
  })
}

spec fn aged_on(party: Party, invited: Invited, age: Age) -> Int {
  party.households.keys().sum(id => if invited.has(id) { aged_in(party, id, age) } else { 0 })
}

spec fn aged_in(party: Party, id: HouseholdId, age: Age) -> Int {
  household = party.households.get(id) else return 0
  household.members.count(person => person.age == age)
}

// The rule for a list's cost, which the claims use in place of the code's bill.
pub spec fn cost_of(party: Party, prices: Prices, invited: Invited) -> Int {
  prices.fee
    + prices.adult * max(aged_on(party, invited, :adult), prices.minimum_adults)
    + (prices.child else prices.adult) * aged_on(party, invited, :child)
}

pub proof fn longer_list_costs_more(
  party: Party,
  prices: Prices,
  shorter: Invited,
  longer: Invited,
) {
  require every id in shorter { longer.has(id) }
  claim cost_of(party, prices, shorter) <= cost_of(party, prices, longer)
}

pub proof fn wishes_change_no_cost(before: Party, after: Party, prices: Prices, list: Invited) {
  require after.households.keys() == before.households.keys()
  require every id, household in before.households {
    after.households.get(id)?.members == household.members
  }

  claim cost_of(after, prices, list) == cost_of(before, prices, list)
}

// `empty_meals` are those that nobody eats, and are only paid for to reach the minimum.
pub type Item = fee | adults | empty_meals | children | babies
pub data Charge { item: Item, count: Int, price: Int }

pub fn Charge.amount(self) -> Int { @count * @price }

pub fn bill(party: Party, prices: Prices, invited: Invited) -> [Charge; 5] {
  claim result.sum(charge => charge.count * charge.price) == cost_of(party, prices, invited)

  adults = count_aged(party, invited, :adult)
  [
    Charge { item: :fee, count: 1, price: prices.fee },
    Charge { item: :adults, count: adults, price: prices.adult },
    Charge {
      item: :empty_meals,
      count: max(prices.minimum_adults - adults, 0),
      price: prices.adult,
    },
    Charge {
      item: :children,
      count: count_aged(party, invited, :child),
      price: prices.child else prices.adult,
    },
    Charge { item: :babies, count: count_aged(party, invited, :baby), price: 0 },
  ]
}

pub fn cost(party: Party, prices: Prices, invited: Invited) -> Int {
  claim result == cost_of(party, prices, invited)

  bill(party, prices, invited).sum(charge => charge.amount())
}

// It's none if the room has no prices.
pub fn cost_in(party: Party, room: Room, invited: Invited) -> Int? {
  claim is_cost_in(party, room, invited, result)

  cost(party, try room.prices, invited)
}

pub spec fn is_cost_in(party: Party, room: Room, invited: Invited, given: Int?) -> Bool {
  prices = room.prices else return given is none
  given is some(amount) and amount == cost_of(party, prices, invited)
}

// It's 0 for a cost that's within the budget, and if there's no budget.
pub fn over_budget(party: Party, amount: Int) -> Int {
  claim result == if party.budget is some(budget) and amount > budget { amount - budget } else { 0 }

  max(amount - (party.budget else return 0), 0)
}
