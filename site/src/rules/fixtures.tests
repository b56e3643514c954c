// Small parties for the tests. A household's id is its position in the list that it's built from.
import ./obligations { Invited }
import ./party {
  Age, Circle, CircleId, CircleRule, Household, HouseholdId, Party, Person, Prices, Room, Seats,
  Tie, Wish,
}

pub fn ids(numbers: [Int]) -> List<HouseholdId> { numbers.map(n => HouseholdId(n)) }
pub fn numbers(invited: Invited) -> List<Int> { invited.map(id => Int(id)).sorted() }
pub fn tie(from: Int, to: Int) -> Tie { Tie { from: HouseholdId(from), to: HouseholdId(to) } }

// Each household is given as its size and its wish.
pub fn party_of(households: [(Int, Wish)], rooms: [Seats] = [10, 20]) -> Party {
  var party = Party { rooms: rooms.map(seats => Room { name: "Room for {seats}", seats }) }
  for n, (size, wish) in households {
    members = List.filled_by(size, i => Person { name: "Person {n}.{i}" })
    party.households[HouseholdId(n)] = Household { name: "House {n}", members, wish }
  }

  party
}

// Each member is given as their household and their position in it.
pub fn add_circle(edit party: Party, rule: CircleRule, members: [(Int, Int)]) {
  id = CircleId(party.circles.size)
  party.circles[id] = Circle { name: "Circle {Int(id)}", rule }
  for (household, position) in members {
    party.household(HouseholdId(household)).members[position].circles.push(id)
  }
}

// A generated party. It has few households, so that its ties and circles often overlap.
pub type Few = Int where 0 <= it < 7

pub data Sketch {
  households: [(Few, Wish); 7],
  ties: List<(Few, Few)>,
  circles: [(CircleRule, [(Few, Few); 3]); 3],
  rooms: [Few; 3],
}

pub fn Sketch.party(self) -> Party {
  var party = party_of(
    @households.map(((size, wish)) => (size + 1, wish)),
    rooms: @rooms.map(size => Seats(size * 6 + 2)),
  )
  party.ties = @ties[..min(@ties.size, 7)].map(((from, to)) => tie(from, to))
  for (rule, members) in @circles {
    people = members.map(((house, person)) => (Int(house), person % (@households[house].0 + 1)))
    add_circle(edit party, rule, people)
  }

  party
}

// A generated party with ages, prices and a budget. The amounts are small and the rooms are of few
// sizes, so that the budget often binds and two rooms often tie.
pub data PricedSketch {
  sketch: Sketch,
  ages: [Age; 5],
  prices: [(Few, Few?, Few, Few); 3],
  budget: (Few, Few),
}

pub fn PricedSketch.party(self) -> Party {
  var party = @sketch.party()
  for id, edit household in party.households {
    household.members.truncate(3)
    for position, edit person in household.members { person.age = @ages[(Int(id) + position) % 5] }
  }

  party.ties.truncate(3)
  party.rooms = List.filled_by(3, n => {
    (adult, child, fee, minimum) = @prices[n]
    seats = @sketch.rooms[n] % 3 * 6 + 7
    prices = Prices { adult: adult % 4, child, fee: fee % 3, minimum_adults: minimum }
    Room { name: "Room {n}", seats, prices }
  })

  party.budget = @budget.0 * 7 + @budget.1
  party
}
