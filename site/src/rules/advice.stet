// What the panel tells parents who have a budget.
import ./above_line { above_line, people_cut }
import ./costs { cost, cost_of }
import ./guests { headcount, people_on }
import ./party { Budget, Party, Room }
import ./plan { Plan }
import ./rooms { Standing, rooms_for_essentials, standing }

// What put the recommended room ahead of the next best.
pub type Edge = only_room | essentials_over | people_cut | seats | cost_above_line | listed_first

pub data Grounds { standing: Standing, edge: Edge }

pub fn grounds(party: Party, recommended: Room, budget: Budget) -> Grounds {
  rivals = rooms_for_essentials(party).filter(room => room != recommended)
  best = standing(party, recommended, budget)
  Grounds {
    standing: best,
    edge: edge_over(rivals.map(room => standing(party, room, budget)).min(), best),
  }
}

fn edge_over(next_best: Standing?, best: Standing) -> Edge {
  next = next_best else return :only_room
  if best.essentials_over < next.essentials_over { return :essentials_over }
  if best.people_cut < next.people_cut { return :people_cut }
  if best.seats < next.seats { return :seats }
  if best.cost_above_line < next.cost_above_line { return :cost_above_line }
  :listed_first
}

// This budget would bring everyone above the line, in this room.
pub data Remedy { budget: Int, room: Room }

// It's none if there's no budget, if nobody above the line is cut, or if no room seats them all.
pub fn least_budget(party: Party, current: Plan) -> Remedy? {
  claim (result is none)
    == (party.budget is none
      or people_cut(party, current.invited) == 0
      or every room in party.rooms { room.seats < people_on(party, above_line(party)) })

  // It's what they'd all cost in a room that seats them, and no such room is cheaper.
  claim if result is some(remedy) {
    party.rooms.has(remedy.room)
      and remedy.room.seats >= people_on(party, above_line(party))
      and remedy.room.prices is some(prices)
      and remedy.budget == cost_of(party, prices, above_line(party))
  }

  claim every room in party.rooms {
    if result is some(remedy)
        and room.seats >= people_on(party, above_line(party))
        and room.prices is some(prices) {
      remedy.budget <= cost_of(party, prices, above_line(party))
    }
  }

  if party.budget is none or people_cut(party, current.invited) == 0 { return none }
  above = above_line(party)
  needed = headcount(party, above)
  party.rooms
    .filter(room => room.seats >= needed)
    .map(room => Remedy { budget: cost(party, room.budgeted_prices(), above), room })
    .min_by(remedy => (remedy.budget, remedy.room.seats))
}
