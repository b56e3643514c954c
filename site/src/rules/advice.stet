// What the panel tells parents who have a budget.
import ./above_line { down_to, people_cut }
import ./costs { cost, cost_of }
import ./guests { headcount, people_on }
import ./party { Budget, Party, Room }
import ./plan { Plan }
import ./rooms { Standing, standing }

// What put the recommended room ahead of the next best.
pub type Edge = only_room | essentials_over | people_cut | seats | cost_above_line | listed_first

pub data Grounds { standing: Standing, edge: Edge }

pub fn grounds(party: Party, recommended: Room, budget: Budget) -> Grounds {
  essential = headcount(party, down_to(party, :essential))
  rivals = party.rooms.filter(room => room != recommended and room.seats >= essential)
  best = standing(party, recommended, budget)
  Grounds {
    standing: best,
    edge: edge_over(rivals.map(room => standing(party, room, budget)).min(), best),
  }
}

fn edge_over(next_best: Standing?, best: Standing) -> Edge {
  next = next_best else return :only_room
  if best.essentials_over < next.essentials_over { return :essentials_over }
  if best.people_cut < next.people_cut { return :people_cut }
  if best.seats < next.seats { return :seats }
  if best.cost_above_line < next.cost_above_line { return :cost_above_line }
  :listed_first
}

// This budget would bring everyone above the line, in this room.
pub data Remedy { budget: Int, room: Room }

// It's none if there's no budget, if nobody above the line is cut, or if no room seats them all.
pub fn least_budget(party: Party, current: Plan) -> Remedy? {
  spec above = down_to(party, :wanted)
  claim (result is none)
    == (party.budget is none
      or people_cut(party, current.invited) == 0
      or every room in party.rooms { room.seats < people_on(party, above) })

  // It's what they'd all cost in a room that seats them, and no such room is cheaper.
  claim if result is some(remedy) {
    party.rooms.has(remedy.room)
      and remedy.room.seats >= people_on(party, above)
      and remedy.room.prices is some(prices)
      and remedy.budget == cost_of(party, prices, above)
  }

  claim every room in party.rooms {
    if result is some(remedy)
        and room.seats >= people_on(party, above)
        and room.prices is some(prices) {
      remedy.budget <= cost_of(party, prices, above)
    }
  }

  if party.budget is none or people_cut(party, current.invited) == 0 { return none }
  wanted = down_to(party, :wanted)
  needed = headcount(party, wanted)
  party.rooms
    .filter(room => room.seats >= needed)
    .map(room => Remedy { budget: cost(party, room.budgeted_prices(), wanted), room })
    .min_by(remedy => (remedy.budget, remedy.room.seats))
}
