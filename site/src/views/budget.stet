// What the panel says when there's a budget.
import ../rules/advice { Grounds, least_budget }
import ../rules/party { Budget }
import ../state
import ./wording { people, won }

// Says why a room is recommended, when this many people are above the line.
pub fn grounds_text(grounds: Grounds, above_line_headcount: Int) -> Text {
  is_over = grounds.standing.essentials_over > 0
  seats_all = not is_over and grounds.standing.people_cut == 0
  reason = if is_over {
    "It seats your essential guests for the least, and no room seats them within your budget."
  } else if seats_all {
    "It's the smallest room that holds the {people(above_line_headcount)} above your line within your budget."
  } else {
    "It cuts the fewest people above your line, of the rooms that seat your essential guests within your budget."
  }

  reason + match grounds.edge {
    :people_cut if is_over => " Of those that cost the same, it cuts the fewest above your line."
    :seats if not seats_all => " Of those that do as well, it's the smallest."
    :cost_above_line =>
      " Of those of its size that do as well, it's the cheapest for everyone above your line."
    :listed_first => " Another does just as well, but is listed later."
    else => ""
  }
}

pub view LeastBudget(budget: Budget) {
  live found = least_budget(state.current, state.proposal)

  if @found is some(remedy) {
    <p class="remedy">
      <strong>{won(remedy.budget)}</strong>
      " would bring everyone above the line, in {remedy.room.name}."
      if remedy.budget <= budget { " That's within your budget." }
    </p>
  }
}
