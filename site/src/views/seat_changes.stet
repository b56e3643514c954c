// Counts and names the households that would come on the list, or go off it.
import ../rules/guests { headcount }
import ../rules/obligations { Invited }
import ../state
import ./wording { people }

const most_unfolded_names = 4

// `joining` is only a card's words for a preview's `gaining`, to tell them from the card's own
// group.
pub table SeatChange | words: Str {
  joining            | "would join through spare seats"
  gaining            | "would gain a seat"
  leaving            | "would lose a seat"
}

pub view SeatChanges(change: SeatChange, households: Invited) {
  if households.is_empty() { return }

  tally = "{people(headcount(state.current, households))} {change.words}"

  if households.size <= most_unfolded_names {
    <div class="seat-changes {change.name}">
      <p class="tally">{tally}</p>
      <Names households={households}/>
    </div>
  } else {
    <details class="seat-changes {change.name}">
      <summary class="tally">{tally}</summary>
      <Names households={households}/>
    </details>
  }
}

view Names(households: Invited) {
  <ul class="bare names">
    for id in households.keys().sorted_by(it => Int(it)) key Int(id) {
      <li>{state.current.household(id).name}</li>
    }
  </ul>
}
