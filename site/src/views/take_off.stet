// Shows what taking a household off the list leads to, and does it if the parents agree.
import widgets/dialog
import ../rules/guests { headcount }
import ../rules/party { HouseholdId, Wish, own_household }
import ../rules/previews { Preview }
import ../rules/reasons { chain }
import ../rules/trimming { Trim, take_off }
import ../state
import ./clicks { is_first_click }
import ./cost { NewCost }
import ./seat_changes { SeatChanges }
import ./wording { few_names, more_or_less, outcome_text, people, reason_text, won }

pub view TakeOff(id: HouseholdId, on.close) {
  live name = state.current.households.get(id)?.name else ""
  live outcome = take_off(state.current, state.proposal, id)

  // On a phone, the news of the last household could cover this one's buttons.
  task clear_news { state.announce.stop() }

  fn agree() {
    trim = copy @outcome else return
    message = news(@name, trim, state.proposal.cost)
    on.close()
    Window.focus("guest-list")
    if state.change(it => it = copy trim.party) {
      state.announce(
        message,
        kind: if trim.preview.leaving.is_empty() { :success } else { :warning },
        duration: 12s,
      )
    }
  }

  <dialog.AlertDialog class="take-off" aria-labelledby="take-off-title" on.close={on.close()}>
    if @outcome is some(trim) {
      <div class="stack details">
        <h2 id="take-off-title">"Take {@name} off the list?"</h2>
        <div>
          <p class="result">"→ {outcome_text(trim.preview.plan)}"</p>
          if trim.preview.plan.cost is some(cost) { <NewCost amount={cost}/> }
        </div>
        <SeatChanges change={:gaining} households={trim.preview.gaining}/>
        <SeatChanges change={:leaving} households={trim.preview.leaving}/>
        if not trim.bringers.is_empty() { <Bringers name={@name} bringers={trim.bringers}/> }
        <p class="muted">"{@name} will stay under People, marked “{Wish.if_obliged.label}”."</p>
      </div>
      <footer>
        <button on.click={on.close()}>"Cancel"</button>
        <button class="primary" on.click={if is_first_click(event) { agree() }}>
          "Take off"
        </button>
      </footer>
    } else {
      <div class="stack details">
        <h2 id="take-off-title">"{@name} can't be taken off"</h2>
        <p>"They have to come if your own household does."</p>
        <Chain id={id}/>
        <p class="muted">
          "First remove a tie under Obligations, or change a circle's rule under People."
        </p>
      </div>
      <footer><button on.click={on.close()}>"Close"</button></footer>
    }
  </dialog.AlertDialog>
}

// This is never folded, since it may have essential guests in it.
view Bringers(name: Str, bringers: [HouseholdId]) {
  <div class="stack bringers">
    <p>
      "Inviting any of these means inviting {name}, so they'll be marked “{Wish.if_obliged.label}” too."
    </p>
    <ul>
      for id in bringers key Int(id) {
        household = state.current.household(id)
        <li><strong>{household.name}</strong>" (now “{household.wish.label}”)"</li>
      }
    </ul>
  </div>
}

view Chain(id: HouseholdId) {
  <ol class="chain">
    for arrival in chain(state.current, own_household, id) {
      <li>
        <strong>{state.current.household(arrival.household).name}</strong>
        if reason_text(state.current, arrival.reason) is some(why) {
          " " <small class="muted">{why}</small>
        }
      </li>
    }
  </ol>
}

fn news(name: Str, trim: Trim, earlier_cost: Int?) -> Text {
  Preview { plan, gaining, leaving } = trim.preview
  var text = "Took {name} off the list. It now comes to {outcome_text(plan)}."
  if plan.cost is some(cost) {
    text += match earlier_cost {
      none => " It costs {won(cost)}."
      some(earlier) if earlier == cost => " It still costs {won(cost)}."
      some(earlier) => " It costs {won(cost)}, which is {more_or_less(cost - earlier)}."
    }
  }

  (gained, lost) = (headcount(trim.party, gaining), headcount(trim.party, leaving))
  if gained > 0 { text += " {people(gained)} gained a seat." }
  if lost > 0 { text += " {people(lost)} lost a seat as well." }
  names = few_names([name] + trim.bringers.map(id => copy trim.party.household(id).name))
  if not trim.bringers.is_empty() { text += " {names} are now “{Wish.if_obliged.label}”." }
  text
}
