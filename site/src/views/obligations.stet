// The groups that must come together, and the ties that the parents have stated or ruled out.
import icons { Icon }
import ../rules/groups { groups }
import ../rules/party { HouseholdId, Tie }
import ../state
import ./clicks { is_first_click }
import ./group_card { GroupCard }

pub view Groups() {
  live bound = groups(state.current).filter(group => group.size > 1)

  <section class="stack">
    <hgroup>
      <h2>"Who comes together"</h2>
      <p>
        "Invite one and you've invited them all. An arrow is a tie, and a patch of color is an all-or-none circle."
      </p>
    </hgroup>
    if @bound.is_empty() {
      <p class="hint">
        "No households are bound together yet. They'll appear here as you answer questions."
      </p>
    }
    <div class="groups">
      for group in @bound key Int(group[0]) { <GroupCard group={group}/> }
    </div>
  </section>
}

// It's none if either household has gone.
fn names(tie: Tie) -> (Text, Text)? {
  (try state.current.households.get(tie.from)?.name, try state.current.households.get(tie.to)?.name)
}

pub view Ties() {
  live ruled_out = state.current.denied_ties.count(tie => not state.current.ties.has(tie))

  <section class="stack">
    <hgroup>
      <h2>"Ties"</h2>
      <p>"A tie goes one way, from one household to another."</p>
    </hgroup>
    <NewTie/>
    <ul class="list ties" tabindex="-1">
      for index, tie in state.current.ties key index {
        (from, to) = names(tie) else continue
        <li>
          <div><strong>{from}</strong>" brings "<strong>{to}</strong></div>
          <button
            class="ghost icon small"
            aria-label="Remove the tie from {from} to {to}"
            on.click={if is_first_click(event) { state.change(it => it.remove_tie(tie)) }}
          >
            <Icon name={icons.x}/>
          </button>
        </li>
      }
    </ul>
    if @ruled_out > 0 {
      <p class="muted">
        "You've ruled out {@ruled_out.with_noun("tie", "ties")}. "
        <button class="link" on.click={state.change(it => it.forget_denied_ties())}>
          "Ask me again"
        </button>
      </p>
    }
  </section>
}

view NewTie() {
  var from: Int? = none
  var to: Int? = none
  live tie: Tie? = if @from is some(first) and @to is some(second) and first != second {
    Tie { from: HouseholdId(first), to: HouseholdId(second) }
  } else {
    none
  }

  fn add() {
    if @tie is some(chosen) and names(chosen) is not none { state.change(it => it.add_tie(chosen)) }
    (@from, @to) = (none, none)
  }

  <form class="new-tie" on.submit={add()}>
    <HouseholdSelect label="Inviting" chosen={edit @from}/>
    <HouseholdSelect label="means inviting" chosen={edit @to}/>
    <button disabled={@tie is none}>"Add tie"</button>
  </form>
}

view HouseholdSelect(label: Str, edit chosen: Int?) {
  <label>
    {label}
    <select value={edit @chosen}>
      <option value="">"Choose a household"</option>
      for id, household in state.current.households key Int(id) {
        <option value="{Int(id)}">{household.name}</option>
      }
    </select>
  </label>
}
