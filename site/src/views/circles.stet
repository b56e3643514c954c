// A card for each circle.
import icons { Icon }
import ../rules/guests { circle_members, headcount, person }
import ../rules/party { Circle, CircleId }
import ../state
import ./circle_editor { CircleEditor }
import ./colors { circle_color }
import ./wording { few_names, people }

pub view Circles() {
  var is_adding = false
  var edited: CircleId? = none

  <section class="stack">
    <header class="section-header">
      <hgroup>
        <h2>"Circles"</h2>
        <p>"Someone can be in several circles, and is still counted once."</p>
      </hgroup>
      <button class="primary" on.click={@is_adding = true}>
        <Icon name={icons.plus}/>"Add a circle"
      </button>
    </header>
    if state.current.circles.is_empty() {
      <p class="hint">
        "Start with a circle, such as Dad's side, cousins or coworkers, and type in all of its households at once. When everyone's listed, go on to the interview."
      </p>
    }
    <div class="circles">
      for id, circle in state.current.circles key Int(id) {
        <CircleCard id={id} circle={circle} on.open={@edited = id}/>
      }
    </div>
  </section>
  if @is_adding { <CircleEditor id={none} on.close={@is_adding = false}/> }
  if @edited is some(id) { <CircleEditor id={id} on.close={@edited = none}/> }
}

view CircleCard(id: CircleId, circle: Circle, on.open) {
  live names =
    circle_members(state.current, id).map(guest => copy person(state.current, guest).name)
  live size = headcount(state.current, Set.of(state.current.households_in(id)))

  <button class="plain circle" data-color={circle_color(id)} on.click={on.open()}>
    <span class="title">
      <strong>{circle.name}</strong>
      if circle.rule != :undecided { <span class="badge">{circle.rule.label}</span> }
    </span>
    <span class="names">
      if @names.is_empty() { "Nobody yet" } else { {few_names(@names)} }
    </span>
    <small>"{people(@size)} with their households"</small>
  </button>
}
