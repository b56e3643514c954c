// The panel that names the room, says why, and lets the parents try the others.
import ../rules/above_line { above_line, essential_count, people_cut }
import ../rules/advice { grounds }
import ../rules/costs { cost_in, over_budget }
import ../rules/guests { headcount }
import ../rules/party { HouseholdId, Room }
import ../rules/pick { pick_of }
import ../rules/proposals { propose }
import ../state
import ./budget { LeastBudget, grounds_text }
import ./clicks { is_first_click }
import ./cost { Cost }
import ./floor_plan { FloorPlan }
import ./interview
import ./rooms_editor { RoomsEditor }
import ./wording { outcome_text, people, seats, won }

live essential_headcount = essential_count(state.current)
live above_line_headcount = headcount(state.current, above_line(state.current))
live pick = pick_of(state.current)

fn set_pick(name: Text?) { state.change(it => it.picked_room = copy name) }

// Both are in the rooms' form.
type Editing = rooms | budget

pub view Recommendation(considered: [HouseholdId]) {
  var editing: Editing? = none

  <aside id="recommendation" class="card stack" aria-label="Recommendation">
    <div class="stack verdict" aria-live="polite" tabindex="-1">
      if state.recommended is some(recommended) {
        <Verdict recommended={recommended}/>
      } else {
        <NoRoom/>
      }
      if @pick is :outgrown(room, seats_short) {
        <p class="outgrown alert warning">
          "You picked {room.name}, but it's {seats(seats_short)} short for your {@essential_headcount} essential guests."
        </p>
      }
      if @pick != :unpicked {
        <button class="link follow" on.click={set_pick(none)}>"Follow the recommendation"</button>
      }
    </div>
    <button class="link budget" on.click={@editing = :budget}>
      if state.current.budget is none { "Set a budget" } else { "Change the budget" }
    </button>
    <FloorPlan considered={considered}/>
    <div class="row rooms-heading">
      <strong>"Try another room"</strong>
      <button class="link end" on.click={@editing = :rooms}>"Edit rooms"</button>
    </div>
    <div class="rooms" role="group" aria-label="Try another room">
      for index, room in state.current.rooms.sorted_by(room => room.seats) key index {
        <RoomButton room={room}/>
      }
    </div>
  </aside>

  // On a narrow screen the panel is far down the page, so its gist stays in sight.
  <button class="primary gist" on.click={Window.scroll_to("recommendation")}>
    <span>{outcome_text(state.proposal)}</span>
    <Cost amount={state.proposal.cost}/>
  </button>
  if @editing is some(part) {
    <RoomsEditor starts_at_budget={part == :budget} on.close={@editing = none}/>
  }
}

view Verdict(recommended: Room) {
  live room = state.proposal.room

  <p class="eyebrow">
    if @pick is :kept(_) {
      "Your choice"
    } else if interview.queue.is_empty() {
      "Recommended"
    } else {
      "Recommended so far"
    }
  </p>
  <div class="headline">
    <h2>{@room.name}</h2>
    <p class="count">"{people(state.proposal.headcount)}, {seats(@room.seats)}"</p>
  </div>
  <Spending/>
  <p class="why muted">
    if @pick is :kept(_) and @room == recommended { "It's the recommended room too. " }
    if state.current.budget is some(budget) {
      if @room != recommended {
        "This is the list that fits here. We'd recommend {recommended.name}. "
      }
      {grounds_text(grounds(state.current, recommended, budget), @above_line_headcount)}
    } else if @room != recommended {
      "We'd recommend {recommended.name}. This is the list that fits here."
    } else if @above_line_headcount <= @room.seats {
      "It's the smallest room that holds the {people(@above_line_headcount)} above your line."
    } else {
      "You have {people(@above_line_headcount)} above your line, and this is your largest room. Everyone essential has a seat."
    }
  </p>
  if state.current.budget is some(budget) { <LeastBudget budget={budget}/> }
}

view NoRoom() {
  live room = state.proposal.room

  <p class="eyebrow">"Nobody has been dropped"</p>
  <h2>"No room is big enough"</h2>
  <p class="why alert danger">
    "Your essential guests and those they bring come to {people(state.proposal.headcount)}. Your largest room, {@room.name}, is {seats(state.proposal.headcount - @room.seats)} short. Add a bigger room, or change an answer."
  </p>
  <Spending/>
}

view Spending() {
  cost = state.proposal.cost else return
  over = over_budget(state.current, cost)

  <p class="spending">
    <strong>{won(cost)}</strong>
    if state.proposal.overflows() { <span>"at {state.proposal.room.name}'s prices"</span> }
    if state.current.budget is some(budget) {
      if over > 0 {
        <span class="danger">"{won(over)} over your {won(budget)} budget"</span>
      } else {
        <span class="success">"{won(budget - cost)} left of your {won(budget)} budget"</span>
      }
    }
  </p>
}

view RoomButton(room: Room) {
  live is_recommended = state.recommended == room
  live is_too_small = room.seats < @essential_headcount
  live invited = propose(state.current, room)
  live left_out = people_cut(state.current, @invited)

  <button
    class="plain room"
    aria-pressed={state.proposal.room == room and not @is_too_small}
    disabled={@is_too_small}
    on.click={if is_first_click(event) { set_pick(room.name) }}
  >
    <span class="size">"{room.seats}"<span class="sr-only">" seats"</span></span>
    <span class="name">
      {room.name}
      if @is_recommended {
        <span class="star" role="img" aria-label="recommended">" ★"</span>
      }
    </span>
    <span class="outcome">
      if @is_too_small {
        "Too small"
      } else if @left_out > 0 {
        "{headcount(state.current, @invited)} invited, {@left_out} cut"
      } else {
        "{headcount(state.current, @invited)} invited"
      }
    </span>
    if not @is_too_small { <Cost amount={cost_in(state.current, room, @invited)}/> }
  </button>
}
