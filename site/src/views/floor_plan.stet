// The room from above, with a dot for each guest.
import ../rules/guests { Guest, guests, person }
import ../rules/obligations { invite }
import ../rules/party { HouseholdId }
import ../state
import ./colors { dot_colors }
import ./floor_layout { Floor, Point }
import ./wording { people, seats }

// A small room is drawn at the same scale as a middling one, so that it looks small.
const least_width = 290.0

// Those whom the `considered` households would add are drawn as outlines.
pub view FloorPlan(considered: [HouseholdId]) {
  live floor = Floor(state.proposal.room.seats)
  live everyone = guests(state.current, invite(state.current, state.proposal.invited, considered))
    .sorted_by(guest => (not state.proposal.invited.has(guest.household), Int(guest.household)))
  live places = @floor.places(@everyone.size)
  live width = max(@floor.width + 8.0, least_width)
  live height = max(@floor.depth, @places.last()?.y else 0.0) + 16.0
  live maybe_count = @everyone.size - state.proposal.headcount

  <figure>
    <svg
      viewBox="{-@width / 2.0} -4 {@width} {@height}"
      role="img"
      aria-label="{people(state.proposal.headcount)} in a room with {seats(@floor.seats.size)}"
    >
      <Furniture floor={@floor}/>
      for index, guest in @everyone key (Int(guest.household), guest.position) {
        <GuestDot guest={guest} place={@places[index]}/>
      }
    </svg>
    <figcaption>
      <span class="key filled">"Invited"</span>
      <span class="key">"Free seat"</span>
      if @maybe_count > 0 { <span class="key dashed">"{@maybe_count} in question"</span> }
    </figcaption>
  </figure>
}

view Furniture(floor: Floor) {
  <rect
    class="walls"
    x={-floor.width / 2.0}
    y="0"
    width={floor.width}
    height={floor.depth}
    rx="10"
  />
  <rect class="door" x="-16" y={floor.depth - 2.0} width="32" height="4"/>
  <rect class="dol-table" x="-44" y="12" width="88" height="20" rx="4"/>
  for dish in 1..=6 {
    <circle class="dish" data-color={dish} cx={dish * 13 - 45} cy="22" r="4"/>
  }
  for index, center in floor.tables key index {
    <circle class="dining-table" cx={center.x} cy={center.y} r="16"/>
  }
  for index, seat in floor.seats key index {
    <circle class="seat" cx={seat.x} cy={seat.y} r="6.5"/>
  }
}

view GuestDot(guest: Guest, place: Point) {
  household = state.current.household(guest.household)
  colors = dot_colors(household, guest.position)

  <g
    class={if state.proposal.invited.has(guest.household) { "guest" } else { "maybe" }}
    style.translate="{place.x}px {place.y}px"
    data-tip="{person(state.current, guest).name} ({household.name})"
  >
    <circle class="ring" data-color={colors.ring} r="8"/>
    <circle class="core" data-color={colors.core} r="5"/>
  </g>
}
