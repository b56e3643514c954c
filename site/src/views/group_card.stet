// Draws a group as a ring of households, with the ties and circles that hold it together.
import ../rules/groups { Group }
import ../rules/guests { headcount }
import ../rules/party { HouseholdId }
import ../state
import ./arrivals { Dots }
import ./colors { circle_color, dot_colors }
import ./floor_layout { Point, around }
import ./wording { group_name, people }

const node_radius = 12.0

pub view GroupCard(group: Group) {
  live is_invited = state.proposal.invited.has(group[0])

  <article class="card group">
    <GroupRing group={group}/>
    <div class="stack about">
      <h3>{group_name(state.current, group)}</h3>
      <p class="row">
        <span class="size">{people(headcount(state.current, Set.of(group)))}</span>
        <span class="badge" class.success={@is_invited}>
          if @is_invited { "On the list" } else { "Not on the list" }
        </span>
      </p>
      <ol>
        for id in group key Int(id) {
          <li>
            "{state.current.household(id).name} " <Dots household={state.current.household(id)}/>
          </li>
        }
      </ol>
    </div>
  </article>
}

fn ring_radius(group: Group) -> F64 { max(56.0, F64(group.size) * 5.0) }

fn place(group: Group, id: HouseholdId) -> Point? {
  around(Point { x: 0.0, y: 0.0 }, ring_radius(group), try group.find(id), group.size)
}

view GroupRing(group: Group) {
  reach = ring_radius(group) + 2.0 * node_radius

  <svg viewBox="{-reach} {-reach} {2.0 * reach} {2.0 * reach}" aria-hidden="true">
    for id, circle in state.current.circles key Int(id) {
      corners = state.current.households_in(id).filter_map(household => place(group, household))
      if circle.rule == :all_or_none and corners.size > 1 {
        <polygon
          data-color={circle_color(id)}
          data-tip={circle.name}
          points={corners.map(it => "{it.x},{it.y}").join(" ")}
        />
      }
    }
    for index, tie in state.current.ties key index {
      if place(group, tie.from) is some(from) and place(group, tie.to) is some(to) {
        <Arrow from={from} to={to}/>
      }
    }
    for index, id in group key Int(id) {
      center = place(group, id) else continue
      <circle
        data-color={dot_colors(state.current.household(id), 0).core}
        cx={center.x}
        cy={center.y}
        r={node_radius}
      />
      <text x={center.x} y={center.y}>"{index + 1}"</text>
    }
  </svg>
}

// It's drawn pointing right, and then turned into place.
view Arrow(from: Point, to: Point) {
  (across, down) = (to.x - from.x, to.y - from.y)
  tip = across.hypot(down) - node_radius - 3.0

  <path
    class="arrow"
    d="M0 0H{tip}m-6 -4.5l6 4.5l-6 4.5"
    transform="translate({from.x.to_fixed(0)} {from.y.to_fixed(0)}) rotate({down.atan2(across).to_degrees().to_fixed(0)})"
  />
}
