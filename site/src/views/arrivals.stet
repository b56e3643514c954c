// Shows whom an invitation brings, and why.
import ../rules/party { Household, HouseholdId }
import ../rules/reasons { arrivals }
import ../state
import ./colors { dot_colors }
import ./wording { people, reason_text }

pub view Arrivals(added: [HouseholdId]) {
  <ul class="bare arrivals">
    for arrival in arrivals(state.current, state.proposal.invited, added) {
      household = state.current.household(arrival.household)
      <li class.brought={arrival.reason != :own_sake}>
        <strong>{household.name}</strong>
        <Dots household={household}/>
        if reason_text(state.current, arrival.reason) is some(why) { <small>{why}</small> }
      </li>
    }
  </ul>
}

// A dot for each member, in the colors that they have on the floor plan.
pub view Dots(household: Household) {
  <span class="dots" role="img" aria-label={people(household.members.size)}>
    for position, member in household.members key position {
      colors = dot_colors(household, position)
      <span class="ring" data-color={colors.ring} data-tip={member.name}>
        <span class="core" data-color={colors.core}></span>
      </span>
    }
  </span>
}
