// The guest list as the parents read it and send it.
import ./party { HouseholdId, Party, Person }
import ./plan { Plan, is_plan_of }
import ./reasons { Arrival, Reason, explain }

pub data Invitation { id: HouseholdId, name: Text, members: List<Person>, reason: Reason }

// Those with the strongest reasons come first.
pub fn invitations(party: Party, current: Plan) -> List<Invitation> {
  claim every invitation in result { is_whole(party, invitation) }
  claim if is_plan_of(party, current) {
    result.all_distinct(invitation => invitation.id) and every id: HouseholdId {
      current.invited.has(id) == any invitation in result { invitation.id == id }
    }
  }

  // What's proved of the reasons is then true of those that the page shows.
  claim result.map(it => Arrival { household: it.id, reason: it.reason })
    == explain(party, current.invited)

  explain(party, current.invited).map(arrival => {
    household = party.household(arrival.household)
    Invitation {
      id: arrival.household,
      name: household.name,
      members: household.members,
      reason: arrival.reason,
    }
  })
}

spec fn is_whole(party: Party, invitation: Invitation) -> Bool {
  household = party.households.get(invitation.id) else return false
  invitation.name == household.name and invitation.members == household.members
}

// The reasons and the ages are left out, since the list may well be pasted into the family's group
// chat. The order would give the reasons away too, so the lines are in the order that the
// households were listed.
pub fn lines_to_send(listed: [Invitation]) -> List<Text> {
  claim is_permutation(result, listed.map(line_for))

  in_order = listed.sorted_by(it => Int(it.id))
  lines = in_order.map(
    it => "{it.name} ({it.members.size}): {it.members.map(person => copy person.name).join(", ")}"
  )
  prove lines == in_order.map(line_for)
  proof permutation_map(in_order, listed, line_for)
  lines
}

spec fn line_for(invitation: Invitation) -> Text {
  names = invitation.members.map(person => person.name)
  "{invitation.name} ({invitation.members.size}): {names.join(", ")}"
}
