// What one more invitation would bring.
import ./above_line { essential_count, essential_guests, has_all_down_to }
import ./costs { cost, cost_of, longer_list_costs_more, wishes_change_no_cost }
import ./groups { Group, groups, is_group }
import ./guests { added_people, longer_list_has_more_people, people_brought, people_on }
import ./obligations { Invited, honors_obligations, invite }
import ./party { Budget, HouseholdId, Party, Room, Wish, has_set_wish, names_tell_rooms_apart }
import ./plan { Plan, is_plan_of, plan, planned_room, recommendation }
import ./previews { Preview }
import ./rooms { recommended_room, smallest_room_for }

part proofs/extras

// A group that's off the list, and the number of people that inviting it would add. There's no
// offer if no room would hold them.
pub data Extra { group: Group, added: Int, offer: Offer? }

// What an Invite button offers to do. `room` would hold today's list with the group and whom it
// obliges, and `raised_budget` is what that list would cost there, if it's more than the budget.
pub data Offer { group: Group, room: Room, raised_budget: Budget? }

spec fn budget_after(party: Party, offer: Offer) -> Budget? {
  if offer.raised_budget is none { party.budget } else { offer.raised_budget }
}

// Each group that's off the list, with those that bring the fewest people first.
pub fn extras(party: Party, current: Plan) -> List<Extra> {
  claim if is_plan_of(party, current) {
    every extra in result {
      is_group(party, extra.group) and shows_what_inviting_takes(party, current, extra)
    }
  }

  // Every household that's off the list is on one card, and no other is on any.
  claim if is_plan_of(party, current) {
    every id, _ in party.households {
      result.count(extra => extra.group.has(id)) == if current.invited.has(id) { 0 } else { 1 }
    }
  }

  claim every i in 1..result.size { result[i - 1].added <= result[i].added }

  var found = List<Extra>()
  all_groups = groups(party)
  for done, group in all_groups {
    invariant if is_plan_of(party, current) {
      every extra in found {
        is_group(party, extra.group) and shows_what_inviting_takes(party, current, extra)
      }
    }

    invariant if is_plan_of(party, current) {
      every id: HouseholdId {
        found.count(extra => extra.group.has(id))
          == if current.invited.has(id) { 0 } else { all_groups[..done].count(it => it.has(id)) }
      }
    }

    if not current.invited.has(group[0]) { found.push(extra_for(party, current, group)) }
  }

  found.sorted_by(extra => extra.added)
}

fn extra_for(party: Party, current: Plan, group: Group) -> Extra {
  claim result.group == group
  claim if is_plan_of(party, current) { shows_what_inviting_takes(party, current, result) }

  added = added_people(party, current.invited, group)
  total = current.headcount + added
  room = if total <= current.room.seats {
    current.room
  } else {
    smallest_room_for(party, total) else return Extra { group, added, offer: none }
  }

  offer = Offer { group, room, raised_budget: budget_for(party, current, group, room) }
  spec longer = invite(party, current.invited, group)
  prove if is_plan_of(party, current) {
    seats_both(party, offer, longer)
      and is_paid_for(party, room, budget_after(party, offer), longer)
  }

  Extra { group, added, offer }
}

// A list that fits its room costs about a fifth of the largest budget at most.
fn budget_for(party: Party, current: Plan, group: Group, room: Room) -> Budget? {
  budget = try party.budget
  needed = cost(party, room.budgeted_prices(), invite(party, current.invited, group))
  if needed > budget { Budget(needed) } else { none }
}

// The last lines mean that a card only has an Invite button where that's proved to do as it says.
spec fn shows_what_inviting_takes(party: Party, current: Plan, extra: Extra) -> Bool {
  extra.added == people_brought(party, current.invited, extra.group)
    and names_the_right_room(party, current, extra)
    and if extra.offer is some(offer) {
      offer.group == extra.group
        and asks_for_the_right_budget(party, current, offer)
        and can_seat(party, offer)
        and can_afford(party, offer)
    }
}

// It's today's room if the added people fit there, or else the smallest that they do fit in.
spec fn names_the_right_room(party: Party, current: Plan, extra: Extra) -> Bool {
  total = current.headcount + extra.added
  if total <= current.room.seats { return extra.offer?.room == current.room }
  named = extra.offer?.room else return every room in party.rooms { room.seats < total }
  party.rooms.has(named)
    and total <= named.seats
    and every room in party.rooms { room.seats < total or named.seats <= room.seats }
}

// It's the cost of today's list with the group and whom it obliges, just if that's over budget.
spec fn asks_for_the_right_budget(party: Party, current: Plan, offer: Offer) -> Bool {
  budget = party.budget else return offer.raised_budget is none
  prices = offer.room.prices else return offer.raised_budget is none
  needed = cost_of(party, prices, invite(party, current.invited, offer.group))
  if offer.raised_budget is some(raised) {
    raised == needed and needed > budget
  } else {
    needed <= budget
  }
}

// Puts a group on the list, with the room and the budget that the parents were told it would need.
// It's only made essential if other guests would otherwise take its seats, or the money for them.
// Returns the plan that results.
pub fn invite_extra(edit party: Party, offer: Offer) -> ignorable Plan {
  claim identical(result, plan(party))
  claim if can_seat(old party, offer) {
    every id in offer.group { result.invited.has(id) }
      and if names_tell_rooms_apart(old party) { result.room == offer.room }
  }

  // An invitation never leaves the parents over budget, even if they were before.
  claim if can_afford(old party, offer) and names_tell_rooms_apart(old party) {
    is_in_budget(party.budget, result.cost)
  }

  // All that changes is the group's wish, the budget if the button said so, and the pick, which
  // stays if it's already this room.
  claim identical(party, Party {
    ..old party,
    households: party.households,
    picked_room: party.picked_room,
    budget: party.budget,
  })

  claim party.budget == budget_after(old party, offer)
  claim if (old party).picked_room == offer.room.name { party.picked_room == offer.room.name }
  claim party.picked_room == offer.room.name
    or (party.picked_room is none and recommended_room(party) == offer.room)
  spec if_wanted = plan(with_wish(old party, offer, :wanted)).invited
  spec gets_seats = every id in offer.group { if_wanted.has(id) }
  claim has_set_wish(old party, party, offer.group, if gets_seats { :wanted } else { :essential })

  // It leads to the plan that a card works out.
  claim result == with_group(old party, offer).1

  was_picked = party.picked_room == offer.room.name
  (changed, picked) = with_group(party, offer)
  party = changed
  if was_picked { return picked }

  // The pick isn't needed if this room is recommended, and has the same plan without it.
  unpicked = Party { ..party, picked_room: none }
  followed = plan(unpicked)
  if recommendation(unpicked, followed) != offer.room or followed != picked { return picked }
  party = unpicked
  followed
}

// Tries the invitation on a copy of the party. Whether the pick is needed doesn't change the plan,
// and takes the slow ranking of the rooms, so a card leaves that to its button.
pub fn preview_invite(party: Party, current: Plan, offer: Offer) -> Preview {
  claim if plan_after_invite(party, offer) returns promised { result.plan == promised }

  // Nobody comes on or goes off without being named, and nobody else is named.
  spec expected = invite(party, current.invited, offer.group)
  claim if plan_after_invite(party, offer) returns promised {
    every id: HouseholdId {
      result.gaining.has(id) == (promised.invited.has(id) and not expected.has(id))
        and result.leaving.has(id) == (current.invited.has(id) and not promised.invited.has(id))
    }
  }

  (_, after) = with_group(party, offer)
  Preview(after, invite(party, current.invited, offer.group))
}

// The plan as the Invite button leaves it. Only claims call this.
fn plan_after_invite(party: Party, offer: Offer) -> Plan {
  var changed = copy party
  invite_extra(edit changed, offer)
}

// The party with the group on its list and the offer's room picked, and its plan.
fn with_group(party: Party, offer: Offer) -> (Party, Plan) {
  spec changed = result.0
  spec after = result.1
  claim identical(after, plan(changed))
  claim has_room_and_budget_of(offer, party, changed) and is_as_offered(party, offer, after)
  claim every id in offer.group { after.invited.has(id) }
  claim honors_obligations(party, after.invited)
  spec if_wanted = plan(with_wish(party, offer, :wanted)).invited
  spec gets_seats = every id in offer.group { if_wanted.has(id) }
  claim has_set_wish(party, changed, offer.group, if gets_seats { :wanted } else { :essential })

  as_wanted = with_wish(party, offer, :wanted)
  tried = plan(as_wanted)
  if offer.group.all(id => tried.invited.has(id)) { return (as_wanted, tried) }
  as_essential = with_wish(party, offer, :essential)
  seated = plan(as_essential)
  (as_essential, seated)
}

fn with_wish(party: Party, offer: Offer, wish: Wish) -> Party {
  claim has_room_and_budget_of(offer, party, result)
  claim has_set_wish(party, result, offer.group, wish)
  claim if plan(result) returns after {
    is_as_offered(party, offer, after)
      and honors_obligations(party, after.invited)
      and if wish == :essential {
        every id in offer.group { after.invited.has(id) }
      }
  }

  var changed = Party { ..copy party, picked_room: offer.room.name }
  if offer.raised_budget is not none { changed.budget = offer.raised_budget }
  changed.set_wish(offer.group, wish)
  proof room_still_holds(party, changed, offer, wish)
  proof essentials_cost_no_more(party, changed, offer, wish)
  proof lands_in_room(changed, offer.room)
  proof wish_gives_seats(party, changed, offer.group, wish)
  proof wishes_change_no_list(party, changed, offer.group, wish)
  changed
}

// Apart from the households, those two are all that has changed.
spec fn has_room_and_budget_of(offer: Offer, before: Party, after: Party) -> Bool {
  identical(after, Party {
    ..before,
    households: after.households,
    picked_room: after.picked_room,
    budget: after.budget,
  })
    and after.picked_room == offer.room.name
    and after.budget == budget_after(before, offer)
}

// The plan is in the offer's room and within its budget, if that can be done.
spec fn is_as_offered(party: Party, offer: Offer, after: Plan) -> Bool {
  if not names_tell_rooms_apart(party) { return true }
  (not can_seat(party, offer) or after.room == offer.room)
    and (not can_afford(party, offer) or is_in_budget(budget_after(party, offer), after.cost))
}

// Whether one of the party's rooms holds a group, the essential guests and all that they oblige.
spec fn can_seat(party: Party, offer: Offer) -> Bool {
  party.rooms.has(offer.room) and any list: Invited { seats_both(party, offer, list) }
}

// Whether it holds them within the budget that the button leaves.
spec fn can_afford(party: Party, offer: Offer) -> Bool {
  party.rooms.has(offer.room) and any list: Invited {
    seats_both(party, offer, list)
      and is_paid_for(party, offer.room, budget_after(party, offer), list)
  }
}

spec fn is_paid_for(party: Party, room: Room, budget: Budget?, list: Invited) -> Bool {
  most = budget else return true
  room.prices is some(prices) and cost_of(party, prices, list) <= most
}

spec fn is_in_budget(budget: Budget?, amount: Int?) -> Bool {
  most = budget else return true
  amount is some(paid) and paid <= most
}

spec fn seats_both(party: Party, offer: Offer, list: Invited) -> Bool {
  honors_obligations(party, list)
    and has_all_down_to(party, list, :essential)
    and every id in offer.group { list.has(id) }
    and people_on(party, list) <= offer.room.seats
}
