// What one more invitation would bring.
import ./above_line { essential_count, essential_guests, has_all_down_to }
import ./costs { cost, cost_in, cost_of, longer_list_costs_more, wishes_change_no_cost }
import ./groups { Group, groups, is_group }
import ./guests { added_people, headcount, longer_list_has_more_people, people_brought, people_on }
import ./obligations { Invited, honors_obligations, invite }
import ./party { Budget, HouseholdId, Party, Room, Wish, has_set_wish, names_tell_rooms_apart }
import ./plan { Plan, is_plan_of, plan, planned_room, recommendation }
import ./proposals { propose }
import ./rooms { recommended_room, smallest_room_for }

part proofs/extras

// `room` would hold the list with the `added` people on it, and is none if no room would.
// `raised_budget` is what that list would cost there, if it's more than the budget.
pub data Extra { group: Group, added: Int, room: Room?, raised_budget: Budget? }

// Each group that's off the list, with those that bring the fewest people first.
pub fn extras(party: Party, current: Plan) -> List<Extra> {
  claim if is_plan_of(party, current) {
    every extra in result {
      is_group(party, extra.group) and is_right(party, current, extra)
    }
  }

  // Every household that's off the list is on one card, and no other is on any.
  claim if is_plan_of(party, current) {
    every id, _ in party.households {
      result.count(extra => extra.group.has(id)) == if current.invited.has(id) { 0 } else { 1 }
    }
  }

  claim every i in 1..result.size { result[i - 1].added <= result[i].added }

  var found = List<Extra>()
  all_groups = groups(party)
  for done, group in all_groups {
    invariant if is_plan_of(party, current) {
      every extra in found {
        is_group(party, extra.group) and is_right(party, current, extra)
      }
    }

    invariant if is_plan_of(party, current) {
      every id: HouseholdId {
        found.count(extra => extra.group.has(id))
          == if current.invited.has(id) { 0 } else { all_groups[..done].count(it => it.has(id)) }
      }
    }

    if not current.invited.has(group[0]) { found.push(extra_for(party, current, group)) }
  }

  found.sorted_by(extra => extra.added)
}

fn extra_for(party: Party, current: Plan, group: Group) -> Extra {
  claim result.group == group
  claim if is_plan_of(party, current) { is_right(party, current, result) }

  added = added_people(party, current.invited, group)
  total = current.headcount + added
  room = if total <= current.room.seats {
    some(current.room)
  } else {
    smallest_room_for(party, total)
  }

  raised_budget = if room is some(named) { budget_for(party, current, group, named) } else { none }
  spec longer = invite(party, current.invited, group)
  prove if is_plan_of(party, current) and room is some(named) {
    seats_both(party, group, named, longer)
      and is_paid_for(
        party,
        named,
        if raised_budget is none { party.budget } else { raised_budget },
        longer,
      )
  }

  Extra { group, added, room, raised_budget }
}

// A list that fits its room costs about a fifth of the largest budget at most.
fn budget_for(party: Party, current: Plan, group: Group, room: Room) -> Budget? {
  budget = try party.budget
  needed = cost(party, room.budgeted_prices(), invite(party, current.invited, group))
  if needed > budget { Budget(needed) } else { none }
}

// The last line means that a card only has an Invite button where that's proved to do as it says.
spec fn is_right(party: Party, current: Plan, extra: Extra) -> Bool {
  extra.added == people_brought(party, current.invited, extra.group)
    and names_the_right_room(party, current, extra)
    and asks_for_the_right_budget(party, current, extra)
    and if extra.room is some(room) {
      can_seat(party, extra.group, room)
        and can_afford(party, extra.group, room, extra.raised_budget)
    }
}

// It's today's room if the added people fit there, or else the smallest that they do fit in.
spec fn names_the_right_room(party: Party, current: Plan, extra: Extra) -> Bool {
  total = current.headcount + extra.added
  if total <= current.room.seats { return extra.room == current.room }
  named = extra.room else return every room in party.rooms { room.seats < total }
  party.rooms.has(named)
    and total <= named.seats
    and every room in party.rooms { room.seats < total or named.seats <= room.seats }
}

// It's the cost of today's list with the group and whom it obliges, just if that's over budget.
spec fn asks_for_the_right_budget(party: Party, current: Plan, extra: Extra) -> Bool {
  budget = party.budget else return extra.raised_budget is none
  prices = extra.room?.prices else return extra.raised_budget is none
  needed = cost_of(party, prices, invite(party, current.invited, extra.group))
  if extra.raised_budget is some(raised) {
    raised == needed and needed > budget
  } else {
    needed <= budget
  }
}

// Puts a group on the list, with the room and the budget that the parents were told it would need.
// It's only made essential if other guests would otherwise take its seats, or the money for them.
// Returns the plan that results.
pub fn invite_extra(
  edit party: Party,
  group: Group,
  room: Room,
  raised_budget: Budget?,
) -> ignorable Plan {
  claim identical(result, plan(party))
  claim if can_seat(old party, group, room) {
    every id in group { result.invited.has(id) }
      and if names_tell_rooms_apart(old party) { result.room == room }
  }

  // An invitation never leaves the parents over budget, even if they were before.
  claim if can_afford(old party, group, room, raised_budget) and names_tell_rooms_apart(old party) {
    is_in_budget(party.budget, result.cost)
  }

  // All that changes is the group's wish, the budget if the button said so, and the pick, which
  // stays if it's already this room.
  claim identical(party, Party {
    ..old party,
    households: party.households,
    picked_room: party.picked_room,
    budget: party.budget,
  })

  claim party.budget == if raised_budget is none { old party.budget } else { raised_budget }
  claim if (old party).picked_room == room.name { party.picked_room == room.name }
  claim party.picked_room == room.name
    or (party.picked_room is none and recommended_room(party) == room)
  spec if_wanted = with_wish(old party, group, :wanted, room, raised_budget).invited
  spec gets_seats = every id in group { if_wanted.has(id) }
  claim has_set_wish(old party, party, group, if gets_seats { :wanted } else { :essential })

  // It leads to the room and the list that a card works out.
  spec tried = with_group(old party, group, room, raised_budget)
  claim result.room == tried.room and result.invited == tried.invited
  claim result.headcount == headcount(tried.party, tried.invited)
  claim result.cost == cost_in(tried.party, tried.room, tried.invited)

  was_picked = party.picked_room == room.name
  party = with_group(party, group, room, raised_budget).party
  picked = plan(party)
  if was_picked { return picked }

  // The pick isn't needed if this room is recommended, and has the same plan without it.
  unpicked = Party { ..party, picked_room: none }
  followed = plan(unpicked)
  if recommendation(unpicked, followed) != room or followed != picked { return picked }
  party = unpicked
  followed
}

// A party with a room picked, and its plan's room and list.
data Trial { party: Party, room: Room, invited: Invited }

fn with_group(party: Party, group: Group, room: Room, raised_budget: Budget?) -> Trial {
  claim is_trial_of(party, group, room, raised_budget, result)
  claim every id in group { result.invited.has(id) }
  spec if_wanted = with_wish(party, group, :wanted, room, raised_budget).invited
  spec gets_seats = every id in group { if_wanted.has(id) }
  claim has_set_wish(party, result.party, group, if gets_seats { :wanted } else { :essential })

  as_wanted = with_wish(party, group, :wanted, room, raised_budget)
  if group.all(id => as_wanted.invited.has(id)) { return as_wanted }
  with_wish(party, group, :essential, room, raised_budget)
}

fn with_wish(party: Party, group: Group, wish: Wish, room: Room, raised_budget: Budget?) -> Trial {
  claim is_trial_of(party, group, room, raised_budget, result)
  claim has_set_wish(party, result.party, group, wish)
  claim if wish == :essential {
    every id in group { result.invited.has(id) }
  }

  var changed = Party { ..copy party, picked_room: room.name }
  if raised_budget is not none { changed.budget = raised_budget }
  changed.set_wish(group, wish)
  planned = planned_room(changed)
  invited = propose(changed, planned)
  proof room_still_holds(party, changed, group, wish, room)
  proof essentials_cost_no_more(party, changed, group, wish, room)
  proof lands_in_room(changed, room)
  proof wish_gives_seats(party, changed, group, wish)
  Trial { party: changed, room: planned, invited }
}

spec fn is_trial_of(
  before: Party,
  group: Group,
  room: Room,
  raised: Budget?,
  trial: Trial,
) -> Bool {
  identical(trial.party, Party {
    ..before,
    households: trial.party.households,
    picked_room: trial.party.picked_room,
    budget: trial.party.budget,
  })
    and trial.party.picked_room == room.name
    and trial.party.budget == (if raised is none { before.budget } else { raised })
    and trial.room == planned_room(trial.party)
    and identical(trial.invited, propose(trial.party, trial.room))
    and if can_seat(before, group, room) and names_tell_rooms_apart(before) { trial.room == room }
    and if can_afford(before, group, room, raised) and names_tell_rooms_apart(before) {
      is_paid_for(trial.party, room, trial.party.budget, trial.invited)
    }
}

// Whether one of the party's rooms holds a group, the essential guests and all that they oblige.
spec fn can_seat(party: Party, group: Group, room: Room) -> Bool {
  party.rooms.has(room) and any list: Invited { seats_both(party, group, room, list) }
}

// Whether it holds them within the budget that the button leaves.
spec fn can_afford(party: Party, group: Group, room: Room, raised: Budget?) -> Bool {
  party.rooms.has(room) and any list: Invited {
    seats_both(party, group, room, list)
      and is_paid_for(party, room, if raised is none { party.budget } else { raised }, list)
  }
}

spec fn is_paid_for(party: Party, room: Room, budget: Budget?, list: Invited) -> Bool {
  most = budget else return true
  room.prices is some(prices) and cost_of(party, prices, list) <= most
}

spec fn is_in_budget(budget: Budget?, amount: Int?) -> Bool {
  most = budget else return true
  amount is some(paid) and paid <= most
}

spec fn seats_both(party: Party, group: Group, room: Room, list: Invited) -> Bool {
  honors_obligations(party, list)
    and has_all_down_to(party, list, :essential)
    and every id in group { list.has(id) }
    and people_on(party, list) <= room.seats
}

// The list once a group is invited. Spare seats are then given out afresh, so besides the group and
// whom it obliges, other households may be `joining` the list or `leaving` it.
pub data Forecast { room: Room, headcount: Int, cost: Int?, joining: Invited, leaving: Invited }

// Tries the invitation on a copy of the party.
pub fn forecast(
  party: Party,
  current: Plan,
  group: Group,
  room: Room,
  raised_budget: Budget?,
) -> Forecast {
  claim if plan_after_invite(party, group, room, raised_budget) returns promised {
    result.room == promised.room
      and result.headcount == promised.headcount
      and result.cost == promised.cost
  }

  // Nobody comes on or goes off without being named, and nobody else is named.
  spec expected = invite(party, current.invited, group)
  claim if plan_after_invite(party, group, room, raised_budget) returns promised {
    every id: HouseholdId {
      result.joining.has(id) == (promised.invited.has(id) and not expected.has(id))
        and result.leaving.has(id) == (current.invited.has(id) and not promised.invited.has(id))
    }
  }

  after = with_group(party, group, room, raised_budget)
  Forecast {
    room: after.room,
    headcount: headcount(after.party, after.invited),
    cost: cost_in(after.party, after.room, after.invited),
    joining: after.invited.difference(invite(party, current.invited, group)),
    leaving: current.invited.difference(after.invited),
  }
}

// The plan as the Invite button leaves it. Only claims call this.
fn plan_after_invite(party: Party, group: Group, room: Room, raised_budget: Budget?) -> Plan {
  var changed = copy party
  invite_extra(edit changed, group, room, raised_budget)
}
