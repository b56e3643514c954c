// The lemmas behind Invite's claims.
part of extras

proof fn room_still_holds(before: Party, after: Party, offer: Offer, wish: Wish) {
  require has_set_wish(before, after, offer.group, wish)
  require after.ties == before.ties and identical(after.circles, before.circles)

  spec essential = essential_guests(after)
  claim every list: Invited {
    if seats_both(before, offer, list) { people_on(after, essential) <= offer.room.seats }
  } by {
    wishes_change_no_list(before, after, offer.group, wish)
    prove has_all_down_to(after, list, :essential)
    longer_list_has_more_people(after, essential, list)
  }
}

proof fn essentials_cost_no_more(before: Party, after: Party, offer: Offer, wish: Wish) {
  require has_set_wish(before, after, offer.group, wish)
  require after.ties == before.ties and identical(after.circles, before.circles)

  spec essential = essential_guests(after)
  claim every list: Invited {
    if seats_both(before, offer, list) and offer.room.prices is some(prices) {
      cost_of(after, prices, essential) <= cost_of(before, prices, list)
    }
  } by {
    wishes_change_no_list(before, after, offer.group, wish)
    prove has_all_down_to(after, list, :essential)
    if offer.room.prices is some(prices) {
      longer_list_costs_more(after, prices, essential, list)
      wishes_change_no_cost(before, after, prices, list)
    }
  }
}

proof fn lands_in_room(party: Party, room: Room) {
  claim if planned_room(party) returns found
      and names_tell_rooms_apart(party)
      and party.rooms.has(room)
      and essential_count(party) <= room.seats
      and party.picked_room == room.name {
    found == room
  }
}

proof fn wish_gives_seats(before: Party, after: Party, group: Group, wish: Wish) {
  require has_set_wish(before, after, group, wish)
  claim every list: Invited {
    if has_all_down_to(after, list, wish) {
      every id in group { list.has(id) }
    }
  }
}

proof fn wishes_change_no_list(before: Party, after: Party, group: Group, wish: Wish) {
  require has_set_wish(before, after, group, wish)
  require after.ties == before.ties and identical(after.circles, before.circles)
  claim every list: Invited {
    honors_obligations(after, list) == honors_obligations(before, list)
  }

  claim every list: Invited { people_on(after, list) == people_on(before, list) }
}
