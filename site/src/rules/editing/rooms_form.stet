// Opens and saves the form that has the rooms, their prices and the budget.
import unicode
import ../party { Party, Prices, Room, Seats, max_budget, max_price, names_tell_rooms_apart }
import ./amounts { read_amount }
import ./names { is_same_name, looks_blank }
import ./refusal { Refusal }

pub data PricesForm {
  adult: Text = "",
  child: Text = "",
  fee: Text = "",
  minimum_adults: Text = "",
}

fn PricesForm.is_blank(self) -> Bool {
  looks_blank(@adult) and looks_blank(@child) and looks_blank(@fee) and looks_blank(@minimum_adults)
}

pub data RoomForm {
  name: Text = "",
  seats: Seats? = none,
  prices: PricesForm = PricesForm {},
  is_picked: Bool = false,
}

pub fn room_form(party: Party, room: Room) -> RoomForm {
  form = RoomForm { name: room.name, seats: room.seats, is_picked: party.picked_room == room.name }
  prices = room.prices else return form
  RoomForm {
    ..form,
    prices: PricesForm {
      adult: prices.adult.with_commas(),
      child: prices.child?.with_commas() else "",
      fee: if prices.fee == 0 { "" } else { prices.fee.with_commas() },
      minimum_adults: if prices.minimum_adults == 0 { "" } else { "{prices.minimum_adults}" },
    },
  }
}

pub fn with_rooms(party: Party, forms: [RoomForm], typed_budget: Str) -> Party {
  claim if succeeds { names_tell_rooms_apart(result) }
  claim if succeeds {
    identical(result, Party {
      ..party,
      rooms: result.rooms,
      picked_room: result.picked_room,
      budget: result.budget,
    })
  }

  // The pick follows its row, whatever that's called now, and goes if the row is removed or blank.
  claim if succeeds { is_pick_among(forms, result.picked_room) }

  var rooms = List<Room>(), picked: Text? = none
  for done, form in forms {
    invariant is_pick_among(forms[..done], picked)

    name = unicode.trim(form.name)
    if looks_blank(name) and form.seats is none and form.prices.is_blank() { continue }
    if looks_blank(name) { fail Refusal { message: "Each room needs a name." } }
    seats = form.seats else fail Refusal { message: "Each room needs a number of seats." }
    if rooms.any(room => is_same_name(room.name, name)) {
      fail Refusal { message: "There are two rooms called {name}." }
    }

    if form.is_picked { picked = "{name}" }
    rooms.push(Room { name, seats, prices: read_prices(form.prices, name, seats) })
  }

  if rooms.is_empty() { fail Refusal { message: "You need at least one room." } }
  budget = read_amount(typed_budget, max_budget, "The budget")
  if budget is not none and rooms.first_where(room => room.prices is none) is some(unpriced) {
    fail Refusal {
      message: "With a budget, every room needs an adult price, and {unpriced.name} has none.",
    }
  }

  Party { ..party, rooms, picked_room: picked, budget }
}

spec fn is_pick_among(forms: [RoomForm], pick: Text?) -> Bool {
  name = pick else return every form in forms { not form.is_picked or form.seats is none }
  any form in forms { form.is_picked and unicode.trim(form.name) == name }
}

fn read_prices(form: PricesForm, room: Str, seats: Seats) -> Prices? {
  if form.is_blank() { return none }
  adult = read_amount(form.adult, max_price, "{room}'s adult price") else fail Refusal {
    message: "{room} needs an adult price, since it has a child price, a fee or a minimum.",
  }

  Prices {
    adult,
    child: read_amount(form.child, max_price, "{room}'s child price"),
    fee: read_amount(form.fee, max_price, "{room}'s fee") else 0,
    minimum_adults: read_amount(form.minimum_adults, seats, "{room}'s minimum of adults") else 0,
  }
}
