import ../fixtures { party_of }

fn with_hanok(prices: PricesForm) -> Party {
  with_rooms(party_of([]), [RoomForm { name: "Hanok", seats: 12, prices }], "")
}

test "prices go up to their limits, and a blank child price isn't 0" {
  most = "100,000,000"
  expect with_hanok(PricesForm {
    adult: most,
    child: "0",
    fee: most,
    minimum_adults: "12",
  }).rooms[0].prices
    == Prices { adult: 100_000_000, child: 0, fee: 100_000_000, minimum_adults: 12 }
  expect with_hanok(PricesForm { adult: "0", child: " " }).rooms[0].prices == Prices { adult: 0 }
  expect with_hanok(PricesForm { fee: " " }).rooms[0].prices is none
}

test "prices are refused above their limits, or without an adult price" {
  too_much = "100,000,001"
  prices = each(
    PricesForm { adult: too_much },
    PricesForm { adult: "1", child: too_much },
    PricesForm { adult: "1", fee: too_much },
    PricesForm { adult: "1", minimum_adults: "13" },
    PricesForm { child: "1" },
    PricesForm { fee: "1" },
    PricesForm { minimum_adults: "1" },
  )
  expect with_hanok(prices) fails Refusal { .. }
}

test "a row that has only prices isn't taken for a blank one" {
  rooms = [RoomForm { name: "Hanok", seats: 12 }, RoomForm { prices: PricesForm { adult: "1" } }]
  expect with_rooms(party_of([]), rooms, "") fails Refusal { message: "Each room needs a name." }
}

test "saving the rooms' form unchanged changes no room" (rooms: [Room; 2]) {
  var party = Party { rooms }
  for index, edit room in party.rooms { room.name = "Room {index}" }
  expect with_rooms(party, party.rooms.map(room => room_form(party, room)), "") == party
}

test "a budget is from 0 to its limit, or blank, and needs a price for every room" {
  (priced, unpriced) = (
    RoomForm { name: "Hanok", seats: 12, prices: PricesForm { adult: "0" } },
    RoomForm { name: "Garden", seats: 12 },
  )
  before = with_rooms(party_of([]), [priced], "1,000,000,000,000")
  expect before.budget == 1_000_000_000_000 and with_rooms(before, [priced], "0").budget == 0
  expect with_rooms(before, [unpriced], " ").budget is none
  expect with_rooms(before, [priced], each("1,000,000,000,001", "-1", "5.5")) fails Refusal { .. }
  expect with_rooms(before, [priced, unpriced], "0") fails Refusal { .. }
}
