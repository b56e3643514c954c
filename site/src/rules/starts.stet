// The parties that someone can start from: a new one, a saved one, and a made-up family to try.
import json
import ./editing/baby { baby_name }
import ./party {
  Age, Circle, CircleId, CircleRule, Household, HouseholdId, Party, Person, Prices, Room, Tie, Wish,
  listed_name, names_tell_circles_apart, names_tell_rooms_apart, own_household,
}

pub fn blank(typed_baby: Str) -> Party {
  claim names_tell_rooms_apart(result)

  baby = baby_name(typed_baby)
  hosts = [
    Person { name: "Mom" },
    Person { name: "Dad" },
    Person { name: listed_name(baby), age: :baby },
  ]
  var party = Party {
    baby,
    rooms: [
      Room { name: "Family meal", seats: 12 },
      Room { name: "Private dining room", seats: 24 },
      Room { name: "Small hall", seats: 40 },
      Room { name: "Banquet hall", seats: 80 },
    ],
  }

  party.households[own_household] = Household {
    name: "Our family",
    members: hosts,
    wish: :essential,
  }

  party
}

// The page never saves two rooms or circles with one name, but a file can be edited by hand.
pub fn from_file(text: Str) -> Party? {
  claim if result is some(opened) {
    names_tell_rooms_apart(opened) and names_tell_circles_apart(opened)
  }

  party = try json.try_decode<Party>(text)
  for done, room in party.rooms {
    if party.rooms[..done].any(earlier => earlier.name == room.name) { return none }
  }

  for id, circle in party.circles {
    if party.circles.any((other, it) => other != id and it.name == circle.name) { return none }
  }

  party
}

table SampleCircle | title: Str        | rule: CircleRule {
  dads_side        | "Dad's side"      | :pick_and_choose
  moms_side        | "Mom's side"      | :undecided
  cousins          | "Cousins"         | :all_or_none
  office           | "Mom's coworkers" | :undecided
  college          | "College friends" | :undecided
  baby_class       | "Baby class"      | :undecided
}

// These are for a new party's rooms, in order.
const sample_prices = [
  Prices { adult: 60_000, child: 30_000 },
  Prices { adult: 55_000, child: 25_000, fee: 200_000, minimum_adults: 15 },
  Prices { adult: 45_000, child: 20_000, fee: 300_000, minimum_adults: 25 },
  Prices { adult: 50_000, child: 25_000, fee: 500_000, minimum_adults: 50 },
]

// Sora is in two circles, and three of Mom's relatives oblige each other in a ring.
pub fn sample() -> Party {
  var party = Party { ..blank("Haneul"), is_sample: true }
  for index, prices in sample_prices { party.rooms[index].prices = prices }
  for circle in SampleCircle.all {
    party.circles[CircleId(Int(circle))] = Circle { name: circle.title, rule: circle.rule }
  }

  for household in sample_households() {
    party.households[HouseholdId(party.households.size)] = household
  }

  party.ties = [
    ("Aunt Eunhee", "Cousin Jiho"),
    ("Aunt Misook", "Uncle Sangmin"),
    ("Uncle Sangmin", "Great-aunt Okja"),
    ("Great-aunt Okja", "Aunt Misook"),
    ("Team lead Choi", "Director Han"),
  ].map(((from, to)) => Tie { from: named(party, from), to: named(party, to) })
  party
}

fn named(party: Party, name: Str) -> HouseholdId {
  party.households_where(household => household.name == name)[0]
}

fn sample_households() -> List<Household> {
  [
    home("Dad's parents", ["Soonja", "Youngsoo"], [:dads_side], wish: :essential),
    home("Mom's parents", ["Myunghee", "Sangchul"], [:moms_side], wish: :essential),
    home("Aunt Eunsook", ["Eunsook", "Daeho", "Yuna"], [:dads_side], wish: :wanted),
    home("Aunt Eunhee", ["Eunhee", "Jaesuk"], [:dads_side]),
    home("Aunt Misook", ["Misook", "Kwangho", "Dain"], [:moms_side]),
    home("Uncle Sangmin", ["Sangmin", "Hyejin"], [:moms_side]),
    home("Great-aunt Okja", ["Okja"], [:moms_side]),
    home("Cousin Jiho", ["Jiho", "Nari", "Doyun"], [:cousins]),
    home("Cousin Seoyeon", ["Seoyeon", "Taemin", "Hayoon", "Siwoo"], [:cousins]),
    home("Cousin Hyunwoo", ["Hyunwoo", "Bora"], [:cousins]),
    home("Cousin Mina", ["Mina", "Daniel"], [:cousins]),
    home("Team lead Choi", ["Choi Yejin", "Park Junho"], [:office]),
    home("Sora's family", ["Sora", "Woojin", "Arin"], [:office, :college]),
    home("Dongwook", ["Dongwook"], [:office]),
    home("Hana and Kevin", ["Hana", "Kevin"], [:office]),
    home("Director Han", ["Han Kyungsoo", "Lee Miran"], []),
    home("Minseok and Yuri", ["Minseok", "Yuri"], [:college]),
    home("Jiwoo's family", ["Eunji", "Sungho", "Jiwoo"], [:baby_class]),
    home("Hajun's family", ["Dahye", "Kihyun", "Hajun"], [:baby_class]),
    home("The twins' family", ["Somin", "Jaewon", "Seoa", "Seojun"], [:baby_class]),
  ]
}

// The first member is the one who's in the circles, and the others come with them.
fn home(name: Str, names: [Str], circles: [SampleCircle], wish: Wish = :undecided) -> Household {
  var members = names.map(member => Person { name: member, age: sample_age(member) })
  members[0].circles = circles.map(circle => CircleId(Int(circle)))
  Household { name, members, wish }
}

table sample_age(name: Str) -> Age {
  "Jiwoo" or "Hajun" or "Seoa" or "Seojun" => :baby
  "Yuna" or "Dain" or "Doyun" or "Hayoon" or "Siwoo" or "Arin" => :child
  else                                     => :adult
}
