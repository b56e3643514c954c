import ./fixtures { Sketch }
import ./guests { headcount }
import ./interview { questions }
import ./plan { plan }

test "a new party seats the parents and the baby" {
  expect plan(blank(each("", "Haneul"))).headcount == 3
}

test "the sample has 51 people, and opens with one aunt who brings all the cousins" {
  party = sample()
  first = copy questions(party, plan(party).invited)[0]
  expect headcount(party, Set.of(party.households.keys())) == 51
  expect first.topic
    == :tie(Tie { from: named(party, "Aunt Eunsook"), to: named(party, "Aunt Eunhee") })
  expect first.stake == 13
}

test "a saved file opens as the party that was saved" (sketch: Sketch, baby: Text) {
  drawn = sketch.party()
  party = Party {
    ..drawn,
    baby,
    denied_ties: drawn.ties.map(it => it.reversed()),
    rooms: sample().rooms,
    chosen_room: "Small hall",
  }

  expect from_file(json.encode(party)) == party
}

fn aged(party: Party, age: Age) -> List<Text> {
  people = party.households.values().flat_map(household => copy household.members)
  people.filter(person => person.age == age).map(person => copy person.name)
}

test "a new party has one baby, and the sample has five, and six children" {
  expect (aged(blank(""), :adult), aged(blank(""), :baby)) == (["Mom", "Dad"], ["Baby"])
  expect aged(sample(), :baby) == ["Haneul", "Jiwoo", "Hajun", "Seoa", "Seojun"]
  expect aged(sample(), :child) == ["Yuna", "Dain", "Doyun", "Hayoon", "Siwoo", "Arin"]
}
