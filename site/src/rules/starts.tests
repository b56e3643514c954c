import ./fixtures { PricedSketch, Sketch }
import ./guests { headcount }
import ./interview { questions }
import ./plan { plan }

test "a new party seats the parents and the baby" {
  expect plan(blank(each("", "Haneul"))).headcount == 3
}

test "the sample has 51 people, and opens with one aunt who brings all the cousins" {
  party = sample()
  first = copy questions(party, plan(party).invited)[0]
  expect headcount(party, Set.of(party.households.keys())) == 51
  expect first.topic
    == :tie(Tie { from: named(party, "Aunt Eunsook"), to: named(party, "Aunt Eunhee") })
  expect first.stake == 13
}

test "a saved file opens as the party that was saved" (sketch: Sketch, baby: Text) {
  drawn = sketch.party()
  party = Party {
    ..drawn,
    baby,
    denied_ties: drawn.ties.map(it => it.reversed()),
    rooms: sample().rooms,
    picked_room: "Small hall",
  }

  expect from_file(json.encode(party)) == party
}

fn aged(party: Party, age: Age) -> List<Text> {
  people = party.households.values().flat_map(household => copy household.members)
  people.filter(person => person.age == age).map(person => copy person.name)
}

test "a new party has one baby, and the sample has five, and six children" {
  expect (aged(blank(""), :adult), aged(blank(""), :baby)) == (["Mom", "Dad"], ["Baby"])
  expect aged(sample(), :baby) == ["Haneul", "Jiwoo", "Hajun", "Seoa", "Seojun"]
  expect aged(sample(), :child) == ["Yuna", "Dain", "Doyun", "Hayoon", "Siwoo", "Arin"]
}

test "a saved file keeps its ages, prices and budget" (sketch: PricedSketch) {
  expect from_file(json.encode(sketch.party())) == sketch.party()
}

test "a file from before there were prices opens with adults, and no prices or budget" {
  older = `{"baby":"Bom","is_sample":true,"households":[[0,{"name":"Our family","members":[{"name":"Mom","circles":[]},{"name":"Bom","circles":[]}],"wish":"essential"}]],"circles":[],"ties":[],"denied_ties":[],"rooms":[{"name":"Hanok","seats":12}],"chosen_room":"Hanok"}`
  party = from_file(older) else panic("the file was refused")
  expect aged(party, :adult) == ["Mom", "Bom"] and party.budget is none
  expect (plan(party).headcount, plan(party).cost) == (2, none)
}

fn opens(prices: Str, budget: Str) -> Bool {
  from_file(
    `{"rooms":[{"name":"Hanok","seats":12,"prices":` + prices + `}],"budget":` + budget + "}"
  ) is not none
}

test opens {
  `{"adult":100000000,"child":0,"fee":100000000,"minimum_adults":12}`, "1000000000000" => true
  `{"adult":0}`, "0"                        => true
  "null", "null"                            => true
  "null", "0"                               => false
  `{"adult":1}`, "1000000000001"            => false
  `{"adult":1}`, "-1"                       => false
  `{"adult":100000001}`, "null"             => false
  `{"adult":5.5}`, "null"                   => false
  `{"adult":1,"child":-1}`, "null"          => false
  `{"adult":1,"fee":100000001}`, "null"     => false
  `{"adult":1,"minimum_adults":13}`, "null" => false
  `{"adult":1,"minimum_adults":-1}`, "null" => false
  `{"fee":1}`, "null"                       => false
}

// Parents already have files like this one, so the code's names can change and these can't.
test "a file that has every field is read, and written back the same" {
  saved = `{"baby":"Bom","is_sample":false,"households":[[0,{"name":"Us","members":[{"name":"Bom","circles":[0],"age":"baby"}],"wish":"essential"}],[1,{"name":"Ara","members":[{"name":"Ara","circles":[0],"age":"adult"}],"wish":"wanted"}]],"circles":[[0,{"name":"Friends","rule":"pick_and_choose","has_mixed_wishes":true}]],"ties":[{"from":1,"to":0}],"denied_ties":[{"from":0,"to":1}],"rooms":[{"name":"Home","seats":4,"prices":{"adult":1,"fee":0,"minimum_adults":0}},{"name":"Hanok","seats":12,"prices":{"adult":5,"child":3,"fee":7,"minimum_adults":2}}],"chosen_room":"Hanok","budget":20}`
  party = from_file(saved) else panic("the file was refused")
  expect (plan(party).room.name, plan(party).headcount, plan(party).cost) == ("Hanok", 2, 17)
  expect json.encode(party) == saved
}
