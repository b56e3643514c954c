import ./fixtures { Few, PricedSketch, Sketch, add_circle, ids, numbers, party_of, tie }
import ./model { cost_slowly, list_slowly, recommend_slowly }
import ./party { Budget, Wish }
import ./plan { recommendation }

fn without(party: Party, number: Int) -> Trim {
  take_off(party, plan(party), HouseholdId(number)) else panic("it couldn't be taken off")
}

fn wishes(party: Party) -> List<Wish> { party.households.map((_, household) => household.wish) }

test "those who only came with a household go with it, and keep their wishes" {
  var party = party_of([(3, :essential), (2, :essential), (2, :undecided), (5, :if_space)])
  party.ties = [tie(1, 2)]
  trim = without(party, 1)
  expect wishes(trim.party) == [:essential, :if_obliged, :undecided, :if_space]
  expect numbers(trim.preview.leaving) == [2]
    and numbers(trim.preview.gaining) == [3]
    and trim.bringers.is_empty()
}

test "whoever brings a household comes off with it, down a chain or round a circle" {
  var party = party_of([
    (1, :essential), (1, :essential), (1, :undecided), (1, :wanted), (1, :if_space), (1, :wanted),
  ])
  party.ties = [tie(1, 2), tie(2, 3), tie(3, 5)]
  add_circle(edit party, :all_or_none, [(3, 0), (4, 0)])
  trim = without(party, 3)
  expect trim.bringers == ids([1, 4]) and numbers(trim.preview.plan.invited) == [0, 5]
  expect wishes(trim.party)
    == [:essential, :if_obliged, :undecided, :if_obliged, :if_obliged, :wanted]
}

test "a household that's off the list is marked too, whether or not the freed seats would hold it" {
  size = each(5, 6)
  var party = party_of([(3, :essential), (2, :undecided), (4, :wanted), (size, :if_space)])
  party.ties = [tie(2, 1), tie(3, 1)]
  expect numbers(plan(party).invited) == [0, 1, 2]
  trim = without(party, 1)
  expect wishes(trim.party) == [:essential, :if_obliged, :if_obliged, :if_obliged]
  expect numbers(trim.preview.plan.invited) == [0] and numbers(trim.preview.leaving) == [2]
}

test "the parents can't be taken off, and nor can those whom they bring" {
  var party = party_of([(3, Wish.all[each(0..Wish.all.size)]), (1, :undecided), (1, :wanted)])
  party.ties = [tie(0, 1), tie(1, 2)]
  expect take_off(party, plan(party), HouseholdId(each(0, 1, 2))) is none
}

test "any household comes off unless the parents bring it, and only its bringers are marked" (
  sketch: Sketch,
  choice: Few,
) {
  var party = sketch.party()
  party.picked_room = party.rooms.get(choice)?.name
  current = plan(party)
  for id in current.invited {
    trim = take_off(party, current, id) else {
      expect invite(party, Set(), [own_household]).has(id)
      continue
    }

    expect not plan(trim.party).invited.has(id)
    expect Set.of(trim.bringers).size == trim.bringers.size and not trim.bringers.has(id)
    var restored = copy trim.party
    for from in [id] + trim.bringers {
      expect invite(party, Set(), [from]).has(id)
      restored.household(from).wish = party.household(from).wish
    }

    expect restored == party
  }
}

test "with a budget, what's left is the slow model's room, list and cost" (sketch: PricedSketch) {
  party = sketch.party()
  budget = party.budget else panic("the sketch has a budget")
  current = plan(party)
  for id in current.invited {
    trim = take_off(party, current, id) else continue
    expect recommendation(trim.party, trim.preview.plan) == recommend_slowly(trim.party, budget)
    list = list_slowly(trim.party, trim.preview.plan.room)
    expect trim.preview.plan.invited == list and not list.has(id)
    expect trim.preview.plan.cost == cost_slowly(party, trim.preview.plan.room, list)
  }
}

type Step = take_off(Few) | press(Few) | set_budget(Few?)

test "whoever is taken off stays off, through any rooms, budgets and other Take offs" (
  sketch: PricedSketch,
  steps: [Step; 8],
) {
  var party = sketch.party(), gone = List<HouseholdId>()
  for step in steps {
    match step {
      :take_off(place) => {
        current = plan(party)
        id = current.invited.keys().get(place % max(current.invited.size, 1)) else continue
        party = take_off(party, current, id)?.party else continue
        gone.push(id)
      }
      :press(room) => party.picked_room = party.rooms.get(room)?.name
      :set_budget(amount) => party.budget = amount.map(it => Budget(it * 8))
    }

    expect not gone.any(id => plan(party).invited.has(id))
  }
}
