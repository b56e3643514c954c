// A list's cost, which is left out if its room has no prices, and marked if it's over budget.
import ../rules/costs { over_budget }
import ../state
import ./wording { more_or_less, won }

pub view Cost(amount: Int?) {
  cost = amount else return
  over = over_budget(state.current, cost)

  <span class="cost">
    <span>{won(cost)}</span>
    if over > 0 {
      <span class="badge danger over">"{won(over)} over budget"</span>
    }
  </span>
}

// What a button would make the cost, and how that compares with today's.
pub view NewCost(amount: Int) {
  <p class="money">
    <Cost amount={amount}/>
    if state.proposal.cost is some(today) {
      <span class="change">
        if amount == today { "Same as now" } else { "{more_or_less(amount - today)} than now" }
      </span>
    }
  </p>
}
