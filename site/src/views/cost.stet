// A list's cost, which is left out if its room has no prices, and marked if it's over budget.
import ../rules/costs { over_budget }
import ../state
import ./wording { won }

pub view Cost(amount: Int?) {
  cost = amount else return
  over = over_budget(state.current, cost)

  <span class="cost">
    <span>{won(cost)}</span>
    if over > 0 {
      <span class="badge danger over">"{won(over)} over budget"</span>
    }
  </span>
}
