// A list's cost, which is left out if its room has no prices.
import ./wording { won }

pub view Cost(amount: Int?) {
  cost = amount else return

  <span class="cost">{won(cost)}</span>
}
