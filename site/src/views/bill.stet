// The list's cost, item by item.
import fields
import extra/data_table
import ../rules/costs { Charge, bill }
import ../rules/party { Prices }
import ../state
import ./cost { Cost }
import ./wording { won }

data Row { item: Text, price: Text, amount: Text }
pub Row is fields.Fields

fn row(charge: Charge) -> Row {
  count = charge.count
  Row {
    item: match charge.item {
      :fee => "Fee"
      :adults => count.with_noun("adult", "adults")
      :empty_meals => "{count.with_noun("more meal", "more meals")} to reach the minimum"
      :children => count.with_noun("child", "children")
      :babies => count.with_noun("baby", "babies")
    },
    price: if charge.item is :fee | :babies { "" } else { "{won(charge.price)} each" },
    amount: if charge.item == :babies { "Free" } else { won(charge.amount()) },
  }
}

fn is_worth_a_row(charge: Charge) -> Bool {
  if charge.item == :fee { charge.price > 0 } else { charge.count > 0 }
}

pub view Bill(prices: Prices) {
  live rows = bill(state.current, prices, state.proposal.invited).filter(is_worth_a_row).map(row)
  live columns = [
    data_table.column("item", "Item", sortable: false, cell_class: "wrap"),
    data_table.column("amount", "Amount", sortable: false, numeric: true),
  ]
  live table = data_table.table(@rows, it => copy it.item, @columns, is_paged: false)

  <section class="stack bill">
    <h3>"The bill for {state.proposal.room.name}"</h3>
    <data_table.Table table={@table} label="Bill" empty="There's nothing to pay." cards={false}>
      view cell(shown, field) {
        if field == "item" { "{shown.item} " <small>{shown.price}</small> } else { {shown.amount} }
      }
    </data_table.Table>
    <p class="total"><span>"Total"</span> <Cost amount={state.proposal.cost}/></p>
  </section>
}
