// A form's rows, which can be added and removed, as its people or its rooms can.
import icons { Icon }

// Each row needs a number of its own, to keep its fields' state when one above it is removed.
pub data Row<T> { key number: Int, form: T }

pub fn numbered<T: Copy>(forms: [T]) -> List<Row<T>> {
  List.filled_by(forms.size, number => Row { number, form: forms[number] })
}

// `on.add` is given the new row's number, so that the form can put the focus there.
pub view AddRow<T: Copy + Owned>(label: Str, edit rows: List<Row<T>>, blank: T, on.add: Int) {
  fn add() {
    number = (@rows.last()?.number else 0) + 1
    @rows.push(Row { number, form: blank })
    on.add(number)
  }

  <div>
    <button type="button" class="small" on.click={add()}><Icon name={icons.plus}/>{label}</button>
  </div>
}

// The last row that's left can't be removed.
pub view RemoveRow<T: Copy + Owned>(label: Str, edit rows: List<Row<T>>, number: Int) {
  <button
    type="button"
    class="ghost icon"
    aria-label={label}
    disabled={@rows.size == 1}
    on.click={@rows.retain(row => row.number != number)}
  >
    <Icon name={icons.x}/>
  </button>
}
