// The dialog that has the rooms, their prices and the budget.
import ../rules/editing/rooms_form { PricesForm, RoomForm, room_form, with_rooms }
import ../state
import ./editor { Editor, outcome_of }
import ./rows { AddRow, RemoveRow, numbered }

pub view RoomsEditor(starts_at_budget: Bool, on.close) {
  var rows = numbered(
    state.current.rooms.sorted_by(room => room.seats).map(room => room_form(state.current, room))
  )
  var budget = state.current.budget?.with_commas() else ""
  live forms = @rows.map(row => copy row.form)
  live outcome = outcome_of(() => with_rooms(state.current, @forms, @budget))

  <Editor title="Your rooms" draft={(@forms, @budget)} outcome={@outcome} on.close={on.close()}>
    <p class="muted">
      "Give each place that you could book, and how many people it seats. Prices are optional, and in won. Babies are free."
    </p>
    <div class="stack rows">
      for index, row in @rows {
        <div class="room-row">
          <input
            id="room-{row.number}"
            aria-label="Room {index + 1}"
            placeholder="Name"
            autocomplete="off"
            value={edit @rows[index].form.name}
          />
          <input
            aria-label="Seats in room {index + 1}"
            placeholder="Seats"
            inputmode="numeric"
            value={edit @rows[index].form.seats}
          />
          <RemoveRow label="Remove room {index + 1}" rows={edit @rows} number={row.number}/>
          <PriceFields place={index + 1} prices={edit @rows[index].form.prices}/>
        </div>
      }
      <AddRow
        label="Add a room"
        rows={edit @rows}
        blank={RoomForm {}}
        on.add={Window.focus("room-{value}")}
      />
    </div>
    <label>
      "Budget"
      <input
        aria-label="Budget"
        placeholder="None"
        inputmode="numeric"
        autocomplete="off"
        autofocus={starts_at_budget}
        value={edit @budget}
      />
      <small>
        "The most that you'd spend, in won. With a budget, every room needs an adult price."
      </small>
    </label>
  </Editor>
}

view PriceFields(place: Int, edit prices: PricesForm) {
  <div class="prices">
    <PriceField label="Adult price" place={place} blank_means="None" typed={edit @prices.adult}/>
    <PriceField
      label="Child price"
      place={place}
      blank_means="As adult"
      typed={edit @prices.child}
    />
    <PriceField label="Fee" place={place} blank_means="0" typed={edit @prices.fee}/>
    <PriceField
      label="Minimum adults"
      place={place}
      blank_means="0"
      typed={edit @prices.minimum_adults}
    />
  </div>
}

view PriceField(label: Str, place: Int, blank_means: Str, edit typed: Text) {
  <label>
    {label}
    <input
      aria-label="{label} in room {place}"
      placeholder={blank_means}
      inputmode="numeric"
      autocomplete="off"
      value={edit @typed}
    />
  </label>
}
