import icons { Icon }
import ../rules/editing/rooms_form { PricesForm, RoomForm, room_form, with_rooms }
import ../state
import ./editor { Editor, Outcome }

// Rows can be removed, so each needs a number of its own to keep its fields' state.
data RoomRow { key number: Int, room: RoomForm }

fn current_rows() -> List<RoomRow> {
  rooms = state.current.rooms.sorted_by(room => room.seats)
  List.filled_by(rooms.size, number => RoomRow {
    number,
    room: room_form(state.current, rooms[number]),
  })
}

pub view RoomsEditor(starts_at_budget: Bool, on.close) {
  var rows = current_rows()
  var budget = state.current.budget?.with_commas() else ""
  live forms = @rows.map(row => copy row.room)
  live outcome = (Outcome.edited(with_rooms(state.current, @forms, @budget))) catch refusal {
    :refused(refusal.message)
  }

  fn add_row() {
    number = (@rows.last()?.number else 0) + 1
    @rows.push(RoomRow { number, room: RoomForm {} })
    Window.focus("room-{number}")
  }

  <Editor title="Your rooms" draft={(@forms, @budget)} outcome={@outcome} on.close={on.close()}>
    <p class="muted">
      "Give each place that you could book, and how many people it seats. Prices are optional, and in won. Babies are free."
    </p>
    <div class="stack rows">
      for index, row in @rows {
        <div class="room-row">
          <input
            id="room-{row.number}"
            aria-label="Room {index + 1}"
            placeholder="Name"
            autocomplete="off"
            value={edit @rows[index].room.name}
          />
          <input
            aria-label="Seats in room {index + 1}"
            placeholder="Seats"
            inputmode="numeric"
            value={edit @rows[index].room.seats}
          />
          <button
            type="button"
            class="ghost icon"
            aria-label="Remove room {index + 1}"
            disabled={@rows.size == 1}
            on.click={@rows.retain(other => other.number != row.number)}
          >
            <Icon name={icons.x}/>
          </button>
          <PriceFields place={index + 1} prices={edit @rows[index].room.prices}/>
        </div>
      }
      <div>
        <button type="button" class="small" on.click={add_row()}>
          <Icon name={icons.plus}/>"Add a room"
        </button>
      </div>
    </div>
    <label>
      "Budget"
      <input
        aria-label="Budget"
        placeholder="None"
        inputmode="numeric"
        autocomplete="off"
        autofocus={starts_at_budget}
        value={edit @budget}
      />
      <small>
        "The most that you'd spend, in won. With a budget, every room needs an adult price."
      </small>
    </label>
  </Editor>
}

view PriceFields(place: Int, edit prices: PricesForm) {
  <div class="prices">
    <PriceField label="Adult price" place={place} blank_means="None" typed={edit @prices.adult}/>
    <PriceField
      label="Child price"
      place={place}
      blank_means="As adult"
      typed={edit @prices.child}
    />
    <PriceField label="Fee" place={place} blank_means="0" typed={edit @prices.fee}/>
    <PriceField
      label="Minimum adults"
      place={place}
      blank_means="0"
      typed={edit @prices.minimum_adults}
    />
  </div>
}

view PriceField(label: Str, place: Int, blank_means: Str, edit typed: Text) {
  <label>
    {label}
    <input
      aria-label="{label} in room {place}"
      placeholder={blank_means}
      inputmode="numeric"
      autocomplete="off"
      value={edit @typed}
    />
  </label>
}
