import icons { Icon }
import ../rules/editing { RoomForm, with_rooms }
import ../state
import ./editor { Editor, Outcome }

// Rows can be removed, so each needs a number of its own to keep its fields' state.
data RoomRow { key number: Int, room: RoomForm }

fn current_rows() -> List<RoomRow> {
  rooms = state.current.rooms.sorted_by(room => room.seats)
  List.filled_by(rooms.size, number => RoomRow {
    number,
    room: RoomForm {
      name: rooms[number].name,
      seats: rooms[number].seats,
      is_picked: state.current.chosen_room == rooms[number].name,
    },
  })
}

pub view RoomsEditor(on.close) {
  var rows = current_rows()
  live forms = @rows.map(row => copy row.room)
  live outcome = (Outcome.edited(with_rooms(state.current, @forms))) catch refusal {
    :refused(refusal.message)
  }

  fn add_row() {
    number = (@rows.last()?.number else 0) + 1
    @rows.push(RoomRow { number, room: RoomForm {} })
    Window.focus("room-{number}")
  }

  <Editor title="Your rooms" outcome={@outcome} on.close={on.close()}>
    <p class="muted">"Give each place that you could book, and how many people it seats."</p>
    <div class="stack rows">
      for index, row in @rows {
        <div class="room-row">
          <input
            id="room-{row.number}"
            aria-label="Room {index + 1}"
            placeholder="Name"
            autocomplete="off"
            value={edit @rows[index].room.name}
          />
          <input
            aria-label="Seats in room {index + 1}"
            placeholder="Seats"
            inputmode="numeric"
            value={edit @rows[index].room.seats}
          />
          <button
            type="button"
            class="ghost icon"
            aria-label="Remove room {index + 1}"
            disabled={@rows.size == 1}
            on.click={@rows.retain(other => other.number != row.number)}
          >
            <Icon name={icons.x}/>
          </button>
        </div>
      }
      <div>
        <button type="button" class="small" on.click={add_row()}>
          <Icon name={icons.plus}/>"Add a room"
        </button>
      </div>
    </div>
  </Editor>
}
