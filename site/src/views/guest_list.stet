// The proposed list, with the reason that each household is on it.
import fields
import icons { Icon }
import extra/data_table
import widgets/toasts
import ../rules/invitations { invitations, lines_to_send }
import ../rules/party { HouseholdId, own_household }
import ../state
import ./bill { Bill }
import ./clicks { is_first_click }
import ./take_off { TakeOff }
import ./wording { name_and_age, outcome_text, reason_text }

data Row { id: Int, name: Text, members: Text, why: Text, size: Int }
pub Row is fields.Fields

live listed = invitations(state.current, state.proposal)

live rows = @listed.map(invitation => Row {
  id: Int(invitation.id),
  name: invitation.name,
  members: invitation.members.map(name_and_age).join(", "),
  why: reason_text(state.current, invitation.reason)
    else state.current.household(invitation.id).wish.label,
  size: invitation.members.size,
})

action copy_list() {
  skip if running

  lines = lines_to_send(@listed)
  if await Clipboard.write("Guest list: {outcome_text(state.proposal)}\n\n{lines.join("\n")}") {
    toasts.show("Copied, without your reasons.", kind: :success)
  } else {
    toasts.show("This browser wouldn't copy the list.", kind: :error)
  }
}

pub view GuestList() {
  var asked_about: HouseholdId? = none
  live columns = [
    data_table.column("name", "Household", cell_class: "wrap"),
    data_table.column("members", "Who", cell_class: "wrap"),
    data_table.column("why", "Why", cell_class: "wrap"),
    data_table.column("size", "Seats", width: 80),
    data_table.actions_column("Changes", width: 100),
  ]
  live table = data_table.table(@rows, row => "{row.id}", @columns, is_paged: false)

  // Another tab may take the household off first. It mustn't be asked about again if it returns.
  task forget_household {
    run while @asked_about is some(id) and not state.proposal.invited.has(id)

    @asked_about = none
  }

  <section id="guest-list" class="stack" tabindex="-1">
    <header class="section-header">
      <hgroup>
        <h2>"Guest list"</h2>
        <p>"{@rows.size.with_noun("invitation", "invitations")}, {outcome_text(state.proposal)}"</p>
      </hgroup>
      <button class="primary" on.click={copy_list()}>
        <Icon name={icons.clipboard_list}/>"Copy the list"
      </button>
    </header>
    <data_table.Table table={@table} label="Guest list" empty="Nobody is invited yet.">
      view cell(row, field) {
        id = HouseholdId(row.id)
        if field != "actions" {
          {@table.cell_text(row, field)}
        } else if id != own_household {
          <button
            class="small"
            aria-label="Take off {row.name}"
            on.click={if is_first_click(event) { @asked_about = id }}
          >
            "Take off"
          </button>
        }
      }
    </data_table.Table>
  </section>
  if state.proposal.room.prices is some(prices) { <Bill prices={prices}/> }
  if @asked_about is some(id) and state.proposal.invited.has(id) {
    <TakeOff id={id} on.close={@asked_about = none}/>
  }
}
