// The table of everyone who might be invited.
import fields
import icons { Icon }
import extra/data_table
import ../rules/party { HouseholdId }
import ../state
import ./arrivals { Dots }
import ./household_editor { HouseholdEditor }
import ./wording { member_names, people }

data Row { id: Int, name: Text, members: Text, circles: Text, size: Int }
pub Row is fields.Fields

live rows = state.current.households.map((id, household) => Row {
  id: Int(id),
  name: household.name,
  members: member_names(household),
  circles: state.current.circles
    .filter((circle, _) => household.is_in(circle))
    .map((_, circle) => copy circle.name)
    .join(", "),
  size: household.members.size,
})

pub view Households() {
  var is_adding = false
  var edited: HouseholdId? = none
  live columns = [
    data_table.column("name", "Household", cell_class: "wrap", also_shows: ["members"]),
    data_table.column("circles", "Circles", cell_class: "wrap"),
    data_table.column("size", "People"),
  ]
  live table = data_table.table(@rows, row => "{row.id}", @columns, is_paged: false)

  <section class="stack households">
    <header class="section-header">
      <hgroup>
        <h2>"Households"</h2>
        <p>
          "{people(@rows.sum(row => row.size))} in {@rows.size.with_noun("household", "households")}"
        </p>
      </hgroup>
      <data_table.Search table={@table} label="Find someone"/>
      <button on.click={@is_adding = true}><Icon name={icons.plus}/>"Add a household"</button>
    </header>
    <data_table.Table table={@table} label="Households" empty="Nobody is listed yet.">
      view cell(row, field) {
        id = HouseholdId(row.id)
        if field == "name" {
          <button class="link" aria-label="Edit {row.name}" on.click={@edited = id}>
            {row.name}
          </button>
          <small class="members">{row.members}</small>
        } else if field == "size" and state.current.households.get(id) is some(household) {
          <Dots household={household}/> " {row.size}"
        } else {
          {@table.cell_text(row, field)}
        }
      }
    </data_table.Table>
  </section>
  if @is_adding {
    <HouseholdEditor id={none} on.close={@is_adding = false}/>
  }
  if @edited is some(id) { <HouseholdEditor id={id} on.close={@edited = none}/> }
}
