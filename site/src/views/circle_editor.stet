// The dialog that adds, changes or removes a circle.
import text_search
import widgets/combobox
import ../rules/editing/circle_form { CircleForm, circle_form, with_circle }
import ../rules/editing/circles { remove_circle }
import ../rules/guests { Guest, everyone, person }
import ../rules/party { CircleId, CircleRule }
import ../state
import ./editor { Editor, RemoveButton, outcome_of }
import ./typed_line_preview { TypedLinePreview }

// With no id, this adds a circle.
pub view CircleEditor(id: CircleId?, on.close) {
  var draft = if id is some(existing) {
    circle_form(state.current, existing)
  } else {
    CircleForm {}
  }

  live outcome = outcome_of(() => with_circle(state.current, id, @draft))

  <Editor
    title={if id is none { "Add a circle" } else { "Edit circle" }}
    draft={@draft}
    outcome={@outcome}
    on.close={on.close()}
  >
    view other_buttons() {
      if id is some(existing) {
        <RemoveButton
          name="the circle, but not its people"
          remove={it => remove_circle(edit it, existing)}
          on.close={on.close()}
        />
      }
    }
    <label>
      "Name of the circle"
      <input value={edit @draft.name} placeholder="Such as Cousins" autocomplete="off"/>
    </label>
    <label>
      "New households, one on each line"
      <textarea
        rows="3"
        value={edit @draft.new_households}
        placeholder={"Cousin Jiho: Jiho, Nari, Doyun (child)\nMina, Daniel"}
      ></textarea>
      <small>
        "Separate people with a comma, \"&\" or \"and\", and give each one a name, with \"(child)\" or \"(baby)\" after it if need be. The first person on a line joins the circle, and the others come with them."
      </small>
    </label>
    <TypedLinePreview typed={@draft.new_households}/>
    <MemberPicker members={edit @draft.members} search={edit @draft.search}/>
    <label>
      "If you invite one of them"
      <select value={edit @draft.rule}>
        for rule in CircleRule.all { <option value={rule.name}>{rule.label}</option> }
      </select>
    </label>
  </Editor>
}

view MemberPicker(edit members: List<Guest>, edit search: Text) {
  live options = Map.of(everyone(state.current), guest => (guest, option(guest)))

  <div class="stack" style.gap="0.3rem">
    <label for="circle-members">"People you've already listed"</label>
    <combobox.MultiSelect
      id="circle-members"
      placeholder="Search by name"
      no_options="Nobody has that name."
      chosen={@members.filter_map(guest => copy @options.get(guest))}
      options={@options.values().filter(it => text_search.contains(it.label, @search))}
      on.search={@search = value}
      on.change={@members = @options.filter((_, it) => value.has(it)).keys()}
    />
  </div>
}

fn option(guest: Guest) -> combobox.Option {
  combobox.Option {
    value: "{Int(guest.household)}/{guest.position}",
    label: "{person(state.current, guest).name} ({state.current.household(guest.household).name})",
  }
}
