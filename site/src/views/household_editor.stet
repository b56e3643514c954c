// The dialog that adds, changes or removes a household.
import text_search
import widgets/combobox
import ../rules/editing/household_form { HouseholdForm, MemberForm, household_form, with_household }
import ../rules/editing/households { remove_household }
import ../rules/party { Age, HouseholdId, Wish }
import ../state
import ./editor { Editor, RemoveButton, outcome_of }
import ./rows { AddRow, RemoveRow, numbered }

// With no id, this adds a household.
pub view HouseholdEditor(id: HouseholdId?, on.close) {
  var draft = household_form(state.current, id)
  var rows = numbered(@draft.members)
  live filled = HouseholdForm { ..@draft, members: @rows.map(row => copy row.form) }
  live outcome = outcome_of(() => with_household(state.current, id, @filled))

  <Editor
    title={if id is none { "Add a household" } else { "Edit household" }}
    draft={@filled}
    outcome={@outcome}
    on.close={on.close()}
  >
    view other_buttons() {
      if id is some(existing) {
        <RemoveButton
          name="the household"
          remove={it => remove_household(edit it, existing)}
          on.close={on.close()}
        />
      }
    }
    <p class="muted">"These people are invited together or not at all. Each takes a seat."</p>
    <div class="stack members">
      for index, row in @rows {
        <div class="member">
          <input
            id="member-{row.number}"
            aria-label="Person {index + 1}"
            placeholder="Name"
            autocomplete="off"
            value={edit @rows[index].form.name}
          />
          <select aria-label="Age of person {index + 1}" value={edit @rows[index].form.age}>
            for age in Age.all { <option value={age.name}>{age.label}</option> }
          </select>
          <CirclePicker
            label="Circles of person {index + 1}"
            names={edit @rows[index].form.circles}
          />
          <RemoveRow label="Remove person {index + 1}" rows={edit @rows} number={row.number}/>
        </div>
      }
      <AddRow
        label="Add a person"
        rows={edit @rows}
        blank={MemberForm {}}
        on.add={Window.focus("member-{value}")}
      />
    </div>
    <div class="columns details">
      <label>
        "What you call them"
        <input
          value={@filled.shown_name()}
          on.input={@draft.name = value}
          placeholder="Such as Aunt Misook"
          autocomplete="off"
        />
      </label>
      <label>
        "How much you want them"
        <select value={edit @draft.wish}>
          for wish in Wish.all { <option value={wish.name}>{wish.label}</option> }
        </select>
      </label>
    </div>
  </Editor>
}

view CirclePicker(label: Str, edit names: List<Text>) {
  var search = ""
  live known = state.current.circles.map((_, circle) => copy circle.name)

  <div class="picker">
    <combobox.MultiSelect
      aria-label={label}
      placeholder={if @names.is_empty() { "Circles, such as Cousins" } else { "" }}
      allows_custom={true}
      chosen={@names.map(name => option(name))}
      options={@known.filter(name => text_search.contains(name, @search)).map(name => option(name))}
      on.search={@search = value}
      on.change={@names = value.map(chosen => copy chosen.value)}
    />
  </div>
}

fn option(name: Str) -> combobox.Option { combobox.Option { value: name, label: name } }
