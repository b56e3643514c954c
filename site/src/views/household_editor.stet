import icons { Icon }
import text_search
import widgets/combobox
import ../rules/editing/household_form { HouseholdForm, MemberForm, household_form, with_household }
import ../rules/editing/households { remove_household }
import ../rules/party { Age, HouseholdId, Person, Wish }
import ../state
import ./editor { Editor, Outcome, announce_removal }

// Rows can be removed, so each needs a number of its own to keep its fields' state.
data MemberRow { key number: Int, member: MemberForm }

// With no id, this adds a household.
pub view HouseholdEditor(id: HouseholdId?, on.close) {
  var draft = household_form(state.current, id)
  var rows = List.filled_by(@draft.members.size, number => MemberRow {
    number,
    member: @draft.members[number],
  })

  live filled = HouseholdForm { ..@draft, members: @rows.map(row => copy row.member) }
  live outcome = (Outcome.edited(with_household(state.current, id, @filled))) catch refusal {
    :refused(refusal.message)
  }

  fn add_row() {
    number = (@rows.last()?.number else 0) + 1
    @rows.push(MemberRow { number, member: MemberForm {} })
    Window.focus("member-{number}")
  }

  fn remove(existing: HouseholdId) {
    if state.change(it => remove_household(edit it, existing)) { announce_removal("the household") }
    on.close()
  }

  <Editor
    title={if id is none { "Add a household" } else { "Edit household" }}
    draft={@filled}
    outcome={@outcome}
    on.close={on.close()}
  >
    view other_buttons() {
      if id is some(existing) {
        <button type="button" class="ghost danger" on.click={remove(existing)}>"Remove"</button>
      }
    }
    <p class="muted">"These people are invited together or not at all. Each takes a seat."</p>
    <div class="stack members">
      for index, row in @rows {
        <div class="member">
          <input
            id="member-{row.number}"
            aria-label="Person {index + 1}"
            placeholder="Name"
            autocomplete="off"
            value={edit @rows[index].member.name}
          />
          <select aria-label="Age of person {index + 1}" value={edit @rows[index].member.age}>
            for age in Age.all { <option value={age.name}>{age.label}</option> }
          </select>
          <CirclePicker
            label="Circles of person {index + 1}"
            names={edit @rows[index].member.circles}
          />
          <button
            type="button"
            class="ghost icon"
            aria-label="Remove person {index + 1}"
            disabled={@rows.size == 1}
            on.click={@rows.retain(other => other.number != row.number)}
          >
            <Icon name={icons.x}/>
          </button>
        </div>
      }
      <div>
        <button type="button" class="small" on.click={add_row()}>
          <Icon name={icons.plus}/>"Add a person"
        </button>
      </div>
    </div>
    <div class="columns details">
      <label>
        "What you call them"
        <input
          value={@filled.shown_name()}
          on.input={@draft.name = value}
          placeholder="Such as Aunt Misook"
          autocomplete="off"
        />
      </label>
      <label>
        "How much you want them"
        <select value={edit @draft.wish}>
          for wish in Wish.all { <option value={wish.name}>{wish.label}</option> }
        </select>
      </label>
    </div>
  </Editor>
}

view CirclePicker(label: Str, edit names: List<Text>) {
  var search = ""
  live known = state.current.circles.map((_, circle) => copy circle.name)

  <div class="picker">
    <combobox.MultiSelect
      aria-label={label}
      placeholder={if @names.is_empty() { "Circles, such as Cousins" } else { "" }}
      allows_custom={true}
      chosen={@names.map(name => option(name))}
      options={@known.filter(name => text_search.contains(name, @search)).map(name => option(name))}
      on.search={@search = value}
      on.change={@names = value.map(chosen => copy chosen.value)}
    />
  </div>
}

fn option(name: Str) -> combobox.Option { combobox.Option { value: name, label: name } }
