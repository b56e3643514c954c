// The dialog round every form that edits the party.
import browser
import widgets/dialog
import ../rules/editing/names { new_namesakes }
import ../rules/editing/refusal { Refusal }
import ../rules/party { Party }
import ../state

// What saving a form would lead to.
pub type Outcome = edited(Party) | refused(Text)

pub fn outcome_of(save: fn() -> Party fails Refusal) -> Outcome {
  Outcome.edited(save()) catch refusal { :refused(refusal.message) }
}

// `draft` is all that the form holds, whether or not it can be saved.
pub view Editor<T: Equal + Copy + Owned>(
  title: Str,
  draft: T,
  outcome: Outcome,
  children: view(),
  other_buttons: view(),
  on.close,
) {
  var opened_on = copy state.current
  var first_draft = copy draft
  var has_typed = false  // A field can hold text that hasn't reached the draft.
  var has_tried = false
  var confirmed: List<Text> = []
  live has_changes = @has_typed or draft != @first_draft
  live is_stale = state.current != @opened_on
  live namesakes = if outcome is :edited(edited) {
    new_namesakes(state.current, edited)
  } else {
    []
  }

  live problem: Text? = match outcome {
    _ if @is_stale => "The list has changed in another tab. Cancel, and open this again."
    :refused(message) => message
    :edited(_) if @namesakes.all(name => @confirmed.has(name)) => none
    :edited(_) => "Say whether these are different people, so that nobody is counted twice."
  }

  fn save() {
    @has_tried = true
    if @problem is none and outcome is :edited(edited) {
      if state.change(it => it = copy edited) { on.close() }
    } else if not @namesakes.all(name => @confirmed.has(name)) {
      Window.scroll_into_view("namesakes")
    }
  }

  // Escape also closes a field's suggestions, so it may not have been meant for the form.
  action escape() {
    skip if running

    is_sure = not @has_changes
      or await dialog.confirm(
        "Discard your changes?",
        accept: "Discard",
        decline: "Keep editing",
        is_destructive: true,
      )
    if is_sure { await on.close() }
  }

  // This has the browser ask before a reload. The router could too, but it takes over scrolling.
  task guard_changes {
    run while @has_changes

    window.on_beforeunload(event => event.prevent_default())
  }

  // A stray click outside would lose what was typed, so only Cancel and Escape close it.
  <dialog.AlertDialog class="editor" aria-label={title} on.close={escape()}>
    <form on.input={@has_typed = true} on.submit={save()}>
      <div class="fields">
        <h2>{title}</h2>
        children()
        if not @namesakes.is_empty() {
          <div id="namesakes" class="stack namesakes">
            <p>
              <strong>"Listed more than once: {@namesakes.join(", ")}. "</strong>
              "If that's the same person, list them once and put them in both circles."
            </p>
            <label>
              <input
                type="checkbox"
                checked={@namesakes.all(name => @confirmed.has(name))}
                on.change={@confirmed = if checked { @namesakes } else { [] }}
              />
              "They're different people"
            </label>
          </div>
        }
      </div>
      <footer>
        if @has_tried and @problem is some(message) {
          <p class="alert danger" role="alert">{message}</p>
        }
        <span class="other-buttons">
          if not @is_stale { other_buttons() }
        </span>
        <button type="button" on.click={on.close()}>"Cancel"</button>
        <button class="primary">"Save"</button>
      </footer>
    </form>
  </dialog.AlertDialog>
}

// This goes among an editor's other buttons. `name` is what its notice says was removed.
pub view RemoveButton(name: Str, remove: fn(edit Party), on.close) {
  fn press() {
    if state.change(it => remove(edit it)) {
      state.announce("Removed {name}. Undo brings it back.")
    }

    on.close()
  }

  <button type="button" class="ghost danger" on.click={press()}>"Remove"</button>
}
