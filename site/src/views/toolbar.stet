// Undo and redo, and what can be done with the party as a whole.
import browser
import icons { Icon }
import json
import widgets/dialog
import widgets/menus
import ../rules/editing/baby { with_baby }
import ../state
import ./editor { Editor }

action start_over() {
  skip if running

  is_sure = await dialog.confirm(
    "Start over?",
    detail: "This clears your households, your answers and your rooms from this browser.",
    accept: "Clear everything",
    is_destructive: true,
  )
  if is_sure { state.open(none) }
}

fn download() {
  Files.download(File([json.encode(state.current)], "dol-guest-list.json"))
}

pub view Toolbar() {
  var is_renaming = false

  <div class="row toolbar">
    <button
      class="ghost"
      aria-label="Undo"
      disabled={not state.can_undo}
      on.click={state.go_back()}
    >
      <Icon name={icons.undo_2}/><span class="wide-only">"Undo"</span>
    </button>
    <button
      class="ghost icon"
      aria-label="Redo"
      data-tip="Redo"
      disabled={not state.can_redo}
      on.click={state.go_forward()}
    >
      <Icon name={icons.redo_2}/>
    </button>
    <menus.Menu class="ghost icon" aria-label="More">
      view label() { <Icon name={icons.ellipsis}/> }
      <menus.MenuItem on.click={@is_renaming = true}>"Change the baby's name"</menus.MenuItem>
      <menus.MenuItem on.click={download()}>"Save to a file"</menus.MenuItem>
      <menus.MenuItem on.click={start_over()}>"Start over"</menus.MenuItem>
    </menus.Menu>
  </div>
  if @is_renaming { <BabyEditor on.close={@is_renaming = false}/> }
}

view BabyEditor(on.close) {
  var name = copy state.current.baby
  live renamed = with_baby(state.current, @name)

  <Editor title="Whose dol is it?" draft={@name} outcome={:edited(@renamed)} on.close={on.close()}>
    <label>"Baby's name" <input value={edit @name} autocomplete="off"/></label>
  </Editor>
}

pub view SampleNotice() {
  <p class="sample muted">
    "This family is made up. "
    <button class="link" on.click={start_over()}>"Start your own list"</button>
  </p>
}
