// The party, which is saved in the browser, and what follows from it.
import json { Json }
import storage
import extra/undo
import widgets/toasts
import ./rules/older_lists { brought_up_to_date }
import ./rules/party { Party }
import ./rules/plan
import ./rules/starts

// There's no party until the parents have left the welcome screen.
data Saved { party: Party? = none }
Saved is Json

var history = undo.History<Party>.new(max_steps: 200)

live store = storage.slot("dol", Saved {}, on.outside_change: hear_other_tab())

// After another tab has saved, an undo here would erase its work.
fn hear_other_tab() {
  @history.clear()
  announce.stop()
}

pub live has_started = @store.value.party is not none
pub live is_unreadable = @store.is_unreadable

// An older list can come from the browser, a file or another tab, and they all pass through here.
pub live current: Party = brought_up_to_date(@store.value.party else starts.blank(""))
pub live proposal = plan.plan(@current)
pub live recommended = plan.recommendation(@current, @proposal)
pub live can_undo = @history.can_undo()
pub live can_redo = @history.can_redo()

// Says what a change has just done. The next change would make that untrue, and so takes it away.
// Unlike a plain toast, one with a button goes when it's stopped.
pub action announce(take message: Text, kind: toasts.Kind = :info, duration: Duration = 5s) {
  restart if running

  _ = await toasts.show_with_button(message, "OK", kind: kind, duration: duration)
}

// A tab that was asleep, or whose last save failed, may not have heard another's. So a party only
// replaces the one that this tab was showing. Otherwise this returns false, and says why.
fn save(take party: Party?) -> ignorable Bool {
  announce.stop()
  shown = copy @store.value
  was_current = @store.change(newest => {
    if newest != shown { return false }
    newest.party = copy party
    true
  })

  if not was_current {
    @history.clear()
    toasts.show("The list has changed in another tab, so that wasn't done.", kind: :warning)
  }

  was_current
}

pub fn open(take opened: Party?) {
  @history.clear()
  save(opened)
}

// Returns false if another tab got there first.
pub fn change(make_change: fn(edit Party)) -> ignorable Bool {
  var changed = copy @current
  make_change(edit changed)
  if changed == @current { return true }
  @history.record(@current)
  save(changed)
}

pub fn go_back() {
  var earlier = copy @current
  if @history.undo(edit earlier) { save(earlier) }
}

pub fn go_forward() {
  var later = copy @current
  if @history.redo(edit later) { save(later) }
}
