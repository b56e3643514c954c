// The party, which is saved in the browser, and what follows from it.
import json { Json }
import storage
import extra/undo
import ./rules/party { Party }
import ./rules/plan
import ./rules/starts

// There's no party until the parents have left the welcome screen.
data Saved { party: Party? = none }
Saved is Json

var history = undo.History<Party>.new(max_steps: 200)

// After another tab has saved, an undo here would erase its work.
live store = storage.slot("dol", Saved {}, on.outside_change: @history.clear())

pub live has_started = @store.value.party is not none
pub live is_unreadable = @store.is_unreadable
pub live current: Party = @store.value.party else starts.blank("")
pub live proposal = plan.plan(@current)
pub live can_undo = @history.can_undo()
pub live can_redo = @history.can_redo()

pub fn open(take opened: Party?) {
  @history.clear()
  @store.set(Saved { party: opened })
}

pub fn change(make_change: fn(edit Party)) {
  var changed = copy @current
  make_change(edit changed)
  if changed == @current { return }
  @history.record(@current)
  @store.set(Saved { party: changed })
}

pub fn go_back() {
  var earlier = copy @current
  if @history.undo(edit earlier) { @store.set(Saved { party: earlier }) }
}

pub fn go_forward() {
  var later = copy @current
  if @history.redo(edit later) { @store.set(Saved { party: later }) }
}
