// The party, which is saved in the browser, and what follows from it.
import json { Json }
import storage
import ./rules/party { Party }
import ./rules/plan
import ./rules/starts

// There's no party until the parents have left the welcome screen.
data Saved { party: Party? = none }
Saved is Json

live store = storage.slot("dol", Saved {})

pub live has_started = @store.value.party is not none
pub live is_unreadable = @store.is_unreadable
pub live current: Party = @store.value.party else starts.blank("")
pub live proposal = plan.plan(@current)

pub fn open(take opened: Party?) { @store.set(Saved { party: opened }) }

pub fn change(make_change: fn(edit Party)) {
  var changed = copy @current
  make_change(edit changed)
  open(changed)
}
