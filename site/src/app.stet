// A guest list interview for a dol, a Korean baby's first birthday.
import widgets/dialog
import widgets/toasts
import widgets/tooltips
import ./state
import ./views/interview { Interview }
import ./views/recommendation { Recommendation }
import ./views/toolbar { Toolbar }
import ./views/welcome { Welcome }

view Page() {
  <div class="page">
    if state.has_started { <Planner/> } else { <Welcome/> }
    <dialog.ConfirmDialog/>
    <toasts.ToastList/>
    <tooltips.Tooltips/>
  </div>
}

view Planner() {
  live baby = state.current.baby
  live considered = interview.queue.first()?.households else []

  <header>
    <img src="/seal.svg" alt="" width="40" height="40"/>
    <h1>
      if @baby.is_empty() { "Who comes to the dol" } else { "Who comes to {@baby}'s dol" }
    </h1>
    <Toolbar/>
  </header>
  <main>
    <div class="stack panel"><Interview/></div>
    <Recommendation considered={@considered}/>
  </main>
}
