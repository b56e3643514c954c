// A guest list interview for a dol, a Korean baby's first birthday.
import widgets/dialog
import widgets/tabs
import widgets/toasts
import widgets/tooltips
import ./state
import ./views/circles { Circles }
import ./views/extras { Extras }
import ./views/guest_list { GuestList }
import ./views/households { Households }
import ./views/interview { Interview }
import ./views/navigation { Section }
import ./views/obligations { Groups, Ties }
import ./views/recommendation { Recommendation }
import ./views/toolbar { SampleNotice, Toolbar }
import ./views/welcome { Welcome }

view Page() {
  <div class="page">
    if state.has_started { <Planner/> } else { <Welcome/> }
    <dialog.ConfirmDialog/>
    <toasts.ToastList/>
    <tooltips.Tooltips/>
  </div>
}

view Planner() {
  live baby = state.current.baby
  live considered = match navigation.section {
    :interview => interview.queue.first()?.households else []
    :extras => extras.previewed
    else => []
  }

  <header>
    <img src="/seal.svg" alt="" width="40" height="40"/>
    <div class="title">
      <h1>
        if @baby.is_empty() { "Who comes to the dol" } else { "Who comes to {@baby}'s dol" }
      </h1>
      if state.current.is_sample { <SampleNotice/> }
    </div>
    <Toolbar/>
  </header>
  <main>
    <Sections/>
    <Recommendation considered={@considered}/>
  </main>
}

view Sections() {
  <div class="sections">
    <tabs.Tabs
      id="sections"
      class="section-tabs"
      aria-label="Planner"
      items={Section.all}
      selected={navigation.section}
      on.select={navigation.show(value)}
    >
      view label(section) { {section.label} }
    </tabs.Tabs>
    <tabs.Panel id="sections" class="stack panel">
      match navigation.section {
        :people => {
          <Circles/>
          <Households/>
        }
        :interview => <Interview/>
        :obligations => {
          <Groups/>
          <Ties/>
        }
        :extras => <Extras/>
        :guest_list => <GuestList/>
      }
    </tabs.Panel>
  </div>
}
