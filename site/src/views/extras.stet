// Everyone who's off the list, and what inviting them would bring.
import ../rules/extras { Extra, Offer, extras, invite_extra, preview_invite }
import ../rules/groups { Group }
import ../rules/guests { headcount }
import ../rules/previews { Preview }
import ../state
import ./arrivals { Arrivals, Dots }
import ./clicks { is_first_click }
import ./cost { NewCost }
import ./navigation
import ./seat_changes { SeatChanges }
import ./wording { group_name, outcome_text, people, won }

// The group under the pointer or the focus, which the floor plan sketches in.
pub var previewed: Group = []

// A card that's taken away isn't told that the pointer has left it.
task forget_preview {
  restart on navigation.section, state.current

  @previewed = []
}

fn invite(take offer: Offer) {
  before = copy state.proposal.invited
  if not state.change(it => invite_extra(edit it, offer)) { return }
  name = group_name(state.current, offer.group)
  var news = "Invited {name}. It now comes to {outcome_text(state.proposal)}."
  if offer.raised_budget is some(budget) { news += " Your budget is now {won(budget)}." }
  displaced = headcount(state.current, before.difference(state.proposal.invited))
  if displaced == 0 {
    state.announce(news, kind: :success)
  } else {
    state.announce(
      "{news} That took {people(displaced)} off the list.",
      kind: :warning,
      duration: 12s,
    )
  }
}

pub view Extras() {
  live left_out = extras(state.current, state.proposal)

  <section class="stack">
    <hgroup>
      <h2>"Just one more?"</h2>
      <p>
        "Here's what each extra invitation would add to your {people(state.proposal.headcount)}."
      </p>
    </hgroup>
    if @left_out.is_empty() {
      <p class="hint">"Everyone you've listed is already invited."</p>
    }
    <div class="stack extras" tabindex="-1">
      for extra in @left_out key Int(extra.group[0]) { <ExtraCard extra={extra}/> }
    </div>
  </section>
}

view ExtraCard(extra: Extra) {
  live preview = extra.offer.map(offer => preview_invite(state.current, state.proposal, offer))

  name = group_name(state.current, extra.group)
  first = state.current.household(extra.group[0])
  comes_alone = extra.added == first.members.size

  <article
    class="card extra"
    class.fits={extra.offer?.room == state.proposal.room and extra.offer?.raised_budget is none}
    on.pointerenter={@previewed = extra.group}
    on.focusin={@previewed = extra.group}
    on.pointerleave={@previewed = []}
    on.focusout={@previewed = []}
  >
    <span class="added">"+{extra.added}"</span>
    <div>
      <h3>
        "{name} " if comes_alone { <Dots household={first}/> }
      </h3>
      <p class="effect">{effect(extra, @preview)}</p>
      if @preview?.plan.cost is some(cost) { <NewCost amount={cost}/> }
    </div>
    if extra.offer is some(offer) {
      label = offer.raised_budget.map(budget => "Raise the budget to {won(budget)} and invite")
        else "Invite"
      <button
        class.raise={offer.raised_budget is not none}
        aria-label="{label} {name}"
        on.click={if is_first_click(event) { invite(offer) }}
      >
        {label}
      </button>
    }
    if not comes_alone {
      <div class="chain"><Arrivals added={extra.group[..1]}/></div>
    }
    if @preview is some(shown) {
      <SeatChanges change={:joining} households={shown.gaining}/>
      <SeatChanges change={:leaving} households={shown.leaving}/>
    }
  </article>
}

fn effect(extra: Extra, preview: Preview?) -> Text {
  after =
    preview?.plan else return "Makes {state.proposal.headcount + extra.added}, which no room holds"
  fit = if after.room == state.proposal.room { "still fits" } else { "needs {after.room.name}" }
  "Makes {after.headcount}, which {fit}"
}
