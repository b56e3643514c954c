// Shows where the parents have drawn the line so far, and lets them move a household across it.
import icons { Icon }
import widgets/menus
import ../rules/bands { Band, bands }
import ../rules/party { HouseholdId, Wish }
import ../state
import ./arrivals { Dots }
import ./wording { people }

pub view Line() {
  live filled = bands(state.current).filter(band => not band.households.is_empty())
  live above = @filled.filter(band => band.wish is :essential | :wanted)

  <section class="stack line">
    <hgroup>
      <h3>"Where you draw the line"</h3>
      <p>"The recommendation goes by who's above it. Pick a household to change your mind."</p>
    </hgroup>
    for band in @above { <BandRow band={band}/> }
    <p class="rule">"{people(@above.sum(band => band.headcount))} above the line"</p>
    for band in @filled[@above.size..] { <BandRow band={band}/> }
  </section>
}

view BandRow(band: Band) {
  <div class="band" data-wish={band.wish}>
    <p class="label"><strong>{band.wish.label}</strong> <small>{people(band.headcount)}</small></p>
    <div class="households">
      for id in band.households key Int(id) { <HouseholdMenu id={id} band={band.wish}/> }
    </div>
  </div>
}

view HouseholdMenu(id: HouseholdId, band: Wish) {
  fn move_to(wish: Wish) {
    state.change(it => it.set_wish([id], wish))
    Window.focus("household-{Int(id)}")
  }

  household = state.current.household(id)
  is_obliged = household.wish != band

  <menus.Menu
    id="household-{Int(id)}"
    class="plain household"
    aria-label="Move {household.name}"
    data-tip={if is_obliged { some("Here because of an obligation") } else { none }}
  >
    view label() {
      if is_obliged { <span class="obliged"><Icon name={icons.link}/></span> }
      <span class="name">{household.name}</span>
      <Dots household={household}/>
    }
    for wish in Wish.all {
      <menus.RadioItem checked={household.wish == wish} on.click={move_to(wish)}>
        {wish.label}
      </menus.RadioItem>
    }
  </menus.Menu>
}
