// Recording a tub takes two presses: its species, and then Stow.
import page
import time
import widgets/toasts
import ../../share/species { Species }
import ../../share/stacks { Lot, Place }
import ../../share/suggestion { suggest_new }
import ../../src/hold { Chart }
import ../../src/tubs { PickId }
import ./lot_fields { CatchDay, SpeciesButtons }
import ./placement { Choice, Placement }

// What's been picked so far. With no `earlier_day` it was caught today, whichever day that is.
pub data NextTub {
  species: Species? = none,
  earlier_day: time.Date? = none,
  place: Place? = none,
  pick: PickId? = none,  // Tells one tub from the next, which is often just the same otherwise.
}

pub fn NextTub.lot(self, today: time.Date) -> Lot? {
  Lot { species: try @species, caught: @earlier_day else today }
}

pub view StowPanel(chart: Chart, edit next: NextTub) {
  // After a save that's in doubt, the page would stop that button's next press, even for a new tub.
  // So each tub gets its own, once the last one has finished waiting.
  live button_key = Server.tubs.stow.pending.last()?.args.pick else @next.pick

  fn pick(species: Species) {
    @next.species = species
    @next.pick = page.uuid()
    lot = @next.lot(chart.today) else return
    @next.place = suggest_new(chart.stacks, lot, chart.order)?.place
  }

  fn clear() { @next = NextTub { ..@next, species: none, place: none } }

  fn stow(lot: Lot, choice: Choice) {
    sent = copy @next
    is_today = sent.earlier_day is none
    number = await Server.tubs.stow(choice.place, lot, choice.may_bury, is_today, sent.pick)
    toasts.show("Tub {number} is on {choice.place.name()}.", kind: :success, duration: 3s)

    // On a slow line, they may have gone on to the next tub already.
    if @next == sent { clear() } else if @next.pick == sent.pick { @next.pick = page.uuid() }
  }

  <div class="card stack">
    <h2>"Stow a tub"</h2>
    <SpeciesButtons chosen={@next.species} on.pick={pick(value)}/>
    <CatchDay
      caught={@next.earlier_day else chart.today}
      today={chart.today}
      on.pick={@next.earlier_day = if value == chart.today { none } else { value }}
    />
    if @next.lot(chart.today) is some(lot) {
      <Placement
        stacks={chart.stacks}
        order={chart.order}
        lot={lot}
        suggested={suggest_new(chart.stacks, lot, chart.order)?.place}
        place={edit @next.place}
        verb="Stow"
        button_key={@button_key}
        on.put={await stow(lot, value)}
      />
      <button class="ghost" on.click={clear()}>"Start again"</button>
    } else {
      <p class="muted">
        "Pick the species to get a stack for it. To move or correct a tub, press its stack."
      </p>
    }
  </div>
}
