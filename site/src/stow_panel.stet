// Recording a tub takes two presses: its species, and then Stow.
import page
import time
import widgets/toasts
import ../../share/species { Species }
import ../../share/stacks { Lot, Place }
import ../../share/suggestion { suggest_new }
import ../../src/hold { Chart }
import ../../src/tubs { PickId }
import ./lot_fields { CatchDay, SpeciesButtons }
import ./placement { Choice, Placement }

// What's been chosen so far.
pub data NextTub {
  species: Species? = none,
  caught: time.Date,  // Read this through `as_of`.
  is_today: Bool = true,
  place: Place? = none,
  pick: PickId? = none,  // Tells one tub from the next, which is often just the same otherwise.
}

// "Today" moves on at midnight, and an earlier day stays as it was chosen.
fn NextTub.as_of(self, today: time.Date) -> NextTub {
  NextTub { ..self, caught: if @is_today { today } else { @caught } }
}

pub fn NextTub.lot(self, today: time.Date) -> Lot? {
  Lot { species: try @species, caught: @as_of(today).caught }
}

pub view StowPanel(chart: Chart, edit next: NextTub) {
  // After a save that's in doubt, the page would stop that button's next press, even for a new tub.
  // So each tub gets its own, once the last one has finished waiting.
  live button_key = Server.tubs.stow.pending.last()?.args.pick else @next.pick

  fn begin_tub(species: Species) {
    @next.species = species
    @next.pick = page.uuid()
    lot = @next.lot(chart.today) else return
    @next.place = suggest_new(chart.stacks, lot, chart.order)?.place
  }

  fn clear() { @next = NextTub { ..@next, species: none, place: none } }

  fn stow(lot: Lot, choice: Choice) {
    sent = copy @next
    number = await Server.tubs.stow(choice.place, lot, choice.may_bury, sent.is_today, sent.pick)
    toasts.show("Tub {number} is on {choice.place.name()}.", kind: :success, duration: 3s)
    move_on_from(sent)
  }

  // On a slow line, they may have gone on to the next tub already, and what they chose then stays.
  fn move_on_from(stowed: NextTub) {
    if @next.as_of(chart.today) == stowed.as_of(chart.today) { return clear() }

    // If they only chose another stack or day, the panel still has the stowed tub's id, and the
    // server would refuse the next tub as another try for that one.
    if @next.pick == stowed.pick { @next.pick = page.uuid() }
  }

  <div class="card stack">
    <h2>"Stow a tub"</h2>
    <SpeciesButtons chosen={@next.species} on.choose={begin_tub(value)}/>
    <CatchDay
      caught={@next.as_of(chart.today).caught}
      today={chart.today}
      on.choose={@next = NextTub { ..@next, caught: value, is_today: value == chart.today }}
    />
    if @next.lot(chart.today) is some(lot) {
      <Placement
        stacks={chart.stacks}
        order={chart.order}
        lot={lot}
        suggested={suggest_new(chart.stacks, lot, chart.order)?.place}
        place={edit @next.place}
        verb="Stow"
        button_key={@button_key}
        on.put={await stow(lot, value)}
      />
      <button class="ghost" on.click={clear()}>"Start again"</button>
    } else {
      <p class="muted">
        "Pick the species to get a stack for it. To move or correct a tub, press its stack."
      </p>
    }
  </div>
}
