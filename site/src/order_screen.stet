// The landing order, which everyone can read and the mate can rearrange.
import calls
import notices { Notices }
import router
import extra/sortable { Sortable }
import widgets/dialog
import widgets/toasts
import ../../share/landing_order { count_in_the_way, LandingOrder }
import ../../share/lifts { Boat, lift_list, Stop }
import ../../share/species { Species }
import ../../src/hold { Chart }
import ../../src/order
import ./labels { SpeciesName, tub_count }
import ./layout { Shell }
import ./lift_views { boat_of, StopNotice }
import ./side_view { SideView }

// An order that hasn't been saved yet, and the one that it began from.
data Proposal { seen: LandingOrder, order: LandingOrder }

view OrderScreen() at "/order" in Shell {
  live chart = await Server.hold.chart()
  var proposal: Proposal? = none
  live shown = @proposal?.order else @chart.order

  // Only a limit on deck can stop the list.
  live stop = if @chart.deck_limit is none {
    none
  } else {
    lift_list(Boat { ..boat_of(@chart), order: @shown }).stop
  }

  fn rearrange(move: sortable.Move<Int>) {
    var species: List<Species> = @shown
    move.apply(edit species, one => Int(one))
    rearranged = LandingOrder.of(species) else panic("a move keeps every row")
    @proposal = Proposal { seen: @proposal?.seen else @chart.order, order: rearranged }
  }

  // On a slow line, they may have moved something else already.
  fn finish_saving(saved: LandingOrder) {
    latest = @proposal?.order else return
    @proposal = if latest == saved { none } else { Proposal { seen: saved, order: latest } }
  }

  // Once the two agree there's nothing to save, unless a save that's on its way will part them.
  task drop_if_saved {
    run while @proposal?.order == @chart.order and Server.order.set.pending.is_empty()

    @proposal = none
  }

  <title>"Landing order"</title>
  <main class="flow">
    <hgroup>
      <h1>"Landing order"</h1>
      <p>
        "The species at the top goes ashore first. "
        if @chart.is_mate { "Drag one to move it." } else { "The mate sets the order." }
      </p>
    </hgroup>
    <div class="workbench">
      <div class="stack">
        <Turns shown={@shown} chart={@chart} on.move={rearrange(value)}/>
        <p class="cost" role="status">{cost_text(@chart, @shown)}</p>
        if @proposal is none and @stop is some(stop) { <StopNotice stop={stop}/> }
      </div>
      if not @chart.stacks.is_empty() {
        <div class="chart"><SideView stacks={@chart.stacks} order={@shown} can_press={false}/></div>
      }
    </div>
    if @proposal is some(proposal) {
      <SaveBar
        proposal={proposal}
        saved={@chart.order}
        stop={@stop}
        on.save={finish_saving(value)}
        on.cancel={@proposal = none}
      />
    }
  </main>
  <AskBeforeLeaving is_unsaved={@proposal is not none}/>
}

fn cost_text(chart: Chart, shown: [Species]) -> Text {
  count = count_in_the_way(chart.stacks, shown)
  if shown == chart.order { return "This order leaves {tub_count(count)} in the way." }
  now = count_in_the_way(chart.stacks, chart.order)
  "This order would leave {tub_count(count)} in the way. The saved one leaves {now}."
}

view Turns(shown: [Species], chart: Chart, on.move: sortable.Move<Int>) {
  if chart.is_mate {
    <Sortable
      class="turns"
      items={shown}
      id={species => Int(species)}
      name={species => species.label}
      label="Landing order"
      on.move={on.move(value)}
    >
      view row(species) { <Turn species={species} chart={chart}/> }
    </Sortable>
  } else {
    <ul class="list turns">
      for species in shown key species {
        <li><Turn species={species} chart={chart}/></li>
      }
    </ul>
  }
}

view Turn(species: Species, chart: Chart) {
  live aboard = chart.stacks.flat_map(stack => stack.tubs) + chart.deck
  live count = @aboard.count(tub => tub.lot.species == species)

  <div class="turn">
    <SpeciesName species={species}/>
    <span class="muted" lang="is">{species.icelandic}</span>
    <span class="end muted count">
      if @count > 0 { {tub_count(@count)} }
    </span>
  </div>
}

// It has the warnings too, so that they're in sight whenever its button is.
view SaveBar(
  proposal: Proposal,
  saved: LandingOrder,
  stop: Stop?,
  on.save: LandingOrder,
  on.cancel,
) {
  live decision = calls.deciding_on(saved)
  live is_overtaken = proposal.seen != saved and proposal.order != saved

  <div class="card stack save-bar">
    if stop is some(short) { <StopNotice stop={short}/> }
    if @is_overtaken {
      names = saved.map(species => species.label).join(", ")
      <p class="alert warning">"Meanwhile, someone else has changed the order to {names}."</p>
    }

    // At the foot of the window, these would cover the buttons.
    <Notices class="alert danger"/>
    <Notices status class="alert"/>
    <div class="row">
      <b role="status">"Not saved yet"</b>
      <button
        class="primary end"
        on.click={
          sent = copy proposal.order
          await Server.order.set(@decision.seen, sent)
          toasts.show("The landing order is saved.", kind: :success)
          await on.save(sent)
        }
      >
        if @is_overtaken { "Save mine instead" } else { "Save order" }
      </button>
      <button on.click={on.cancel()}>"Cancel"</button>
    </div>
  </div>
}

const leaving_question = "Leave without saving the order?"

view AskBeforeLeaving(is_unsaved: Bool) {
  live leaving = router.hold_before_leaving(is_unsaved, leaving_question)

  // A slow save may end while they're being asked.
  task go_once_saved {
    run while @leaving.is_held and not is_unsaved

    @leaving.go_on()
  }

  if @leaving.is_held {
    <dialog.AlertDialog aria-label={leaving_question} on.close={@leaving.cancel()}>
      <div class="stack">
        <h2>{leaving_question}</h2>
        <p>"The crew would go on stowing by the old one."</p>
        <div class="row">
          <button class="primary end" autofocus on.click={@leaving.cancel()}>"Stay"</button>
          <button on.click={@leaving.go_on()}>"Leave without saving"</button>
        </div>
      </div>
    </dialog.AlertDialog>
  }
}
