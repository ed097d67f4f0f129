// The tubs in one stack, or on deck, and what can be done with each.
import calls
import widgets/dialog
import ../../share/landing_order { is_in_the_way }
import ../../share/stacks { PlacedTub, Spot, Tub }
import ../../src/hold { Chart }
import ../../src/tubs
import ./labels { day_text, SpeciesName }
import ./tub_forms { CorrectionForm, MoveForm }

pub view SpotDialog(chart: Chart, spot: Spot, on.close) {
  live held = tubs_at(chart, spot)

  <dialog.Dialog aria-label="Tubs {spot.phrase()}" on.close={on.close()}>
    <div class="stack">
      <div class="row">
        <h2>"Tubs {spot.phrase()}"</h2>
        <button class="end" on.click={on.close()}>"Close"</button>
      </div>
      if @held.is_empty() { <p class="empty">"There are no tubs here."</p> }
      <ul class="held">
        for level, tub in reverse @held {
          <TubRow
            chart={chart}
            placed={PlacedTub { tub, spot }}
            is_free={spot is :deck or level == @held.size - 1}
            is_in_the_way={spot is :stack(_) and is_in_the_way(@held, level, chart.order)}
          />
        }
      </ul>
    </div>
  </dialog.Dialog>
}

fn tubs_at(chart: Chart, spot: Spot) -> List<Tub> {
  :stack(place) = spot else return chart.deck
  chart.stacks.first_where(stack => stack.place == place)?.tubs else []
}

type Doing = nothing | moving | correcting

// A tub is free if there's none on top of it.
view TubRow(chart: Chart, placed: PlacedTub, is_free: Bool, is_in_the_way: Bool) {
  live decision = calls.deciding_on(placed)
  live name = "tub {placed.tub.number}"
  var doing = Doing.nothing

  <li class="stack">
    <div class="row facts">
      <SpeciesName species={placed.tub.lot.species}/>
      <span class="muted">"Caught {day_text(placed.tub.lot.caught)} · {@name}"</span>
      if is_in_the_way { <span class="badge danger end">"In the way"</span> }
    </div>
    if @doing is :correcting {
      <CorrectionForm tub={placed.tub} on.close={@doing = :nothing}/>
    } else if @doing is :moving and is_free {
      <MoveForm
        chart={chart}
        placed={placed}
        on.put={await Server.tubs.move(@decision.seen, :stack(value.place), value.may_bury)}
        on.close={@doing = :nothing}
      />
    } else {
      <div class="row">
        if is_free {
          <button aria-label="Move {@name}" on.click={@doing = :moving}>"Move"</button>
        }
        if is_free and placed.spot is not :deck {
          <button
            aria-label="Set aside {@name}"
            on.click={await Server.tubs.move(@decision.seen, :deck, [])}
          >
            "Set aside"
          </button>
        }
        <button aria-label="Correct {@name}" on.click={@doing = :correcting}>"Correct"</button>
        if is_free {
          <button
            aria-label="Take back {@name}"
            on.click={
              if await confirm_taking_back(@name) { await Server.tubs.take_back(@decision.seen) }
            }
          >
            "Take back"
          </button>
        }
      </div>
    }
  </li>
}

fn confirm_taking_back(name: Str) -> Bool {
  await dialog.confirm(
    "Take back {name}?",
    detail: "This is for a tub that was recorded by mistake. It won't count in the catch.",
    accept: "Take it back",
    is_destructive: true,
  )
}
