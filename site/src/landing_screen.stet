// Unloading in port. At sea, it shows what that would take.
import ../../share/lifts { Lift, lift_list }
import ../../share/stacks { Spot }
import ../../src/hold { Chart }
import ./last_lifts { LastLifts }
import ./layout { Shell }
import ./lift_views { boat_of, LiftList, NextLift, StopNotice }
import ./lift_watch { Situation }
import ./side_view { Deck, Highlight, SideView }
import ./spot_dialog { SpotDialog }
import ./ticking { ticking }
import ./totals { Figure }
import ./voyage { VoyageButton, VoyageHeading }

view LandingScreen() at "/landing" in Shell {
  live chart = await Server.hold.chart()
  live boat = boat_of(@chart)
  live unloading = lift_list(@boat)
  live planned = @unloading.lifts
  live next = if @chart.voyage.is_in_port { @planned.first() } else { none }
  live ticks = ticking(Situation(@boat, @chart.voyage.is_in_port))
  var opened: Spot? = none

  <title>"Landing"</title>
  <main class="flow">
    <header>
      <VoyageHeading title="Landing" voyage={@chart.voyage}/>
      <dl class="totals">
        <Figure label="Landed" count={@chart.landed_count}/>
        <Figure label="To land" count={@boat.tub_count()}/>
        <Figure label="To set aside" count={@planned.count(lift => lift.to is :deck)}/>
        <Figure label="To restack" count={@planned.count(lift => lift.to is :stack(_))}/>
      </dl>
    </header>
    if @unloading.stop is some(stop) { <StopNotice stop={stop}/> }
    <div class="workbench screen-only">
      <div class="card stack">
        if @next is some(lift) {
          <NextLift lift={lift} ticks={@ticks}/>
        } else {
          <Idle chart={@chart} is_empty={@boat.tub_count() == 0}/>
        }
        if @chart.is_mate {
          <VoyageButton voyage={@chart.voyage} is_empty={@boat.tub_count() == 0}/>
        }
      </div>
      if not @chart.stacks.is_empty() {
        <div class="chart">
          <Deck tubs={@chart.deck} limit={@chart.deck_limit} on.press={@opened = :deck}/>
          <SideView
            stacks={@chart.stacks}
            order={@chart.order}
            highlights={stacks_of(@next)}
            on.press={@opened = :stack(value)}
          />
        </div>
      }
      <LastLifts/>
    </div>
    if not @planned.is_empty() {
      <LiftList planned={@planned} chart={@chart} ticks={@ticks}/>
    }
  </main>
  if @opened is some(spot) {
    <SpotDialog chart={@chart} spot={spot} on.close={@opened = none}/>
  }
}

fn stacks_of(next: Lift?) -> List<Highlight> {
  lift = next else return []
  var marked = List<Highlight>()
  if lift.from is :stack(place) { marked.push(Highlight { place }) }
  if lift.to is :stack(place) { marked.push(Highlight { place, incoming: lift.tub.lot }) }
  marked
}

// Says why there's no next lift.
view Idle(chart: Chart, is_empty: Bool) {
  if not chart.voyage.is_in_port {
    <h2>"Still at sea"</h2>
    <p class="muted">"Lifts can be ticked off once the mate says that the boat is in port."</p>
  } else if is_empty {
    <h2>"Everything is ashore"</h2>
    <p class="muted">"The mate can start the next trip."</p>
  } else {
    <h2>"No next lift"</h2>
    <p class="muted">"The mate can make more room under Layout, or change the order."</p>
  }
}
