// Unloading in port. At sea, it shows what that would take.
import ../../share/lifts { Lift, lift_list }
import ../../share/stacks { Spot }
import ../../src/hold { Chart }
import ./last_lifts { LastLifts }
import ./layout { Shell }
import ./lift_views { LiftList, NextLift }
import ./side_view { Deck, Highlight, SideView }
import ./spot_dialog { SpotDialog }
import ./totals { Figure }
import ./voyage { VoyageButton, VoyageHeading }

view LandingScreen() at "/landing" in Shell {
  live chart = await Server.hold.chart()
  live planned = lift_list(@chart.stacks, @chart.deck, @chart.order)
  live next = if @chart.voyage.is_in_port { @planned.first() } else { none }
  var opened: Spot? = none

  <title>"Landing"</title>
  <main class="flow">
    <header>
      <VoyageHeading title="Landing" voyage={@chart.voyage}/>
      <dl class="totals">
        <Figure label="Landed" count={@chart.landed_count}/>
        <Figure label="To land" count={@planned.count(lift => lift.to is :ashore)}/>
        <Figure label="To set aside" count={@planned.count(lift => lift.to is :deck)}/>
      </dl>
    </header>
    <div class="workbench screen-only">
      <div class="card stack">
        if @next is some(lift) {
          <NextLift lift={lift} order={@chart.order}/>
        } else {
          <Idle chart={@chart}/>
        }
        if @chart.is_mate {
          <VoyageButton voyage={@chart.voyage} is_empty={@planned.is_empty()}/>
        }
      </div>
      if not @chart.stacks.is_empty() {
        <div class="chart">
          <Deck tubs={@chart.deck} limit={@chart.deck_limit} on.pick={@opened = :deck}/>
          <SideView
            stacks={@chart.stacks}
            order={@chart.order}
            highlight={source_of(@next)}
            on.pick={@opened = :stack(value)}
          />
        </div>
      }
      <LastLifts/>
    </div>
    if not @planned.is_empty() { <LiftList planned={@planned} chart={@chart}/> }
  </main>
  if @opened is some(spot) {
    <SpotDialog chart={@chart} spot={spot} on.close={@opened = none}/>
  }
}

fn source_of(lift: Lift?) -> Highlight? {
  :stack(place) = (try lift).from else return none
  Highlight { place }
}

// Says why there's no next lift.
view Idle(chart: Chart) {
  if chart.voyage.is_in_port {
    <h2>"Everything is ashore"</h2>
    <p class="muted">"The mate can start the next trip."</p>
  } else {
    <h2>"Still at sea"</h2>
    <p class="muted">"Lifts can be ticked off once the mate says that the boat is in port."</p>
  }
}
