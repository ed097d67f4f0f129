// The first screen, where deckhands see the hold and stow tubs in it.
import ../../share/stacks { Spot }
import ../../src/hold { Chart }
import ./layout { Shell }
import ./log_entries { LatestEntries }
import ./side_view { Deck, Highlight, SideView }
import ./spot_dialog { SpotDialog }
import ./stow_panel { NextTub, StowPanel }
import ./totals { HoldTotals }
import ./voyage { VoyageHeading }

view HoldScreen() at "/" in Shell {
  live chart = await Server.hold.chart()

  // Nothing is saved at midnight, so only this tells the screen that the catch day has changed.
  task follow_the_date {
    loop {
      await sleep(1m)
      Server.refresh()
    }
  }

  <title>"The hold"</title>
  <main class="flow">
    <header>
      <VoyageHeading title="The hold" voyage={@chart.voyage}/>
      <HoldTotals chart={@chart}/>
    </header>
    if @chart.stacks.is_empty() {
      <NoStacks is_mate={@chart.is_mate}/>
    } else {
      <Stowing chart={@chart}/>
    }
  </main>
}

view Stowing(chart: Chart) {
  var next = NextTub { caught: chart.today }
  var opened: Spot? = none
  live highlights: List<Highlight> = if @next.place is some(place) {
    [Highlight { place, incoming: @next.lot(chart.today) }]
  } else {
    []
  }

  <div class="workbench">
    <StowPanel chart={chart} next={edit @next}/>
    <div class="chart">
      <Deck tubs={chart.deck} limit={chart.deck_limit} on.press={@opened = :deck}/>
      <SideView
        stacks={chart.stacks}
        order={chart.order}
        highlights={@highlights}
        on.press={if @next.species is none { @opened = :stack(value) } else { @next.place = value }}
      />
    </div>
    <LatestEntries/>
  </div>
  if @opened is some(spot) {
    <SpotDialog chart={chart} spot={spot} on.close={@opened = none}/>
  }
}

view NoStacks(is_mate: Bool) {
  <div class="empty">
    <h2>"The hold hasn't been laid out yet"</h2>
    if is_mate {
      <p>"Say how many stacks it has and how high they go, and the crew can start stowing."</p>
      <a class="button primary" href="/layout">"Lay out the hold"</a>
    } else {
      <p>"You can start stowing as soon as the mate has done that."</p>
    }
  </div>
}
