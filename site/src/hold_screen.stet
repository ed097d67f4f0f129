// The first screen, where deckhands see the hold and stow tubs in it.
import ../../src/hold
import ./layout { Shell }
import ./side_view { SideView }
import ./totals { HoldTotals }

view HoldScreen() at "/" in Shell {
  live chart = await Server.hold.chart()

  <title>"The hold"</title>
  <main class="flow">
    <header>
      <h1>"The hold"</h1>
      <HoldTotals chart={@chart}/>
    </header>
    if @chart.stacks.is_empty() {
      <NoStacks is_mate={@chart.is_mate}/>
    } else {
      <div><SideView stacks={@chart.stacks} order={@chart.order}/></div>
    }
  </main>
}

view NoStacks(is_mate: Bool) {
  <div class="empty">
    <h2>"The hold hasn't been laid out yet"</h2>
    if is_mate {
      <p>"Say how many stacks it has and how high they go, and the crew can start stowing."</p>
      <a class="button primary" href="/layout">"Lay out the hold"</a>
    } else {
      <p>"You can start stowing as soon as the mate has done that."</p>
    }
  </div>
}
