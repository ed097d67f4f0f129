// The first screen, where deckhands see the hold and stow tubs in it.
import ../../src/hold
import ./layout { Shell }

view HoldScreen() at "/" in Shell {
  live chart = await Server.hold.chart()

  <title>"The hold"</title>
  <main class="flow">
    <h1>"The hold"</h1>
    if @chart.stacks.is_empty() {
      <div class="empty"><h2>"The hold hasn't been laid out yet"</h2></div>
    }
  </main>
}
