// The figures above the chart.
import ../../share/balance { balance_of }
import ../../share/landing_order { count_in_the_way }
import ../../src/hold { Chart }

pub view HoldTotals(chart: Chart) {
  live stowed = chart.stacks.sum(stack => stack.tubs.size)
  live room = chart.stacks.sum(stack => stack.height) - @stowed
  live balance = balance_of(chart.stacks)

  if @balance.rows > 1 {
    <p class="heavy" role="status">
      if @balance.heavy_side() is some(side) {
        <span class="badge warning">"Heavy to {side.name}"</span>
      }
    </p>
  }
  <dl class="totals">
    <Figure label="In the hold" count={@stowed}/>
    <Figure label="Room left" count={@room}/>
    <Figure label="In the way" count={count_in_the_way(chart.stacks, chart.order)}/>
    if @balance.rows > 1 {
      <Figure label="Port" count={@balance.port}/>
      <Figure label="Starboard" count={@balance.starboard}/>
    }
  </dl>
}

pub view Figure(label: Str, count: Int) { <div><dt>{label}</dt><dd>"{count}"</dd></div> }
