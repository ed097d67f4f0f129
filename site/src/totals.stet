// The figures above the chart.
import ../../share/landing_order { count_in_the_way }
import ../../src/hold { Chart }

pub view HoldTotals(chart: Chart) {
  live stowed = chart.stacks.sum(stack => stack.tubs.size)
  live room = chart.stacks.sum(stack => stack.height) - @stowed

  <dl class="totals">
    <Figure label="In the hold" count={@stowed}/>
    <Figure label="Room left" count={@room}/>
    <Figure label="In the way" count={count_in_the_way(chart.stacks, chart.order)}/>
  </dl>
}

pub view Figure(label: Str, count: Int) { <div><dt>{label}</dt><dd>"{count}"</dd></div> }
