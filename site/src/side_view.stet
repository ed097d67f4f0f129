// The hold, drawn from the port side with the bow on the left. Each row is a slice of the boat.
import ../../share/landing_order { is_in_the_way }
import ../../share/species { Species }
import ../../share/stacks { DeckLimit, Lot, Place, Row, row_letter, Stack, Tub }
import ./labels { lot_text }

// A stack to draw attention to, and the tub that's about to go on it, if one is.
pub data Highlight { place: Place, incoming: Lot? = none }

pub view SideView(
  stacks: [Stack],
  order: [Species],
  highlights: [Highlight] = [],
  can_press: Bool = true,
  on.press: Place,
) {
  live last_row = stacks.last()?.place.row else 1

  <div class="side-view">
    for row in 1..=@last_row {
      <div class="slice" role="group" aria-label="Row {row_letter(row)}">
        <div class="topside">
          <p><b>"Row {row_letter(row)}"</b>{outer_row_caption(row, @last_row)}</p>
          <Wheelhouse/>
        </div>
        <div class="hull">
          <div class="bow"></div>
          <div class="bays">
            for stack in stacks if stack.place.row == row {
              <StackColumn
                stack={stack}
                order={order}
                highlight={highlights.first_where(it => it.place == stack.place)}
                disabled={not can_press}
                on.click={on.press(stack.place)}
              />
            }
          </div>
          <div class="stern"></div>
        </div>
      </div>
    }
  </div>
  <p class="key muted">
    <span>"A tub shows its species and the day of the month it was caught."</span>
    <span><i class="tub in-the-way species-other"></i>"In the way of an earlier species"</span>
  </p>
}

// The tubs that have been set aside.
pub view Deck(tubs: [Tub], limit: DeckLimit?, on.press) {
  if limit is not none or not tubs.is_empty() {
    <button class="plain deck" aria-label="On deck" on.click={on.press()}>
      <b>"On deck"</b>
      if limit is some(most) { <span class="fullness">"{tubs.size} of {most}"</span> }
      for tub in tubs { <TubShape lot={tub.lot}/> }
    </button>
  }
}

fn outer_row_caption(row: Row, last_row: Row) -> Str {
  if last_row == 1 { return "" }
  if row == 1 { " · port side" } else if row == last_row { " · starboard side" } else { "" }
}

view StackColumn(stack: Stack, order: [Species], highlight: Highlight?, ...button) {
  <button
    type="button"
    class="plain column"
    class.highlighted={highlight is not none}
    class.closed={stack.height == 0}
    aria-label="Stack {stack.place.name()}"
    title={describe(stack)}
    ...
  >
    <span class="levels">
      for level in reverse 0..stack.height {
        if stack.tubs.get(level) is some(tub) {
          <TubShape lot={tub.lot} class.in-the-way={is_in_the_way(stack.tubs, level, order)}/>
        } else if level == stack.tubs.size and highlight?.incoming is some(lot) {
          <TubShape lot={lot} class="incoming"/>
        } else {
          <span class="free"></span>
        }
      }
    </span>
    <span class="name">{stack.place.name()}</span>
  </button>
}

fn describe(stack: Stack) -> Text {
  if stack.height == 0 { return "Closed" }
  if stack.tubs.is_empty() { return "Empty, with room for {stack.height}" }
  from_top = stack.tubs.reversed().map(tub => lot_text(tub.lot)).join("; ")
  "{stack.tubs.size} of {stack.height}. From the top: {from_top}"
}

view TubShape(lot: Lot, ...span) {
  <span class="tub species-{lot.species.name}" ...>
    <b>{lot.species.mark}</b>
    " {lot.caught.day}"
  </span>
}

view Wheelhouse() {
  <svg class="wheelhouse" viewBox="0 0 120 36" aria-hidden="true">
    <path d="M14 36 8 14h44V2h2v4h9v2h-9v6h20v9h12V12h10l2 11h12l4 13z"/>
    <path class="windows" d="M14 18h11v7h-9zM29 18h11v7H29zM44 18h11v7H44zM59 18h10v7H59z"/>
  </svg>
}
