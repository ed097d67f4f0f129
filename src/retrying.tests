// Scenes in which a stow's replies are lost, so that the page can't say whether it was saved.
import random
import test_tabs { BrowserTab, css }
import server/scenarios { TestClient, becomes_true, wait }
import ./boat { FewSeeds, advice, contents, mate_with_hold, tubs_in }
import ./hold
import ./logbook
import ./main { play }
import ./tally

with scenarios, test_tabs

const doubt = "This may or may not have been saved. Please check."

pub fn stow_in_doubt(tab: BrowserTab) {
  tab.click("Cod")
  tab.set_network(:lost_reply(1000))
  tab.click("Stow cod on A1")
  wait(1m)
  tab.set_network(:ok)
  expect tab.is_visible(doubt)
}

// How many tubs the chart, the catch and the log have.
pub fn counts(crew: TestClient) -> (Int, Int, Int) {
  (
    crew.send(Server.hold.chart()).stacks.sum(stack => stack.tubs.size),
    crew.send(Server.tally.of_trip(none)).rows.sum(row => row.total),
    crew.send(Server.logbook.of_trip(none)).count(entry => entry.event is :stowed(_, _)),
  )
}

test "pressing a species begins a new tub, though the last one like it was in doubt" {
  set_time_limit(2m)
  play(() => {
    mate = mate_with_hold(1, 2, 4)
    tab = mate.open_tab("/")
    stow_in_doubt(tab)
    for button in ["Dismiss", "Start again"] {
      if each(true, false) { tab.click(button) }
    }

    wait(20m, jumps: 10)
    for button in ["Cod", "Stow cod on A1"] { tab.click(button) }
    expect counts(mate) == (2, 2, 2) and contents(mate) == "A1: cod cod"
    expect tab.is_visible("Tub 2 is on A1.")
  })
}

test "pressing only Stow again is another try for the same tub" {
  play(() => {
    mate = mate_with_hold(1, 2, 4)
    tab = mate.open_tab("/")
    stow_in_doubt(tab)
    if each(true, false) { tab.click("Dismiss") }
    tab.click("Stow cod on A1")
    expect counts(mate) == (1, 1, 1) and tab.is_visible("Tub 1 is on A1.")
  })
}

test "a try with another stack or day is refused, if the tub has been recorded" {
  play(() => {
    mate = mate_with_hold(1, 2, 4)
    tab = mate.open_tab("/")
    stow_in_doubt(tab)
    if each(true, false) { tab.click("Stack A2") } else { tab.type("Caught", "Yesterday, Feb 28") }
    for reason in ["Your earlier try was saved", "was already recorded, as tub 1 on A1"] {
      tab.click(css(".big"))
      expect tab.has_text(css("#notices"), reason) and counts(mate) == (1, 1, 1)
    }

    for button in ["Cod", css(".big")] { tab.click(button) }
    expect counts(mate) == (2, 2, 2)
  })
}

test "a tub in doubt that has filled its stack isn't recorded again on the next one" {
  play(() => {
    mate = mate_with_hold(1, 2, 1)
    tab = mate.open_tab("/")
    stow_in_doubt(tab)
    expect becomes_true(15s, () => advice(tab).starts_with("A1 | No room"))
    expect tab.is_disabled("Stow cod on A1")
    for button in ["Use A2, as suggested", "Stow cod on A2", "Stow cod on A2"] { tab.click(button) }
    expect tab.has_text(css("#notices"), "was already recorded, as tub 1 on A1")
    expect counts(mate) == (1, 1, 1)

    for button in ["Cod", "Stow cod on A2"] { tab.click(button) }
    expect tab.is_visible("Tub 2 is on A2.") and contents(mate) == "A1: cod; A2: cod"
  })
}

test "a species that's pressed while the last tub's replies are being lost begins a new tub" {
  play(() => {
    mate = mate_with_hold(1, 2, 4)
    tab = mate.open_tab("/")
    tab.click("Cod")
    tab.set_network(:lost_reply(1000))
    tab.click("Stow cod on A1")
    wait(5s)
    tab.click("Cod")
    wait(1m)
    tab.set_network(:ok)
    tab.click("Stow cod on A1")
    expect counts(mate) == (2, 2, 2) and tab.is_visible("Tub 2 is on A1.")
  })
}

test "a stack that's picked during a slow save is for a new tub, once that save has succeeded" {
  play(() => {
    mate = mate_with_hold(1, 2, 4)
    tab = mate.open_tab("/")
    tab.click("Cod")
    tab.set_network(:late_reply(1500ms))
    for button in ["Stow cod on A1", "Stack A2"] { tab.click(button) }
    wait(3s)
    tab.click("Stow cod on A2")
    expect contents(mate) == "A1: cod; A2: cod"
  })
}

// ## Generated watches

// Presses Stow on a link of any kind, waits for the outcome, and returns any success that's shown.
fn try_stowing(tab: BrowserTab, edit rng: random.Rng) -> Text? {
  match rng.below(5) {
    0 | 1 => tab.set_network(:lost_reply(1000), optional: true)
    2 => tab.set_network(:lost_request(1000), optional: true)
    else => {}
  }

  tab.click(css(".big"))
  _ = becomes_true(1m, () => tab.count(css(".big[aria-busy=true]")) == 0)
  said = tab.screen().lines().first_where(line => line.starts_with("Tub "))
  tab.set_network(:ok)
  wait(10s)
  said.map(line => Text(line.cut('.').0))
}

test "each press of a species is one tub at most, and the one that the page names" (
  seed: FewSeeds,
) {
  set_time_limit(5m)
  play(() => {
    var rng = random.new(seed)
    mate = mate_with_hold(1, 2, 8)
    wait(14h + 57m)  // so that midnight comes partway through
    tab = mate.open_tab("/")
    for _ in 0..4 {
      earlier = counts(mate).0
      if tab.is_visible("Start again") and rng.below(2) == 0 { tab.click("Start again") }
      tab.click("Cod")
      for _ in 0..=rng.below(4) {
        stack = tab.texts(css(".target"))[0]
        said = try_stowing(tab, edit rng)
        expect counts(mate).0 - earlier is 0 | 1
        if said is some(success) {
          expect success == "Tub {earlier + 1} is on {stack}"
          expect tubs_in(mate, stack).last()?.number == earlier + 1
          break
        }

        expect tab.is_visible(css("#notices"))
        if rng.below(2) == 0 { tab.click(css("#notices > :last-child button")) }
        if rng.below(4) == 0 { tab.click("Stack A{1 + rng.below(2)}") }
      }
    }
  })
}
