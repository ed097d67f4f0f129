// Scenes of stowing as 1 March becomes 2 March.
import test_tabs { BrowserTab, css }
import server/scenarios { TestClient, move_clock, wait }
import ./boat { drawn, mate_with_hold, stow_all, tubs_in }
import ./main { play }
import ./retrying { counts, stow_in_doubt }

with scenarios, test_tabs

const refusal = "The day has changed, so nothing was saved. Check the catch day, and press again."

// Returns the mate, whose Hold screen is open at 23:50.
fn before_midnight() -> (TestClient, BrowserTab) {
  mate = mate_with_hold(1, 2, 4)
  wait(14h + 50m)
  tab = mate.open_tab("/")
  (mate, tab)
}

fn catch_days(crew: TestClient) -> Text {
  tubs_in(crew, "A1").map(tub => "{tub.lot.caught}").join(" ")
}

fn day_on_panel(tab: BrowserTab) -> Text {
  tab.texts(css(".catch-day option[value='{tab.value("Caught")}']"))[0]
}

// The link is down until five seconds after the press, which is at 00:10.
fn stow_in_an_outage(tab: BrowserTab) {
  tab.set_network(:offline)
  wait(20m)
  for button in ["Cod", "Stow cod on A1"] { tab.click(button) }
  wait(5s)
  tab.set_network(:ok)
  wait(10s)
}

test "a screen that's left open past midnight stows the new day's catch" {
  play(() => {
    mate = mate_with_hold(1, 2, 3)
    wait(14h + 58m)
    tab = mate.open_tab("/")
    expect tab.value("Caught") == "2027-03-01"
    if each(false, true) {
      for day in ["Yesterday, Feb 28", "Today, Mar 1"] { tab.type("Caught", day) }
    }

    wait(4m)
    tab.click("Cod")
    tab.click("Stow cod on A1")
    expect drawn(tab, "A1") == ["Cod 2"]
  })
}

test "a stow as Today is refused if the panel still showed yesterday, and the next press works" {
  play(() => {
    (mate, tab) = before_midnight()
    stow_in_an_outage(tab)
    expect catch_days(mate) == "" and tab.is_visible(refusal)
    expect day_on_panel(tab) == "Today, Mar 2"
    tab.click("Stow cod on A1")
    expect catch_days(mate) == "2027-03-02" and tab.is_visible("Tub 1 is on A1.")
  })
}

test "after that refusal, the tub can be stowed as Yesterday, which then stays picked" {
  play(() => {
    (mate, tab) = before_midnight()
    stow_in_an_outage(tab)
    expect tab.is_visible(refusal)
    tab.type("Caught", "Yesterday, Mar 1")
    tab.click("Stow cod on A1")
    expect catch_days(mate) == "2027-03-01" and tab.is_visible("Tub 1 is on A1.")
    expect day_on_panel(tab) == "Yesterday, Mar 1"
  })
}

test "a day that was picked as an earlier one is saved as picked" {
  play(() => {
    (mate, tab) = before_midnight()
    tab.type("Caught", "Yesterday, Feb 28")
    stow_in_an_outage(tab)
    expect catch_days(mate) == "2027-02-28" and not tab.is_visible(refusal)
  })
}

test "a stow that's saved just before midnight succeeds, though its reply comes after" {
  play(() => {
    (mate, tab) = before_midnight()
    tab.click("Cod")
    wait(9m + 50s)
    tab.set_network(:lost_reply(1000))
    tab.click("Stow cod on A1")
    wait(20s)
    tab.set_network(:ok)
    expect test_tabs.becomes_true(15s, () => tab.is_visible("Tub 1 is on A1."))
    expect catch_days(mate) == "2027-03-01"
  })
}

test "a slow save clears the panel if it's back at Today, on a screen that was opened yesterday" {
  play(() => {
    (mate, tab) = before_midnight()
    wait(12m)
    tab.click("Cod")
    tab.set_network(:late_reply(1500ms))
    tab.click("Stow cod on A1")
    for day in ["Yesterday, Mar 1", "Today, Mar 2"] { tab.type("Caught", day) }
    wait(3s)
    expect catch_days(mate) == "2027-03-02" and not tab.is_visible("Start again")
  })
}

test "a press just before midnight is refused if it arrives after" {
  play(() => {
    (mate, tab) = before_midnight()
    stow_all(mate, "A1", [:cod])
    for button in ["Ling", "Stack A1"] { tab.click(button) }
    wait(9m + 55s)
    tab.click("Stow ling on A1")

    // Either the warning or the link holds it up.
    is_by_link = each(true, false)
    if is_by_link { tab.set_network(:offline) } else { wait(10s) }
    tab.click("Put it there anyway")
    if is_by_link { wait(10s) }
    tab.set_network(:ok)
    wait(10s)
    expect catch_days(mate) == "2027-03-01" and tab.is_visible(refusal)
    for button in ["Stow ling on A1", "Put it there anyway"] { tab.click(button) }
    expect catch_days(mate) == "2027-03-01 2027-03-02"
  })
}

test "another try doesn't record the tub twice after midnight, or days later" {
  set_time_limit(2m)
  play(() => {
    mate = mate_with_hold(1, 2, 4)
    wait(14h + 55m)
    tab = mate.open_tab("/")
    stow_in_doubt(tab)
    tab.click("Dismiss")
    wait(5m)

    // By then the server has forgotten the call itself.
    if each(false, true) { move_clock(72h) }
    wait(5s)
    tab.click("Stow cod on A1")

    // The catch day has moved on, so the page stops one press to say what it knows of the first.
    expect tab.has_text(css("#notices"), "Your earlier try")
    tab.click("Stow cod on A1")
    expect counts(mate) == (1, 1, 1) and tab.is_visible("Tub 1 is on A1.")
  })
}
