// Scenes of stowing on a bad link, as 1 March becomes 2 March.
import test_tabs { BrowserTab, css }
import server/scenarios { TestClient, wait }
import ./boat { mate_with_hold, stow_all, tubs_in }
import ./main { play }

with scenarios, test_tabs

const refusal = "The day has changed, so nothing was saved. Check the catch day, and press again."

// Returns the mate, whose Hold screen is open at 23:50.
fn before_midnight() -> (TestClient, BrowserTab) {
  mate = mate_with_hold(1, 2, 4)
  wait(14h + 50m)
  tab = mate.open_tab("/")
  (mate, tab)
}

fn catch_days(crew: TestClient) -> Text {
  tubs_in(crew, "A1").map(tub => "{tub.lot.caught}").join(" ")
}

fn day_on_panel(tab: BrowserTab) -> Text {
  tab.texts(css(".catch-day option[value='{tab.value("Caught")}']"))[0]
}

// The link is down until five seconds after the press, which is at 00:10.
fn stow_in_an_outage(tab: BrowserTab) {
  tab.set_network(:offline)
  wait(20m)
  for button in ["Cod", "Stow cod on A1"] { tab.click(button) }
  wait(5s)
  tab.set_network(:ok)
  wait(10s)
}

test "a stow as Today is refused if the panel still showed yesterday, and the next press works" {
  play(() => {
    (mate, tab) = before_midnight()
    stow_in_an_outage(tab)
    expect catch_days(mate) == "" and tab.is_visible(refusal)
    expect day_on_panel(tab) == "Today, Mar 2"
    tab.click("Stow cod on A1")
    expect catch_days(mate) == "2027-03-02" and tab.is_visible("Tub 1 is on A1.")
  })
}

test "a day that was picked as an earlier one is saved as picked" {
  play(() => {
    (mate, tab) = before_midnight()
    tab.type("Caught", "Yesterday, Feb 28")
    stow_in_an_outage(tab)
    expect catch_days(mate) == "2027-02-28" and not tab.is_visible(refusal)
  })
}

test "a stow that's saved just before midnight succeeds, though its reply comes after" {
  play(() => {
    (mate, tab) = before_midnight()
    tab.click("Cod")
    wait(9m + 50s)
    tab.set_network(:lost_reply(1000))
    tab.click("Stow cod on A1")
    wait(20s)
    tab.set_network(:ok)
    expect test_tabs.becomes_true(15s, () => tab.is_visible("Tub 1 is on A1."))
    expect catch_days(mate) == "2027-03-01"
  })
}

test "a press just before midnight is refused if it arrives after" {
  play(() => {
    (mate, tab) = before_midnight()
    stow_all(mate, "A1", [:cod])
    for button in ["Ling", "Stack A1"] { tab.click(button) }
    wait(9m + 55s)
    tab.click("Stow ling on A1")

    // Either the warning or the link holds it up.
    is_by_link = each(true, false)
    if is_by_link { tab.set_network(:offline) } else { wait(10s) }
    tab.click("Put it there anyway")
    if is_by_link { wait(10s) }
    tab.set_network(:ok)
    wait(10s)
    expect catch_days(mate) == "2027-03-01" and tab.is_visible(refusal)
    for button in ["Stow ling on A1", "Put it there anyway"] { tab.click(button) }
    expect catch_days(mate) == "2027-03-01 2027-03-02"
  })
}
