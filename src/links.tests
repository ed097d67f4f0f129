// Getting from one screen to another.
import test_tabs { css }
import server/scenarios
import ./boat { deckhand, mate_with_hold, set_in_port, voyage }
import ./main { play }
import ./trips

with scenarios, test_tabs

test "the menu leads back to the hold" {
  play(() => {
    tab = deckhand("jon").open_tab("/landing")
    expect tab.texts(css("nav [aria-current]")) == ["Landing"]
    tab.click("Hold")
    expect tab.address() == "/" and tab.is_visible("The hold")
    expect tab.texts(css("nav [aria-current]")) == ["Hold"]
  })
}

// This finds the links by itself, so it covers any that's added to these screens.
test "every link on every screen leads to a screen" {
  set_time_limit(2m)
  play(() => {
    mate = mate_with_hold(1, 1, 3)
    for _ in 0..2 {
      set_in_port(mate, true)
      mate.send(Server.trips.start_next(voyage(mate)))
    }

    start = each("/", "/landing", "/order", "/catch?trip=2", "/layout", "/people", "/account")
    tab = mate.open_tab(start)
    for label in tab.texts(css("a")) {
      link = css("a", text: label)
      address = tab.attribute(link, "href")
      tab.click(link)
      expect tab.address() == address and tab.count(css(".shell h1")) == 1
      tab.visit(start)
    }
  })
}
