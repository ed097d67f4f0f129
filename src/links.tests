// Getting from one screen to another.
import test_tabs
import server/scenarios
import ./boat { deckhand }
import ./main { play }

with scenarios, test_tabs

test "the menu leads back to the hold" {
  play(() => {
    tab = deckhand("jon").open_tab("/landing")
    tab.click("Hold")
    expect tab.address() == "/" and tab.is_visible("The hold")
  })
}
