import test_tabs { becomes_true, css }
import server/scenarios { anonymous }
import ./boat { deckhand, mate_with_hold, move_tub, stow_all }
import ./main { play }

test "the hold's screen shows the last four things done, and by whom" with scenarios, test_tabs {
  play(() => {
    (mate, jon) = (mate_with_hold(1, 2, 3), deckhand("jon"))
    tab = jon.open_tab("/")
    stow_all(jon, "A2", [:tusk, :ling, :cod])
    expect stow_all(jon, "A2", [:cod]) fails _
    move_tub(mate, 3, :deck)
    expect becomes_true(
      15s,
      () => tab.texts(css(".latest .event")) == [
        "Set aside tub 3 (cod) from A2",
        "Stowed tub 3 (cod) on A2",
        "Stowed tub 2 (ling) on A2",
        "Stowed tub 1 (tusk) on A2",
      ],
    )

    authors = tab.texts(css(".latest small")).map(line => Text(line.cut(' ').0))
    expect authors == ["sigrun", "jon", "jon", "jon"]
    expect anonymous().send(Server.logbook.latest()) fails e and e.kind is :signed_out
  })
}
