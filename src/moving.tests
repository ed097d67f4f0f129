// Moving, correcting and taking back tubs.
import calls { Edit, Seen }
import tasks
import test_tabs { css }
import server/scenarios { becomes_true, wait }
import ../share/sketch { lot }
import ../share/species { Species }
import ./boat {
  aboard, advice, contents, deckhand, drawn, mate_with_hold, move_tub, place, set_order, stow_all,
}
import ./main { play }
import ./tubs

with scenarios

test "only the top tub can be moved or taken back" {
  play(() => {
    mate = mate_with_hold(1, 2, 3)
    stow_all(mate, "A1", [:tusk, :ling, :cod])
    is_buried = "Tub 2 is under another. Only the top tub of A1 can be lifted."
    expect move_tub(mate, 2, :deck) fails e and e.message == is_buried
    expect mate.send(Server.tubs.take_back(Seen.of(aboard(mate, 2)))) fails e
      and e.message == is_buried

    move_tub(mate, 3, :deck)
    mate.send(Server.tubs.take_back(Seen.of(aboard(mate, 2))))
    move_tub(mate, 1, :stack(place("A2")))
    expect contents(mate) == "A2: tusk; deck: cod"
    expect mate.send(Server.tubs.stow(place("A1"), lot(:cod), [])) == 4
  })
}

test "a tub stays where it was if it can't be put down" {
  play(() => {
    mate = mate_with_hold(1, 3, 2)
    stow_all(mate, "A1", [:ling])
    stow_all(mate, "A2", [:tusk, :tusk])
    stow_all(mate, "A3", [:cod])
    expect move_tub(mate, 1, :stack(place("A1"))) fails e and e.message == "Tub 1 is already on A1."
    expect move_tub(mate, 1, :stack(place("A2"))) fails e and e.message.contains("no room")
    expect move_tub(mate, 1, :stack(place("A3"))) fails e and e.message.contains("landed sooner")
    expect contents(mate) == "A1: ling; A2: tusk tusk; A3: cod"
  })
}

test "a tick only buries the tubs that it was warned of" {
  play(() => {
    mate = mate_with_hold(1, 2, 3)
    stow_all(mate, "A1", [:ling])
    stow_all(mate, "A2", [:cod, :cod])
    var restack = tubs.Instruction { placed: aboard(mate, 1), to: :stack(place("A2")) }
    for number in [2, 3] {
      expect mate.send(Server.tubs.tick_off(Seen.of(restack))) fails e
        and e.message == "A2 now has cod in it, which is landed sooner, so nothing was saved."
      restack.may_bury.push(aboard(mate, number).tub)
    }

    mate.send(Server.tubs.tick_off(Seen.of(restack)))
    expect contents(mate) == "A2: cod cod ling"
  })
}

test "of two deckhands who lift the same tub at once, one is told where it went" {
  play(() => {
    stow_all(mate_with_hold(1, 1, 3), "A1", [:ling, :cod])
    crew = [deckhand("jon"), deckhand("ari")]
    lifting = Server.tubs.move(Seen.of(aboard(crew[0], 2)), :deck, [])
    replies = simulate(only: [], () => tasks.map_index(2, i => crew[i].post_call(lifting)))
    expect replies.count(reply => reply.status() == 200) == 1
    expect replies.any(
      reply => reply.contains("Someone got to tub 2 first. It's now cod, on deck.")
    )
    expect contents(crew[0]) == "A1: ling; deck: cod"
  })
}

test "a tub is corrected where it lies, and then can't be handled as it was" {
  play(() => {
    mate = mate_with_hold(1, 1, 3)
    stow_all(mate, "A1", [:ling, :cod, :cod])
    move_tub(mate, 3, :deck)
    as_cod = Seen.of(aboard(mate, 3))
    _ = mate.send(Server.tubs.correct(1, Edit.of(lot(:ling), lot(:tusk))))
    _ = mate.send(Server.tubs.correct(3, Edit.of(lot(:cod), lot(:saithe))))
    expect contents(mate) == "A1: tusk cod; deck: saithe"

    expect mate.send(Server.tubs.take_back(as_cod)) fails e and e.code == "changed_elsewhere"
    expect mate.send(Server.tubs.correct(1, Edit.of(lot(:ling), lot(:cod)))) fails e
      and e.code == "changed_elsewhere"
    expect mate.send(Server.tubs.correct(2, Edit.of(lot(:cod), lot(:cod, day: 2)))) fails e
      and e.message == "Tub 2 was recorded on 1 March, so its catch day can't be later than that."
    expect mate.send(Server.tubs.correct(9, Edit.of(lot(:cod), lot(:ling)))) fails e
      and e.message == "Tub 9 is no longer aboard."
  })
}

// ## Through the page

test "a deckhand digs out the cod, by way of another stack and the deck" with test_tabs {
  play(() => {
    mate = mate_with_hold(1, 2, 3)
    stow_all(mate, "A1", [:cod, :tusk, :ling])
    tab = deckhand("jon").open_tab("/")
    tab.click("Stack A1")
    expect tab.texts(css(".facts span")).join(", ")
      == "Ling, Caught Mar 1 · tub 3, In the way, Tusk, Caught Mar 1 · tub 2, In the way, Cod, Caught Mar 1 · tub 1"
    for verb in ["Move", "Set aside", "Take back"] { expect not tab.is_visible("{verb} tub 2") }

    tab.click("Set aside tub 3")
    tab.click("Move tub 2")
    expect tab.texts(css(".others option")) == ["Another stack…", "A2"]
    tab.click("Put tusk on A2")
    tab.click("Close")
    expect tab.texts(css(".deck .tub")) == ["Ling 1"]
    tab.click("On deck")
    tab.click("Move tub 3")
    tab.click("Put ling on A2")
    expect contents(mate) == "A1: cod; A2: tusk ling"
  })
}

test "a deckhand corrects a buried tub, and takes back one that was recorded twice" with test_tabs {
  play(() => {
    stow_all(mate_with_hold(1, 1, 3), "A1", [:ling, :cod, :cod])
    tab = deckhand("jon").open_tab("/")
    tab.click("Stack A1")
    tab.click("Correct tub 1")
    tab.type("Species in the tub", "Tusk")
    tab.type("Catch day", "2026-02-27")
    tab.click("Save")
    expect tab.is_visible("That catch day is over 30 days ago. Check the date.")
    tab.type("Catch day", "2027-02-27")
    tab.click("Save")
    tab.click("Take back tub 3")
    tab.click("Take it back")
    tab.click("Close")
    expect drawn(tab, "A1") == ["Cod 1", "Tusk 27"]
  })
}

test "a move is suggested by the mate's order, and asks before burying anything" with test_tabs {
  play(() => {
    mate = mate_with_hold(1, 3, 3)
    set_order(mate, [:ling])
    stow_all(mate, "A1", [:cod])
    stow_all(mate, "A2", [:ling])
    tab = deckhand("jon").open_tab("/")
    tab.click("Stack A1")
    tab.click("Move tub 1")
    expect advice(tab) == "A3 | Suggested | Starts a new stack."
    tab.type("Another stack", "A2 (buries 1 tub)")
    tab.click("Put cod on A2")
    tab.click("Cancel")
    expect contents(mate) == "A1: cod; A2: ling"
    tab.click("Put cod on A2")
    tab.click("Put it there anyway")
    expect contents(mate) == "A2: ling cod"
  })
}

test "a move that goes stale on its way to the server buries nothing" with test_tabs {
  play(() => {
    mate = mate_with_hold(1, 2, 3)
    stow_all(mate, "A1", [:ling])
    tab = deckhand("jon").open_tab("/")
    tab.click("Stack A1")
    tab.click("Move tub 1")
    tab.set_network(:late_request(2s))
    tab.click("Put ling on A2")
    stow_all(mate, "A2", [:cod])
    refusal = "A2 now has cod in it, which is landed sooner, so nothing was saved."
    expect becomes_true(10s, () => tab.has_text(css("body"), refusal))
    expect contents(mate) == "A1: ling; A2: cod"
  })
}

test "no tub on deck is under another, and one is only taken back after a yes" with test_tabs {
  play(() => {
    mate = mate_with_hold(1, 1, 3)
    stow_all(mate, "A1", [:cod, :ling])
    for number in [2, 1] { move_tub(mate, number, :deck) }
    tab = deckhand("jon").open_tab("/")
    tab.click("On deck")
    expect tab.is_visible("Move tub 1") and not tab.has_text(css(".held"), "In the way")
    tab.click("Take back tub 1")
    tab.click("Cancel")
    expect contents(mate) == "deck: cod ling"
  })
}

test "a slow save doesn't lose what's been corrected since" with test_tabs {
  play(() => {
    mate = mate_with_hold(1, 1, 3)
    stow_all(mate, "A1", [:cod])
    tab = mate.open_tab("/")
    for button in ["Stack A1", "Correct tub 1"] { tab.click(button) }
    tab.type("Species in the tub", "Tusk")
    tab.set_network(each(:late_request(2s), :late_reply(2s)))
    tab.click("Save")
    wanted = each(Species.ling, :cod)
    tab.type("Species in the tub", wanted.label)
    wait(10s)
    expect contents(mate) == "A1: tusk"
    tab.click("Save")
    expect contents(mate) == "A1: {wanted.name}" and not tab.is_visible("Save")
  })
}
