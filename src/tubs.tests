import tasks
import server/scenarios { anonymous, kill, start }
import ../share/sketch { lot }
import ../share/stacks { Dimensions }
import ./boat {
  aboard, contents, deckhand, mate_with_hold, place, resize_hold, set_order, stow_all, tubs_in,
}
import ./hold_plan
import ./main { play }

test "tubs are stacked in the order that they're stowed, up to the stack's height" with scenarios {
  play(() => {
    (_, jon) = (mate_with_hold(1, 2, 2), deckhand("jon"))
    stow_all(jon, "A2", [:ling, :cod])
    expect stow_all(jon, "A2", [:cod]) fails e
      and e.message == "A2 has no room left, so nothing was saved. Pick another stack."
    expect stow_all(jon, "A3", [:cod]) fails e and e.message.contains("no longer has a stack A3")
    expect stow_all(anonymous(), "A1", [:cod]) fails e and e.kind is :signed_out
    expect contents(jon) == "A2: ling cod"
  })
}

test "four deckhands race for a stack's last two places, and exactly two get them" with scenarios {
  play(() => {
    stow_all(mate_with_hold(1, 1, 3), "A1", [:cod])
    crew = ["jon", "ari", "una", "eva"].map(name => deckhand(name))
    stowing = Server.tubs.stow(place("A1"), lot(:cod), [])
    replies = simulate(only: [], () => tasks.map_index(crew.size, i => crew[i].post_call(stowing)))
    expect replies.count(reply => reply.status() == 200) == 2
    expect replies.count(reply => reply.contains("A1 has no room left")) == 2
    expect contents(crew[0]) == "A1: cod cod cod"
  })
}

type Rival = move | lower | remove

test "a stow races a move or the mate for a stack's last place, and only one wins" with scenarios {
  play(() => {
    (mate, jon) = (mate_with_hold(1, 2, 1), deckhand("jon"))
    stow_all(mate, "A1", [:ling])
    usual = Dimensions { rows: 1, bays: 2, height: 1 }
    (rival, if_it_wins) =
      each((Rival.move, "A2: ling"), (:lower, "A1: ling"), (:remove, "A1: ling"))
    moving = Server.tubs.move(Seen.of(aboard(mate, 1)), :stack(place("A2")), [])
    shrinking = Server.hold_plan.resize(Edit.of(usual, Dimensions { ..usual, bays: 1 }))
    replies = simulate(only: [], () => tasks.map_index(2, i => match (i, rival) {
      (0, _) => jon.post_call(Server.tubs.stow(place("A2"), lot(:cod), []))
      (_, :move) => mate.post_call(moving)
      (_, :lower) => mate.post_call(Server.hold_plan.set_height(place("A2"), 0))
      (_, :remove) => mate.post_call(shrinking)
    }))

    expect replies.map(reply => reply.status()).sorted() == [200, 400]
    expect contents(jon)
      == if replies[0].status() == 200 { "A1: ling; A2: cod" } else { if_it_wins }
  })
}

test "an earlier species is only buried by someone who has said so" with scenarios {
  play(() => {
    mate = mate_with_hold(1, 1, 3)
    stow_all(mate, "A1", [:ling])
    set_order(mate, [:ling])
    expect mate.send(Server.tubs.stow(place("A1"), lot(:cod), [])) fails e
      and e.message == "A1 now has ling in it, which is landed sooner, so nothing was saved."
    expect mate.send(Server.tubs.stow(place("A1"), lot(:cod), tubs_in(mate, "A1"))) == 2
  })
}

test "a catch day is today or one of the 30 before" {
  today = lot(:cod, day: 1).caught
  check_catch_day(today.plus_days(each(0, -30)) else never, today)
  expect check_catch_day(today.plus_days(each(1, -31, 40_000)) else never, today) fails _
  expect check_catch_day(today.plus_days(1) else never, today) fails e
    and e.message == "The catch day can't be later than today."
}

test "the hold can't shrink around its tubs" with scenarios {
  play(() => {
    mate = mate_with_hold(1, 2, 3)
    stow_all(mate, "A2", [:cod, :cod])
    too_low = "A2 has 2 tubs in it, so it can't be lowered to 1."
    expect mate.send(Server.hold_plan.set_height(place("A2"), 1)) fails e and e.message == too_low
    expect resize_hold(mate, Dimensions { rows: 1, bays: 2, height: 1 }) fails e
      and e.message == too_low
    expect resize_hold(mate, Dimensions { rows: 1, bays: 1, height: 3 }) fails e
      and e.message == "A2 has tubs in it. Move them before you shrink the hold."
    resize_hold(mate, Dimensions { rows: 2, bays: 2, height: 2 })
    expect contents(mate) == "A2: cod cod"
  })
}

test "a tub is recorded once, through a crash, a failing disk and a restart" with scenarios {
  play(() => {
    mate = mate_with_hold(1, 1, 3)
    same_call = mate.with_header("idempotency-key", "first-tub")
    stowing = Server.tubs.stow(place("A1"), lot(:cod), [])
    _ = simulate(() => same_call.post_call(stowing))
    expect same_call.send(stowing) == 1
    kill()
    start([])
    expect same_call.send(stowing) == 1 and contents(mate) == "A1: cod"
  })
}

test "tries for one tub record it once, though they race or follow a restart" with scenarios {
  play(() => {
    mate = mate_with_hold(1, 1, 1)
    stowing = Server.tubs.stow(place("A1"), lot(:cod), [], is_today: true, pick: "first")
    replies = simulate(only: [], () => tasks.map_index(3, _ => mate.post_call(stowing)))
    expect replies.all(reply => reply.status() == 200)
    kill()
    start([])
    expect mate.send(stowing) == 1 and contents(mate) == "A1: cod"
  })
}
