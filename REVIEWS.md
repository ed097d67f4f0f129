# Reviews

## 2027-01-08, of 8dfbf2f
Two bugs were found, and both were seen in Chromium on the built server.

### 1. The list's "Done" records a lift that nobody made, if the next lift has just changed
Each case is in port, with one stack, the usual order and no limit on deck. Jón has Landing open, and uses the "Done" on the list's first row.

- **A new order.** A1 has cod 1 under ling 2, and the row says "A1 Set aside ling". While Jón carries the tub to the deck, the mate puts ling first. Jón presses "Done", which is in the same place on the screen. Tub 2 is recorded as **landed**, though it's on deck.
- **A correction.** The same, but someone corrects tub 2 to cod, and the order stays. Tub 2 is again recorded as landed.
- **Someone else's tick.** A1 has 8 cod, and the top three have been ticked off. The row says "A1 Land cod", for tub 5. Ari ticks that off on his own screen, and a second or two later Jón presses "Done" for the same lift. **Tub 4 is landed too,** so the chart has 3 tubs on A1, where there are 4.

The right answer is that the press is stopped once, and nothing is recorded. NOTES.md says "If the next lift changes while it's on the screen, by someone else's tick, a new order, a new limit or a correction, the next press on its button is stopped once." The large button under "Next lift" does stop it, and so does "Done" when a restack only changes its stack. In these cases there was no message.

### 2. After a save that "may or may not have been saved", the next tub like it isn't recorded
This takes an unusual fault: the replies to a stow are lost for about a minute, while the page's other calls get through. A whole outage didn't cause it, and nor did 15 lost replies.

1. In an empty hold of 1 × 2 stacks, 4 high, press "Cod" and "Stow cod on A1", and lose the replies. In a scene, call `tab.set_network(:lost_reply(1000))` before the press, wait 60s, and then set `:ok`.
2. The page says "This may or may not have been saved. Please check." The chart shows tub 1 on A1, so press "Dismiss" and "Start again".
3. Another tub of cod comes aboard, even 20 minutes later. Press "Cod" and "Stow cod on A1".

The right answer is that tub 2 is recorded, or else that the press is stopped with a reason, since the deckhand has started again with a new tub. The page shows the usual success message, "Tub 1 is on A1.", and clears the panel. A1 still has one tub, so the second is missing from the chart and the catch.

### For the owner to decide
None of these breaks a rule, but each was seen, and could hurt someone.
- **The lift list empties the port side first.** In a full hold of cod, 5 × 12 × 5, its first 120 lifts are rows A and B, which leaves no tubs to port and 120 to starboard. Landing doesn't say "Heavy". The ticket kept the list as it was, but this is the lean that it set out to prevent.
- **"Undo" buttons move when someone else ticks.** A press that was aimed at one lift's "Undo" just after another person's tick undid a different lift, and asked nothing.
- **A closed stack can be reopened unawares.** The later of two saves of its height stands, and nobody is told, so the ladder's place could be suggested again.
- **An invitation from an early release outlives its sender.** One that a mate sent under e917cb4 still let someone in after the upgrade, once that mate had been disabled. README.md warns of it.
- **Any of the crew can put a tub that was landed in this stay back aboard** by calling the server, without an Undo. It's logged.

### What else was tried, and was right
- 45 random boats in Chromium, against a model written from NOTES.md: the sides' totals, "Heavy", 405 suggestions and 899 listed lifts, each of which the server then accepted. Eight of the boats were heavy, and two lists stopped short.
- The largest hold, with 760 tubs upside down and no room on deck. Its list has 1,419 lifts, and a tick held the page up for under half a second.
- A stranger, a deckhand making the mate's calls, a disabled mate, and a mate taking over the skipper's invitation or someone's address.
- A repeated call, 20 stows at once for two places, `kill -9` and a restart, an upgrade from e917cb4 in port, and an ADMIN_EMAIL that's already in use.
- Double clicks on "Done", "Undo", "Set aside" and "We're in port". Outages of up to 20 minutes during a stow, edits during a slow save, and a tab hidden over midnight.
- A browser in a far time zone, and odd catch days, deck limits and trip numbers.
