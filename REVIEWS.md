# Reviews

## 2027-01-08, of 8dfbf2f
Two bugs were found, and both were seen in Chromium on the built server.

### 1. The list's "Done" records a lift that nobody made, if the next lift has just changed
Each case is in port, with one stack, the usual order and no limit on deck. Jón has Landing open, and uses the "Done" on the list's first row.

- **A new order.** A1 has cod 1 under ling 2, and the row says "A1 Set aside ling". While Jón carries the tub to the deck, the mate puts ling first. Jón presses "Done", which is in the same place on the screen. Tub 2 is recorded as **landed**, though it's on deck.
- **A correction.** The same, but someone corrects tub 2 to cod, and the order stays. Tub 2 is again recorded as landed.
- **Someone else's tick.** A1 has 8 cod, and the top three have been ticked off. The row says "A1 Land cod", for tub 5. Ari ticks that off on his own screen, and a second or two later Jón presses "Done" for the same lift. **Tub 4 is landed too,** so the chart has 3 tubs on A1, where there are 4.

The right answer is that the press is stopped once, and nothing is recorded. NOTES.md says "If the next lift changes while it's on the screen, by someone else's tick, a new order, a new limit or a correction, the next press on its button is stopped once." The large button under "Next lift" does stop it, and so does "Done" when a restack only changes its stack. In these cases there was no message.

### 2. After a save that "may or may not have been saved", the next tub like it isn't recorded
This takes an unusual fault: the replies to a stow are lost for about a minute, while the page's other calls get through. A whole outage didn't cause it, and nor did 15 lost replies.

1. In an empty hold of 1 × 2 stacks, 4 high, press "Cod" and "Stow cod on A1", and lose the replies. In a scene, call `tab.set_network(:lost_reply(1000))` before the press, wait 60s, and then set `:ok`.
2. The page says "This may or may not have been saved. Please check." The chart shows tub 1 on A1, so press "Dismiss" and "Start again".
3. Another tub of cod comes aboard, even 20 minutes later. Press "Cod" and "Stow cod on A1".

The right answer is that tub 2 is recorded, or else that the press is stopped with a reason, since the deckhand has started again with a new tub. The page shows the usual success message, "Tub 1 is on A1.", and clears the panel. A1 still has one tub, so the second is missing from the chart and the catch.

### For the owner to decide
None of these breaks a rule, but each was seen, and could hurt someone.
- **The lift list empties the port side first.** In a full hold of cod, 5 × 12 × 5, its first 120 lifts are rows A and B, which leaves no tubs to port and 120 to starboard. Landing doesn't say "Heavy". The ticket kept the list as it was, but this is the lean that it set out to prevent.
- **"Undo" buttons move when someone else ticks.** A press that was aimed at one lift's "Undo" just after another person's tick undid a different lift, and asked nothing.
- **A closed stack can be reopened unawares.** The later of two saves of its height stands, and nobody is told, so the ladder's place could be suggested again.
- **An invitation from an early release outlives its sender.** One that a mate sent under e917cb4 still let someone in after the upgrade, once that mate had been disabled. README.md warns of it.
- **Any of the crew can put a tub that was landed in this stay back aboard** by calling the server, without an Undo. It's logged.

### What else was tried, and was right
- 45 random boats in Chromium, against a model written from NOTES.md: the sides' totals, "Heavy", 405 suggestions and 899 listed lifts, each of which the server then accepted. Eight of the boats were heavy, and two lists stopped short.
- The largest hold, with 760 tubs upside down and no room on deck. Its list has 1,419 lifts, and a tick held the page up for under half a second.
- A stranger, a deckhand making the mate's calls, a disabled mate, and a mate taking over the skipper's invitation or someone's address.
- A repeated call, 20 stows at once for two places, `kill -9` and a restart, an upgrade from e917cb4 in port, and an ADMIN_EMAIL that's already in use.
- Double clicks on "Done", "Undo", "Set aside" and "We're in port". Outages of up to 20 minutes during a stow, edits during a slow save, and a tab hidden over midnight.
- A browser in a far time zone, and odd catch days, deck limits and trip numbers.

## 2027-01-08, second review, of 86dffdc
This looked where the review above didn't, and found two more bugs. The code hasn't changed since, so that review's two are still open.

### 1. A tub that's stowed as "Today" gets yesterday's catch day, if the link was down over midnight
This was seen in a scene, since the built server's clock can't be moved here.

1. With a hold of 1 × 2 stacks, 3 high, open the Hold screen at 23:50 on 1 March, and leave "Caught" alone. In a scene, `wait(14h + 50m)` gets there.
2. The link drops, by `tab.set_network(:offline)`. At 00:10 on 2 March, press "Cod" and "Stow cod on A1".
3. Five seconds later the link comes back, by `:ok`, and the stow is saved.

The right answer is a catch day of 2 March, or else that the press is stopped with a reason. The deckhand picked no earlier day, and NOTES.md says "'Today' moves on at midnight." The panel still said "Today, Mar 1", and **the tub was saved as caught on 1 March,** with a log entry at 00:10 on the 2nd. The panel then cleared and moved on to 2 March, with no word about the tub's day.

The only sign beforehand is "This page couldn't be brought up to date", and the result is the same if that was dismissed before midnight. It's also the same for a tab that's hidden and offline from 23:50, and is shown at 00:30 and used at once, as when a phone is taken out before it has found the network. The day is right if the link is back ten seconds before the press.

### 2. The large button records a lift that nobody made, if the list stopped short in between
This was seen in Chromium on the built server, by touch and by mouse. It's like the first review's first bug, but for the large button, which that review found to be safe.

1. In port, with the usual order and room for 2 on deck, the hold's one stack has haddock 1, cod 2, tusk 3 and ling 4, from the floor up. Jón's Landing says "Set aside ling", and he carries tub 4 to the deck.
2. The mate saves an order with haddock first, which stops the list, so Jón's screen says "No next lift". Two seconds later the mate saves one with ling first.
3. Three seconds after that, Jón presses where "It's on deck" was, which now says "It's ashore".

The right answer is that the press is stopped once, as NOTES.md says of a next lift that changes by a new order or a new limit. It is stopped if the mate only saves the second order. Here there was no message, and **tub 4 was recorded as landed,** though it's on deck. The same happens with cod 1 under ling 2, if the mate sets the deck's limit to 0 and then puts ling first.

### For the owner to decide
None of these breaks a rule, but each was seen in Chromium, and could hurt someone.
- **A late "We're in port" lands a tub.** If the skipper has just pressed it, "It's ashore" takes its place on the mate's screen. A tap there 1.2 seconds later landed the first tub, and asked nothing.
- **A new order is dropped unasked if the mate leaves without saving.** On a screen of 390 × 667, the list shows the dragged order as if it were set, and "Save order" is out of sight below it. Pressing "Landing" loses it, so the crew go on stowing by the old one.
- **A long trip's catch is cut off in print.** On upright A4, a trip of 25 catch days lost its last 8, and the "Total" and "Landed" columns, with no sign that there's more. With 18 days it lost "Landed".
- **A printed restack can look like two lifts.** When its line wraps, the second stack falls in the column of stacks to lift from, as in "A6 Restack other fish on" above "C7 Dec 26 · tub 159". That list's first sheet also had only the headings.

### What else was tried, and was right
- Catch, while others stowed and corrected tubs, and its log's search and sorting.
- Two people correcting one tub, or saving the layout. A tub that's moved while "Take back" is being asked, a height that's refused, and Back or a reload with a catch day picked.
- The large button after someone else's tick, twice running, on a page that had been frozen, and after an order that came during the person's own save. Enter held down on it, and a second tap on a slow "We're in port".
- Touch screens of three sizes, dragging the order by finger, browsers set to five other languages, and plain http by a local name.
- A mate who is demoted and then disabled with pages open, someone else signing in there, a change of password, and Back after signing out. Odd names and addresses in invitations, and an ADMIN_EMAIL that has an open invitation.
- Sixty trips of the largest hold, which is 46,080 tubs. The server then started in 0.4 seconds. With 760 tubs on deck, a tick took under 0.2.
- A second server on the same data, a missing data folder, and a journal that's changed, emptied or removed, each of which stops the start. One that's cut short either does that, or starts and says in its log what it dropped.
