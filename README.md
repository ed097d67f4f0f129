# Tubs in the Hold

This is a stowage chart for the crew of one longliner. Tubs of iced fish are stacked in the hold at sea, and landed in port one species at a time, in an order that the mate sets. A tub that's on top of an earlier species has to be lifted out of the way, and the app is there to keep that rare.

A deckhand records each tub in two presses, and is shown a stack where it buries as little as it can. The screen says when the boat is heavy to one side, and the suggestions then lean to the other. The mate can see what an order would put in the way before saving it. In port, the app lists every lift for the crew to tick off or print. It restacks a tub that's in the way where that buries nothing, and it fits the room on deck, or says where it has to stop. Each trip keeps its catch and its log.

## Stow a tub and land it
You need Stet, and Node 22.15 or later. Start the server from this folder:

    ADMIN_EMAIL=skipper@example.com ADMIN_PASSWORD=cod-before-haddock stet run --watch

1. Once it prints `ready`, open http://127.0.0.1:8081. Sign in as `skipper@example.com`, with the password `cod-before-haddock`.
2. Press "Lay out the hold", and then "Save layout". That gives you 3 rows of 8 stacks, each 4 tubs high.
3. Go to "Hold". Press "Cod", and then "Stow cod on A1". The page says "Tub 1 is on A1."
4. Go to "Landing", and press "We're in port". The next lift is to land the cod from A1.
5. Press "It's ashore". The page says "Everything is ashore", and "Catch" shows 1 tub, landed.

Ctrl-C stops the server. It saves in the folder data/, so delete that to begin again. To add the rest of the crew, invite them under "Crew", and `stet run` prints their invitations in place of mailing them. That password is only for trying the app out, so read "Putting it online" before you use it on a boat.

## Trying a stow again, and "Today"
Pressing a species, even the same one, begins a new tub. Pressing Stow again with nothing else changed is another try for the same tub, and never records it twice. So if the page says that a stow may or may not have been saved, either press Stow again, or check the chart before you press a species. If the earlier try was saved, a try with another stack or catch day is refused, and names that tub. "Today" moving on isn't another day. Once the page has said that a tub is stowed, whatever is still on the panel is for a new one.

"Today" moves on at midnight. A stow as "Today" is refused if the day on the panel has ended by the time it reaches the server, as after an outage, or a press just before midnight. The panel keeps its species and stack, and moves on to the new day. One more press then records the tub, or you can choose "Yesterday" first if that's when it was caught.

## Known limits
- The lift list empties the port side first. The other rows' "Done" can keep the boat level.
- A press that's aimed at a button which has just moved or gone can fall on another. That can be "It's ashore" after "We're in port", another lift's "Undo", or a "Done" that has moved up.
- Another try for a recorded tub names the stack that it was stowed on, even if it has since been moved or taken back.
- In print, a long trip's catch is cut off, and a restack's line can wrap.
- Only the outermost rows are captioned as port or starboard, though the inner ones count too.
- If two people set one stack's height at once, the later save stands, and neither is told.
- By calling the server without an Undo, any of the crew can move any tub that was landed in this stay back aboard. That's logged.
- An invitation that an early release sent outlives its sender, as "Putting it online" explains.

## What's proved, and what's only tested
Most of the server's rules about tubs are proved, for every call that it takes and in whatever order they arrive. So are the main promises of the suggestion and the lift list. Signing in and everything on the page are only tested. A few rules are checked as the server runs. Each subject below says which is which.

### No tub is lost or misplaced
These are proved:
- Only a stack's top tub is removed, and the deck never holds more than its limit.
- As many tubs are in stacks, on deck, landed or taken back as were recorded. None is in two places or made up, and no number is used twice.
- A tub keeps its species and catch day when it's moved.
- A change to the hold adds a log entry in its maker's name, and no entry is changed or removed.
- The chart that's sent to the page has the saved stacks, deck, deck limit and landing order.

That no stack is over its height is checked whenever a saved stack is made, since it's part of that type. Refusing a full stack is proved.

A release also checks another's data, and won't start on it unless the tubs add up, the deck is within its limit, and each tub has a number of its own. That the check of the numbers misses nothing is proved, and that it lets good data through is only tested.

### Stowing, moving and correcting
These are proved:
- A stow, a move, a tick on the lift list or a taking back is accepted just when it can be done. That means that the tub is as the person saw it and can be lifted, there's room where it's going, and no rule here is broken. Its tub then goes where it was sent, and no other tub changes.
- A new tub's catch day also has to be today or one of the 30 days before, and to be today if its stow says "Today". The tub gets a number that's never been used.
- The exception is another try for a tub that's already recorded, which changes no tub. If it succeeds, it gives the same number and was for the same stack.
- A stow, a move, a tick or an Undo only buries tubs that the page says the person was warned of.
- A correction changes one tub's label and moves nothing. It never changes a catch day to one after the tub was recorded, though looking up when that was is only tested.
- An Undo moves no more than one tub.

It's only tested that another try succeeds just when its stack, species and catch day are as before, and that a valid correction is accepted and saved as it was asked for. So are which lifts can be undone, what each is said to bury, and that Undo puts the right tub back where it was.

### The mate's decisions, and landing
These are proved:
- Only the mate or a skipper changes the order, the layout, the deck's limit, the trip or whether the boat is in port.
- Laying out the hold or setting the deck's limit changes no tub.
- After a resize, the hold has just the rows and bays that were saved. A stack that's noted as having a height of its own keeps that, and the rest get the usual one. Noting that height when the mate sets it is only tested.
- Tubs are only landed in port, and never while an earlier species is aboard. A trip can't end with tubs aboard.
- A landed tub never comes back aboard once its trip has ended, or once the log shows that the boat has left port without it. Whenever the boat leaves, the server checks that the log shows that after every landing so far.
- "Back to sea on this trip" is refused if it would make a landing final, unless the page says that the person was warned.

It's only tested that a valid layout, deck limit, order or end of a trip is accepted, and saved as it was asked for. So are what the log's entries say, and the catch's tally.

### The suggestion, and the boat's balance
These are proved:
- There's a suggestion whenever a stack has room. It's a stack with room, and never buries an earlier species if another with room would avoid it. That goes for a new tub, however heavy a side is, and for a move, among the other stacks.
- The totals for port and starboard are the numbers of tubs in those sides' stacks. A side is heavy just when it has at least 4 more than the other.
- A new tub's suggestion buries as few tubs as any stack with room would. While a side is heavy, it chooses among the stacks that bury that few: the lighter side first, then the middle row, and then the heavier side.
- While the sides are fewer than 4 tubs apart, a new tub's stack is chosen by the same rule as a moved tub's.

It's only tested which of several equally preferred stacks is suggested, that the rule for a moved tub favors neither side, and that the sides make no difference to the lift list.

### The lift list
These are proved:
- Every lift on the list can be made when its turn comes. Its tub is then on deck or on top of its stack, there's room where it goes, and it isn't landed ahead of an earlier species.
- Only a tub that's on top of an earlier species is set aside or restacked, so none goes from the deck to a stack.
- The list lands each tub once, unless it says that it stops. It then gives the true number left aboard, and no sequence of lifts could land more in that order and that room.

It's only tested which lift the list picks next, which others can be ticked off, what it says that a restack buries, and which species it says can't be reached. So are that a tick leaves just the rest of the list, and that working the list out always ends.

### Accounts
None of this is proved. Two rules are checked on every change: only the mate or a skipper sets someone else's name, and no invitation stays open while its sender is disabled, or has a lower role than when they sent it.

It's only tested that nobody joins uninvited, that visitors and people who have left see nothing, that deckhands see no email addresses, and who may invite, disable and give roles. So are that an invitation is saved under the right sender, that any demotion ends it, and that no other invitation ends with it.

### The page
None of this is proved either. The server treats a tick like any other move, and doesn't compare it with the lift list. So only the page makes sure that a tick records the lift that the person read, which it does by stopping one press after someone else's change. A page that was opened before an upgrade goes by its own release's rules until it's reloaded.

The tests check which presses are stopped, and that the page:
- passes the right hold to the proved functions, and shows their totals under the right labels;
- tells a new tub from another try, and says when a stow is for "Today";
- only ticks off the lift that was shown, and only lists tubs to bury that it has asked about;
- keeps an unsaved order in sight, and asks before leaving it or making landings final.

Races, lost replies, stale screens, crashes and restarts are only tested too.

### Where the proofs stop
- They're about calls that end without a panic, and they take Stet's store on trust.
- What's said of the lift list is for a boat whose stacks each have a place of their own, and whose stacks and deck are within their limits, as the server's are.
- What's said of moves, corrections and taking back rests on no two tubs sharing a number. That's proved of a new boat and of every change, and checked in data that another release has saved.

## Finding your way in the code
NOTES.md has the rules, and AGENTS.md says how to work here. src/state.stet has the data and enforces the rules, and src/whereabouts.stet has the terms that the server's claims use. share/ has the suggestion, the boat's balance and the lift list, and site/ is the page.

`stet prove --thorough` runs the proofs. `stet test --thorough --scripts` runs the tests, and needs Chromium and Python. Three of those compare the app with a plain model: src/model.tests on generated shifts of a mate and a deckhand, share/lifts.tests on generated boats, and src/ticking_model.tests on generated landings with stopped presses.

## Stet's parts
The page uses the look, data_table, sortable, dialog, toasts, relative_time, avatar and icons. It leaves out zoomable, since a wide chart scrolls and its stacks have to stay large enough to press, and tooltips, since the crew use touch screens. Species are nine large buttons and not a combobox, which needs typing. The lift list is an ordered list and not a data_table, since sorting it would make it wrong.

## Putting it online
The page needs its server, so on a boat with a poor link, run that aboard. Only invitations and forgotten passwords need the internet, since they go by mail.

Earlier releases didn't save who sent an invitation. One that they sent is left alone when its sender is disabled or demoted, and works until its week is up. So after upgrading, look under Crew, and delete or send again any that's still open. An earlier release may refuse the data once this one has used it, if it doesn't know of all that this one saves, so take a backup first.

For a hosting service, run `stet release --verify --target x86_64-linux-gnu` and then `stet deploy docker`, which adds a Dockerfile and out/backup. Ship everything in out/, and give it these settings. `stet doc DEPLOY BACKUPS` has the rest.
- HOST=0.0.0.0 serves other machines, and PORT is 8080 by default. HOSTS lists the names that people call it by, separated by commas, such as notes.example.com or a router's nas.lan or nas.fritz.box. The server refuses any other, apart from an address or a local name such as localhost.
- STET_BEHIND_PROXY=https says that a proxy in front of it handles TLS. With no proxy, as on a local network, set it to `none`. Passwords and cookies then travel unencrypted.
- DATA is the folder that it saves in, which has to be on a disk that lasts. After the first start, set DATA_THERE=1, so that it won't start empty if that disk is missing. Back it up with `out/backup --from FOLDER --to NEW_FOLDER`, and never with cp.
- ADMIN_EMAIL and ADMIN_PASSWORD add a skipper. Use an address that's yours, since its mail can reset the password. Skippers can demote or disable each other. If none can sign in, a new address adds another.
- SMTP is the mail relay's HOST:PORT, and SMTP_LOGIN is user:password@HOST if it needs a login. MAIL_FROM is the sender's address, and SITE_URL is where a mail's links lead.
