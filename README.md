# Tubs in the Hold

A stowage chart for one longliner's crew. Deckhands record each tub of iced fish in two presses, and are shown a stack where it won't bury anything that's landed sooner. The screen says when the boat is heavy to one side, and the suggestions then lean to the other. The mate sets the landing order, and sees what it would put in the way. In port, the app lists every lift for the crew to tick off or print. A tub that's in the way is restacked in the hold where that buries nothing, and the list fits the room on deck, or says where it has to stop. Each trip keeps its catch and its log.

Pressing a species, even the same one, begins a new tub. Pressing Stow again with nothing else changed is another try for the same tub, and never records it twice. So if the page says that a stow may or may not have been saved, either press Stow again, or check the chart before picking again.

A stow as "Today" is refused if the day on the panel is no longer today when it reaches the server, as after an outage. A press just before midnight can be refused too. The panel moves on to the new day, so one more press records the tub, or pick "Yesterday" first if that's when it was caught.

    ADMIN_EMAIL=you@example.com ADMIN_PASSWORD=… stet run --watch

Open http://127.0.0.1:8081 and sign in with those, as the skipper. Lay out the hold, and invite the others under Crew. `stet run` prints their invitations in place of mailing them. It needs Node 22.15 or later, and `stet test --scripts` also needs Chromium and Python.

NOTES.md has the rules. src/state.stet has the data and enforces them, src/whereabouts.stet has the terms that the server's claims use, share/ has the suggestion, the boat's balance and the lift list, and site/ is the page.

## What's proved
For every call that the server takes, in whatever order they arrive:
- Only a stack's top tub is removed.
- As many tubs are in stacks, on deck, landed or taken back as were recorded. None is in two places or made up, and no number is used twice.
- The deck never holds more than its limit.
- A tub keeps its species and catch day when it's moved.
- A new tub's catch day is never after today, and a correction never changes it to a day after the tub was recorded. Looking up when that was is only tested.
- A tub is saved with today's date if its stow says "Today". That the page says so is only tested.
- Tubs are only landed in port, never while an earlier species is aboard, and a trip can't end with tubs aboard.
- A landed tub never comes back aboard once its trip has ended, or once the log shows that the boat has left port without it.
- Only the mate or a skipper changes the order, the layout, the deck's limit, the trip or whether the boat is in port.
- A change to the hold adds a log entry in its maker's name, and no entry is changed or removed.

For each thing that the crew do:
- A stow, a move, a tick on the lift list or a taking back is accepted just when it can be done: the tub is as the person saw it and can be lifted, there's room where it's going, and no rule here is broken. A new tub's catch day also has to be within the last 30 days, and to be today if it's stowed as "Today".
- When one of those is accepted, its tub goes where it was sent, and no other tub changes.
- The exception is another try for a tub that's already recorded. That changes no tub, and if it succeeds, it gives the same number and was for the same stack. Otherwise a stow gets a number that's never been used. That the page tells a new tub from another try is only tested.
- A stow, a move, a tick or an Undo only buries tubs that the page says the person was warned of.
- A correction changes one tub's label and moves nothing. An Undo moves no more than one tub. Laying out the hold or setting the deck's limit changes no tub.
- After a resize, the hold has just the rows and bays that were saved. A stack that's noted as having a height of its own keeps that, and the rest get the usual one. Noting that height when the mate sets it is only tested.
- "Back to sea on this trip" is refused if it would make a landing final, unless the page says that the person was warned.
- The chart that's sent to the page has the saved stacks, deck, deck limit and landing order.

For the boat's balance:
- The totals for port and starboard are the numbers of tubs in those sides' stacks. A side is heavy just when it has at least 4 more than the other.
- A new tub's suggestion buries as few tubs as any stack with room would. While a side is heavy, it chooses among the stacks that bury that few: the lighter side first, then the middle row, and then the heavier side.
- While the sides are fewer than 4 tubs apart, a new tub's stack is chosen by the same rule as a moved tub's. That this rule favors neither side is only tested.

For the suggestion and the lift list:
- There's a suggestion whenever a stack has room. It's a stack with room, and never buries an earlier species if another with room would avoid it. That goes for a new tub, however heavy a side is, and for a move, among the other stacks.
- Every lift on the list can be made when its turn comes. Its tub is then on deck or on top of its stack, there's room where it goes, and it isn't landed ahead of an earlier species.
- Only a tub that's on top of an earlier species is set aside or restacked, so none goes from the deck to a stack.
- The list lands each tub once, unless it says that it stops. It then gives the true number left aboard, and no sequence of lifts could land more in that order and that room.

### Where the proofs stop
- They're about calls that end without a panic, and they take Stet's store on trust.
- What's said of the lift list is for a boat whose stacks each have a place of their own, and whose stacks and deck are within their limits, as the server's are. That working the list out always ends is only tested.
- What's said of moves, corrections and taking back rests on no two tubs sharing a number. That's proved of a new boat and of every change, and checked in data that another release has saved.
- They don't cover signing in, or the page.
- The server treats a tick like any other move, and doesn't compare it with the lift list. So only the page makes sure that a tick records the lift that the person read, and that isn't proved. It does that by stopping one press after someone else's change, and a page that was opened before an upgrade goes by its own release's rules until it's reloaded.

## What's checked as it runs
- No stack is over its height. That's part of a saved stack's type, so it's checked whenever one is made. Refusing a full stack is proved.
- Only the mate or a skipper sets someone else's name.
- No invitation stays open while its sender is disabled, or has a lower role than when they sent it.
- Whenever the boat leaves port, the log shows that after every landing so far, which is what makes them final.
- A release won't start on another's data unless the tubs add up, the deck is within its limit, and each tub has a number of its own. That the check of the numbers misses nothing is proved. That it lets good data through is only tested.

## What's only tested
- Which lifts can be undone, what each is said to bury, and that Undo puts the right tub back where it was. That a valid correction, layout, deck limit, order or end of a trip is accepted, and saved as it was asked for. What the log's entries say, and the catch's tally. src/model.tests compares all of these with a plain model, on generated shifts of a mate and a deckhand.
- That another try for a recorded tub succeeds just when its stack, species and catch day are as before.
- Which of several equally preferred stacks is suggested, and that the sides make no difference to a move's suggestion or to the lift list.
- Which lift the list picks next, which others can be ticked off, what it says that a restack buries, which species it says can't be reached, and that a tick leaves just the rest of the list. share/lifts.tests compares these with a plain model, on generated boats.
- That nobody joins uninvited, that visitors and people who have left see nothing, that deckhands see no email addresses, and who may invite, disable and give roles.
- That an invitation is saved under the right sender, that any demotion ends it, and that no other invitation ends with it.
- Which presses on the lift list are stopped. src/ticking_model.tests compares that with a plain model, on generated landings.
- Races, lost replies, stale screens, crashes and restarts.
- Everything on the page, including that it passes the right hold to the proved functions, shows their totals under the right labels, only ticks off the lift that was shown, keeps an unsaved order in sight and asks before leaving it, only lists tubs to bury that it has asked about, and asks before it makes landings final.

## Stet's parts
The page uses the look, data_table, sortable, dialog, toasts, relative_time, avatar and icons. It leaves out zoomable, since a wide chart scrolls and its stacks have to stay large enough to press, and tooltips, since the crew use touch screens. Species are nine large buttons and not a combobox, which needs typing. The lift list is an ordered list and not a data_table, since sorting it would make it wrong.

## Putting it online
The page needs its server, so on a boat with a poor link, run that aboard. Only invitations and forgotten passwords need the internet, since they go by mail.

Earlier releases didn't save who sent an invitation. One that they sent is left alone when its sender is disabled or demoted, and works until its week is up. So after upgrading, look under Crew, and delete or send again any that's still open. An earlier release refuses the data once this one has used it, since it doesn't know of all that this one saves, so take a backup first.

For a hosting service, run `stet release --verify --target x86_64-linux-gnu` and then `stet deploy docker`, which adds a Dockerfile and out/backup. Ship everything in out/, and give it these settings. `stet doc DEPLOY BACKUPS` has the rest.
- HOST=0.0.0.0 serves other machines, and PORT is 8080 by default. HOSTS lists the names that people call it by, separated by commas, such as notes.example.com or a router's nas.lan or nas.fritz.box. The server refuses any other, apart from an address or a local name such as localhost.
- STET_BEHIND_PROXY=https says that a proxy in front of it handles TLS. With no proxy, as on a local network, set it to `none`. Passwords and cookies then travel unencrypted.
- DATA is the folder that it saves in, which has to be on a disk that lasts. After the first start, set DATA_THERE=1, so that it won't start empty if that disk is missing. Back it up with `out/backup --from FOLDER --to NEW_FOLDER`, and never with cp.
- ADMIN_EMAIL and ADMIN_PASSWORD add a skipper. Use an address that's yours, since its mail can reset the password. Skippers can demote or disable each other. If none can sign in, a new address adds another.
- SMTP is the mail relay's HOST:PORT, and SMTP_LOGIN is user:password@HOST if it needs a login. MAIL_FROM is the sender's address, and SITE_URL is where a mail's links lead.
