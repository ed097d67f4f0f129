# Tubs in the Hold

A stowage chart for one longliner's crew. Deckhands record each tub of iced fish in two presses, and are shown a stack where it won't bury anything that's landed sooner. The mate sets the landing order, and sees what it would put in the way. In port, the app lists every lift, including the tubs to set aside, for the crew to tick off or print. Each trip keeps its catch and its log.

    ADMIN_EMAIL=you@example.com ADMIN_PASSWORD=… stet run --watch

Open http://127.0.0.1:8081 and sign in with those, as the skipper. Lay out the hold, and invite the others under Crew. `stet run` prints their invitations in place of mailing them. It needs Node 22.15 or later, and `stet test --scripts` also needs Chromium and Python.

NOTES.md has the rules. src/state.stet has the data and enforces them, share/ has the suggestion and the lift list, and site/ is the page.

## What's proved
For every call that the server takes, in whatever order they arrive:
- Only a stack's top tub is removed.
- As many tubs are in stacks, on deck, landed or taken back as were recorded.
- Tubs are only landed in port, never while an earlier species is aboard, and a trip can't end with tubs aboard.
- Only the mate or a skipper changes the order, the layout, the trip or whether the boat is in port.
- A change to the hold adds a log entry in its maker's name, and no entry is changed or removed.

For the functions that decide:
- A stack takes a tub exactly when it has room, and either nothing is buried or the caller has allowed that. That no stack is over its height is also part of a saved stack's type, so it's checked whenever one is made.
- There's a suggestion whenever a stack has room. It's a stack with room, and never buries an earlier species if another with room would avoid it.
- The lift list never lands a tub ahead of an earlier species. A stacked tub's lift goes to the deck exactly when it's on top of one.

## What's only tested
- That each tub ends up where it was put, by comparing the server with a plain model. That Undo puts it back.
- That following the lift list takes only top tubs and empties the boat, and which of several good stacks is suggested.
- That visitors and people who have left see nothing, and deckhands see no email addresses.
- Races, lost replies, stale screens, crashes and restarts.
- What the log's entries say, the catch's tally, and everything on the page, including that it passes the right hold to the proved functions and asks before burying.

## Stet's parts
The page uses the look, data_table, sortable, dialog, toasts, relative_time, avatar and icons. It leaves out zoomable, since a wide chart scrolls and its stacks have to stay large enough to press, and tooltips, since the crew use touch screens. Species are nine large buttons and not a combobox, which needs typing. The lift list is an ordered list and not a data_table, since sorting it would make it wrong.

## Putting it online
The page needs its server, so on a boat with a poor link, run that aboard. Only invitations and forgotten passwords need the internet, since they go by mail.

For a hosting service, run `stet release --verify --target x86_64-linux-gnu` and then `stet deploy docker`, which adds a Dockerfile and out/backup. Ship everything in out/, and give it these settings. `stet doc DEPLOY BACKUPS` has the rest.
- HOST=0.0.0.0 serves other machines, and PORT is 8080 by default. HOSTS lists the names that people call it by, separated by commas, such as notes.example.com or a router's nas.lan or nas.fritz.box. The server refuses any other, apart from an address or a local name such as localhost.
- STET_BEHIND_PROXY=https says that a proxy in front of it handles TLS. With no proxy, as on a local network, set it to `none`. Passwords and cookies then travel unencrypted.
- DATA is the folder that it saves in, which has to be on a disk that lasts. After the first start, set DATA_THERE=1, so that it won't start empty if that disk is missing. Back it up with `out/backup --from FOLDER --to NEW_FOLDER`, and never with cp.
- ADMIN_EMAIL and ADMIN_PASSWORD add a skipper. Use an address that's yours, since its mail can reset the password. Skippers can demote or disable each other. If none can sign in, a new address adds another.
- SMTP is the mail relay's HOST:PORT, and SMTP_LOGIN is user:password@HOST if it needs a login. MAIL_FROM is the sender's address, and SITE_URL is where a mail's links lead.
