# Notes

## Rules that always hold
Who may see and do what:
- A visitor, or someone whose account is disabled, sees nothing of the boat and changes nothing.
- A deckhand sees the hold, the lift list, the catch and the log, and can record, correct, move and land any tub.
- Only the mate or the skipper sets the landing order, lays out the hold, sets the deck's limit, says that the boat is in port, or ends a trip.
- Only the mate or the skipper sees email addresses, and invites or disables deckhands. Only a skipper gives roles.
- There's one boat to a server, and every account is one of its crew, so nobody joins without an invitation.
- Nobody joins on an invitation whose sender has since been disabled or given any lower role. That deletes each open one that they were the last to send, and enabling or promoting them doesn't bring it back. README.md has the one exception, for invitations that earlier releases sent.

The hold:
- Only a stack's top tub can be removed.
- No stack exceeds its height, even when two deckhands save at once.
- A suggestion never buries an earlier species if some stack with room would avoid it, even to level the boat.
- No tub goes missing. Each one that was recorded is in a stack, on deck, landed or taken back, and in only one of those.
- Each tub that the page says was stowed is recorded once. Tubs are numbered as they're recorded, and a number is never used again.
- Only a correction changes a tub's species or catch day.
- No tub is ever given a catch day later than the day it was recorded, and one that's stowed as "Today" is never saved with an earlier day.
- Nobody stows, moves or puts back a tub onto an earlier species without being warned of each tub that it buries, even if their screen is out of date. A tub buries every tub under it whose species is landed sooner, and not just the one that it rests on.
- The deck never holds more than its limit, at sea or in port, even when two people save at once. Putting a tub on a full deck is refused, with the reason, and so is a limit below the number on deck.
- "Port" and "Starboard" are always the numbers of tubs in those sides' stacks, on the chart that's shown. The sides sway nothing but the suggestion for a new tub, and that only while they're at least 4 tubs apart.
- Every change to the hold is logged in the name of whoever made it, and the log is never rewritten.

Landing:
- Tubs are only landed in port, and never while an earlier species is still aboard.
- A tub that was ashore when the boat left port never comes back aboard.
- A trip can't end with tubs aboard.
- Every lift on the list can be made when its turn comes. Only a tub that's on top of an earlier species is set aside or restacked, so a tub may be listed several times, but never from the deck to a stack.
- The lift list lands every tub, unless no sequence of lifts could do so in that order and that room.
- A tick records only the tub and the destination that the person was shown. So after someone else's change, one press is stopped: it records nothing and says why, and the next one works. A press that the server refuses counts as the stop.
  - The next lift's two buttons share one stop, whenever someone else has changed which lift is next. That's so however long there was no next lift in between, and even if the same lift has come back.
  - Any other "Done" is stopped if someone else has brought it onto the screen or changed it, and not if it has only moved up the list.
  - On a screen that has only shown the boat at sea, someone else's "We're in port" doesn't stop the first next lift. It does stop each other "Done", since it has brought those onto the screen.
  - Nobody is stopped for what they did on that same screen, whether by a tick, an Undo or by hand. Their other tabs and devices count as someone else.

## Other rules
The layout:
- The hold has up to 6 rows, lettered from port to starboard, and 16 bays, numbered from the bow. A stack is up to 8 tubs high, and a height of 0 closes its place, as for a ladder.
- A stack can't be lowered below its tubs, or removed while it has any.
- A stack that's given a height of its own keeps it through any resize, even one that removes it for a while, until the mate sets it to the usual height again.
- The deck's limit is from 0 to 99 tubs, or none, which is how a boat starts. It's set under Layout, and lasts from trip to trip. With one, the deck shows how full it is, even when it's empty.
- The first half of the rows is the port side, and the last half is the starboard side. With an odd number, the middle row belongs to neither. A row counts even if all its stacks are closed. The Hold screen shows the sides' totals, unless there's only one row. While they're at least 4 apart it says "Heavy to port" or "Heavy to starboard", at sea and in port.

Stowing:
- The species are cod, haddock, ling, tusk, wolffish, redfish, saithe, Greenland halibut and "other". The crew can't add one.
- A species isn't landed by catch day, so newer cod may go on older cod.
- Tubs can be recorded, restacked and set aside both at sea and in port.
- The suggestion is a stack that buries the fewest tubs. For a new tub while a side is heavy, it then prefers the lighter side, the middle row and the heavier side, in that order. Of the stacks that are left, it's the one that will be dug into soonest, which saves empty stacks for later species. Ties go to a top tub of the same species and catch day, then to the taller stack, and then to the first by name. For a tub that's being moved, it's the best of the other stacks.
- A deckhand may use any stack with room, whatever is suggested. Once a species is picked, the stack on the Stow button never changes by itself, since the tub may be on its way there.
- A catch day is today or one of the 30 days before, by Iceland's clock, which is UTC. An earlier day stays picked for the next tub, until it's changed or the person leaves the screen. A correction's refusal of too late a day names the day that the tub was recorded. One that leaves the catch day alone is never refused on account of it, even if it's now over 30 days old, or an earlier release let it be set too late.
- A tub's species and catch day can be corrected while it's aboard, even if it's buried. A tub that was recorded by mistake can be taken back from the top of a stack or from the deck.
- Whatever is picked, rearranged or corrected while a save is on its way stays on the screen, and still has to be saved.

The order:
- Order says so if the order on the screen, saved or not, would stop the list short. It can still be saved.
- While the order on the screen isn't the saved one, "Not saved yet" and "Save order" stay in sight, and going to another screen asks first. Staying keeps that order. Once the two agree again, however that comes about, nothing is said or asked.

The lift list:
- The species that's due is the earliest still aboard. Each lift on the list is chosen from the boat as the lifts before it leave it:
  1. A tub of that species is landed if it's on deck or on top of a stack. The deck goes first, by tub number, and then the stacks, by row and bay.
  2. Otherwise a stack is dug. Its cover is the tubs above its highest tub of that species, and it can be dug if the free places in the other stacks and on deck are together enough for those. The smallest such cover goes first, and then the first by row and bay.
  3. Its top tub is restacked on the stack that's suggested for moving it, if that buries nothing. Failing that it's set aside, if the deck has room, and failing that it's restacked there anyway.
  4. If no stack can be dug, the list stops. It says which species can't be reached, how many tubs would stay aboard, and that more room or another order is needed. That shows from the start, at sea too, and in print.
- A restack names both stacks, the chart marks both, and it's one press. One that buries anything says so in the list, and gives the usual warning when it's ticked.
- Every tub that can be landed now has its "Done". Setting aside and restacking have one only as the next lift.
- "To land" counts every tub aboard, even if the list stops short. "To set aside" and "To restack" count lifts.

Undoing, and leaving port:
- A lift is a landing, a setting aside or a move from stack to stack, by the list or by hand, even back to the tub's last stack. An Undo isn't one, so it can't itself be undone.
- In port, a recent lift can be undone if it was made since the boat last came in, its tub and its stacks haven't been touched since, and the stack or the deck that it came from has room. A correction doesn't count as touching. The page offers the last three such lifts. The tub goes back where it was, after the usual warning if that buries anything, as it does for a tub that was in the way.
- A landed tub can't be corrected or taken back until it's aboard again.
- A boat that has landed part of its catch can go back to sea on the same trip. Those landings are then final, and still count as landed and in the trip's catch. So "Back to sea on this trip" asks first if a tub that was landed in this stay is ashore. If the first is landed while a press is on its way, that press is refused, and the next one asks.
