# Notes

## Open questions
- Should the mate's "We're in port" stop anyone's first press? For now, on a screen that has only shown the boat at sea, it doesn't stop the next lift's, since the ticket leaves the review's late "We're in port" as it is. It does stop each other "Done" once, since someone else has brought those onto the screen.

## Rules that always hold
Who may see and do what:
- A visitor, or someone whose account is disabled, sees nothing of the boat and changes nothing.
- A deckhand sees the hold, the lift list, the catch and the log, and can record, correct, move and land any tub.
- Only the mate or the skipper sets the landing order, lays out the hold, sets the deck's limit, says that the boat is in port, or ends a trip.
- Only the mate or the skipper sees email addresses, and invites or disables deckhands. Only a skipper gives roles.
- Nobody joins on an invitation whose sender has since been disabled or demoted. README.md has the one exception, for invitations that earlier releases sent.

The hold:
- Only a stack's top tub can be removed.
- No stack exceeds its height, even when two deckhands save at once.
- The deck never holds more than its limit, even when two people save at once.
- A suggestion never buries an earlier species if some stack with room would avoid it, even to level the boat.
- "Port" and "Starboard" are always the numbers of tubs in those sides' stacks, on the chart that's shown.
- The sides only sway the suggestion for a new tub, and only while they're at least 4 tubs apart. They never sway the one for a move, or the lift list.
- Nobody stows, moves or puts back a tub onto an earlier species without being warned of each tub that it buries, even if their screen is out of date.
- No tub goes missing. Each one that was recorded is in a stack, on deck, landed or taken back, and in only one of those.
- Each tub that the page says was stowed is recorded once, with a number of its own.
- Only a correction changes a tub's species or catch day.
- No tub is ever given a catch day later than the day it was recorded.
- A tub that's stowed as "Today" is never saved with an earlier day.
- Tubs are only landed in port, and never while an earlier species is still aboard.
- A tub that was ashore when the boat left port never comes back aboard.
- Every lift on the list can be made when its turn comes, and only a tub that's on top of an earlier species is set aside or restacked.
- The lift list lands every tub, unless no sequence of lifts could do so in that order and that room.
- A tick records only the tub and the destination that the person was shown.
- If someone else changes which lift is next, the next press to tick it off is stopped once, on either button.
- A trip can't end with tubs aboard.
- Every change to the hold is logged in the name of whoever made it, and the log is never rewritten.

## Other rules
- There's one boat to a server, so everyone with an account is its crew, and nobody joins without an invitation.
- An invitation belongs to whoever sent it last. Disabling them, or giving them any lower role, deletes each of theirs that hasn't been accepted, and enabling or promoting them doesn't bring it back.
- The species are cod, haddock, ling, tusk, wolffish, redfish, saithe, Greenland halibut and "other". The crew can't add one.
- A species isn't landed by catch day, so newer cod may go on older cod.
- The deck takes from 0 to 99 tubs, or has no limit, which is how a boat starts. The limit is set under Layout, lasts from trip to trip, and can't be set below the number on deck. With one, the deck shows how full it is, even when it's empty.
- Putting a tub on a full deck is refused, with the reason, at sea and in port.
- A tub buries every tub under it whose species is landed sooner, and not just the one that it rests on.
- Of the stacks that bury the fewest tubs, the suggestion is the one that will be dug into soonest, which saves empty stacks for later species. Ties go to a top tub of the same species and catch day, then to the taller stack, and then to the first by name.
- The first half of the rows is the port side, and the last half is the starboard side. With an odd number, the middle row belongs to neither. A row counts even if all its stacks are closed.
- The Hold screen totals the tubs in each side's stacks, and not those on deck or ashore. A hold of one row shows neither total. When one side has at least 4 more than the other, it says "Heavy to port" or "Heavy to starboard", at sea and in port.
- While it says so, the suggestion for a new tub prefers the lighter side, then the middle row, and then the heavier side. That comes after burying the fewest tubs, and ahead of being dug into soonest and the ties.
- A deckhand may use any stack with room, whatever is suggested, and isn't asked anything more for choosing the heavier side. For a tub that's being moved, the suggestion is the best of the other stacks.
- Once a species is picked, the stack on the Stow button never changes by itself, since the tub may be on its way there.
- A catch day is today or one of the 30 days before, by Iceland's clock, which is UTC. A correction is also held to the day that the tub was recorded, and its refusal names that day.
- A correction that leaves the catch day alone is never refused on account of it, even if it's now over 30 days old, or an earlier release let it be set too late.
- Whatever is picked, rearranged or corrected while a save is on its way stays on the screen, and still has to be saved.
- An earlier catch day stays picked for the next tub, until it's changed or the person leaves the screen. "Today" moves on at midnight. A stow that's refused for that keeps its species and stack.
- If a tub's earlier try was saved, a try for it with another stack or catch day is refused, and names that tub. "Today" moving on isn't another day. Once the page has said that a tub is stowed, whatever is still on the panel is for a new one.
- Tubs are numbered as they're recorded, and a number is never used again.
- A tub's species and catch day can be corrected while it's aboard, even if it's buried. A tub that was recorded by mistake can be taken back from the top of a stack or from the deck.
- Tubs can be recorded, restacked and set aside both at sea and in port.
- The species that's due is the earliest still aboard. Each lift on the list is chosen from the boat as the lifts before it leave it:
  1. A tub of that species is landed if it's on deck or on top of a stack. The deck goes first, by tub number, and then the stacks, by row and bay.
  2. Otherwise a stack is dug. Its cover is the tubs above its highest tub of that species, and it can be dug if the free places in the other stacks and on deck are together enough for those. The smallest such cover goes first, and then the first by row and bay.
  3. Its top tub is restacked on the stack that's suggested for moving it, if that buries nothing. Failing that it's set aside, if the deck has room, and failing that it's restacked there anyway.
  4. If no stack can be dug, the list stops. It says which species can't be reached, how many tubs would stay aboard, and that more room or another order is needed. That shows from the start, at sea too, and in print.
- A tub may be listed several times, but never from the deck to a stack.
- A restack names both stacks, the chart marks both, and it's one press. One that buries anything says so in the list, and gives the usual warning when it's ticked.
- Every tub that can be landed now has its "Done". Setting aside and restacking have one only as the next lift.
- "To land" counts every tub aboard, even if the list stops short. "To set aside" and "To restack" count lifts.
- Order says so if the order on the screen, saved or not, would stop the list short. It can still be saved.
- While the order on the screen isn't the saved one, "Not saved yet" and "Save order" stay in sight, and going to another screen asks first. Staying keeps that order. Once the two agree again, however that comes about, nothing is said or asked.
- A lift is a landing, a setting aside or a move from stack to stack, by the list or by hand. An Undo isn't one, so it can't itself be undone. Moving a tub back to its last stack by hand or by the list is one.
- In port, a recent lift can be undone if it was made since the boat last came in, its tub and its stacks haven't been touched since, and the stack or the deck that it came from has room. A correction doesn't count as touching. The tub goes back where it was, after the usual warning if that buries anything, as it does for a tub that was in the way. A landed tub can't be corrected or taken back until it's aboard again.
- The page offers the last three such lifts. The server also lets any of the crew move any tub that was landed in this stay back aboard, and logs that.
- A press that's stopped records nothing and says why, and the next one works. The next lift's two buttons share one stop, however long there was no next lift in between, and even if the same lift has come back. A press that the server refuses counts as the stop.
- Any other "Done" is stopped once if someone else has brought it onto the screen or changed it, and not if it has only moved up the list.
- Nobody is stopped for what they did on that same screen, whether by a tick, an Undo or by hand. Their other tabs and devices count as someone else.
- A boat that has landed part of its catch can go back to sea on the same trip. Those landings are then final, and still count as landed and in the trip's catch.
- "Back to sea on this trip" asks first if a tub that was landed in this stay is ashore. If the first is landed while a press is on its way, that press is refused, and the next one asks.
- The hold has up to 6 rows, lettered from port to starboard, and 16 bays, numbered from the bow. A stack is up to 8 tubs high, and a height of 0 closes its place, as for a ladder.
- If two people set one stack's height at once, the later save stands, and neither is told.
- A stack can't be lowered below its tubs, or removed while it has any.
- A stack that's given a height of its own keeps it through any resize, even one that removes it for a while, until the mate sets it to the usual height again.
