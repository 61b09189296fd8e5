# Notes

## Rules that must always hold
Who may see and do what:
- A visitor sees only the sign-in form. Nobody joins without the quality lead.
- A trainer sees every tub, card, rule and loan, and the history. They borrow tubs, and return or pass on their own.
- The quality lead can do all that, and alone sees email addresses and manages accounts.
- An invitation belongs to whoever last sent it, and only works while they're a quality lead who can sign in. One with no known sender is the exception, as README.md says.
- Disabling a lead, or making them a trainer, withdraws each invitation of theirs that hasn't been accepted, and whoever did it is told the names. Accounts that were accepted stay, and so do that lead's plans.
- Only the quality lead adds a material, changes a rule, or makes, replaces or cancels a plan.
- Only the quality lead confirms a card, or adds, edits or retires a tub.

Lending:
- A tub can be borrowed exactly when it's on the shelf and its card is current. The only other way to get one is to take it over.
- Two people who ask at once can't both get it.
- Nobody borrows in someone else's name, or is given a name that someone else has.
- Returning a tub always works, and leaves any flag in place.
- Only a tub's holder or a quality lead can return it.
- A return that's late or repeated never ends a later loan.
- Nobody is told that a tub is returned if someone already has it by a later loan. They're told that holder's name, even if it's their own.

Passing a tub on:
- Only its holder offers a tub, or replaces or withdraws the offer. It's to someone else who can sign in.
- A loan has one offer at most, which goes when the loan ends. Until then the tub stays with its holder.
- Only the colleague who was picked can take a tub over, and only while the offer stands and the card is current.
- A flagged tub can be offered, but not taken over. Otherwise it could go from shift to shift and never come back to be fixed.
- The old loan ends and the new one begins in one step, with no offer. A tub never has two holders.

Cards:
- A card is current exactly when it has one line for each material in the tub, with today's chute.
- When a material is sent to a different chute, every tub whose card is then wrong is flagged with the exact line to fix.
- Whoever holds such a tub sees that correction on their loan.
- Confirming a card makes it current, and never covers a correction that the lead hasn't seen.
- While a tub is out, its card and contents stay as they are, so its card can't be confirmed, and it can't be retired.
- A tub that's confirmed with others is confirmed or refused just as it would be alone, by its card as it was when ticked. It has its own event, and a refusal doesn't stop the others.
- Printing changes nothing.

Plans, which are rule changes for a later time:
- A material has one plan at most, for a time in the future and a chute that isn't today's.
- A plan changes no rule and flags nothing before its time. It changes the rule exactly once, unless it's replaced, cancelled or ended first.
- That happens even if nobody is signed in, the server was off, or the planner has since been demoted or disabled.
- From a plan's time on, everyone is shown the new rule within ten seconds, even if the server can't save. Only the history's entry may wait for the disk.
- From a plan's time on, no tub is lent or taken over and no card is confirmed by the old rule, even by the first request after a restart.
- Any lead can replace or cancel a plan until its time, but not from a screen that's behind.
- Changing the rule now keeps the plan, unless it's to the plan's own chute, which ends the plan.
- Each tub that holds the material has a notice of the plan, which never looks like a correction.

The history:
- It records each loan, return, rule change, renamed material and confirmed card, and each tub that's added, edited or retired, with who did it and when.
- It shows each person who has held a tub. Taking one over is one entry, in the colleague's name, which says who it was from. Offers aren't recorded.
- No new entry names the wrong holder. A check-in says who it was for, by their present name.
- It records each plan that's made, replaced, cancelled or ended early, with its chute and time.
- A plan that takes effect is one rule change, at the planned time, in the name of the lead who last set it.
- It's only ever added to.

## Other rules that a user would notice
- There's one quality lead at first, who can make others, as for holiday cover.
- Changing an invited person's role doesn't change whose invitation it is. The names of withdrawn invitations are in alphabetical order, and stay on the screen until they're dismissed.
- Trainers choose their own names. The history shows each person's present name, with no record of a change. A name that only resembles another is allowed, as with a Cyrillic В in Bruno, and the lead can tell who is who under People.
- Two people can't share a name, whatever its case or spacing, and a disabled account keeps its name. A lead who's added by ADMIN_EMAIL is called Quality lead, with a number if that's taken.
- Loans have no due date, and a trainer may hold any number of tubs.
- The colleagues to pick from are in alphabetical order, and leave out anyone who is disabled or hasn't accepted their invitation. Everyone can see who a tub is offered to, on its own screen.
- An offer stays if its tub is flagged, or if either person is disabled, and has no time limit. So the colleague can still take the tub over if its holder is disabled, if its rule is changed back, or once they're enabled again.
- A screen that's behind can't offer, withdraw or take over a later loan of the same tub. If an offer is withdrawn and made again to the same person, it counts as the same one.
- The chutes are Paper, Cartons, Rigid plastics, Film, Metals, Glass and Residue. They're built into the plant, so the app can't add one.
- Two materials can't share a name, whatever its case or spacing. Stray spaces and invisible characters are dropped from a material's name, so they flag nothing.
- A material can be edited, but not removed.
- A tub holds from 1 to 12 different materials, so that its card fits on one sheet.
- A new tub is held back until its first card is confirmed.
- Changing what's in a tub, or renaming a material, flags the lines that no longer match.
- If a rule is changed back, a card that was never corrected loses its flag, and one that was corrected is flagged again. Holders are asked not to write on a card, so that it still says what the library has on record.
- A plan's time is typed and shown in each device's time zone, and the server's clock says when it has come. A time that the clocks skip moves forward, and one that they repeat is the first.
- While a plan that has come due waits to be saved, its material's rule can't be changed and no new plan can be made for it. That can last up to a minute after the disk works again.
- A screen that hasn't yet shown a material's plan can't change its rule now, since that might end the plan.
- A tub's notices are in order of time and then of line, and go by what's in the tub, even if its card doesn't yet.
- The cards for a planned time are those of every tub that holds a material which changes then, with all plans up to that time. Each is marked "Use from". It still has to be confirmed once that time has come.
- Cards print one to a sheet, by tub number, with nothing else of the page. The print of flagged tubs includes those that are out.
- Only a flagged tub that's on the shelf can be ticked, and none starts ticked. A tick stays if its tub changes or leaves the list, so that the lead is told why it's refused, unless they fix that card by itself there. Pressing Confirm clears the ticks, and so does leaving the screen.
- Tubs are numbered in the order that they're added, and a retired tub's number isn't used again.
- The samples can only be loaded into a library that has no materials or tubs.
- The history doesn't record adding a material or loading the samples, since neither can make a card wrong.
- A plan that took effect is shown in the history as its change, then "as planned", and then its reason.
- In a search of the history, the word "tub", in any case, followed by a whole number finds just that tub's entries, and any other words narrow those down. Brackets or other punctuation around the two don't matter. A name or a reason that mentions the tub doesn't count, and a search that names two tubs finds nothing.
- The History screen shows the latest 1,000 events. Older ones stay saved, in memory and with no limit. Once memory is full, tubs can be returned and plans take effect, but nothing can be borrowed, offered or taken over, and an offer only goes when its loan ends.
