# Notes

## Rules that must always hold
README.md's known limits are the only exceptions to these.

Who may see and do what:
- A visitor sees only the sign-in form, and nobody joins without a quality lead.
- Everyone who has signed in sees every tub, card, rule and loan, and the history. They borrow tubs in their own name, and return or pass on their own.
- Only a quality lead sees email addresses, manages accounts, or changes a material, a rule, a plan, a tub or a card. A lead can also check in anyone's tub.
- Nobody is given a name that someone else has, whatever its case or spacing, even if that account is disabled.
- An invitation belongs to whoever last sent it, and only works while they're a quality lead who can sign in. Disabling or demoting them withdraws those that haven't been accepted, and whoever did it is told the names.

Lending:
- A tub can be borrowed exactly when it's on the shelf and its card is current. It never has two holders, even if two people ask at once.
- Returning a tub that's out always works, and leaves any flag in place.
- A return that's late or repeated never ends a later loan. If someone has the tub by one, the answer names them, even if it's whoever asked, and never says that the tub is returned.

Passing a tub on:
- Only its holder makes, replaces or withdraws an offer, which is to someone else who can sign in. A loan has one offer at most, which goes when the loan ends.
- The tub stays with its holder until the colleague who was picked takes it over. The old loan then ends and the new one begins in one step.
- A tub is only taken over while the offer stands and its card is current, though a flagged one can be offered. Otherwise it could go from shift to shift and never come back to be fixed.

Cards:
- A card is current exactly when it has one line for each material in the tub, with today's name and chute. Any other is flagged with the exact lines to fix, which the tub's holder sees on their loan.
- Confirming a card makes it current, and never covers a correction that the lead hasn't seen. Printing one changes nothing.
- A tub that's confirmed with others is confirmed or refused just as it would be alone, by its card as it was when ticked. It has its own event, and a refusal doesn't stop the others.
- While a tub is out, it can't be edited or retired, and its card can't be confirmed.

Plans, which are rule changes for a later time:
- A material has one plan at most, for a time in the future and a chute that isn't today's.
- Before its time, a plan changes no rule and flags nothing. Each tub that holds the material has a notice of it, which never looks like a correction.
- Until then, any lead can replace or cancel it, but not from a screen that's behind. Changing the rule now keeps the plan, unless it's to the plan's own chute, which ends it.
- A plan that still stands at its time changes the rule exactly once, even if nobody is signed in, the server was off, or the planner has since been demoted or disabled.
- From then on, no tub is lent or taken over and no card is confirmed by the old rule. Everyone is shown the new one within ten seconds, even if the server can't save. Only the history's entry may wait for the disk.

The history:
- It's only ever added to.
- It records each loan, take-over, return, rule change, renamed material and confirmed card, and each tub that's added, edited or retired, with who did it and when.
- A take-over is one entry, in the colleague's name, which says who it was from. A check-in says who it was for. Everyone is shown by their present name.
- It records each plan that's made, replaced, cancelled or ended early, with its chute and time. One that takes effect is one rule change, at the planned time, in the name of the lead who last set it.

## Other rules that a user would notice
People:
- There's one quality lead at first. Any lead can make, demote or disable another, but not themselves.
- People choose their own names. A lead who's added by ADMIN_EMAIL is called Quality lead, with a number if that's taken.
- The names of withdrawn invitations are in alphabetical order, and stay on the screen until they're dismissed.

Loans and offers:
- Loans have no due date, and a trainer may hold any number of tubs.
- The colleagues to pick from are in alphabetical order. Everyone can see who a tub is offered to, on its own screen.
- An offer has no time limit, and outlasts a flag or either person's being disabled.
- A screen that's behind can't offer, withdraw or take over a later loan of the same tub. If an offer is withdrawn and made again to the same person, it counts as the same one.

Materials and tubs:
- The chutes are Paper, Cartons, Rigid plastics, Film, Metals, Glass and Residue. They're built into the plant, so the app can't add one.
- A material can be edited, but not removed. Two can't share a name, whatever its case or spacing.
- Stray spaces are dropped from a material's name, and so are invisible characters other than joiners and variation selectors, which some scripts and emoji need.
- A tub holds from 1 to 12 different materials, so that its card fits on one sheet. A new tub is held back until its first card is confirmed.
- Tubs are numbered in the order that they're added, and a retired tub's number isn't used again.
- If a rule is changed back, a card that was never corrected loses its flag, and one that was corrected is flagged again. Holders are asked not to write on a card, so that it still says what the library has on record.
- The samples can only be loaded into a library that has no materials or tubs.

Plans:
- A plan's time is typed and shown in each device's time zone, and the server's clock says when it has come. A time that the clocks skip moves forward, and one that they repeat is the first.
- While a plan that has come due waits to be saved, its material's rule can't be changed and no new plan can be made for it. That can last up to a minute after the disk works again.
- A screen that hasn't yet shown a material's plan can't change its rule now, since that might end the plan.
- A tub's notices are in order of time and then of line, and go by what's in the tub, even if its card doesn't yet.

Printing and confirming several cards:
- They print by tub number, one to a sheet, with nothing else of the page. The print of flagged tubs includes those that are out.
- The cards for a planned time are those of every tub that holds a material which changes then, with all plans up to that time. Each is marked "Use from", and still has to be confirmed once that time has come.
- Only a flagged tub that's on the shelf can be ticked, and none starts ticked. A tick stays if its tub changes or leaves the list, so that the lead is told why it's refused, unless they fix that card by itself there. Pressing Confirm clears the ticks, and so does leaving the screen.

The history:
- It doesn't record an offer, a person's change of name, a new material or the loading of the samples.
- A plan that took effect is shown as its change, then "as planned", and then its reason.
- In a search, the word "tub", in any case, followed by a whole number finds just that tub's entries, and any other words narrow those down. Brackets or other punctuation around the two don't matter. A name or a reason that mentions the tub doesn't count, and a search that names two tubs finds nothing.
