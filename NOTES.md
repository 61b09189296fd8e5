# Notes

## Open questions
The brief leaves these open. Each says what the app does today.

- **Can a card be confirmed while its tub is out?** No. The card travels in the tub, and confirming it from a desk would take the correction off the loan of someone who still holds the wrong card.
- **What if a rule is changed and then changed back?** A card that was never corrected is right again, so its flag goes by itself. One that was corrected in between is flagged again. Holders are asked not to write on a card, so that it still says what the library has on record.
- **Who may return a tub?** Its holder, or the quality lead, who can check in a tub that someone left behind. Another trainer can't end your loan.
- **Is there only one quality lead?** There's one at first, who can make others, as for holiday cover.
- **Should the history be limited, or kept on disk?** It's all kept in memory. Ordinary use won't fill that, but one trainer with a script can add 100,000 events a day, and push the real ones off the History screen. Once memory is full, tubs can be returned but not borrowed.
- **Should trainers choose their own names?** They do, and the history shows each person's present name, with no record of a change. A name that's taken is refused, but one that only resembles it isn't, as with a Cyrillic В in Bruno. The lead can tell who is who under People.
- **Should the history record adding a material, or loading the samples?** It doesn't. Neither can make a card wrong.
- **Which chutes are there?** Paper, Cartons, Rigid plastics, Film, Metals, Glass and Residue. They're built into the plant, so the app can't add one.

## Rules that must always hold
Who may see and do what:
- A visitor sees only the sign-in form. Nobody joins without the quality lead.
- A trainer sees every tub, card, rule and loan, and the history. They borrow tubs and return their own.
- The quality lead can do all that, and alone sees email addresses and manages accounts.
- Only the quality lead adds a material or changes a rule.
- Only the quality lead confirms a card, or adds, edits or retires a tub.

Lending:
- A tub can be borrowed exactly when it's on the shelf and its card is current.
- Two people who ask at once can't both get it.
- Nobody borrows in someone else's name, or is given a name that someone else has.
- Returning a tub always works, and leaves any flag in place.
- A return that's late or repeated never ends a later loan.

Cards:
- A card is current exactly when it has one line for each material in the tub, with today's chute.
- When a material is sent to a different chute, every tub whose card is then wrong is flagged with the exact line to fix.
- Whoever holds such a tub sees that correction on their loan.
- Confirming a card makes it current, and never covers a correction that the lead hasn't seen.
- While a tub is out, its card and contents stay as they are, and it can't be retired.

The history:
- It records each loan, return, rule change, renamed material and confirmed card, and each tub that's added, edited or retired, with who did it and when.
- It's only ever added to.

## Other rules that a user would notice
- Two people can't share a name, whatever its case or spacing, and a disabled account keeps its name. A lead who's added by ADMIN_EMAIL is called Quality lead, with a number if that's taken.
- Loans have no due date, and a trainer may hold any number of tubs.
- Two materials can't share a name, whatever its case or spacing. Stray spaces and invisible characters are dropped from a material's name, so they flag nothing.
- A material can be edited, but not removed.
- A tub holds from 1 to 12 different materials, so that its card fits on one sheet.
- A new tub is held back until its first card is confirmed.
- Changing what's in a tub, or renaming a material, flags the lines that no longer match.
- Tubs are numbered in the order that they're added, and a retired tub's number isn't used again.
- The samples can only be loaded into a library that has no materials or tubs.
- The History screen shows the latest 1,000 events. Older ones stay saved.
