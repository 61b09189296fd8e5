# Reviews

## 8 January 2027, at 8b66c70
I ran the built server, with its page in Chromium, and tried:
- A visitor's and a trainer's calls to the lead's exports, invitations to addresses that are taken, and an ADMIN_EMAIL that's already a trainer's.
- 200 races of four borrowers, and 200 of a repeated take-over against a return and a borrow.
- Killing the server with an offer open and two plans about to come due, and signing in and returning with the store full.
- Dialogs left open while others act, double clicks and taps, a reload in mid-form, odd names, plans at a clock change and in the year 9999, printing, and a phone's width.
- 1,008 tubs of up to 12 lines. Listing them took 0.1 s, and confirming 1,000 cards at once 0.2 s.

No tub had two holders, nobody did what they mayn't, and no saved data was lost. These five bugs are in what people are shown. Each starts from the samples, and the last three are small.

### Bugs
**1. A tub is said to be returned when a colleague has it.**
- Input: Amara borrows tub 1. The lead opens /tubs/1 and presses Check in. While the question is open, Amara offers the tub to Bruno, who takes it over. The lead presses Check it in.
- Right answer: the lead is told that it's now with Bruno Silva. NOTES.md says "Someone whose return comes just after the take-over is told who has the tub now."
- What it did: it said "Lunch rush is returned.", and the tub stayed on loan to Bruno. In a scene, Amara is told the same if she makes the offer on another device, and her Return arrives after the take-over.

**2. After a change of name, a check-in in the history can name the wrong person.**
- Input: Chen borrows tub 2, and the lead checks it in. Chen changes his name to Chen Li. Bruno then changes his to Chen Wei.
- Right answer: the "Returned" entry says "For Chen Li". NOTES.md says "The history shows each person's present name."
- What it did: it said "For Chen Wei", just above "Borrowed" by Chen Li. Everywhere else on that screen, Chen Wei is Bruno, who never had the tub. Without Bruno's change, it's a name that no account has.

**3. A trainer can hold a tub under a name that can't be seen.**
- Input: under Your account, Amara sets her name to one soft hyphen (U+00AD). She borrows tub 1 and passes it on to Bruno. U+3164 and U+FE0F are accepted too.
- Right answer: the name is refused, as one of just a space or U+200B is. The history has to show each person who has held a tub.
- What it did: the tile said "With", Bruno saw "Offered to you by .", and the history had "Borrowed" with no visible name, and "From" with nothing after it.

**4. Some invisible characters in a material's name hold its tubs back.**
- Input: the lead edits Black tray, and saves its name with U+200C after "Black", or with U+FE0F at its end.
- Right answer: nothing is flagged, since the name looks the same. NOTES.md says that invisible characters "flag nothing".
- What it did: tubs 1, 2 and 8 were held back.

**5. Printing one card from To fix can add a blank sheet.**
- Input: the lead packs a tub with 12 materials, and confirms its card. They change the rules for 8 of those, each with the reason "New buyer". Under To fix, they press Fix the card, and print.
- Right answer: one sheet, as with 7 corrections, or from the tub's own screen. NOTES.md says "Cards print one to a sheet".
- What it did: Chromium's PDF had a second, blank page, on both A4 and Letter.

### For the owner to decide
These are gaps that NOTES.md or README.md already names. I tried each.
- **Who held a tub can drop out of sight.** After 500 loans of tub 3, the history had nothing about tub 1's or tub 2's holders. Those events are saved, but no screen or search reaches them. If eight tubs are each passed on three times a day, that takes about six weeks.
- **A trainer can pass for someone else.** Amara was allowed "BrunoSilva" and "Ｂruno Silva", and also Bruno's name typed backward after U+202E, which turns text round. Pass on lists only names, so a holder could offer a tub to the wrong person. No change of name is recorded.
- **A flagged tub can't be taken over,** which is the open question in NOTES.md. So a plan for the start of a shift stops that shift's hand-over of each tub that it flags.
