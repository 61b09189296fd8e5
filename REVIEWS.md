# Reviews

## 8 January 2027, at 8b66c70
I ran the built server, with its page in Chromium, and tried:
- A visitor's and a trainer's calls to the lead's exports, invitations to addresses that are taken, and an ADMIN_EMAIL that's already a trainer's.
- 200 races of four borrowers, and 200 of a repeated take-over against a return and a borrow.
- Killing the server with an offer open and two plans about to come due, and signing in and returning with the store full.
- Dialogs left open while others act, double clicks and taps, a reload in mid-form, odd names, plans at a clock change and in the year 9999, printing, and a phone's width.
- 1,008 tubs of up to 12 lines. Listing them took 0.1 s, and confirming 1,000 cards at once 0.2 s.

No tub had two holders, nobody did what they mayn't, and no saved data was lost. These five bugs are in what people are shown. Each starts from the samples, and the last three are small.

### Bugs
**1. A tub is said to be returned when a colleague has it.**
- Input: Amara borrows tub 1. The lead opens /tubs/1 and presses Check in. While the question is open, Amara offers the tub to Bruno, who takes it over. The lead presses Check it in.
- Right answer: the lead is told that it's now with Bruno Silva. NOTES.md says "Someone whose return comes just after the take-over is told who has the tub now."
- What it did: it said "Lunch rush is returned.", and the tub stayed on loan to Bruno. In a scene, Amara is told the same if she makes the offer on another device, and her Return arrives after the take-over.

**2. After a change of name, a check-in in the history can name the wrong person.**
- Input: Chen borrows tub 2, and the lead checks it in. Chen changes his name to Chen Li. Bruno then changes his to Chen Wei.
- Right answer: the "Returned" entry says "For Chen Li". NOTES.md says "The history shows each person's present name."
- What it did: it said "For Chen Wei", just above "Borrowed" by Chen Li. Everywhere else on that screen, Chen Wei is Bruno, who never had the tub. Without Bruno's change, it's a name that no account has.

**3. A trainer can hold a tub under a name that can't be seen.**
- Input: under Your account, Amara sets her name to one soft hyphen (U+00AD). She borrows tub 1 and passes it on to Bruno. U+3164 and U+FE0F are accepted too.
- Right answer: the name is refused, as one of just a space or U+200B is. The history has to show each person who has held a tub.
- What it did: the tile said "With", Bruno saw "Offered to you by .", and the history had "Borrowed" with no visible name, and "From" with nothing after it.

**4. Some invisible characters in a material's name hold its tubs back.**
- Input: the lead edits Black tray, and saves its name with U+200C after "Black", or with U+FE0F at its end.
- Right answer: nothing is flagged, since the name looks the same. NOTES.md says that invisible characters "flag nothing".
- What it did: tubs 1, 2 and 8 were held back.

**5. Printing one card from To fix can add a blank sheet.**
- Input: the lead packs a tub with 12 materials, and confirms its card. They change the rules for 8 of those, each with the reason "New buyer". Under To fix, they press Fix the card, and print.
- Right answer: one sheet, as with 7 corrections, or from the tub's own screen. NOTES.md says "Cards print one to a sheet".
- What it did: Chromium's PDF had a second, blank page, on both A4 and Letter.

### For the owner to decide
These are gaps that NOTES.md or README.md already names. I tried each.
- **Who held a tub can drop out of sight.** After 500 loans of tub 3, the history had nothing about tub 1's or tub 2's holders. Those events are saved, but no screen or search reaches them. If eight tubs are each passed on three times a day, that takes about six weeks.
- **A trainer can pass for someone else.** Amara was allowed "BrunoSilva" and "Ｂruno Silva", and also Bruno's name typed backward after U+202E, which turns text round. Pass on lists only names, so a holder could offer a tub to the wrong person. No change of name is recorded.
- **A flagged tub can't be taken over,** which is the open question in NOTES.md. So a plan for the start of a shift stops that shift's hand-over of each tub that it flags.

## 8 January 2027, at 8970324
The code is the same as in the review above, so its five bugs are still open. I looked where it didn't, with the built server and Chromium:
- Upgrading the data of three earlier releases, with a page left open, and going back. Data files that are cut short, damaged or missing, and two servers on one folder.
- Invitations and reset links that are repeated or overtaken, missing mail settings, a relay that's down, and two leads who demote each other at once.
- A session that ends under a dialog, a 70-second outage, nine tabs in one browser, and plain HTTP on a local name.
- Two leads editing one tub or material, lists that change under an open dialog, 200 ticks at once, and the order of colleagues with accents in their names.
- The searches, odd addresses, and printing the longest card, or after a refusal.
- In scenes, a plan that comes due as the clock jumps or the disk fails.

No tub had two holders, and nobody did what they mayn't. Saved data was only lost when I cut its file in half, which the log reported. These four bugs are also in what people are shown, and none is serious. Each starts from the samples.

### Bugs
**6. Searching the history for a tub by its number can list every tub's holders.**
- Input: on 8 January 2027, Amara borrows tub 1, Bruno tub 2 and Chen tub 3. Anyone searches History for `tub 2`, and then for `tub 7`.
- Right answer: Bruno's loan, and then nothing, since nobody has had tub 7. The app calls tubs by those words, and `tub 1` and `tub 3` each found just their own loan.
- What it did: both searches listed all three loans, and so did `tub 8`. `(tub 2)` with its brackets works, but nothing says so.

**7. Searching People for a role or a standing misses those who have it.**
- Input: the lead makes Bruno a quality lead, and disables Chen. Under People, they search for `Quality lead`, and then for `Disabled`.
- Right answer: both leads, and then Chen. Those are the words in their rows, and `Trainer` finds the trainers.
- What it did: it listed only the first lead, so Bruno seemed not to be one. Once that lead had changed their name, it listed nobody. `Disabled` found nobody, and `Invited` missed someone who was invited.

**8. A refusal is printed on the card's sheet.**
- Input: the lead sends Black tray to Residue, and presses Fix the card for Tricky trays. While that's open, Pulp tray is sent to Residue too. They press Confirm it's in the tub, and are rightly stopped. They press Print, since they now need the newer card.
- Right answer: just the card. NOTES.md says that cards print "with nothing else of the page".
- What it did: under the correct card, Chromium's PDF said in red "That wasn't saved, because this has changed since you opened it. Please check it and try again."

**9. A trainer can make everyone's screen say that a tub is with them.**
- Input: Amara borrows tub 1, and sets her name to `you` under Your account. Bruno borrows tub 2, and looks at the shelf. Then Black tray's rule changes, and Bruno, as a lead, opens To fix.
- Right answer: only tub 2 is said to be with Bruno, or the name is refused. He doesn't hold tub 1.
- What it did: both tiles said "With you", and To fix said "With you since" for both. Only the badge's color differs.

### For the owner to decide
I tried each of these. README.md names the first three as gaps, and neither it nor NOTES.md covers the last.
- **While the disk is full or failing, holders aren't told that a plan has come due.** In a scene, 30 minutes after Black tray's plan, Amara's loan still said "Its card is current" and "Don't teach this yet", with no warning. Tubs 2 and 8 were shown as Ready. The correction came once the disk worked. README.md calls this gap a "moment", and NOTES.md promises ten seconds.
- **An upgrade keeps two people under one name.** The release at 0bbef4a let Chen call himself Bruno Silva. After the upgrade, Pass on listed "Bruno Silva" twice, with nothing to tell them apart.
- **A return is refused after 100,000 changes by one account.** A script took under a minute to get there as Amara, and her return then got a 429. Others could still make changes.
- **A disabled lead's invitations still work.** As a lead, Bruno invited another address to be a lead, and was then disabled. Its link still gave a lead's account. So whoever disables a lead has to withdraw such invitations too, and People doesn't say who sent each.
