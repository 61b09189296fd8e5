# Sorting Sample Kit Library

A lending shelf of practice tubs for new recycling sorters. Trainers browse the tubs and borrow one, and can pass it on to a colleague at the change of shift. When the quality lead sends a material to a different chute, every tub that contains it is flagged with the line to fix on its answer card, and whoever holds one sees the correction. The tub is then held back until the lead confirms a corrected card. The lead can also plan a change for a later time, print the cards ahead, and confirm many at once. NOTES.md has the rules.

## Starting it
It's written in Stet, and needs Node 22.15 or later to test or to run like this:

    ADMIN_EMAIL=you@example.com ADMIN_PASSWORD=choose-a-password stet run --watch

Open http://127.0.0.1:8081 and sign in with those details, which make you the quality lead. The server starts without them too, but then has no accounts. Press **Load the samples** for 8 tubs, 16 materials and three trainers, whose password you choose. To see the idea, borrow Lunch rush as amara@example.com in a private window, and then change Black tray's chute under **Rules**, now or a minute later. **To fix** prints and confirms the cards. **Pass on**, beside Return, offers a tub to a colleague, who takes it over under **My loans**.

Real trainers are invited from **People**, in the account menu, and `stet run` prints the mail. Any quality lead can demote or disable another.

## What's proved and what's tested
### Proved
`stet prove` shows these, for calls that don't panic. It trusts Stet's store, and that signing in gives the right person and role.

For every mutation, including any that's added later (src/rules.stet):
- Only a quality lead can add a material, change a rule, make, replace or cancel a plan, confirm a card, or add, edit or retire a tub. All that can happen to a material without one is that a plan whose time has come becomes its rule.
- A new plan is for a later time and another chute, and names whoever set it. Once its time has come, it can't be replaced or cancelled, and nothing else can change that rule first.
- A loan only begins with a current card, for whoever asked, and if the tub is on the shelf or offered to them. A tub has one loan at most, so two people can't both get it.
- A loan begins with no offer, and only its holder can make, replace or withdraw one.
- All that can happen to a tub that's out is such an offer or take-over, or a return by its holder or a quality lead.
- A card is only ever replaced by a current one, which is signed with who confirmed it and when.
- In those rules, a card is current by each plan whose time has come, even if that hasn't yet been saved as the rule.
- A tub's materials exist, and its number is never used again.
- Each change of a material's chute or name, and each loan, take-over, return or other change to a tub, adds an event that says what was done, to what, by whom and when. A take-over's also says who it was from. The exceptions are offers, and tubs that are added to a library that had no materials, as the samples are.
- Each plan that's made, replaced, cancelled or ended early adds an event with its chute and time. One that takes effect adds a rule change, in its planner's name and at its time.
- The history is only ever added to.

For today's mutations:
- Borrowing succeeds exactly when the tub is on the shelf and its card is current.
- The library refuses a return only if a trainer tries to end someone else's loan. It leaves the tub's card and the rules as they were, so any flag stays. It ends only the loan that it names, and each loan gets a new id from the store. It can't panic unless the store makes an id twice.
- An offer is made or replaced exactly when the holder of the loan that it names picks someone else who can sign in, and withdrawn exactly when that holder asks. Nothing else changes, and nothing is recorded. Working out who can sign in is only tested.
- Taking over succeeds exactly when the loan that it names is offered to whoever asks, and the card is current. In that one change they get a loan from that time, with a new id from the store and no offer. It adds one event, and changes nothing else.
- A rule change is accepted exactly when a lead sends a different chute, from a screen that shows the material and its plan as they are. Afterward, no card that sends that material elsewhere counts as current. The plan stays, unless it was for that chute.
- A plan is made or replaced exactly when a lead sends a different chute and a later time from such a screen, and cancelled exactly when a lead asks from one. A screen that shows a plan is behind from its time on. None of these changes a rule or a card.
- The step that makes a plan the rule does nothing before its time. From then on it changes the rule and removes the plan, so it can't do so twice. That the server runs the step is only tested.
- A confirmation is accepted exactly when it's a lead's, the tub is on the shelf, and the card that they were shown is unchanged. That's the card that's saved, and it's current.
- Of the cards that a lead sends together, each is confirmed on just those terms, with its own event. Each of the others is listed as refused, and its tub stays as it was.
- A new tub is held back. Editing a tub or a material changes no card, chute or plan.
- Each mutation in src/loans.stet, src/tubs.stet, src/materials.stet and src/plans.stet changes only the tubs or the material that it names. A loan, a return, a rule change, a confirmation or a change to a plan adds just one event. A rule change that ends a plan adds two, and a repeated return adds none.

For what the page is sent, which goes by the saved rules, and so lags for the moment between a plan's time and its being saved:
- The shelf can always be listed, and has every tub once, with the materials that it holds and the chute and time of their plans.
- A tub is marked as ready exactly when borrowing it would succeed, as yours exactly when you hold it, and as offered, or offered to you, exactly when it is.
- A tub has one correction for each line of its card that's wrong, with the words that it needs, and no others.
- Every material is listed with today's chute, and the chute and time of any plan.
- The history's entries are real events, the last saved first, and there are 1,000 unless fewer have happened.

For several calls in a row, with nobody else's in between, and starting outside that moment (src/journeys.stet):
- No tub is ever stuck. The lead can check it in and confirm the card that they're shown, and then anyone can borrow it.
- If a rule change makes a line wrong while its tub is out, the holder is sent that line's correction. Their return works, and the next person is refused.
- Making a plan leaves a current card current. From the plan's time on, that tub isn't lent and the plan can't be cancelled, and the rule changes with one event however often the step is run.

The page's own code can't panic on an index, an overflow or a value that's outside its type's limits. That doesn't cover Stet's own parts. It works out a notice for each of a tub's materials that has a plan, with the right line, and for no other.

Otherwise the proofs stop at the server's reply, and say nothing of what the page draws or sends. They know people by their accounts and not their names, and compare a card's words byte by byte. They also leave out Stet's own refusals: any call can fail if the disk does, or once an account has made 100,000 changes in a day, most changes are refused while the store is full, and a request can't be over 2 MB, which is about 200 ticks of the largest cards or thousands of ordinary ones. The rules for every mutation are about changes, and not about rows that another release saved.

### Checked in other ways
- On every change, at run time: the rules for every mutation again, that only a lead sets someone else's name, and that nobody is given a name that someone else has.
- When a new release starts: that the saved tubs' materials exist.
- By the compiler: that only the files for accounts can look up an email address, and that no change skips its proof (package.stet).

### Only tested
`stet test --thorough --scripts` covers the rest:
- Everything that the page shows, such as the Borrow button, the correction on a holder's loan, an offer, and the names of the holder and the colleague. That includes the order of notices, which cards are printed and what they say, and that a tick sends the card as it was shown.
- That a plan is saved as the rule within ten seconds of its time, or before the first request after an outage, whatever has become of its planner.
- Who is in the list of colleagues, and in what order.
- Signing in, invitations and changes of role, and that no reply gives a trainer or a visitor someone's email address.
- That a valid new material or a valid edit is accepted, that an edit from a screen that's behind isn't, that two materials can't share a name, and that retyping a name so that it looks the same flags nothing.
- That a return works, and a plan takes effect, when the server's memory is full (test/full_store.py, which needs Python 3.9).
- An event's detail, such as which lines were fixed, and that the 1,000 listed are the latest.
- What happens in a race, a lost reply or a crash. Each race is tried in only some of its orders.

src/shifts.tests compares the server with a plain model of the brief (src/model.tests), in which rules, plans, names, contents and leads change, tubs are passed on, time passes, and people act from screens that are behind. Three tests need Chromium, for where a dialog opens, that a dialog's buttons stay in view, and what's left on paper. That each card gets one sheet was only checked by hand, in Chromium's PDFs. Nothing can check that the paper card in a tub is the one that the lead confirmed.

## Reading the code
Start with src/state.stet, src/rules.stet, src/loans.stet, src/offers.stet and src/plans.stet. Most of the other files in src/ export what the screens in site/src/ call. No table is private, since everyone who has signed in may see them all, and email addresses are kept with Stet's accounts.

The page uses Stet's look, data tables, dialogs, menus, toasts, MultiSelect, avatars and icons. It leaves out these parts:
- extra/sortable, for dragging a material between chutes. A rule change holds tubs back, so it has a dialog that lists them first.
- extra/diff_view, for corrections. A trainer needs one sentence with a line number, and not two versions of a document.
- extra/data_table, for the answer card and for ticking tubs. A card is a picture of a printed list, whose order mustn't change. The tubs to fix are panels with their corrections, and not rows.
- widgets/combobox's SearchableSelect, for picking a colleague. It's for a list that's too long to scroll through, and a plant's trainers fit in a plain select.
- widgets/tabs, for the shelf's filters. They narrow one list, so they're the look's segmented buttons.

## Putting it online
Stet's pages are experimental. Run `stet accept` after any change to the saved types. A release from before offers may refuse data that this one has saved, so back it up before you upgrade.

For a hosting service, run `stet release --verify --target x86_64-linux-gnu` and then `stet deploy docker`, which adds a Dockerfile and out/backup. Ship everything in out/, and give it these settings. `stet doc DEPLOY BACKUPS` has the rest.
- HOST=0.0.0.0 serves other machines, and PORT is 8080 by default. HOSTS lists the names that people call it by, separated by commas, such as notes.example.com or a router's nas.lan or nas.fritz.box. The server refuses any other, apart from an address or a local name such as localhost.
- STET_BEHIND_PROXY=https says that a proxy in front of it handles TLS. With no proxy, as on a local network, set it to `none`. Passwords and cookies then travel unencrypted.
- DATA is the folder that it saves in, which has to be on a disk that lasts. After the first start, set DATA_THERE=1, so that it won't start empty if that disk is missing. Back it up with `out/backup --from FOLDER --to NEW_FOLDER`, and never with cp.
- STET_MEMORY limits its memory, as in 512M. The history is kept there, so raise it if the log says that half is used.
- ADMIN_EMAIL and ADMIN_PASSWORD add the first quality lead. Use an address that's yours, since its mail can reset the password. If no lead can sign in, a new address adds another.
- SMTP is the mail relay's HOST:PORT, and SMTP_LOGIN is user:password@HOST if it needs a login. MAIL_FROM is the sender's address, and SITE_URL is where a mail's links lead.
