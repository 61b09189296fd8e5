# Sorting Sample Kit Library

A lending shelf of practice tubs for new recycling sorters. Trainers browse the tubs and borrow one, and can pass it on to a colleague at the change of shift. When the quality lead sends a material to a different chute, every tub that contains it is flagged with the line to fix on its answer card, and whoever holds one sees the correction. The tub is then held back until the lead confirms a corrected card. The lead can also plan a change for a later time, print the cards ahead, and confirm many at once. NOTES.md has the rules.

## Starting it
It's written in Stet, and needs Node 22.15 or later to test or to run like this:

    ADMIN_EMAIL=you@example.com ADMIN_PASSWORD=choose-a-password stet run --watch

Open http://127.0.0.1:8081 and sign in with those details, which make you the quality lead. The server starts without them too, but then has no accounts. Press **Load the samples** for 8 tubs, 16 materials and three trainers, whose password you choose. To see the idea, borrow Lunch rush as amara@example.com in a private window, and then change Black tray's chute under **Rules**, now or a minute later. **To fix** prints and confirms the cards. **Pass on**, beside Return, offers a tub to a colleague, who takes it over under **My loans**.

Real trainers are invited from **People**, in the account menu, and `stet run` prints the mail. Any quality lead can demote or disable another, which withdraws the invitations of theirs that haven't been accepted.

## What's proved and what's tested
### Proved
`stet prove` shows these, for calls that don't panic. It trusts Stet's store, and that signing in gives the right person and role. The end of this section says what they all leave out.

For every change to the saved data, even by code that's added later (src/rules.stet):
- Only a quality lead can add or edit a material, change a rule, make, replace or cancel a plan, confirm a card, or add, edit or retire a tub. A plan needs no lead to take effect.
- A new plan is for a later time and another chute, and names whoever set it. Once its time has come, it can't be replaced or cancelled, and nothing else can change that rule first.
- A loan only begins with a current card, for whoever asked, and if the tub is on the shelf or offered to them. A tub has one loan at most, so two people can't both get it.
- A loan begins with no offer, and only its holder can make, replace or withdraw one.
- A tub that's out can only be offered, taken over, or returned by its holder or a quality lead.
- A card is only ever replaced by a current one, which is signed with who confirmed it and when.
- From a plan's time on, no tub is lent or taken over, and no card is confirmed, by the old rule.
- A tub's materials exist, and its number is never used again.
- The history gets an event for each change of a material's chute or name, and each loan, take-over, return or other change to a tub. It has the kind of change, the material or tub, who did it and when, and whose loan a take-over or a check-in ended. Offers and the samples aren't recorded.
- It also gets one for each plan that's made, replaced, cancelled or ended early, with its chute and time. A plan that takes effect is recorded as a rule change, in its planner's name and at its time.
- The history is only ever added to.

For each thing that people can do today:
- Borrowing succeeds exactly when the tub is on the shelf and its card is current.
- A return is refused only if a trainer tries to end someone else's loan. It leaves the card and the rules as they were, so any flag stays. It can't panic unless the store makes an id twice.
- A return of a loan that has already ended is accepted and does nothing, so it can't end a later loan.
- If someone has the tub after a return, the server's answer names them. Otherwise it names nobody.
- An offer is made or replaced exactly when the holder picks someone else who can sign in, and withdrawn exactly when the holder asks. Nothing else changes. Working out who can sign in is only tested.
- Taking over succeeds exactly when the tub is offered to whoever asks, and its card is current. In one step, the old loan ends and theirs begins, from that time and with no offer.
- An offer, a withdrawal or a take-over that's meant for an earlier loan of the tub is refused.
- A rule change is accepted exactly when a lead picks a different chute, from a screen that's up to date. Afterward, no card that sends that material elsewhere counts as current. The plan stays, unless it was for that chute.
- A plan is made or replaced on the same terms, if its time is in the future. It's cancelled exactly when a lead asks from a screen that's up to date. None of these changes a rule or a card.
- A screen is up to date if it shows the material and its plan as they are, and no plan of that material is due and still waiting to be saved.
- The step that makes a plan the rule does nothing before its time. From then on it changes the rule and removes the plan, so it can't do so twice. That the server runs the step is only tested.
- A confirmation is accepted exactly when it's a lead's, the tub is on the shelf, and the card that they were shown is unchanged. That's the card that's saved, and it's current.
- When a lead confirms several cards together, each is confirmed on just those terms, with its own event. The others are listed as refused, and their tubs stay as they were.
- A new tub is held back. Editing a tub or a material changes no card, chute or plan.
- None of these changes any other tub or material.
- A loan, a return, a take-over, a rule change, a confirmation or a change to a plan adds just one event. A rule change that ends a plan adds two.

For what the server sends to the page. Its tubs and materials go by the server's time, so a plan counts as the rule from its time on, whether or not that has been saved:
- The shelf has every tub once, with the materials that it holds and the chute and time of their plans that are still to come.
- A tub is marked as ready exactly when borrowing it would succeed, as yours exactly when you hold it, and as offered, or offered to you, exactly when it is.
- A tub has one correction for each line of its card that's wrong, with the words that it needs, and no others.
- Every material is listed with today's chute, and the chute and time of any plan that's still to come.
- The history lists 1,000 of the saved events, or all of them if there are fewer, and none twice. That they're the latest, and newest first, is only tested.
- Each entry has the present name of whoever did it, and of whoever's loan they took over or checked in. Old check-ins are the exception (see Known limits).
- A tub's entry comes with that tub's number, for searching, whatever the tub is called. Which kinds of entry have one, and the search itself, are only tested.

For several steps in a row, with nobody else's in between (src/journeys.stet):
- No tub is ever stuck. The lead can check it in and confirm the card that they're shown, and then anyone can borrow it.
- If a rule change makes a line wrong while its tub is out, the holder is sent that line's correction. Their return works, and the next person is refused.
- If a tub's card is current, planning a change to one of its materials leaves it so. From the plan's time on, that tub isn't lent and the plan can't be cancelled, and the rule changes once, with one event.

For the page's own code, but not Stet's parts:
- It can't panic on an index, an overflow or a value that's outside its type's limits.
- It works out a notice for each of a tub's materials that has a plan, with the right line, and for no other.

What the proofs leave out:
- Everything else that the page shows, says or sends, such as the message that it makes from the answer to a return.
- The names that go with a loan or an offer, the time that a borrowed tub shows, and the reasons that trainers read.
- An event's details. So a rule change is proved to be recorded, but not which chutes its entry names.
- How names look. The proofs know people by their accounts, and compare a card's words byte by byte.
- The wait between a plan's time and its being saved as the rule, in the proofs of several steps that change a rule or make a plan.
- Stet's own refusals, which are under Known limits.
- Data that another release saved.

### Checked in other ways
- On every change, at run time: the rules in src/rules.stet again, that only a lead sets someone else's name, that nobody is given a name that someone else has, and that an invitation with a known sender is only accepted while they're a quality lead who can sign in.
- When a new release starts: that the saved tubs' materials exist.
- By the compiler: that only the files for accounts can look up an email address, and that no change skips its proof (package.stet).

### Only tested
`stet test --thorough --scripts` covers the rest:
- Everything that the page shows, such as the Borrow button, the correction on a holder's loan, an offer, and the names of the holder and the colleague. That includes the order of notices, which cards are printed and what they say, and that a tick sends the card as it was shown.
- That an open screen shows a plan's rule within ten seconds of its time, even if the disk is full or failing.
- That a plan is saved as the rule within ten seconds of its time, or before the first request after an outage, whatever has become of its planner.
- Who is in the list of colleagues, and in what order.
- That an invitation's sender is saved, and that it's withdrawn and reported when they're demoted or disabled.
- Signing in, invitations and changes of role, and that no reply gives a trainer or a visitor someone's email address.
- That a valid new material or a valid edit is accepted, that an edit from a screen that's behind isn't, that two materials can't share a name, and that retyping a name so that it looks the same flags nothing.
- That a return works, and a plan takes effect, when the server's memory is full (test/full_store.py, which needs Python 3.9).
- An event's details, such as a rule's old and new chutes or which lines were fixed, and the history's order.
- What happens in a race, a lost reply or a crash. Each race is tried in only some of its orders.

src/shifts.tests compares the server with a plain model of the brief (src/model.tests), in which rules, plans, names, contents and leads change, tubs are passed on, time passes, and people act from screens that are behind. Three tests need Chromium, for where a dialog opens, that a dialog's buttons stay in view, and what's left on paper. That each card gets one sheet was only checked by hand, in Chromium's PDFs. So was that old invitations and old check-ins stay as they were, by upgrading the last release's data.

## Known limits
Names:
- A name that can't be seen is accepted, such as U+00AD for a person or a tub, or U+FE0F for a material. So is the name `you`, which makes everyone's shelf say "With you".
- A name that only resembles someone else's is accepted, as with a Cyrillic В in Bruno. A lead can tell who is who under People.
- Adding U+200C, U+200D or U+FE0F to a material's name flags its tubs, though the name looks the same.

Screens and paper:
- Printing from Fix the card includes any refusal that's showing. Under To fix, 8 corrections with reasons add a blank sheet.
- People's search doesn't go by the words "Quality lead", "Invited" or "Disabled" in the Role column.
- History shows and searches only the latest 1,000 events. Older ones stay saved, in memory and with no limit.
- Nothing can check that the paper card in a tub is the one that the lead confirmed.

The server:
- With memory full, tubs that are out can be returned and plans take effect, but most other changes are refused. Nothing can be borrowed, offered or taken over, and an offer only goes when its loan ends.
- With memory full, a return of a loan that has already ended can be refused. So can listing the history or a very large shelf, or demoting or disabling a lead who has hundreds of invitations out.
- Any change, even a return, can fail if the disk does, or once an account has made 100,000 changes in a day.
- A request can't be over 2 MB, which is enough to confirm about 200 of the largest cards at once, or thousands of ordinary ones.

Data from earlier releases:
- Two people who shared a name in an early release still do.
- An invitation that was sent before senders were saved still works after its sender is demoted or disabled, until its week is up. Withdraw it under People, or send it again, which makes it yours.
- An old check-in keeps the name that its holder had that day, which may now be nobody's or someone else's. The "Borrowed" or "Taken over" before it has the right one.

## Reading the code
Start with src/state.stet, src/rules.stet, src/loans.stet, src/offers.stet and src/plans.stet. Most of the other files in src/ export what the screens in site/src/ call. No table is private, since none holds a secret from someone who has signed in, and email addresses are kept with Stet's accounts.

The page uses Stet's look, data tables, dialogs, menus, toasts, MultiSelect, avatars and icons. It leaves out these parts:
- extra/sortable, for dragging a material between chutes. A rule change holds tubs back, so it has a dialog that lists them first.
- extra/diff_view, for corrections. A trainer needs one sentence with a line number, and not two versions of a document.
- extra/data_table, for the answer card and for ticking tubs. A card is a picture of a printed list, whose order mustn't change. The tubs to fix are panels with their corrections, and not rows.
- widgets/combobox's SearchableSelect, for picking a colleague. It's for a list that's too long to scroll through, and a plant's trainers fit in a plain select.
- widgets/tabs, for the shelf's filters. They narrow one list, so they're the look's segmented buttons.

## Putting it online
Stet's pages are experimental. Run `stet accept` after any change to the saved types. An earlier release may refuse data that this one has saved, so back it up before you upgrade.

For a hosting service, run `stet release --verify --target x86_64-linux-gnu` and then `stet deploy docker`, which adds a Dockerfile and out/backup. Ship everything in out/, and give it these settings. `stet doc DEPLOY BACKUPS` has the rest.
- HOST=0.0.0.0 serves other machines, and PORT is 8080 by default. HOSTS lists the names that people call it by, separated by commas, such as notes.example.com or a router's nas.lan or nas.fritz.box. The server refuses any other, apart from an address or a local name such as localhost.
- STET_BEHIND_PROXY=https says that a proxy in front of it handles TLS. With no proxy, as on a local network, set it to `none`. Passwords and cookies then travel unencrypted.
- DATA is the folder that it saves in, which has to be on a disk that lasts. After the first start, set DATA_THERE=1, so that it won't start empty if that disk is missing. Back it up with `out/backup --from FOLDER --to NEW_FOLDER`, and never with cp.
- STET_MEMORY limits its memory, as in 512M. The history is kept there, so raise it if the log says that half is used.
- ADMIN_EMAIL and ADMIN_PASSWORD add the first quality lead. Use an address that's yours, since its mail can reset the password. If no lead can sign in, a new address adds another.
- SMTP is the mail relay's HOST:PORT, and SMTP_LOGIN is user:password@HOST if it needs a login. MAIL_FROM is the sender's address, and SITE_URL is where a mail's links lead.
