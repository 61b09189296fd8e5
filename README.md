# Sorting Sample Kit Library

A lending shelf of practice tubs for new recycling sorters. Trainers browse the tubs and borrow one. When the quality lead sends a material to a different chute, every tub that contains it is flagged with the line to fix on its answer card, and whoever holds one sees the correction. The tub is then held back until the lead confirms a corrected card. NOTES.md has the rules and the open questions.

## Starting it
It's written in Stet, and needs Node 22.15 or later to test or to run like this:

    ADMIN_EMAIL=you@example.com ADMIN_PASSWORD=choose-a-password stet run --watch

Open http://127.0.0.1:8081 and sign in with those details, which make you the quality lead. The server starts without them too, but then has no accounts. Press **Load the samples** for 8 tubs, 16 materials and three trainers, whose password you choose. To see the idea, borrow Lunch rush as amara@example.com in a private window, and then change Black tray's chute under **Rules**.

Real trainers are invited from **People**, in the account menu, and `stet run` prints the mail. Any quality lead can demote or disable another.

## What's proved and what's tested
`stet prove` shows these, for calls that don't panic, and trusting Stet's store.

For every mutation, including any that's added later (src/rules.stet):
- Only a quality lead can add a material, change a rule, confirm a card, or add, edit or retire a tub.
- A tub is only lent from the shelf, with a current card, to whoever asked. So two people can't both get it.
- All that can happen to a tub that's out is a return, by its holder or a quality lead.
- A card is only ever replaced by a current one.
- The history is only ever added to.

For the functions that do the work:
- Borrowing succeeds exactly when the tub is on the shelf and its card is current.
- A return is refused only if a trainer tries to end someone else's loan. It leaves the tub's card and the rules as they were, so any flag stays, and it doesn't end a later loan of that tub.
- After a rule change, no card that sends that material elsewhere counts as current.
- A card has no corrections exactly when it's current. Each line with a wrong chute gets one, with today's chute.
- A confirmed card is current, and is the one that the lead's page sent back.

The rest is only tested, by `stet test --thorough --scripts`. That includes everything that the page shows, such as the correction on a holder's loan, and also signing in, who can see email addresses, what the history says, and what happens in a race, a lost reply or a crash. src/model.tests compares the server with a plain model of the brief. Nothing can check that the paper card in a tub is the one that the lead confirmed.

## Reading the code
Start with src/state.stet, src/rules.stet and src/loans.stet. The other files in src/ export what the screens in site/src/ call. No table is private, since everyone who has signed in may see them all, and email addresses are kept with Stet's accounts.

The page uses Stet's look, data tables, dialogs, menus, toasts, MultiSelect, avatars and icons. It leaves out these parts:
- extra/sortable, for dragging a material between chutes. A rule change holds tubs back, so it has a dialog that lists them first.
- extra/diff_view, for corrections. A trainer needs one sentence with a line number, and not two versions of a document.
- extra/data_table, for the answer card alone. That's a picture of a printed list, whose order mustn't change.
- widgets/tabs, for the shelf's filters. They narrow one list, so they're the look's segmented buttons.

## Putting it online
Stet's pages are experimental. Run `stet accept` after any change to the saved types.

For a hosting service, run `stet release --verify --target x86_64-linux-gnu` and then `stet deploy docker`, which adds a Dockerfile and out/backup. Ship everything in out/, and give it these settings. `stet doc DEPLOY BACKUPS` has the rest.
- HOST=0.0.0.0 serves other machines, and PORT is 8080 by default. HOSTS lists the names that people call it by, separated by commas, such as notes.example.com or a router's nas.lan or nas.fritz.box. The server refuses any other, apart from an address or a local name such as localhost.
- STET_BEHIND_PROXY=https says that a proxy in front of it handles TLS. With no proxy, as on a local network, set it to `none`. Passwords and cookies then travel unencrypted.
- DATA is the folder that it saves in, which has to be on a disk that lasts. After the first start, set DATA_THERE=1, so that it won't start empty if that disk is missing. Back it up with `out/backup --from FOLDER --to NEW_FOLDER`, and never with cp.
- ADMIN_EMAIL and ADMIN_PASSWORD add the first quality lead. Use an address that's yours, since its mail can reset the password. If no lead can sign in, a new address adds another.
- SMTP is the mail relay's HOST:PORT, and SMTP_LOGIN is user:password@HOST if it needs a login. MAIL_FROM is the sender's address, and SITE_URL is where a mail's links lead.
