# Sorting Sample Kit Library

Trainers at a recycling plant teach new sorters with tubs of real packaging. Each tub has an answer card that says which chute its pieces go down, but the plant's rules change with its buyers. This web app lends out the tubs, and holds one back when its card goes out of date, so that nobody teaches an old rule.

Trainers borrow tubs, and return them or pass them on at the change of shift. The quality lead changes the rules, now or at a planned time, and then prints and confirms the corrected cards. A history says who did what. NOTES.md has the rules in full.

## Trying it
You need Stet, and Node 22.15 or later. Start the library from this folder:

    ADMIN_EMAIL=you@example.com ADMIN_PASSWORD=choose-a-password stet run --watch

1. Open http://127.0.0.1:8081 and sign in with those details, which make you the quality lead.
2. Choose a password for the sample trainers, and press **Load the samples**. The shelf fills with eight tubs.
3. In a private window, sign in as amara@example.com with that password, and borrow Lunch rush.
4. As the lead, open **Rules**, and change Black tray's chute to Residue. Three tubs are flagged, and Amara's **My loans** says "Line 2: Black tray now goes to Residue instead of Rigid plastics."
5. As Amara, return the tub. Nobody can borrow it yet.
6. As the lead, open **To fix**, press **Fix the card** for Lunch rush, and confirm it. The tub can be borrowed again.

Real trainers are invited from **People**, in the account menu. When you run the library like this, their mail is printed in the terminal.

## What's proved and what's tested
`stet prove` shows that no change to the saved data can break these rules, even a change that's added later:
- A tub has one holder at most. It's only lent to whoever asked, with a current card, from the shelf or by its holder's offer to them.
- Only its holder or a quality lead can return a tub, and nobody can edit it while it's out.
- Only a quality lead can change a material, a rule, a plan, a card or what's in a tub. A card is only ever replaced by a current one.
- From a plan's time on, it can't be undone, and no tub is lent and no card is confirmed by the old rule.
- The history is only ever added to. Once the library has materials, it records who borrowed, returned, took over or changed each tub, who changed each rule or plan, and when.

It also shows that today's features work:
- The server marks a tub as ready, and lends it, exactly when it's on the shelf and its card is current.
- The page is sent one correction for each wrong line of a card, with the right words, and no others.
- A return is refused only if a trainer tries to end someone else's loan. It leaves any flag in place, and never ends a later loan.
- Offers, take-overs, rule changes, plans and confirmations are accepted exactly when their rules allow, and change no other tub or material.
- No tub is ever stuck. If nobody acts in between, a lead can always check it in and confirm its card, and then anyone can borrow it.
- The page's own code can't panic on an index, an overflow or a value that's out of range.

The proofs trust Stet's store, and that signing in gives the right person and role. They don't cover a call that panics, data that another release saved, or the server's limits below. Three more rules aren't proved, but are checked on every change: only a lead sets someone else's name, nobody is given a name that's taken, and an invitation is only accepted while its sender is a lead who can sign in.

The rest is only tested, by `stet test --thorough --scripts`, which needs Chromium and Python 3.9:
- Scenes check what the page shows and prints, including the history's details, order and search. That each card gets its own sheet was only checked by hand.
- They also cover signing in, invitations, working out who can sign in, editing materials and tubs, and keeping email addresses from trainers.
- They check that a plan is shown and saved within ten seconds of its time, or saved after an outage, and they try races, lost replies, crashes and a failing disk. Each race is tried in only some of its orders.
- Random shifts are compared with a plain model of the rules, and a script fills the built server's memory.

## Known limits
Names aren't checked as closely as they could be.
- A name that can't be seen is accepted, such as U+00AD for a person or a tub, or U+FE0F for a material. So is the name `you`, which makes everyone's shelf say "With you".
- A name that only resembles someone else's is accepted, as with a Cyrillic В in Bruno. A lead can tell who is who under People.
- Adding U+200C, U+200D or U+FE0F to a material's name flags its tubs, though the name looks the same.

Some screens and printouts fall short.
- Printing from Fix the card includes any refusal that's showing. Under To fix, 8 corrections with reasons add a blank sheet.
- People's search doesn't go by the words "Quality lead", "Invited" or "Disabled" in the Role column.
- History shows and searches only the latest 1,000 events. Older ones stay saved, in memory and with no limit.
- Nothing can check that the paper card in a tub is the one that the lead confirmed.

The server has limits of its own.
- With memory full, tubs that are out can be returned and plans take effect, but most other changes are refused. Nothing can be borrowed, offered or taken over, and an offer only goes when its loan ends.
- With memory full, a return of a loan that has already ended can be refused. So can listing the history or a very large shelf, or demoting or disabling a lead who has hundreds of invitations out.
- Any change, even a return, can fail if the disk does, or once an account has made 100,000 changes in a day.
- A request can't be over 2 MB, which is enough to confirm about 200 of the largest cards at once, or thousands of ordinary ones.

Some of what earlier releases saved can't be put right.
- Two people who shared a name in an early release still do.
- An invitation that was sent before senders were saved still works after its sender is demoted or disabled, until its week is up. Withdraw it under People, or send it again, which makes it yours.
- An old check-in keeps the name that its holder had that day, which may now be nobody's or someone else's. The "Borrowed" or "Taken over" before it has the right one.

## Putting it online
Stet's pages are experimental. An earlier release may refuse data that this one has saved, so back it up before you upgrade.

For a hosting service, run `stet release --verify --target x86_64-linux-gnu` and then `stet deploy docker`, which adds a Dockerfile and out/backup. Ship everything in out/, and give it these settings. `stet doc DEPLOY BACKUPS` has the rest.
- HOST=0.0.0.0 serves other machines, and PORT is 8080 by default. HOSTS lists the names that people call it by, separated by commas, such as kits.example.com or a router's nas.lan or nas.fritz.box. The server refuses any other, apart from an address or a local name such as localhost.
- STET_BEHIND_PROXY=https says that a proxy in front of it handles TLS. With no proxy, as on a local network, set it to `none`. Passwords and cookies then travel unencrypted.
- DATA is the folder that it saves in, which has to be on a disk that lasts. After the first start, set DATA_THERE=1, so that it won't start empty if that disk is missing. Back it up with `out/backup --from FOLDER --to NEW_FOLDER`, and never with cp.
- STET_MEMORY limits its memory, as in 512M. The history is kept there, so raise it if the log says that half is used.
- ADMIN_EMAIL and ADMIN_PASSWORD add the first quality lead. Use an address that's yours, since its mail can reset the password. If no lead can sign in, a new address adds another.
- SMTP is the mail relay's HOST:PORT, and SMTP_LOGIN is user:password@HOST if it needs a login. MAIL_FROM is the sender's address, and SITE_URL is where a mail's links lead.

## Reading the code
The server is in src/, and the page is in site/src/. Start with src/state.stet, which has what's saved, and src/rules.stet, which leads to the rules for changing it. AGENTS.md says how to work here. No table is private, since none holds a secret from someone who has signed in, and email addresses are kept with Stet's accounts.

The page uses Stet's look, data tables, dialogs, menus, toasts, MultiSelect, avatars and icons, but leaves out these parts:
- Materials aren't dragged between chutes with extra/sortable, since a rule change needs a dialog that lists the tubs it will hold back.
- Corrections don't use extra/diff_view, since a trainer needs one sentence with a line number.
- Answer cards and the tubs to fix don't use extra/data_table, since a card's order mustn't change, and a tub to fix is a panel with its corrections.
- A colleague is picked from a plain select and not a SearchableSelect, since a plant has few trainers.
- The shelf's filters are segmented buttons and not widgets/tabs, since they narrow one list.
