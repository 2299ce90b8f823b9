# The Pallet Pattern Book

A warehouse's shared book of carton stacking patterns. Packers record cartons, and describe each layer as rows laid lengthwise or crosswise. A supervisor sets the storage tower's limits and approves patterns. The app draws each layer and the whole load, works out how many layers are allowed, and recommends the approved pattern that holds the most. When someone corrects a carton, every open screen is redrawn and rechecked.

It also shows what a correction or a new limit would do before it's saved, suggests layers to start from, splits a delivery into pallets, prints a pattern for the floor, and keeps a history. NOTES.md has the rules, and the questions that the brief left open.

## Starting it

    ADMIN_EMAIL=you@example.com ADMIN_PASSWORD=a-long-password stet run --watch

Open http://127.0.0.1:8081 and sign in. Set the limits under Tower, and invite packers and supervisors under People. With no mail settings, each invitation's link is printed in place of being sent. The server also starts with no settings at all, but nobody can sign in until there's an admin. Any admin can demote or disable another.

    stet prove             # proves the claims
    stet test --scripts    # runs the tests, which need Node 22.15 or later, Chromium and Python 3

## What's proved

For any carton, pattern and limits (share/stacking.stet and src/recommendation.stet):
- The layer count is the largest whole number within both limits, counting the pallet, and the load's height, weight and number of cartons are worked out correctly.
- A layer is said to overhang exactly when a row is longer than the pallet, or its rows together are wider.
- The pattern that's chosen is approved for the carton's measurements, doesn't overhang, and has room for a layer. No other such pattern holds more, and one is chosen whenever there is one. Fetching the carton's patterns for that choice, and breaking ties, are only tested.
- A suggested layer is one that the tower would take, and splitting a delivery into pallets loses no carton.

For every mutation, including any that's added later (src/state.stet):
- Only a supervisor sets the limits, deletes a carton, approves or sends back a pattern, or changes one that's approved. A packer deletes only their own patterns.
- A pattern is only approved if it fits, and for the carton's measurements at that moment. Editing it ends the approval.
- Each change to a carton, a pattern or the limits gives it a new revision.
- Each change to a carton adds an entry to its history, in the caller's name, and no entry is ever changed or removed. What an entry says is only tested.

The mutation that approves is proved to refuse unless the revisions that it's sent, of the carton, the pattern and the limits, are still the saved ones. That the page sends those of what it showed is only tested.

The proofs take Stet's store at its word. The server also checks on every change that codes are unique, and that a deleted carton leaves no pattern behind.

## What's only tested

Everything that the page draws and says, signing in, that allowed calls succeed, and that one correction doesn't overwrite another. src/together.tests has races, crashes and a restart. test/large_book.sh runs the built server with 1,000 cartons against a plain model.

The app checks only height, weight and overhang. Whether a load is stable, or its bottom cartons can bear it, is for the supervisor to judge.

## Where things are

- share/ has the arithmetic, which the server decides with and the page previews with.
- src/ is the server. Start with records.stet and state.stet, and then sheets.stet. access.stet says who may do what. No table is private, since everyone who is signed in may read the whole book.
- site/ is the page, which starts in site/src/app.stet.

The page uses Stet's look, data table, sortable list, dialogs, toasts, icons and avatars. It leaves out the combobox, since the table's search already chooses a carton, and extra/zoomable, since a layer is drawn whole and large enough to read. The accounts and the history are lists of sentences and buttons, with nothing to sort, so they aren't data tables.

## Putting it online
Stet's pages are experimental.

For a hosting service, run `stet release --verify --target x86_64-linux-gnu` and then `stet deploy docker`, which adds a Dockerfile and out/backup. Ship everything in out/, and give it these settings. `stet doc DEPLOY BACKUPS` has the rest.
- HOST=0.0.0.0 serves other machines, and PORT is 8080 by default. HOSTS lists the names that people call it by, separated by commas, such as notes.example.com or a router's nas.lan or nas.fritz.box. The server refuses any other, apart from an address or a local name such as localhost.
- STET_BEHIND_PROXY=https says that a proxy in front of it handles TLS. With no proxy, as on a local network, set it to `none`. Passwords and cookies then travel unencrypted.
- DATA is the folder that it saves in, which has to be on a disk that lasts. After the first start, set DATA_THERE=1, so that it won't start empty if that disk is missing. Back it up with `out/backup --from FOLDER --to NEW_FOLDER`, and never with cp.
- ADMIN_EMAIL and ADMIN_PASSWORD add an admin. Use an address that's yours, since its mail can reset the password. If no admin can sign in, a new address adds another.
- SMTP is the mail relay's HOST:PORT, and SMTP_LOGIN is user:password@HOST if it needs a login. MAIL_FROM is the sender's address, and SITE_URL is where a mail's links lead.
