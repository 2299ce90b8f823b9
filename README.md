# The Pallet Pattern Book

A warehouse's shared book of carton stacking patterns. Packers record cartons, and describe each layer as rows laid lengthwise or crosswise. A supervisor sets the storage tower's limits, keeps the kinds of pallet, and approves patterns. The app draws each layer and the whole load, works out how many layers are allowed, and recommends the approved pattern that holds the most, on each kind and overall. When someone corrects a carton or a kind, every open screen is redrawn and rechecked, and a supervisor can approve the patterns that still fit again, a screenful at a time.

It also shows what a correction, a new limit or retiring a kind would do before it's saved, suggests layers to start from, splits a delivery into pallets, prints a pattern for the floor, and keeps a history. NOTES.md has the rules.

## Starting it

    ADMIN_EMAIL=you@example.com ADMIN_PASSWORD=a-long-password stet run --watch

Open http://127.0.0.1:8081 and sign in. Set the limits and add a kind of pallet under Tower, and invite packers and supervisors under People. With no mail settings, each invitation's link is printed in place of being sent. The server also starts with no settings at all, but nobody can sign in until there's an admin. Any admin can demote or disable another.

    stet prove             # proves the claims
    stet test --scripts    # runs the tests, which need Node 22.15 or later, Chromium and Python 3

## What's proved

An approval has *lapsed* if the carton's measurements, or the pallet's length or width, differ from those that it was given for. A pattern *fits* if it doesn't overhang and has room for at least one layer.

Apart from the drawing, the suggested layers and the delivery's split, the proofs are about what the server saves and sends. What the screens show and say, and what they send to the server, are only tested.

**The figures,** for any carton, pattern, pallet and limits (share/stacking.stet):
- The layer count is the largest whole number within both limits, counting the pallet. The load's height, weight and number of cartons are right, and so is the number of layers that each limit would allow by itself.
- A layer is said to overhang exactly when a row is longer than the pallet, or its rows together are wider, and by just that much.

**The recommendation** (recommendation, sheets and cartons.stet in src/):
- On each kind in use, it's the pattern that holds the most, of those that fit and whose approval hasn't lapsed. There's one whenever there's such a pattern. The overall recommendation is the best of those.
- A tie goes to the pattern with fewer layers, and then to the one with the lower id. That this is the older one is only tested.
- The list of cartons, a carton's screen and a pattern's screen are all sent the same recommendation.
- A recommended load is on a kind that's in use, has at least one layer, doesn't overhang, and is within both limits, counting that pallet.

**What the screens are sent** (sheets, cartons and effects.stet in src/):
- A pattern's figures come from its carton, its kind and the limits as they're saved now.
- The list has every carton once, and a carton's screen has each of its patterns once. The order of the patterns is only tested.
- The supervisors' queue has only new or edited patterns that fit, and approved ones that have lapsed or no longer fit. None is on a retired kind, and none is left out unless 30 others are shown.
- The queue has at most 30: first those that fit and then those that don't, by id within each. All that are left out come after them in that order, so none that fits is left out while one that doesn't is shown. That a lower id is older, and the count beside the queue, are only tested.
- A lapsed pattern comes with the measurements that it was approved for. The name and date that come with an approval are only tested.
- A pattern that has a reason for being sent back comes with that reason, who gave it and when. No other pattern has one.
- A pattern's screen is told that someone may edit or delete it exactly when they may.
- The preview of new limits, or of correcting or retiring a kind, lists just the cartons and kinds whose recommended pattern or count would change, with the right ones before and after. A kind's preview also has the right number of approvals that would lapse, and new limits lapse none.
- The preview of a carton's correction is only tested. So are the names of cartons and kinds in a preview, and that the queue and the previews answer at all.

**Kinds of pallet** (src/kinds.stet):
- Adding, correcting, retiring or bringing back a kind changes only that kind and the history. On every other kind, the figures, approvals and recommendations stay as they were. The overall recommendation can change.
- Converting an older book makes its one pallet a kind in use, with the same measurements, and leaves its patterns, cartons and history alone. That such a book opens, and then has the same recommendations and queue, is only tested.

**The drawing of a layer** (site/src/placing.stet):
- It has as many cartons as the pattern does, as many of them lengthwise, each at its true size, and no two overlap.
- They're all wholly on the pallet exactly when the check says that the layer doesn't overhang, and a carton is marked as over the edge exactly when it is. Turning a layer keeps its rows, and doesn't change whether it overhangs.
- The proof stops at where each carton goes. The order of the rows, that a turned layer has them reversed, and the pictures themselves are only tested.

**Suggested layers and deliveries** (suggestions and delivery.stet in site/src/):
- A suggested layer is one that the tower would take. That any are suggested, and which, is only tested.
- Splitting a delivery into pallets loses no carton.

**Acting on an out-of-date screen** (approvals, patterns, cartons, kinds, limits and edits.stet in src/):

With each decision or edit, the page says which version it began from, and the server compares that with what's saved. The comparison is proved. That the page sends the version that the person first saw is only tested, though package.stet has every decision get it from site/src/looks.stet.
- Approving a pattern, sending it back or deleting it is refused if the pattern, its carton, its kind or the limits have changed. Otherwise a supervisor's decision is accepted, apart from approving a pattern that doesn't fit or is on a retired kind. It changes no other pattern.
- Retiring a kind or bringing it back is refused if the kind has changed. Otherwise it's accepted, apart from retiring a kind while no other is in use.
- Deleting a carton is refused if it or any of its patterns has changed. It takes all of that carton's patterns, and no others.
- Correcting a carton or a kind, editing a pattern or setting the limits saves what was typed, and only replaces the value that its author began from.
- An up-to-date correction of a carton is accepted, unless another carton has its code, or a changed code has a hidden character. That the other edits, and deleting a carton, are accepted when they should be is only tested.

**Approving lapsed patterns again in one go** (src/approvals.stet):
- Of up to 30 patterns that a supervisor sends, it approves just those whose approval had lapsed, that fit on a kind that's in use, and that aren't out of date, as above. The rest don't hold those up. A longer list is refused.
- Each is approved in that supervisor's name, for the carton and the pallet as they are. No other pattern changes, and nor does any carton, kind or limit.
- The history gains one entry for each, and no others.
- The reply says exactly which were approved, and never says that a pattern doesn't fit if it could be approved. Its other reasons are only tested.

The rules above are proved for today's features, and a new feature needs claims of its own. A claim in src/main.stet has it check for an out-of-date screen before it writes an edit or a decision with `history.record`, but doesn't show that the check is of the right record.

**For every change to the book, including any that a later feature makes** (src/state.stet):
- Only a supervisor sets the limits, changes a kind, deletes a carton, or approves or sends back a pattern. A packer deletes only their own patterns.
- No kind is deleted, and the last one in use isn't retired. No pattern is added on a retired kind, or moved to one.
- No change leaves a limit at or below a kind's own height or weight, even a retired kind's.
- No packer changes or removes a pattern that was approved, even one that has lapsed or no longer fits, until a supervisor sends it back or edits it. A packer can still correct its carton, which can make the approval lapse or come back.
- A pattern that's sent back keeps that reason through any edits, until a supervisor approves it or gives another. A new pattern has none.
- A new or changed code, or name of a kind, is only saved if it passes the check for hidden characters in src/identifiers.stet. Which characters that refuses is only tested, on every one in Unicode.
- A pattern is only approved if it fits and its kind is in use, and for the carton's measurements and the pallet's length and width at that moment. Editing it, or moving it to another kind, ends the approval.
- Each change to a carton, a pattern, a kind or the limits makes a new version of it, so even a change that's undone counts as one.
- Every pattern belongs to a carton, and a deleted carton leaves none behind.
- Each change to a carton, a pattern, a kind or the limits adds an entry to the history that tells of that very change, such as a correction's details before and after. A pattern's entry names its kind. A deleted carton's entry stands for its patterns too.
- A new entry records who made the change and when, and never tells of something that didn't happen. No entry is ever changed or removed. An entry's wording, and the names shown for the person and the carton, are only tested.

Making an older book's pallet into the kind named Standard is the one change that needs no supervisor and has no entry.

The proofs take Stet's store and its sign-in at their word, including on who is a supervisor, and say nothing of a request that panics. The rules about changes don't cover what another release saved, though each start checks that every pattern has its carton, and that the limits are above every kind.

## What's checked on every change

The server refuses a change that would give two cartons the same code, two kinds the same name, or two of a carton's patterns on one kind the same name, in which a packer sets someone else's name, or that saves an invitation as sent by someone else.

## What's only tested

Besides what's named above, that's the wording of refusals, signing in, keeping strangers out, who may invite, disable or give a role to whom, and that invitations end when their sender is disabled or demoted.
- src/invitations.tests tries every link that was mailed against a plain model, while people are invited, disabled, enabled and given roles. test/book_before_senders.sh opens a book whose invitations have no sender.
- src/model.tests compares the server with a plain model of two kinds, while a packer and a supervisor act from screens that may be out of date.
- src/races.tests takes each pair of 15 changes, sends them in both orders, and also sends them at once. It does the same for approving again, against 20 changes. Calls that overlap are only tried in a sample of the orders that the server's tasks could take. src/together.tests has more races, crashes and a restart.
- src/looking.tests presses the queue's buttons after mixes of corrections, new limits and time away. It also tries Delete, Retire and Bring back on screens that have been left open.
- src/approving_again.tests uses the button that approves lapsed patterns again while the book changes, with a lost reply, and on a phone.
- src/reasons.tests reads the queue, a pattern's screen and its form after mixes of decisions, edits and corrections.
- src/access.tests checks that no reply to a packer or a stranger depends on someone's email address, including a refusal. It doesn't compare how long a reply takes.
- test/directions.sh types Hebrew into every name, code, note and reason, and checks where Chromium draws each character on the screens, the printout and the messages. It tries other scripts and hidden characters on a pattern's screen and in the history.
- src/state.tests breaks each rule on purpose, and test/large_book.sh runs the built server with 1,000 cartons on two kinds against a plain model, and then corrects a kind and approves its patterns again.
- test/book_before_code_checks.sh opens a book that an earlier release saved, which has two codes that look the same. test/book_before_kinds.sh opens two from just before there were kinds, and corrects Standard across a restart.

## Limits

The app checks only height, weight and overhang. Whether a load is stable, or its bottom cartons can bear it, is for the supervisor to judge.

Codes with visible lookalikes, such as O and 0, a Latin and a Cyrillic A, or one space and two, count as different, so they can still make two cartons that look alike.

- An account that has been accepted stays when whoever invited it is disabled or demoted. So look through People for any that are really theirs.
- An invitation that was sent before the book saved senders has none, and stays too. People shows it as just "invited". Delete it, or send it again to give it a sender.
- A carton keeps its approvals under a new code and name.
- A pattern that's deleted and added again has no reason for having been sent back. That's left only in the history.
- Patterns' names aren't checked for hidden characters.
- Where one of Stet's own messages quotes typed text, as when two edits clash, site/catalogs/en.json gives that text its direction. A stray hidden direction mark in it can still reorder the rest of that message.
- The history knows cartons by name alone, so it can't tell apart two that share one.

## Where things are

- share/ has the arithmetic, which the server decides with and the page previews with.
- src/ is the server. Start with records.stet and state.stet, and then sheets.stet. access.stet says who may do what, and rules.stet and history_rules.stet have the longer rules. No table is private, since everyone who is signed in may read the whole book.
- site/ is the page, which starts in site/src/app.stet.

The page uses Stet's look, data table, sortable list, tabs, dialogs, drafts, toasts, icons and avatars. It leaves out the combobox, since the table's search already chooses a carton and there are few kinds, and extra/zoomable, since a layer is drawn whole and large enough to read. The accounts and the history are lists of sentences and buttons, with nothing to sort, so they aren't data tables. The message after approving again isn't a toast, since it can have 30 lines and belongs to its screen.

## Putting it online
Stet's pages are experimental.

For a hosting service, run `stet release --verify --target x86_64-linux-gnu` and then `stet deploy docker`, which adds a Dockerfile and out/backup. Ship everything in out/, and give it these settings. `stet doc DEPLOY BACKUPS` has the rest.
- HOST=0.0.0.0 serves other machines, and PORT is 8080 by default. HOSTS lists the names that people call it by, separated by commas, such as notes.example.com or a router's nas.lan or nas.fritz.box. The server refuses any other, apart from an address or a local name such as localhost.
- STET_BEHIND_PROXY=https says that a proxy in front of it handles TLS. With no proxy, as on a local network, set it to `none`. Passwords and cookies then travel unencrypted.
- DATA is the folder that it saves in, which has to be on a disk that lasts. After the first start, set DATA_THERE=1, so that it won't start empty if that disk is missing. Back it up with `out/backup --from FOLDER --to NEW_FOLDER`, and never with cp.
- ADMIN_EMAIL and ADMIN_PASSWORD add an admin. Use an address that's yours, since its mail can reset the password. If no admin can sign in, a new address adds another.
- SMTP is the mail relay's HOST:PORT, and SMTP_LOGIN is user:password@HOST if it needs a login. MAIL_FROM is the sender's address, and SITE_URL is where a mail's links lead.

Take a backup before you upgrade a book that was saved before there were kinds of pallet. It's converted as the server starts, and the earlier release can't open it after that. Nor can a release that didn't save invitations' senders open a book once this one has invited someone.
