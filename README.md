# The Pallet Pattern Book

A warehouse's shared book of carton stacking patterns. Packers record cartons, and describe each layer as rows laid lengthwise or crosswise. A supervisor sets the storage tower's limits, keeps the kinds of pallet, and approves patterns. The app draws each layer and the whole load, works out how many layers are allowed, and recommends the approved pattern that holds the most, on each kind and overall. When someone corrects a carton or a kind, every open screen is redrawn and rechecked, and a supervisor can approve the patterns that still fit again, a screenful at a time.

It also shows what a correction, a new limit or retiring a kind would do before it's saved, suggests layers to start from, splits a delivery into pallets, prints a pattern for the floor, and keeps a history. NOTES.md has the rules.

## Starting it

    ADMIN_EMAIL=you@example.com ADMIN_PASSWORD=a-long-password stet run --watch

Open http://127.0.0.1:8081 and sign in. Set the limits and add a kind of pallet under Tower, and invite packers and supervisors under People. With no mail settings, each invitation's link is printed in place of being sent. The server also starts with no settings at all, but nobody can sign in until there's an admin. Any admin can demote or disable another.

    stet prove             # proves the claims
    stet test --scripts    # runs the tests, which need Node 22.15 or later, Chromium and Python 3

## What's proved

**The figures,** for any carton, pattern, pallet and limits (share/stacking.stet):
- The layer count is the largest whole number within both limits, counting the pallet. The load's height, weight and number of cartons are right, and so is the number of layers that each limit would allow by itself.
- A layer is said to overhang exactly when a row is longer than the pallet, or its rows together are wider, and by just that much.

**The recommendation, as the server sends it** (recommendation, sheets and cartons.stet in src/):
- The list of cartons, a carton's patterns and a pattern's own sheet all recommend the same one on each kind in use: of that kind's patterns that fit, and that are approved for the carton's measurements and the pallet's length and width, the one that holds the most. A tie goes to the one with fewer layers, and then to the one with the lower id. There's a recommendation whenever there's such a pattern. That an older pattern has a lower id is only tested.
- They also agree on the overall recommendation, which is the best of those by the same rules and ties.
- A load that's recommended is on a kind that's in use, has at least one layer, doesn't overhang, and is within both limits, counting that pallet.
- Those three, and the sheets in the supervisors' queue, give figures from the carton, the kind and the limits as they're saved now. The list has every carton once, and a carton's patterns are each there once. The order of the patterns is only tested.
- The queue has only new or edited patterns that fit, and approved ones that have lapsed or no longer fit, and none on a retired kind. It has all of those unless it's showing 30 or more. Its order and the count beside it are only tested.
- A lapsed pattern's sheet has the measurements, and the pallet's length and width, that it was approved for. The sentence that says what changed is only tested.
- Every sheet, in the queue or elsewhere, has the pattern's reason for being sent back if it has one, with who gave it and when, and otherwise has none. A pattern's own sheet says that someone may edit or delete it exactly when they may. That the screens show those is only tested.
- The preview of new limits, of a kind's correction or of its retirement lists just the cartons and kinds whose recommended pattern or count would change, with the right ones before and after (src/effects.stet). The last two have the right number of approvals that would lapse. New limits lapse none. That the queue and the previews answer at all, and a preview's names for cartons and kinds, are only tested.

**Kinds of pallet** (src/kinds.stet):
- Adding, correcting, retiring or bringing back a kind changes only that kind and the history. A pattern on another kind keeps all that its figures and its approval come from, and is recommended there exactly if it was before. The overall recommendation can change. A mutation that's added later needs its own claim for this.
- A book with an older release's pallet and no kinds gets a kind in use with that pallet's measurements, and its patterns, cartons and history are left alone. Reading such a book from disk, and that it then has the same recommendations, queue and history, are only tested.

**The drawing of a layer** (site/src/placing.stet):
- It has as many cartons as the pattern does, as many of them lengthwise, each at its true size, and no two overlap.
- They're all wholly on the pallet exactly when the check says that the layer doesn't overhang, and a carton is marked as over the edge exactly when it is. Turning a layer keeps its rows, and doesn't change whether it overhangs.
- The proof stops at those rectangles. That the drawing has the rows in their order, that a turned layer has them reversed, making a picture of them, and the picture of the whole load, are only tested.

A suggested layer is one that the tower would take, and splitting a delivery into pallets loses no carton.

**Acting on an out-of-date screen** (approvals, patterns, cartons, kinds, limits and edits.stet in src/):
- Approving a pattern, sending it back and deleting it are each refused unless the revisions that are sent, of the carton, the pattern, its kind and the limits, are still the saved ones. If they are, a supervisor's call is accepted, apart from approving a pattern that doesn't fit or is on a retired kind. It changes that pattern and no other.
- Retiring a kind or bringing it back is refused if the kind has changed since the supervisor looked. Otherwise it's accepted, apart from retiring a kind while no other is in use.
- Deleting a carton is refused if its history has grown since the supervisor looked, as it does with any change to the carton or its patterns. It takes all of that carton's patterns, and no others.
- A correction of a carton or a kind, an edit of a pattern and new limits only replace the value that their author began from, and save what was typed. A correction that began from the saved carton is accepted, unless another carton has its code, or the code is changed and has a hidden character. That the others are accepted is only tested.
- Those are claims about today's mutations. A later one that writes its entry with `history.record` has to make the same check before it approves, sends back, corrects a carton or a kind, or sets the limits (src/main.stet). For editing a pattern, deleting, retiring or bringing back, it has to make a check, but what it compares needs a claim of its own.
- The server can't know what anyone has read. That the page sends the revisions that the supervisor was first shown, and the values that an edit began from, is only tested.

**Approving lapsed patterns again in one go** (src/approvals.stet):
- Of up to 30 patterns that a supervisor sends, it approves just those whose approval had lapsed, that fit on a kind that's in use, and whose four revisions are still the saved ones. The rest don't hold those up. A longer list is refused.
- Each is approved in that supervisor's name, for the carton and the pallet as they are. No other pattern changes, and nor does any carton, kind or limit.
- The history gains one entry for each, and no others.
- The reply says exactly which were approved, and never says that a pattern doesn't fit if it could be approved. Its other reasons are only tested. So are the button's number, which patterns and revisions the page sends, and the message.

**For every mutation, including any that's added later** (src/state.stet):
- Only a supervisor sets the limits, changes a kind, deletes a carton, or approves or sends back a pattern. A packer deletes only their own patterns.
- No kind is deleted, and the last one in use isn't retired. No pattern is added on a retired kind, or moved to one.
- No change leaves a limit at or below a kind's own height or weight, even a retired kind's. That the refusal names the kind is only tested.
- Nothing that packers do changes or removes a pattern that was approved, even if the approval has lapsed or it no longer fits, until a supervisor sends it back or edits it.
- A pattern that's sent back keeps that reason through any edits, until a supervisor approves it or gives another. A new pattern has none.
- A new or changed code, or name of a kind, is only saved if it passes the check for hidden characters in src/codes.stet. Which characters that refuses is only tested, on every one in Unicode.
- A pattern is only approved if it fits and its kind is in use, and for the carton's measurements and the pallet's length and width at that moment. Editing it, or moving it to another kind, ends the approval.
- Each change to a carton, a pattern, a kind or the limits gives it a new revision.
- Every pattern belongs to a carton, and a deleted carton leaves none behind.
- Each change to a carton, a pattern, a kind or the limits adds an entry to the history that tells of that very change, such as a correction's details before and after. A pattern's entry has its kind's name. A deleted carton's entry stands for its patterns too. A new entry has the caller's id and the time, and never tells of something that didn't happen. No entry is ever changed or removed. An entry's wording, and the names of the person and the carton in it, are only tested.

Making an older book's pallet into the kind named Standard is the one change that needs no supervisor and has no entry.

The proofs take Stet's store and its sign-in at their word, and say nothing of a call that panics. The rules about changes don't cover rows that another release saved, though a start checks that each pattern has its carton, and that the limits are above every kind.

## What's checked on every change

The server refuses a change that would give two cartons the same code, two kinds the same name, or two of a carton's patterns on one kind the same name, or in which a packer sets someone else's name.

## What's only tested

Besides what's named above, that's everything that the page says, signing in, who may invite whom, and that nobody joins uninvited.
- src/model.tests compares the server with a plain model of two kinds, while a packer and a supervisor act from screens that may be out of date.
- src/races.tests takes each pair of 15 changes, sends them in both orders, and also sends them at once. It does the same for approving again, against 20 changes. Calls that overlap are only tried in a sample of the orders that the server's tasks could take. src/together.tests has more races, crashes and a restart.
- src/looking.tests presses the queue's buttons after mixes of corrections, new limits and time away.
- src/approving_again.tests uses the button that approves lapsed patterns again while the book changes, with a lost reply, and on a phone.
- src/reasons.tests reads the queue, a pattern's screen and its form after mixes of decisions, edits and corrections.
- src/access.tests checks that no reply to a packer or a stranger depends on someone's email address, including a refusal. It doesn't compare how long a reply takes.
- src/state.tests breaks each rule on purpose, and test/large_book.sh runs the built server with 1,000 cartons on two kinds against a plain model, and then corrects a kind and approves its patterns again.
- test/older_book.sh opens a book that an earlier release saved, which has two codes that look the same. test/one_pallet.sh opens two from just before there were kinds, and corrects Standard across a restart.

The app checks only height, weight and overhang. Whether a load is stable, or its bottom cartons can bear it, is for the supervisor to judge.

Codes with visible lookalikes, such as O and 0, a Latin and a Cyrillic A, or one space and two, count as different, so they can still make two cartons that look alike.

## Where things are

- share/ has the arithmetic, which the server decides with and the page previews with.
- src/ is the server. Start with records.stet and state.stet, and then sheets.stet. access.stet says who may do what, and rules.stet and history_rules.stet have the longer rules. No table is private, since everyone who is signed in may read the whole book.
- site/ is the page, which starts in site/src/app.stet.

The page uses Stet's look, data table, sortable list, tabs, dialogs, drafts, toasts, icons and avatars. It leaves out the combobox, since the table's search already chooses a carton and there are few kinds, and extra/zoomable, since a layer is drawn whole and large enough to read. The accounts and the history are lists of sentences and buttons, with nothing to sort, so they aren't data tables. The message after approving again isn't a toast, since it can have 30 lines and belongs to its screen.

## Putting it online
Stet's pages are experimental.

For a hosting service, run `stet release --verify --target x86_64-linux-gnu` and then `stet deploy docker`, which adds a Dockerfile and out/backup. Ship everything in out/, and give it these settings. `stet doc DEPLOY BACKUPS` has the rest.
- HOST=0.0.0.0 serves other machines, and PORT is 8080 by default. HOSTS lists the names that people call it by, separated by commas, such as notes.example.com or a router's nas.lan or nas.fritz.box. The server refuses any other, apart from an address or a local name such as localhost.
- STET_BEHIND_PROXY=https says that a proxy in front of it handles TLS. With no proxy, as on a local network, set it to `none`. Passwords and cookies then travel unencrypted.
- DATA is the folder that it saves in, which has to be on a disk that lasts. After the first start, set DATA_THERE=1, so that it won't start empty if that disk is missing. Back it up with `out/backup --from FOLDER --to NEW_FOLDER`, and never with cp.
- ADMIN_EMAIL and ADMIN_PASSWORD add an admin. Use an address that's yours, since its mail can reset the password. If no admin can sign in, a new address adds another.
- SMTP is the mail relay's HOST:PORT, and SMTP_LOGIN is user:password@HOST if it needs a login. MAIL_FROM is the sender's address, and SITE_URL is where a mail's links lead.

Take a backup before you upgrade a book that was saved before there were kinds of pallet. It's converted as the server starts, and the earlier release can't open it after that.
