# The Pallet Pattern Book

An automated storage tower rejects a pallet that's too tall, too heavy or loaded over the edge. This web app is a warehouse's shared book of ways to stack each carton so that the tower takes it.

Packers record cartons, and describe a *pattern* as rows of them laid lengthwise or crosswise. A supervisor sets the tower's limits, adds the kinds of pallet, and approves patterns. The app draws each pattern, works out how many layers are allowed, and recommends the approved one that holds the most. When someone corrects a measurement, every pattern that depends on it is redrawn and rechecked, on every open screen.

## Starting it

    ADMIN_EMAIL=you@example.com ADMIN_PASSWORD=a-long-password stet run --watch

Open http://127.0.0.1:8081, and sign in with that address and password. You're an admin, who can do all that a supervisor can. Everyone else needs an invitation, which you send under People. With no mail settings, `stet run` prints each invitation's link in place of sending it. Any admin can demote or disable another.

## From an empty book to a recommendation

1. Under **Tower**, enter a height limit of 1800 mm and a weight limit of 1000 kg, and press **Save limits**.
2. Press **Add a kind**, then **Euro**, then **Save kind**. That pallet is 1,200 × 800 × 144 mm and weighs 25 kg.
3. Under **Cartons**, press **Record a carton**. Enter the code TEA-12, the name Tea, a length of 400, a width of 300, a height of 250 and a weight of 10, and press **Save carton**.
4. Press **New pattern**, and name it Block. Choose the suggested layer that says **48 cartons**, which is 2 rows of 4 crosswise, and press **Save pattern**. It holds 6 layers of 8, and with the pallet it's 1,644 mm tall and weighs 505 kg. A seventh layer would be too tall.
5. Press **Approve**. Block is now marked Recommended, and **Cartons** lists it for Tea, with 48 per pallet.

Now suppose that the carton turns out to be taller.

6. Open **Tea**, press **Correct carton**, and change its height to 280. Before you save, the preview says "48 → 40 cartons in 5 layers of 8".
7. Press **Save correction**. Block is rechecked and marked "Needs approving again". Its approval was for the old height, so it has *lapsed*, and nothing is recommended for Tea.
8. Open **Approvals**, which says what changed, and press **Approve**. **Cartons** lists Block again, with 40 per pallet.

A carton's screen also prints its pattern for the floor and splits a delivery into pallets, and History says who changed what. NOTES.md has the rest of the rules.

## What's proved

`stet prove` shows that these hold for every input. A pattern *fits* if it doesn't overhang and has room for a layer.

- **The figures are right.** The layer count is the largest within both limits, counting the pallet, and the load's height, weight, count and overhang are exact. The server works them out from the carton, the kind and the limits as they're saved now.
- **The recommendation is the best allowed.** Of the patterns that fit and have an approval that hasn't lapsed, it's the one that holds the most, on each kind in use and overall. There's one whenever there's such a pattern.
- **An approval is sound.** Only a supervisor gives one, to a pattern that fits on a kind that's in use, and for the measurements at that moment. An edit ends it, and no packer can change or delete a pattern that has one, even if it has lapsed. Approving several again in one go approves just those that had lapsed, fit on a kind in use and haven't changed.
- **An out-of-date call is refused.** Approving, sending back, deleting, retiring and bringing back are refused if what the page sent is no longer what's saved. A correction or an edit only replaces the value that its author began from.
- **The queue hides nothing.** Of the patterns that need a supervisor, none is left out unless 30 others are sent, and those that fit come first.
- **A preview of new limits, or of correcting or retiring a kind, is right.** It has just the recommendations on each kind that would change. A kind's also has the right number of approvals that would lapse.
- **Every change to the book keeps its rules,** even one that a later feature makes. Only a supervisor changes the limits or a kind, or deletes a carton. The limits stay above every empty pallet, the last kind in use isn't retired, and every pattern has its carton. A reason for sending back stays until the next decision. Each change to a carton, a pattern, a kind or the limits gets a true entry in the history, which is never rewritten. The one exception is that an older book's pallet becomes a kind with no supervisor and no entry.
- **A layer is laid out truly.** Each carton is placed once, at its real size, with none overlapping, and all are on the pallet unless the layer overhangs. A suggested layer fits, and splitting a delivery loses no carton.

The proofs take Stet's store and its sign-in at their word, including on who is a supervisor. They say nothing of a request that panics, or of what another release saved.

## What's only tested

`stet test --scripts` runs the tests, which need Node 22.15 or later, Chromium and Python 3. They follow the example above, compare the server with a plain model, race calls against each other, crash it, and run it with 1,000 cartons. Take whatever isn't listed as proved to be only tested. These are the main things:

- What the screens and the printout show and say is only tested, along with the pictures, right-to-left text and the wording of refusals and of the history.
- So is what the page sends, such as the version that a supervisor first saw.
- So are the preview of a carton's correction, the count beside the queue, which layers are suggested, and that the older pattern wins a tie. The claims about the queue and the previews don't show that those answer at all, and nor do most of those about edits show that a good one is accepted.
- So are signing in, invitations, roles, and keeping strangers out and email addresses private.
- So are which characters count as hidden, and opening the books of earlier releases.

A few rules aren't proved, but are checked on every change. No two cartons share a code, no two kinds share a name, and nor do two of a carton's patterns on one kind. A packer can't set someone else's name, and an invitation is saved as sent by whoever sent it.

## Limits

The app checks only height, weight and overhang. Whether a load is stable, or its bottom cartons can bear it, is for the supervisor to judge.

Codes with visible lookalikes, such as O and 0, a Latin and a Cyrillic A, or one space and two, count as different, so they can still make two cartons that look alike.

- An account that has been accepted stays when whoever invited it is disabled or demoted. So look through People for any that are really theirs.
- An invitation that was sent before the book saved senders has none, and stays too. People shows it as just "invited". Delete it, or send it again to give it a sender.
- A carton keeps its approvals under a new code and name.
- A pattern that's deleted and added again has no reason for having been sent back. That's left only in the history.
- Patterns' names aren't checked for hidden characters.
- Where one of Stet's own messages quotes typed text, as when two edits clash, site/catalogs/en.json gives that text its direction. A stray hidden direction mark in it can still reorder the rest of that message.
- The history knows cartons by name alone, so it can't tell apart two that share one.

## Where things are

The server is in src/, the page is in site/, and share/ has the arithmetic that both use. AGENTS.md says where a programmer should start. No table is private, since everyone who is signed in may read the whole book.

The page uses Stet's look, data table, sortable list, tabs, dialogs, drafts, toasts, icons and avatars. It leaves out the combobox, since the table's search already chooses a carton and there are few kinds, and extra/zoomable, since a layer is drawn whole and large enough to read. The accounts and the history are lists of sentences and buttons, with nothing to sort, so they aren't data tables. The message after approving again isn't a toast, since it can have 30 lines and belongs to its screen.

## Putting it online
Stet's pages are experimental.

For a hosting service, run `stet release --verify --target x86_64-linux-gnu` and then `stet deploy docker`, which adds a Dockerfile and out/backup. Ship everything in out/, and give it these settings. `stet doc DEPLOY BACKUPS` has the rest.
- HOST=0.0.0.0 serves other machines, and PORT is 8080 by default. HOSTS lists the names that people call it by, separated by commas, such as notes.example.com or a router's nas.lan or nas.fritz.box. The server refuses any other, apart from an address or a local name such as localhost.
- STET_BEHIND_PROXY=https says that a proxy in front of it handles TLS. With no proxy, as on a local network, set it to `none`. Passwords and cookies then travel unencrypted.
- DATA is the folder that it saves in, which has to be on a disk that lasts. After the first start, set DATA_THERE=1, so that it won't start empty if that disk is missing. Back it up with `out/backup --from FOLDER --to NEW_FOLDER`, and never with cp.
- ADMIN_EMAIL and ADMIN_PASSWORD add an admin. Use an address that's yours, since its mail can reset the password. If no admin can sign in, a new address adds another.
- SMTP is the mail relay's HOST:PORT, and SMTP_LOGIN is user:password@HOST if it needs a login. MAIL_FROM is the sender's address, and SITE_URL is where a mail's links lead.

Take a backup before you upgrade a book that was saved before there were kinds of pallet. It's converted as the server starts, and the earlier release can't open it after that. Nor can a release that didn't save invitations' senders open a book once this one has invited someone.
