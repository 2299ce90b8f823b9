# Reviews

Both bugs below have since been fixed, and the owner has settled every question. NOTES.md and README.md say what holds today.

## 2027-01-09, at cb9b551

One small bug was found. No wrong figure, wrong recommendation or lost data was.

### Bug: Bring back can pass a correction that the supervisor wasn't told of
- **Input:** Euro is in use, and Industrial and Half are retired. Sue opens Tower, and leaves it open. The admin corrects Industrial from 162 mm and 35 kg to 100 mm and 20 kg. Eleven minutes later, Sue presses Bring back on Half, and then on Industrial.
- **Right answer:** the second press is refused once. NOTES.md says, "Retiring a kind, or bringing it back, is refused if it has changed since the supervisor looked." It is refused if she waits just one minute, or doesn't bring back Half first.
- **What it did:** Industrial was brought back with no message. A new height or weight lapses no approval, so that puts its approved patterns back in the running on the new figures. Her table did show those. This was seen in a scene, with the real page and server.

### For the owner to decide
Each of these was seen, and no rule clearly forbids it.
1. **Thirty patterns that don't fit hold up all the others.** Approve 30 patterns of 2 rows of 4 crosswise for TEA-12 on Euro, and then 5 of 2 rows of 3 lengthwise. Correct Euro's width to 799 mm. Approvals shows the 30 that overhang, and has no Approve button of either sort, while the 5 that still fit stay out of sight and aren't recommended. The supervisor has to send back, edit or delete the others one at a time, or find the 5 through their carton. Should patterns that don't fit go last in the queue?
2. **A packer can hand a carton's approvals to another product.** Changing TEA-12, Tea, to GLASS-6, Glasses, with the same measurements, leaves Block approved and recommended, and puts nothing in the queue. NOTES.md allows that, but whether cartons can bear the load is the supervisor's call.
3. **A packer can shed a reason for sending back.** They delete their own pattern, and add it again with the same name and rows. It's then waiting with no reason, which is left only in the history.
4. **Twins that look the same can still be made.** `TEA-12` followed by U+2800, the blank Braille character, is saved as a second carton, and the list shows the two alike. So is `TEA‑12` with a non-breaking hyphen (U+2011), as a word processor may paste it. A pattern's name isn't checked for hidden characters at all, so `Block` and `Block` followed by U+200B can both be on one kind.
5. **Pressing Approvals in the top bar, while on that screen, isn't a new look.** A pattern that was redrawn before that is still refused once, though NOTES.md says that opening the screen again counts as a new look. That errs on the safe side.

### Tried, and found right
- **Approving again:** six callers at once over 300 patterns, which were each approved once, and then a restart. A stranger, a packer, an empty list and one of 31. A supervisor who's demoted or disabled during the question, or overtaken by another. An outage, a stopped server, lost replies, Enter held down, and repeated lapses on one open screen in Chromium.
- **Out-of-date screens:** deleting a carton or a pattern, and retiring a kind, 1 and 11 minutes after a change. Two people editing the same rows. A carton's form after Back, a reload, an outage or a hidden tab. Send back on a pattern that has left the queue.
- **Drafts:** kept through a copy, a correction, a retired kind and signing out.
- **Input:** decimal commas and thousands marks in English and German, odd codes, the largest row ids, deliveries from 0 to over a million, and inviting an address that's already there.
- **The page's proved rules, in the running page:** 60 random layers against a plain model in Chromium, and the delivery's split. The printout takes one page, and is the same from dark mode.
- **Size:** with 30,000 cartons and 60,000 patterns, the list opens in under 2 seconds and a kind's preview in 5. A carton with 30 of the largest patterns, of 5,000 cartons a layer, takes 11.

## 2027-01-09, a second review, at 3d7d613

This one looked where the first didn't, using the built server and Chromium. One bug was found, in how text is shown. Nothing was saved, worked out or recommended wrongly. The code hasn't changed since the first review, so its bug and questions are still open.

### Bug: measurements read backwards after an Arabic or Hebrew code or name
- **Input:** record a carton that's 400 long, 300 wide and 250 mm high, with this code and name, which mean "tea". Add a pattern that fits. Open the carton, its printout, Approvals and History.

      شاي-12
      شاي

- **Right answer:** "400 × 300 × 250 mm", as the list of cartons shows for this same carton. The three numbers have no labels, so only their order says which is the height. Such codes are meant to work: src/codes.tests says that a code may have "any script's letters".
- **What it did:** all four show "250 × 300 × 400", with the code or name between that and "mm". So the supervisor who approves, and the packer with the printout, see the length and the height swapped. The drawings and the counts are right.
- **Also seen, with Hebrew:** a kind of 1,200 × 800 × 144 mm with a Hebrew name shows as "On 144 × 800 × 1,200" above the plan. When a carton's name is changed from one Hebrew word to another, the history's arrow points from the new name to the old one.
- It shows in a picture of the screen. The page's text is in the right order, so a test that only reads that would miss it.

### For the owner to decide
Each of these was seen, and no rule clearly forbids it.
1. **An admin who's disabled can get back in by an invitation that they sent earlier.** Bob, an admin, invites a second address of his own as an admin, and is then disabled. The link still works, and he's an admin again. People does list the invitation, but not who sent it. Should disabling someone end their invitations?
2. **The history can't tell apart two cartons that share a name.** With TEA-12 and TEA-24 both named Tea, it says "approved Block, for Tea on Euro" and "deleted Tea, with its patterns". Only a change of code records a code, so once a carton is deleted, no entry says which one it was.
3. **Choosing a kind in the list is forgotten on opening a carton.** A packer switches the list to Euro, sees Block with 48, and presses that row. They get Brick with 60, on Industrial. NOTES.md says that a carton's screen starts on the overall recommendation, and the screen names the kind, but Print then gives the plan for the other pallet.
4. **A pattern that someone else has rewritten is still shown as its author's.** Bo replaces the name and all the rows of Ann's waiting pattern, and the supervisor is told just "Added by ann." The history says that Bo edited it, under its new name only, and keeps none of the rows that he replaced.
5. **A supervisor can enable a packer whom an admin disabled.** NOTES.md says only that they can invite or disable packers.
6. **Every admin who's added by ADMIN_EMAIL is named "Admin",** and no member's name can be changed. Two of them can't be told apart on an approval or in the history.
7. **`IŞIK` and `Işık` are saved as two cartons' codes,** though in Turkish they differ only by case. This goes with the first review's twins.

### Tried, and found right
- **Accounts:** two admins demoting each other at once, 200 times. A link that was withdrawn or whose account was disabled. Restarting with ADMIN_EMAIL set to a disabled admin, a packer or an invited person. Back after signing out, and someone else signing in over a half-typed form.
- **Mail:** a relay that's down, a crash with invitations unsent, and a refused address among good ones. With no mail settings, the built server refuses to invite, so README.md's printed links need `stet run` or `SMTP=log`.
- **The data folder:** a second server on it, and each of the store's files cut short, altered or removed. A damaged or missing log stops the server, and one that's cut short loses its last changes with a warning. Each older book in test/, killed after its first start and then read in the page.
- **Pressing:** double clicks and taps on Approve, double clicks on People's buttons, and a queue that moves under the pointer.
- **Open screens:** nine windows in one browser, a stopped server, and a network that silently drops everything. The screen warns within a minute, and catches up afterward.
- **Forms:** a pattern or carton that's deleted while someone types, a copy whose original goes, Cancel and Back, dragging rows, and numbers such as `12.3456`, `1e1` and Arabic digits. A carton's preview, to the gram at the weight limit.
- **Tables:** sorting and searching 60 cartons while they change, and Bring back in a sorted table of 60 kinds.
- **Size:** with 5,000 cartons, 10 kinds and 20,000 patterns, a correction reached another screen in under a second while 40 callers kept reloading the list. A new limit's preview of 20,000 lines took about 2 seconds.

Backups weren't tried. `stet release` passes, but this machine lacks the extra tools for `--verify` and for `stet deploy docker`, which makes out/backup.
