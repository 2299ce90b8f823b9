# Reviews

## 2027-01-09, at cb9b551

One small bug was found. No wrong figure, wrong recommendation or lost data was.

### Bug: Bring back can pass a correction that the supervisor wasn't told of
- **Input:** Euro is in use, and Industrial and Half are retired. Sue opens Tower, and leaves it open. The admin corrects Industrial from 162 mm and 35 kg to 100 mm and 20 kg. Eleven minutes later, Sue presses Bring back on Half, and then on Industrial.
- **Right answer:** the second press is refused once. NOTES.md says, "Retiring a kind, or bringing it back, is refused if it has changed since the supervisor looked." It is refused if she waits just one minute, or doesn't bring back Half first.
- **What it did:** Industrial was brought back with no message. A new height or weight lapses no approval, so that puts its approved patterns back in the running on the new figures. Her table did show those. This was seen in a scene, with the real page and server.

### For the owner to decide
Each of these was seen, and no rule clearly forbids it.
1. **Thirty patterns that don't fit hold up all the others.** Approve 30 patterns of 2 rows of 4 crosswise for TEA-12 on Euro, and then 5 of 2 rows of 3 lengthwise. Correct Euro's width to 799 mm. Approvals shows the 30 that overhang, and has no Approve button of either sort, while the 5 that still fit stay out of sight and aren't recommended. The supervisor has to send back, edit or delete the others one at a time, or find the 5 through their carton. Should patterns that don't fit go last in the queue?
2. **A packer can hand a carton's approvals to another product.** Changing TEA-12, Tea, to GLASS-6, Glasses, with the same measurements, leaves Block approved and recommended, and puts nothing in the queue. NOTES.md allows that, but whether cartons can bear the load is the supervisor's call.
3. **A packer can shed a reason for sending back.** They delete their own pattern, and add it again with the same name and rows. It's then waiting with no reason, which is left only in the history.
4. **Twins that look the same can still be made.** `TEA-12` followed by U+2800, the blank Braille character, is saved as a second carton, and the list shows the two alike. So is `TEA‑12` with a non-breaking hyphen (U+2011), as a word processor may paste it. A pattern's name isn't checked for hidden characters at all, so `Block` and `Block` followed by U+200B can both be on one kind.
5. **Pressing Approvals in the top bar, while on that screen, isn't a new look.** A pattern that was redrawn before that is still refused once, though NOTES.md says that opening the screen again counts as a new look. That errs on the safe side.

### Tried, and found right
- **Approving again:** six callers at once over 300 patterns, which were each approved once, and then a restart. A stranger, a packer, an empty list and one of 31. A supervisor who's demoted or disabled during the question, or overtaken by another. An outage, a stopped server, lost replies, Enter held down, and repeated lapses on one open screen in Chromium.
- **Out-of-date screens:** deleting a carton or a pattern, and retiring a kind, 1 and 11 minutes after a change. Two people editing the same rows. A carton's form after Back, a reload, an outage or a hidden tab. Send back on a pattern that has left the queue.
- **Drafts:** kept through a copy, a correction, a retired kind and signing out.
- **Input:** decimal commas and thousands marks in English and German, odd codes, the largest row ids, deliveries from 0 to over a million, and inviting an address that's already there.
- **The page's proved rules, in the running page:** 60 random layers against a plain model in Chromium, and the delivery's split. The printout takes one page, and is the same from dark mode.
- **Size:** with 30,000 cartons and 60,000 patterns, the list opens in under 2 seconds and a kind's preview in 5. A carton with 30 of the largest patterns, of 5,000 cartons a layer, takes 11.
