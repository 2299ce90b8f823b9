# Notes

## Open questions
- **Does an approval outlast a correction?** The brief doesn't say. It refuses an approval if the carton has changed, so we take an approval to vouch for the measurements too. After a correction, every pattern is redrawn and rechecked at once, but none is recommended until a supervisor approves it again. The cost is that a small correction leaves a carton with no recommendation until a supervisor has looked.
- **Is there more than one kind of pallet?** We assume one tower and one pallet, and that no overhang at all is tolerated.
- **May a supervisor approve their own pattern?** We let them, since a shift may have only one.
- **May a packer edit or delete a pattern whose approval has lapsed?** We let them, so that they can refit it. But any packer can correct a carton by a gram, rewrite its approved pattern, and correct it back, and the approved rows are then gone for good. The alternative is that only a supervisor changes a pattern that has been approved, and packers copy it.
- **Should higher limits need a new approval?** They don't, so a pattern that was approved at 6 layers may be recommended at 9, though nobody has judged whether its bottom cartons can bear that. The alternative is to queue any pattern whose layer count has risen.
- **Should a reason for sending a pattern back outlast an edit?** It's then only in the history. A packer who was already editing is never shown it, and the next supervisor sees an ordinary new pattern. The alternative is to show it until the pattern is approved.
- **Are two codes that only look alike the same?** We take them to differ, so a pasted code with an invisible character in it can make a second carton, which a correction of the first won't reach. The alternative is to refuse such characters. Two people can have the same name too, and the history doesn't tell them apart.
- **Should the book limit what one packer can add?** It doesn't. Thirty patterns of 5,000 cartons each make the supervisors' queue very slow to draw. The alternatives are a lower limit on a layer, or leaving out such drawings in lists.

## Rules that must always hold
Who may do what:
- Only people who have been invited can see or change the book. All of them can read all of it.
- A packer records and corrects cartons, and describes and edits patterns.
- Only a supervisor sets the tower's limits, approves a pattern, sends one back, or deletes a carton. A supervisor can also do all that a packer can, and invite or disable packers.
- Only a supervisor edits or deletes a pattern while it's approved. A packer can delete only their own patterns.
- An admin is a supervisor who also gives out roles. Only supervisors and admins see email addresses.

The book:
- The layer count is the largest whole number within both the height limit and the weight limit, counting the pallet itself.
- The drawing of a layer agrees with the check: it has each carton once, with none overlapping, and all on the pallet unless the layer overhangs.
- Every drawing and figure comes from the carton's measurements and the tower's limits as they are now.
- The recommended pattern is the approved one that holds the most cartons.
- A pattern that overhangs, or has no room for even one layer, is never recommended and can't be approved.
- An approval is refused if the carton, the pattern or the limits have changed since the supervisor looked. So is sending a pattern back, or deleting it.
- An approval counts only for the measurements that it was given for, and ends when the pattern is edited.
- Nobody's correction silently overwrites someone else's.
- No two cartons have the same code, and every pattern belongs to a carton.
- Every change to a carton, a pattern or the limits is in the history, under the name of whoever made it. The history tells only of what happened, and is never rewritten.

## Other rules that a user would notice
- Sizes are whole millimeters, up to 10,000, and weights are kilograms to the gram, up to 10,000. A load may exactly meet a limit, and a layer may be flush with the pallet's edge.
- Rows run along the pallet's length, and a lengthwise carton has its length that way too. Rows touch, and each is centered. A layer has up to 50 rows of up to 100 cartons.
- All of a load's layers are the same, though every second one may be turned half way round.
- No limits are assumed. Cartons can be recorded before a supervisor has set them, but patterns can't.
- If two approved patterns hold the same, the one with fewer layers is recommended, and after that the older one.
- An approval comes back if the carton is corrected back to the measurements that it was given for. Changing only a carton's code or name leaves its approvals alone.
- New limits leave approvals alone too. Each pattern is rechecked, and an approved one that no longer fits goes to the supervisors' queue.
- A pattern that's being described or edited is kept on that device, for that person, until they save it, cancel or discard it.
- A pattern that doesn't fit can be saved. If it has never been approved, it stays out of the queue until it fits.
- A supervisor has looked at a pattern as it was when it first appeared on their screen. If it's redrawn after that, their next Approve or Send back is refused once, however much later. Opening the screen again counts as a new look.
- Sending a pattern back takes a reason, and ends any approval. It returns to the queue once it's edited, and a supervisor can still approve it from its own screen.
- Codes, and the names of one carton's patterns, have to differ by more than case or the spaces around them.
- Deleting a carton deletes its patterns, and leaves its history. It's refused if the carton or any of its patterns has changed since the supervisor looked.
- The picture of the whole load is left out if it would have more than 600 rows.
