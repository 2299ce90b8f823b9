# Notes

## Open questions
There are none.

## Rules that must always hold
Who may do what:
- Only people who have been invited can see or change the book. All of them can read all of it.
- A packer records and corrects cartons, and describes and edits patterns.
- Only a supervisor sets the tower's limits, approves a pattern, sends one back, or deletes a carton. A supervisor can also do all that a packer can, and invite or disable packers.
- Nothing that packers do, in any number of steps, changes or removes a pattern that a supervisor approved, until a supervisor sends it back or edits it. That holds even if the approval has lapsed or the pattern no longer fits. They can still copy it, and correct its carton.
- A packer can delete only their own patterns.
- An admin is a supervisor who also gives out roles. Only supervisors and admins see email addresses.

The book:
- The layer count is the largest whole number within both the height limit and the weight limit, counting the pallet itself.
- The drawing of a layer agrees with the check: it has each carton once, with none overlapping, and all on the pallet unless the layer overhangs.
- Every drawing and figure comes from the carton's measurements and the tower's limits as they are now.
- The recommended pattern is the approved one that holds the most cartons.
- A pattern that overhangs, or has no room for even one layer, is never recommended and can't be approved.
- An approval is refused if the carton, the pattern or the limits have changed since the supervisor looked. So is sending a pattern back, or deleting it.
- An approval counts only for the measurements that it was given for, and ends when the pattern is edited.
- Wherever a supervisor can approve a pattern that has been sent back and not approved since, they're shown the latest reason.
- Nobody's correction silently overwrites someone else's.
- No two cartons have the same code, and every pattern belongs to a carton.
- No new or changed code has a hidden character.
- A book that an earlier release saved still opens, with the same recommendations.
- Every change to a carton, a pattern or the limits is in the history, under the name of whoever made it. The history tells only of what happened, and is never rewritten.

## Other rules that a user would notice
- Sizes are whole millimeters, up to 10,000, and weights are kilograms to the gram, up to 10,000. A load may exactly meet a limit, and a layer may be flush with the pallet's edge.
- There's one kind of pallet, and no overhang at all is tolerated.
- Rows run along the pallet's length, and a lengthwise carton has its length that way too. Rows touch, and each is centered. A layer has up to 50 rows of up to 100 cartons.
- All of a load's layers are the same, though every second one may be turned half way round.
- No limits are assumed. Cartons can be recorded before a supervisor has set them, but patterns can't.
- If two approved patterns hold the same, the one with fewer layers is recommended, and after that the older one.
- Correcting a carton's measurements makes its approvals lapse, so nothing is recommended for it until a supervisor approves a pattern again.
- An approval comes back if the carton is corrected back to the measurements that it was given for. Changing only a carton's code or name leaves its approvals alone.
- New limits leave approvals alone too. Each pattern is rechecked, and an approved one that no longer fits goes to the supervisors' queue. Higher limits may add layers with no new approval, since a supervisor sets them and sees the preview.
- A supervisor may approve their own pattern.
- A pattern that's being described or edited is kept on that device, for that person, until they save it, cancel or discard it.
- A pattern that doesn't fit can be saved. If it has never been approved, it stays out of the queue until it fits.
- A supervisor has looked at a pattern as it was when it first appeared on their screen. If it's redrawn after that, their next Approve or Send back is refused once, however much later. Opening the screen again counts as a new look.
- Sending a pattern back takes a reason, and ends any approval. It returns to the queue once it's edited, and a supervisor can still approve it from its own screen.
- The latest reason, with who gave it and when, stays through any edits until the pattern is next approved. It's on the pattern's screen, in the queue and on the form for editing it, which all say if the pattern has been edited since. A copy starts with no reason.
- Codes, and the names of one carton's patterns, have to differ by more than case or the spaces around them.
- A hidden character is a control character, one that Unicode calls default ignorable, or any space but the ordinary one. The code's field says to type it by hand, unless the code is already refused as blank or too long. White space and byte order marks around a code are allowed and ignored, so adding or removing them doesn't count as changing it.
- A carton that's already saved with a hidden character in its code can be corrected without changing the code.
- Deleting a carton deletes its patterns, and leaves its history. It's refused if the carton or any of its patterns has changed since the supervisor looked.
- The picture of the whole load is left out if it would have more than 600 rows.
- Two people may share a name, since whoever invites them chooses it.
- There's no limit on how many cartons or patterns a packer can add.
