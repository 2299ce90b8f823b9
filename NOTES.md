# Notes

## Open questions
There are none.

## Rules that must always hold
Who may do what:
- Only people who have been invited can see or change the book. All of them can read all of it.
- A packer records and corrects cartons, and describes and edits patterns.
- Only a supervisor sets the tower's limits, adds, corrects, retires or brings back a kind of pallet, approves a pattern, sends one back, or deletes a carton. A supervisor can also do all that a packer can, and invite, disable or enable packers.
- An invitation never lets anyone in once its sender has been disabled or demoted.
- Nothing that packers do, in any number of steps, changes or removes a pattern that a supervisor approved, until a supervisor sends it back or edits it. That holds even if the approval has lapsed or the pattern no longer fits. They can still copy it, and correct its carton.
- A packer can delete only their own patterns.
- An admin is a supervisor who also gives out roles. Only supervisors and admins see email addresses.

The book:
- The layer count is the largest whole number within both the height limit and the weight limit, counting the pallet itself.
- The drawing of a layer agrees with the check: it has each carton once, with none overlapping, and all on the pallet unless the layer overhangs.
- Every drawing and figure comes from the carton's measurements, the pattern's kind of pallet and the tower's limits as they are now.
- A carton's recommended pattern on each kind in use is the approved one that holds the most cartons. Its overall recommendation is the best of those.
- A recommended load is on a kind that's in use, was approved for that kind at its present length and width, doesn't overhang it, and is within both limits, counting that pallet.
- Both limits are more than every kind's own height and weight. A change that would break that is refused, naming the kind.
- Changing a kind never changes the figures, approvals or recommendations on another kind.
- No kind is ever deleted, and the last one in use can't be retired.
- A retired kind's patterns keep their approvals, locks and reasons. They're never recommended, can't be approved, and stay out of the queue and its count. No pattern is added on that kind or moved to it.
- A pattern that overhangs, or has no room for even one layer, is never recommended and can't be approved.
- No pattern that fits is left off the queue's screen while one that doesn't is on it.
- An approval is refused if the carton, the pattern, its kind or the limits have changed in any way since the supervisor looked. So is sending a pattern back, or deleting it. A change to another kind refuses none of them.
- A decision is refused if what it's about has changed since the supervisor looked, however long the screen has been open.
- An approval counts only for the carton's measurements, and the pallet's length and width, that it was given for. It ends when the pattern is edited, which includes moving it to another kind.
- Approving several patterns again in one go only ever approves ones whose approval had lapsed and that fit. Each is judged as a single approval would be, and gets its own entry in the history. One that's refused doesn't hold up the others, and no other pattern changes.
- Wherever a supervisor can approve a pattern that has been sent back and not approved since, they're shown the latest reason.
- Nobody's correction silently overwrites someone else's.
- No two cartons have the same code, no two kinds have the same name, and every pattern belongs to a carton and a kind.
- No new or changed code, or name of a kind, has a hidden character.
- A book that an earlier release saved still opens, with the same recommendations, queue and history.
- Every change to a carton, a pattern, a kind or the limits is in the history, under the name of whoever made it. The history tells only of what happened, and is never rewritten.

## Other rules that a user would notice
- Sizes are whole millimeters, up to 10,000, and weights are kilograms to the gram, up to 10,000. A load may exactly meet a limit, and a layer may be flush with the pallet's edge.
- No overhang at all is tolerated.
- A kind's name follows the rules for a carton's code. A retired kind keeps its name, still has to be under the limits, and can be corrected.
- Every screen and printout that shows a pattern names its kind. So does each new entry about it in the history, by the name that the kind had then.
- Wherever something that a person typed is shown or printed, it reads in its own direction, which its first letter decides. The words, numbers and arrows around it go from left to right. That goes for old history too, and nothing is added to what's saved.
- Rows run along the pallet's length, and a lengthwise carton has its length that way too. Rows touch, and each is centered. A layer has up to 50 rows of up to 100 cartons.
- All of a load's layers are the same, though every second one may be turned half way round.
- No limits or kinds are assumed. Cartons and kinds can be added before a supervisor has set the limits, but a pattern needs both the limits and a kind.
- The one pallet of an older book becomes a kind named Standard, with every pattern on it and no entry in the history. Its approvals count as given for the length and width that it had then. An older book with no limits has no kinds.
- A new pattern starts on the kind that the carton's screen was showing, and a copy on the original's. If that isn't in use, it starts on the oldest kind that is.
- The list of cartons and a carton's screen start on the overall recommendation, and can be switched to any kind in use. On a carton's screen that changes the plan, the delivery's split and the printout.
- A carton that's opened from the list starts on the kind that the list was switched to, even if nothing is recommended there, unless that kind is retired.
- If two approved patterns hold the same, the one with fewer layers is recommended, and after that the older one. That goes for patterns on different kinds too.
- Correcting a carton's measurements makes its approvals lapse, so nothing is recommended for it until a supervisor approves a pattern again.
- Correcting a kind's length or width makes its patterns' approvals lapse in the same way, and each says what changed.
- An approval comes back once both the carton's measurements and the pallet's length and width are those that it was given for. Changing only a carton's code or name, or a kind's name, leaves approvals alone.
- New limits, or a kind's new height or weight, leave approvals alone too. Each pattern is rechecked, and an approved one that no longer fits goes to the supervisors' queue. Higher limits may add layers with no new approval, since a supervisor sets them and sees the preview.
- The preview of new limits, a kind's correction or its retirement has each carton and kind whose recommendation would change, before and after, and how many approvals would lapse. One that has already lapsed isn't counted.
- A retired kind's patterns are marked as retired, and listed last. Whoever could before can still edit, move, copy, send back or delete them. Once the kind is brought back, they're judged on the book as it is.
- Retiring a kind, or bringing it back, is refused if it has changed since the supervisor looked, even if that was only someone retiring it.
- A supervisor may approve their own pattern.
- A pattern that's being described or edited is kept on that device, for that person, until they save it, cancel or discard it.
- A pattern that doesn't fit can be saved. If it has never been approved, it stays out of the queue until it fits.
- The queue shows 30 patterns at a time: first those that fit and then those that don't, oldest first within each.
- A supervisor has looked at a pattern, a carton or a kind as it was when it first appeared on their screen. If it changes after that, their next Approve, Send back, Delete, Retire or Bring back for it is refused once, however much later and whatever else they do there. On Tower, that goes for the kinds on every page of the table.
- Opening the screen again counts as a new look. Pressing Approvals or Tower while already there doesn't.
- The button at the top of Approvals, such as "Approve 12 again", counts the patterns shown in the queue whose approval has lapsed and that fit, and is hidden if there are none. It asks once, and covers just the patterns that were shown when it was pressed, so at most 30. If nothing is left to approve while it's asking, the question goes, with a notice.
- That button goes by the same look as each pattern's own Approve. It counts a pattern that has been redrawn since, but leaves it unapproved and says what changed. That's the one refusal, so the next press of either button approves it.
- Afterward, a message says how many were approved, and names each lapsed pattern that was shown and wasn't, with its carton, its kind and why. One that has changed and also doesn't fit is named as not fitting. The message stays until the supervisor dismisses it, confirms another press or leaves the screen.
- Sending a pattern back takes a reason, and ends any approval. It returns to the queue once it's edited, and a supervisor can still approve it from its own screen.
- The latest reason, with who gave it and when, stays through any edits until the pattern is next approved. It's on the pattern's screen, in the queue and on the form for editing it, which all say if the pattern has been edited since. A copy starts with no reason.
- Codes, and the names of one carton's patterns on one kind, have to differ by more than case or the spaces around them.
- A hidden character is a control character, one that Unicode calls default ignorable, or any space but the ordinary one. The code's field says to type it by hand, unless the code is already refused as blank or too long. White space and byte order marks around a code are allowed and ignored, so adding or removing them doesn't count as changing it.
- A carton that's already saved with a hidden character in its code can be corrected without changing the code.
- Deleting a carton deletes its patterns, and leaves its history. It's refused if the carton or any of its patterns has changed since the supervisor looked.
- The picture of the whole load is left out if it would have more than 600 rows.
- An invitation belongs to whoever sent it last, and People names them. Disabling someone, or lowering their role at all, deletes each of theirs that hasn't been accepted, which frees its address. Enabling or promoting them brings none back.
- Two people may share a name, since whoever invites them chooses it.
- There's no limit on how many cartons, patterns or kinds can be added.
