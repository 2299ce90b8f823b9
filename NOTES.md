# Notes

## Open questions
- The tidying ticket's case 5 ends with Tea showing Brick on Industrial, though Sue has retired Industrial earlier in that case. A retired kind is never recommended, so Tea shows Block on Euro, as it did before that ticket. It shows Brick if Industrial has been brought back first. Was that step left out of the case? src/retiring.tests has both endings.

## Rules that must always hold
Who may do what:
- Only people who have been invited can see or change the book, and all of them can read all of it. An invitation never lets anyone in once its sender has been disabled or demoted.
- A packer records and corrects cartons, describes and edits patterns, and deletes only their own.
- Only a supervisor sets the tower's limits, adds, corrects, retires or brings back a kind of pallet, approves a pattern, sends one back, or deletes a carton. A supervisor can also do all that a packer can, and invite, disable or enable packers.
- An admin is a supervisor who also gives out roles. Only supervisors and admins see email addresses.
- Nothing that packers do, in any number of steps, changes or removes a pattern that a supervisor approved, until a supervisor sends it back or edits it. That holds even if the approval has lapsed or the pattern no longer fits. They may copy it, and correct its carton.

Figures and recommendations:
- The layer count is the largest whole number within both the height limit and the weight limit, counting the pallet itself.
- Every drawing and figure comes from the carton, the pattern's kind and the limits as they are now. The drawing of a layer has each carton once, with none overlapping, and all on the pallet unless the layer overhangs.
- A pattern *fits* if it doesn't overhang at all and has room for at least one layer. Only a pattern that fits, on a kind that's in use, can be approved or recommended.
- A carton's recommendation on each kind is the one of those that holds the most and has an approval that counts. Its overall recommendation is the best of the kinds' own.

Approvals and decisions:
- An approval counts just while the carton has the measurements, and the pallet has the length and width, that it was given for. It *lapses* when one of those is corrected, and comes back once all of them are as they were. It ends for good when the pattern is edited, moved to another kind or sent back.
- A decision is refused if what it's about has changed in any way since the supervisor looked, however long the screen has been open. Approving, sending back or deleting a pattern is about that pattern, its carton, its own kind and the limits. Deleting a carton is about the carton and its patterns, and retiring or bringing back a kind is about that kind.
- Nobody's correction silently overwrites someone else's.
- Approving several patterns again in one go only approves ones whose approval had lapsed. Each is judged as a single approval would be, and gets its own entry in the history. One that's refused doesn't hold up the others, and no other pattern changes.
- No pattern that fits is left off the queue's screen while one that doesn't is on it.
- Wherever a supervisor can approve a pattern that has been sent back and not approved since, they're shown the latest reason.

Kinds of pallet:
- Both limits are more than every kind's own height and weight, even a retired kind's. A change that would break that is refused, naming the kind.
- Changing a kind never changes the figures, approvals or recommendations on another kind.
- No kind is ever deleted, and the last one in use can't be retired.
- A retired kind's patterns keep their approvals, locks and reasons, and stay out of the queue and its count. No pattern is added on that kind or moved to it.

What's saved:
- No two cartons have the same code, no two kinds have the same name, and every pattern belongs to a carton and a kind.
- No new or changed code, or name of a kind, has a hidden character.
- Every change to a carton, a pattern, a kind or the limits is in the history, under the name of whoever made it. The history tells only of what happened, and is never rewritten.
- A book that an earlier release saved still opens, with the same recommendations, queue and history.

## Other rules that a user would notice
Cartons, kinds and limits:
- Sizes are whole millimeters, up to 10,000, and weights are kilograms to the gram, up to 10,000. A load may exactly meet a limit, and a layer may be flush with the pallet's edge.
- Cartons and kinds can be added before the limits are set, but a pattern needs both the limits and a kind. There's no limit on how many cartons, patterns or kinds there are.
- Cartons' codes, kinds' names, and the names of one carton's patterns on one kind have to differ by more than case or the spaces around them. A code or a kind's name has up to 30 characters.
- A hidden character is a control character, one that Unicode calls default ignorable, or any space but the ordinary one. The field says to type it by hand, unless it's already refused as blank or too long. White space and byte order marks around a code or a kind's name are ignored, so adding or removing them doesn't count as changing it.
- New limits, or a kind's new height or weight, can add or take away layers with no new approval. An approved pattern that no longer fits goes to the queue.
- The preview of new limits, a kind's correction or its retirement has each carton and kind whose recommendation would change, before and after, and how many approvals would lapse. One that has already lapsed isn't counted.
- A retired kind keeps its name, and can be corrected. Its patterns are marked as retired and listed last, and can be edited, moved, copied, sent back or deleted. Once it's brought back, they're judged on the book as it is.
- Deleting a carton deletes its patterns, and leaves its history.
- The one pallet of an older book becomes a kind named Standard, with every pattern on it and no entry in the history. Its approvals count as given for the length and width that it had then. An older book with no limits has no kinds.

Patterns:
- Rows run along the pallet's length, and a lengthwise carton has its length that way too. Rows touch, and each is centered. A layer has up to 50 rows of up to 100 cartons.
- All of a load's layers are the same, though every second one may be turned half way round. The picture of the whole load is left out if it would have more than 600 rows.
- A new pattern starts on the kind that the carton's screen was showing, and a copy on the original's. If that isn't in use, it starts on the oldest kind that is.
- A pattern that's being described or edited is kept on that device, for that person, until they save it, cancel or discard it.
- A pattern that doesn't fit can be saved. If it has never been approved, it stays out of the queue until it fits.
- If two approved patterns hold the same, the one with fewer layers is recommended, and after that the older one. That goes for patterns on different kinds too.

What the screens show:
- The list of cartons and a carton's screen can be switched to any kind in use. On a carton's screen that changes the plan, the delivery's split and the printout. The list stays on a kind that's retired while it's chosen, until it's switched away.
- A carton that's opened from the list starts on the kind that the list was switched to, even if nothing is recommended there, unless that kind is retired. Otherwise both start on the overall recommendation, as a carton does when someone returns to it from a form or a pattern.
- Every screen and printout that shows a pattern names its kind. So does each new entry about it in the history, by the name that the kind had then. A lapsed pattern says what has changed since it was approved.
- Whatever a person typed reads in its own direction, which its first letter decides. The words, numbers and arrows around it go from left to right.

The supervisors' work:
- A supervisor may approve their own pattern.
- The queue shows 30 patterns at a time: first those that fit and then those that don't, oldest first within each.
- A supervisor has *looked* at a pattern, a carton or a kind as it was when it first appeared on their screen, which on Tower covers every page of the table. A change after that refuses just their next decision about it, even if the change was only someone retiring the kind that they bring back. Opening the screen again is a new look, but pressing Approvals or Tower while already there isn't.
- The button at the top of Approvals, such as "Approve 12 again", counts the patterns shown whose approval has lapsed and that fit, and is hidden if there are none. It asks once, and covers just those that were shown when it was pressed. If nothing is left to approve while it's asking, the question goes, with a notice. It shares its look with each pattern's own Approve, so after one refusal either button approves that pattern.
- Afterward, a message says how many were approved, and names each lapsed pattern that was shown and wasn't, with its carton, its kind and why. A retired kind is given as the reason before not fitting, and not fitting before a correction since the look. The message stays until the supervisor dismisses it, confirms another press or leaves the screen.
- Sending a pattern back takes a reason. The pattern returns to the queue once it's edited, and a supervisor can approve it from its own screen before then.
- The latest reason, with who gave it and when, stays through any edits until the pattern is next approved. It's on the pattern's screen, in the queue and on the form for editing it, which all say if the pattern has been edited since. A copy starts with no reason.

People:
- An invitation belongs to whoever sent it last, and People names them. Disabling someone, or lowering their role at all, deletes each of theirs that hasn't been accepted, which frees its address. Enabling or promoting them brings none back.
- Two people may share a name, since whoever invites them chooses it.
