# Notes

## Open questions about the spec
- **An asset was read, but no sweep covered its room. Is it unchecked or misplaced?** The spec can be read both ways. It's unchecked here, since that rule has no exception, and a corridor's reader may have caught the tag through the door.
- **An asset's own room was swept without finding it, and only the corridor's sweep read it.** It may well be behind the door, but nothing says which rooms are next to which, so it's misplaced.
- **May a failed action be tried again?** Not here. A ticket desk that timed out may have opened the ticket anyway, so "at most once" counts attempts, and the caller is told of each failure.
- **Should a cancel in the middle of an asset's turn cost it its other actions?** It does here. If a deadline passes while the ticket is opened, the notice is tried at once, its wait fails, and no later `fire` sends it. The caller is told of the failure. The alternatives are to let the turn run for up to 5 s past the cancel, or to keep the untried actions for the next call.
- **Is "at most once" for each asset, or for each action?** It's for each asset here. So after one `fire` with the ticket, or with no actions, a second with the notice sends nothing and succeeds. The alternative is to count each action by its name.
- **Should one action's panic stop the rest?** It does here: it ends the caller's program or request, and the failures so far aren't reported. The alternative is to run each attempt in `tasks.isolated`, and report a panic as a failure.

## Rules that must always hold
1. An asset is reported missing exactly when some sweep covered its room and no sweep anywhere read its tag.
2. An asset that any sweep read is never reported missing.
3. An asset whose room no sweep covered is reported as unchecked.
4. An asset in a covered room that was read only by sweeps of other rooms is reported as misplaced.
5. Every asset in the register is reported, once.
6. Actions fire for each missing asset, and for no other.
7. No action fires twice for an asset in one reconciliation, even if it failed.

## Other rules
- There's no list of valid rooms. A sweep may cover one that has no assets, such as a corridor.
- A sweep's name is only a label. A sweep, room or tag that's given twice changes no status.
- A sweep that covered no room still counts as having read its tags.
