# Notes

## Rules that must always hold
1. **Replay.** Replaying my log from its checkpoint gives exactly the state that I have now, after any
   mix of calls.
2. **Effects.** I get each effect once, from the dispatch that caused it, whether or not its action is
   logged. No other call issues one.
3. **Notifications.** After a dispatch, a replacement, or an undo or a redo that finds a step, I'm
   notified exactly when the part that I selected differs, by my own equality, from what I last heard,
   or else from its value when I subscribed. No other call notifies me, and none does once I've
   unsubscribed.
4. **Scoping.** A scoped child changes only its own part of the state.
5. **Selectors.** `select` agrees with computing the answer afresh by the functions that I last gave the
   store, whatever they're stored with. Only my own `memoised_by` test can hide a change.
6. **Middleware.** An action that my middleware drops leaves no trace. One that it rewrites is checked
   and logged as the reducer saw it.
7. **Undo.** Undo gives exactly the state that I had before a step, and redo exactly the state after it,
   so neither stops in the middle of one. If there's no step, nothing changes, not even my open groups.
8. **Checked dispatch.** An action that changes nothing, by my equality for states, costs me no undo, no
   redo and no room in the log. A change that my equality overlooks is lost, since rule 1 comes first.
9. **Trims.** Trimming by steps leaves me the newest steps that I asked to keep, however long they are,
   and never cuts one. Trimming to 0 steps takes all that an open group has so far, which doesn't count
   as cutting it. Neither trim counts or frees the actions that could be redone.
10. **Time.** A run of undos doesn't replay the whole log each time, and the counts don't get slower as
    the log grows. Trimming is cheap enough to do after every dispatch. The size of a stored argument
    adds nothing to the store's own cost of a dispatch, a select or a subscribe.
11. **Copies of the state.** An ordinary dispatch makes none. A checked one makes at most one, and keeps
    none. For undo the store keeps a few dozen at most, and none until I first undo.

## Other rules that a user would notice
- The owner has overruled the spec's "passed to each call" for the selector functions alone, which a
  store keeps.
- The equality for states may differ from one checked dispatch to the next.
- A group that's trimmed before its first action has lost nothing, and can be undone.
- Groups have no names. So once an undo or a redo has closed them, a late `close_group` closes whichever
  is open by then, which can split the next drag.
- Each call that notifies asks the equality for values, even if nothing changed. So under a tolerance a
  slow drift is heard once it adds up, and a value that isn't equal to itself, such as a NaN under
  `are_equal`, is reported every time.
- Unsubscribing doesn't take back a notification that has already been returned.
