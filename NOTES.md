# Notes

## Open questions about the spec
None.

## Rules that must always hold
1. Replaying my log from its checkpoint gives exactly the state that I have now, after any mix of
   ordinary and checked dispatches, groups, undos, redos and trims of either kind.
2. I get each effect once, from the dispatch that caused it, whether or not its action is logged.
   Replaying, trimming, undoing, redoing and replacing the selector functions never issue one.
3. After a dispatch, an undo, a redo or a replacement, I'm notified exactly when the part that I
   selected differs by my own equality, and never after I've unsubscribed.
4. A scoped child changes only its own part of the state.
5. `select` agrees with computing the answer afresh by the functions that I last gave the store,
   whatever they're stored with. Only my own `memoised_by` test can hide a change.
6. An action that my middleware drops leaves no trace, and one that it rewrites is logged as the
   reducer saw it. A checked one is judged that way too, and is logged that way or not at all.
7. The size of a stored argument adds nothing to the store's own cost of a dispatch, a select or a
   subscribe.
8. Undo gives exactly the state that I had before that step, and redo exactly the state after it.
   Neither ever stops in the middle of a step.
9. A run of undos doesn't replay the whole log each time. For that the store keeps a few dozen more
   copies of the state at most, and none until I first undo. An ordinary dispatch doesn't copy the
   state, and asking for the counts doesn't get slower as the log grows.
10. A checked action that changes nothing, by my equality for states, costs me no undo, no redo and no
    room in the log. A checked dispatch copies the state at most once, and keeps no copy afterwards.
    A change that my equality overlooks is lost, and I keep the earlier state, since rule 1 comes first.
11. Trimming by steps never cuts a step, and leaves me the newest steps that I asked to keep, however
    long they are. It's cheap enough to call after every dispatch.
12. An undo or a redo that finds no step changes nothing, so my open groups stay open.

## Other rules that a user would notice
- A store keeps the functions that answer its selectors. For those alone, the owner has overruled the
  spec's "passed to each call". Reducers and middleware are still passed to each call.
- A selected part differs from what the subscriber last heard, or else from its value when they
  subscribed. So under a tolerance, a slow drift is heard once it adds up.
- Middleware gives at most one action.
- A reducer may be a closure, and passing the same one each time is the caller's duty.
- A subscription is a plain id that belongs to the store that made it.
- The equality for states may differ from one checked dispatch to the next.
- A trim neither counts nor frees the actions that could be redone.
- Trimming to 0 steps takes all that an open group has so far, which doesn't count as cutting it.
- A group that's trimmed before its first action has lost nothing, and can be undone.
- Groups have no names. So once an undo or a redo has closed them, a late `close_group` closes whichever
  is open by then.
- Subscribing gives no notification. Each later dispatch, undo, redo or replacement gives a
  subscription at most one, and they come in the order that the subscriptions were made.
- Unsubscribing doesn't take back a notification that has already been returned.
- The equality for values is asked after every dispatch, checked or not, and every replacement and step
  undone or redone, even if nothing changed. So a value that isn't equal to itself, such as a NaN under
  `are_equal`, is reported every time. An undo or a redo that finds no step asks nothing.
