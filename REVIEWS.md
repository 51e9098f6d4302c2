# Reviews

## 2027-01-06: the whole library, after the checked dispatch
**No bug found.**

Tried, from a separate project that added the package:
- 3,000 random sessions of dispatches, groups, undos, redos, trims, subscriptions and replacements,
  against a model that saves every state. They had ordered Maps, NaN and -0.0, shared Frozens, odd text,
  and optional actions, selectors and values. Every state, count, effect and notification agreed.
- A state of 10 numbers against one of millions, through `scope` (a field, an item, a map's value and an
  optional), `then`, middleware and trimming. No ordinary dispatch or redo slowed with the size.
- Undoing 4 million actions in groups of 1 to 300,000, and redoing them between trims and undos. A
  million cached selectors, and a million subscriptions. Each run took under half a second.
- README's example, the demo and the benchmark. A reducer that panics in a web page or in term_ui wasn't
  tried.

### For the owner to decide
README.md or NOTES.md gives the rule behind each of these, but each can hurt a user with no warning.
1. **A checked dispatch loses a change that the equality overlooks, and still gives its effects.** This
   is NOTES.md's open question, and it happens even with `are_equal`, which README suggests. With layers
   in a Map as `sky, sun`, a checked action that moves `sky` to the end gives its effect, leaves
   `sky, sun` and notifies nobody, since `==` ignores a Map's order. An ordinary dispatch gives
   `sun, sky`. Under a tolerance of 0.5, 1,000 checked additions of 0.25 give 1,000 effects and leave
   the state at 0.
2. **With a NaN in the state, a save under `are_equal` still costs every redo.** After 500 undos in a
   record with one NaN field, a checked action that changes nothing takes the counts from 0 and 500 to
   1 and 0. NOTES.md warns of NaN only for notifications.
3. **A drag that's longer than `keep` leaves nothing to undo.** Trim to 1,000 after each dispatch, as
   README's example does. After 50 steps and a group of 1,001 actions, `undo_count()` is 0.
4. **A reducer that has changed makes undo give a state that never was.** Add 5 twice by a closure that
   multiplies by a rate of 1, set the rate to 3, and undo. The state goes from 10 to 15, and not to 5.
5. **A late `close_group` splits the next drag.** Undo during a drag, begin another, and then close the
   first one's group. The second drag becomes two steps.
6. **Unsubscribing in the wrong store** returns true, and silences that store's own subscriber.
7. **A loose `memoised_by` test gives a stale answer.** If inputs within 5 count as the same, adding 3
   to 0 notifies nobody, and `select` still says 0.
