# Reviews
The owner has since settled gaps 1, 3, 8, 9 and 12 below. README.md says what holds today.

## 2027-01-06: the whole library, after the checked dispatch
**No bug found.**

Tried, from a separate project that added the package:
- 3,000 random sessions of dispatches, groups, undos, redos, trims, subscriptions and replacements,
  against a model that saves every state. They had ordered Maps, NaN and -0.0, shared Frozens, odd text,
  and optional actions, selectors and values. Every state, count, effect and notification agreed.
- A state of 10 numbers against one of millions, through `scope` (a field, an item, a map's value and an
  optional), `then`, middleware and trimming. No ordinary dispatch or redo slowed with the size.
- Undoing 4 million actions in groups of 1 to 300,000, and redoing them between trims and undos. A
  million cached selectors, and a million subscriptions. Each run took under half a second.
- README's example, the demo and the benchmark. A reducer that panics in a web page or in term_ui wasn't
  tried.

### For the owner to decide
README.md or NOTES.md gives the rule behind each of these, but each can hurt a user with no warning.
1. **A checked dispatch loses a change that the equality overlooks, and still gives its effects.** This
   is NOTES.md's open question, and it happens even with `are_equal`, which README suggests. With layers
   in a Map as `sky, sun`, a checked action that moves `sky` to the end gives its effect, leaves
   `sky, sun` and notifies nobody, since `==` ignores a Map's order. An ordinary dispatch gives
   `sun, sky`. Under a tolerance of 0.5, 1,000 checked additions of 0.25 give 1,000 effects and leave
   the state at 0.
2. **With a NaN in the state, a save under `are_equal` still costs every redo.** After 500 undos in a
   record with one NaN field, a checked action that changes nothing takes the counts from 0 and 500 to
   1 and 0. NOTES.md warns of NaN only for notifications.
3. **A drag that's longer than `keep` leaves nothing to undo.** Trim to 1,000 after each dispatch, as
   README's example does. After 50 steps and a group of 1,001 actions, `undo_count()` is 0.
4. **A reducer that has changed makes undo give a state that never was.** Add 5 twice by a closure that
   multiplies by a rate of 1, set the rate to 3, and undo. The state goes from 10 to 15, and not to 5.
5. **A late `close_group` splits the next drag.** Undo during a drag, begin another, and then close the
   first one's group. The second drag becomes two steps.
6. **Unsubscribing in the wrong store** returns true, and silences that store's own subscriber.
7. **A loose `memoised_by` test gives a stale answer.** If inputs within 5 count as the same, adding 3
   to 0 notifies nobody, and `select` still says 0.

## 2027-01-06: a second look, at other targets, panics and callers
**No bug found.**

Tried, from separate projects that added the package:
- 1,000 random sessions of 300 calls, each run natively, in JavaScript and in Wasm, against a model that
  keeps only text. They had a tree of scopes, actions whose lists went into the state and were edited
  later, and copies of the store. Every state, log, count, effect and notification agreed.
- A reducer and a selector that panic, in a web page and under term_ui's `run`. The store stayed as it was
  before the event, and undo and redo still worked. The page ran on a stand-in DOM, and not in a browser.
- Actions, effects and inputs that can't be copied, a store inside another's state, a state that's a
  million levels deep, and 20 tasks that share a store.
- The cost of later calls once a million answers or subscriptions have come and gone, which didn't grow.
- A release of README's example, with and without `must only panic explicitly`.

### For the owner to decide
In each of these the store keeps its documented rules, but a user can be hurt. The numbers go on from above.

8. **An effect that dispatches again can leave a subscriber showing an old value.** README's example
   performs the effects before it delivers the notifications. Copy that order, subscribe to a number at
   0, and dispatch "add 1", whose effect dispatches "add 10". The subscriber gets `1 -> 11` and then
   `0 -> 1`, so it shows 1 while the state is 11, until the number next changes. The demo delivers
   notifications first, but nothing says that the order matters.
9. **In JavaScript, README's advice to use a `Frozen` can make every action copy the state,** since
   Stet's `edit_value` always copies there. With a million numbers in a Frozen, 5,000 actions that each
   change one took 14 s, and the first undo took 14 s more. With a plain List, they took 5 ms and 0.1 s.
10. **An undo can panic in a subscriber's selector.** Draw shape 7, subscribe to it by a selector that
    reads `shapes[id]`, and undo. The program stops with MissingKey. README suggests `:shape(id)`, and
    doesn't say that a selector has to answer for states from before it was subscribed to.
11. **README's costs don't hold in a web page or under term_ui's `run`,** which copy what an event may
    change. In a page, a dispatch took about 0.1 ms with a short log, 2 ms with 100,000 actions logged and
    25 ms with a million. term_ui copies the snapshots too. With a million numbers and a million actions,
    one undo took each later key from 6 ms to 37 ms, and the peak memory from 90 MB to 570 MB.
12. **A redo that finds nothing breaks up a drag.** Open a group, dispatch 10 moves, redo, which returns
    none, and dispatch 490 more before closing it. That one drag is 491 steps.
