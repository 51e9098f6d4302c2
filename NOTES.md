# Notes

## Open questions about the spec
- **Should selectors be told apart by something other than `==`?** Today they aren't, and **that
  breaks rule 5**. After `header(_, columns)`, pass the same Map in another order: `select` gives the
  old order, and subscribers aren't told. It also makes every call compare the stored arguments in
  full. README says how to avoid both. Running code has no stricter test, so a cure changes every
  caller:
  - The store could keep its selectors, with a call to replace them. That cures both, but the spec
    says that they're "passed to each call".
  - Selectors could be a trait on a value that's a Key, so that the stale case doesn't compile. That
    keeps to the spec, but still compares that value on each call.
- **Should the store refuse a different reducer?** It can't tell today, since a reducer may be a
  closure. If one adds `action * rate`, and 5 is dispatched at a rate of 1 and then 2, the state is 15.
  `trim_log(0, …)` then makes the checkpoint 20, with no warning, and the actions are gone. Taking
  only stored functions would let the store check, but would rule out closures.
- **Should a store refuse another store's subscription?** Today ids start at 0 in each, so
  `unsubscribe` on the wrong store returns true and silences someone else. To tell them apart,
  `Store.new` would need a name or a random number.
- **What does a selected part "differ" from?** We compare it with the value that the subscriber last
  heard, or that it had when they subscribed. For a true equality, that's the same as comparing the
  states before and after the action. For a tolerance, such as "within half a degree", it means that
  a slow drift is heard once it adds up, where it would otherwise never be heard.
- **May middleware turn one action into several?** The spec says "rewrite or drop", so it may not.
  A reducer can return an effect that asks its caller to dispatch more.

## Rules that must always hold
1. Replaying my log from its checkpoint gives exactly the state that I have now, however the log has
   been trimmed.
2. I get each effect once, from the dispatch that caused it. Replaying and trimming never issue one.
3. I'm notified exactly when the part that I selected differs by my own equality, and never after
   I've unsubscribed.
4. A scoped child changes only its own part of the state.
5. A memoised selector never gives me a stale answer. It agrees with computing it afresh.
6. An action that my middleware drops leaves no trace, and one that it rewrites is logged as the
   reducer saw it.

## Other rules that a user would notice
- An action that reaches the reducer is logged even if it changes nothing.
- Subscribing gives no notification. Each later dispatch gives a subscription at most one, and they
  come in the order that the subscriptions were made.
- Unsubscribing doesn't take back a notification that a dispatch has already returned.
- The equality is asked after every dispatch, even if the state didn't change. So a value that isn't
  equal to itself, such as a NaN under `are_equal`, is reported every time.
- A subscription belongs to the store that made it. In another store its id may name someone else's.
- A subscription doesn't keep the functions or the equality that `subscribe` was passed. A dispatch
  judges every subscriber by its own selectors, so passing other ones can notify with no change of state.
- Selectors that are stored with a NaN never count as the same ones, so each call computes afresh.
