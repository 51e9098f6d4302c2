# Notes

## Open questions about the spec
- **What does a selected part "differ" from?** We compare it with the value that the subscriber last
  heard, or that it had when they subscribed. For a true equality, that's the same as comparing the
  states before and after the action. For a tolerance, such as "within half a degree", it means that
  a slow drift is heard once it adds up, where it would otherwise never be heard.
- **May middleware turn one action into several?** The spec says "rewrite or drop", so it may not.
  A reducer can return an effect that asks its caller to dispatch more.
- **May selectors that are `==` give different answers?** We take it that they don't. Stet compares
  stored functions by `==`, so `compute(_, 0.0)` and `compute(_, -0.0)` look like the same one, as do
  two whose Map arguments differ only in order. Switching between them keeps the old answers, which
  breaks rule 5. Running code has no stricter test, so mending it would change the interface.

## Rules that must always hold
1. Replaying my log from its checkpoint gives exactly the state that I have now, however the log has
   been trimmed.
2. I get each effect once, from the dispatch that caused it. Replaying and trimming never issue one.
3. I'm notified exactly when the part that I selected differs by my own equality, and never after
   I've unsubscribed.
4. A scoped child changes only its own part of the state.
5. A memoised selector never gives me a stale answer. It agrees with computing it afresh.
6. An action that my middleware drops leaves no trace, and one that it rewrites is logged as the
   reducer saw it.

## Other rules that a user would notice
- An action that reaches the reducer is logged even if it changes nothing.
- Subscribing gives no notification. Each later dispatch gives a subscription at most one, and they
  come in the order that the subscriptions were made.
- Unsubscribing doesn't take back a notification that a dispatch has already returned.
- The equality is asked after every dispatch, even if the state didn't change. So a value that isn't
  equal to itself, such as a NaN under `are_equal`, is reported every time.
- A subscription belongs to the store that made it. In another store its id may name someone else's.
