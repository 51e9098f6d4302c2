# Notes

## Open questions about the spec
None.

## Rules that must always hold
1. Replaying my log from its checkpoint gives exactly the state that I have now, however the log has
   been trimmed.
2. I get each effect once, from the dispatch that caused it. Replaying, trimming and replacing the
   selector functions never issue one.
3. After a dispatch or a replacement, I'm notified exactly when the part that I selected differs by my
   own equality, and never after I've unsubscribed.
4. A scoped child changes only its own part of the state.
5. `select` agrees with computing the answer afresh by the functions that I last gave the store,
   whatever they're stored with. Only my own `memoised_by` test can hide a change.
6. An action that my middleware drops leaves no trace, and one that it rewrites is logged as the
   reducer saw it.
7. The size of a stored argument adds nothing to the store's own cost of a dispatch, a select or a
   subscribe.

## Other rules that a user would notice
- A store keeps the functions that answer its selectors. For those alone, the owner has overruled the
  spec's "passed to each call". Reducers and middleware are still passed to each call.
- A selected part differs from what the subscriber last heard, or else from its value when they
  subscribed. So under a tolerance, a slow drift is heard once it adds up.
- Middleware gives at most one action.
- A reducer may be a closure, and passing the same one each time is the caller's duty.
- A subscription is a plain id that belongs to the store that made it.
- An action that reaches the reducer is logged even if it changes nothing.
- Subscribing gives no notification. Each later dispatch or replacement gives a subscription at most
  one, and they come in the order that the subscriptions were made.
- Unsubscribing doesn't take back a notification that has already been returned.
- The equality is asked after every dispatch and replacement, even if nothing changed. So a value that
  isn't equal to itself, such as a NaN under `are_equal`, is reported every time.
