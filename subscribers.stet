// Who is subscribed to what, and what each of them last heard.

import ./cache { Cache }
import ./replay_store { Notification, Selectors, Subscription }

pub type Subscribers<Selector: Key + Owned + Copy, Value: Owned + Copy> {
  watches: Map<Int, Watch<Selector, Value>> = Map(),
  next_id: Int = 0,
}

type Watch<Selector, Value> { selector: Selector, heard: Value }

pub fn Subscribers.new() -> Subscribers<Selector, Value> { Subscribers {} }

pub fn Subscribers.add(edit self, take selector: Selector, take current: Value) -> Subscription {
  id = @next_id
  @next_id += 1
  @watches[id] = Watch { selector, heard: current }
  Subscription { id }
}

pub fn Subscribers.remove(edit self, subscription: Subscription) -> Bool {
  @watches.swap_remove(subscription.id) is not none
}

pub fn Subscribers.selectors(self) -> Set<Selector> {
  var selectors = Set<Selector>()
  for _, watch in @watches { selectors.add(watch.selector) }
  selectors
}

// Returns a notification for each subscriber whose part differs from what it last heard, and takes
// that as heard. The cache has to have been switched to these selectors.
pub fn Subscribers.notify<Selector, Value, State, Input: Owned>(
  edit self,
  state: State,
  edit cache: Cache<State, Selector, Value, Input>,
  selectors: Selectors<State, Selector, Value, Input>,
) -> List<Notification<Selector, Value>> {
  spec can_trust_cache = (old cache).is_sound(state)
    and identical((old cache).filled_by, some(selectors))
    and selectors.is_exact()

  claim if can_trust_cache { cache.is_sound(state) }

  var due = List<Notification<Selector, Value>>()
  for id, edit watch in @watches {
    invariant if can_trust_cache {
      cache.is_sound(state) and identical(cache.filled_by, some(selectors))
    }

    cache.refresh(state, watch.selector, selectors)
    value = cache.answer(watch.selector)

    // `heard` stays as it is when nothing is due, so that changes too small to count can add up.
    if selectors.is_same(watch.heard, value) { continue }
    previous = replace(edit watch.heard, value)
    due.push(Notification {
      subscription: Subscription { id },
      selector: watch.selector,
      previous,
      value,
    })
  }

  // A removal from the map moves its last entry into the gap.
  due.sort_by_int(notification => notification.subscription.id)
  due
}
