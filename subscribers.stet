// Who is subscribed to what, and what each of them last heard.

import ./cache { Cache }
import ./replay_store { Notification, Selectors, Subscription }

pub type Subscribers<Selector: Key + Owned + Copy, Value: Owned + Copy> {
  pub readonly watches: Map<Int, Watch<Selector, Value>> = Map(),
  pub readonly next_id: Int = 0,
}
  claim every id, _ in @watches { id < @next_id }

pub data Watch<Selector, Value> { selector: Selector, heard: Value }

pub fn Subscribers.new() -> Subscribers<Selector, Value> { Subscribers {} }

pub fn Subscribers.add(edit self, take selector: Selector, take current: Value) -> Subscription {
  id = @next_id
  @next_id += 1
  @watches[id] = Watch { selector, heard: current }
  Subscription { id }
}

pub fn Subscribers.remove(edit self, subscription: Subscription) -> Bool {
  @watches.swap_remove(subscription.id) is not none
}

pub fn Subscribers.selectors(self) -> Set<Selector> {
  claim every selector: Selector { result.has(selector) == @is_watched(selector) }

  var selectors = Set<Selector>()
  for _, watch in @watches { selectors.add(watch.selector) }
  selectors
}

pub spec fn Subscribers.is_watched(self, selector: Selector) -> Bool {
  any _, watch in @watches { watch.selector == selector }
}

// Returns a notification for each subscriber whose part differs from what it last heard, and takes
// that as heard.
pub fn Subscribers.notify<Selector, Value, State, Input: Owned>(
  edit self,
  state: State,
  edit cache: Cache<State, Selector, Value, Input>,
) -> List<Notification<Selector, Value>> {
  spec selectors = old cache.selectors
  spec can_trust_cache = (old cache).is_sound(state) and selectors.is_exact()

  claim identical(cache.selectors, selectors)
  claim @next_id == old @next_id and every id: Int { @watches.has(id) == (old @watches).has(id) }
  claim every id, before in old @watches { identical(@watches[id].selector, before.selector) }
  claim 0 <= cache.computations - old cache.computations <= @watches.size
  claim every selector: Selector {
    cache.has_answer(selector)
      == ((old cache).has_answer(selector) or (old self).is_watched(selector))
  }

  claim are_in_order(result) and are_for(result, old @watches)
  claim if can_trust_cache {
    cache.is_sound(state) and every id, before in old @watches {
      is_served(id, before, @watches[id], result, state, selectors)
    }
  }

  var due = List<Notification<Selector, Value>>()
  for id, edit watch in @watches {
    invariant identical(cache.selectors, selectors)
    invariant if can_trust_cache { cache.is_sound(state) }
    invariant 0 <= cache.computations - old cache.computations <= @watches.size - _rest.size()
    invariant every other, before in old @watches {
      identical(@watches[other].selector, before.selector)
        and (_rest.has(other) or cache.has_answer(before.selector))
    }

    invariant every selector: Selector {
      (if (old cache).has_answer(selector) { cache.has_answer(selector) })
        and if cache.has_answer(selector) {
          (old cache).has_answer(selector) or (old self).is_watched(selector)
        }
    }

    invariant are_for(due, old @watches)
    invariant every other in due { not _rest.has(other.subscription.id) }
    invariant every a in 0..due.size {
      every b in 0..a { due[a].subscription.id != due[b].subscription.id }
    }

    invariant if can_trust_cache {
      every other, before in old @watches {
        _rest.has(other) or is_served(other, before, @watches[other], due, state, selectors)
      }
    }

    cache.refresh(state, watch.selector)
    value = cache.answer(watch.selector)

    // `heard` stays as it is when nothing is due, so that changes too small to count can add up.
    if cache.selectors.is_same(watch.heard, value) { continue }
    previous = replace(edit watch.heard, value)
    due.push(Notification {
      subscription: Subscription { id },
      selector: watch.selector,
      previous,
      value,
    })
  }

  // A removal from the map moves its last entry into the gap.
  due.sort_by_int(notification => notification.subscription.id)
  due
}

// If a subscriber's part differs from what it last heard, it's notified of just that change, and
// has now heard the new value. Otherwise it isn't notified, and is left as it was.
pub spec fn is_served<State, Selector: Owned + Copy, Value: Owned + Copy, Input>(
  id: Int,
  before: Watch<Selector, Value>,
  after: Watch<Selector, Value>,
  notifications: [Notification<Selector, Value>],
  state: State,
  selectors: Selectors<State, Selector, Value, Input>,
) -> Bool {
  value = selectors.fresh(state, before.selector)
  is_notified = any due in notifications { due.subscription.id == id }
  if selectors.is_same(before.heard, value) { return not is_notified and identical(after, before) }
  is_notified
    and identical(after.selector, before.selector)
    and identical(after.heard, value)
    and every due in notifications {
      if due.subscription.id == id {
        identical(due.selector, before.selector)
          and identical(due.previous, before.heard)
          and identical(due.value, value)
      }
    }
}

// Only current subscribers are notified.
pub spec fn are_for<Selector, Value>(
  notifications: [Notification<Selector, Value>],
  watches: Map<Int, Watch<Selector, Value>>,
) -> Bool {
  every notification in notifications { watches.has(notification.subscription.id) }
}

// No subscriber is notified twice, and earlier subscribers come first.
pub spec fn are_in_order<Selector, Value>(notifications: [Notification<Selector, Value>]) -> Bool {
  every at in 1..notifications.size {
    notifications[at - 1].subscription.id < notifications[at].subscription.id
  }
}
