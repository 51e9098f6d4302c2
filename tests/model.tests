// Compares the store with a model that's written from the spec. The model has no cache and no
// checkpoint: it keeps every action and state, and answers each query straight from the state.

import random
import replay_store { Notification, Subscription, are_equal, memoised, memoised_by, replay }
import ./till {
  Action, Effect, Query, Till, TillSelectors, TillStore, Value, compute, input_of, reduce,
}

type Few = Int where 0 <= it < 6

// The selectors may be replaced by ones with a fee, a looser equality or their own test of an
// input.
data Rules { has_fee: Bool, is_loose: Bool, has_input_test: Bool }

// A checked dispatch's equality for states. All but the first are wrong about some of them.
type Check = exact | same_prices | no_more_prices | always_same | never_same

fn Check.is_same(self, before: Till, after: Till) -> Bool {
  match self {
    :exact => before == after
    :same_prices => before.prices == after.prices
    :no_more_prices => after.prices.size <= before.prices.size
    :always_same => true
    :never_same => false
  }
}

type Call =
  | dispatch(Action)
  | dispatch_through(Action)
  | dispatch_checked(Action, Check)
  | dispatch_checked_through(Action, Check)
  | select(Query)
  | subscribe(Query)
  | unsubscribe(Few)
  | trim_log(Few)
  | trim_log_by(Few)
  | trim_steps(Size)
  | trim_cache
  | replace_selectors(Rules)
  | open_group
  | close_group
  | undo
  | redo

fn is_same(a: Value, b: Value, is_loose: Bool) -> Bool {
  if is_loose and a is :cents(x) and b is :cents(y) { (x - y).abs() < 10 } else { a == b }
}

fn Rules.selectors(self) -> TillSelectors {
  fee = if @has_fee { 7 } else { 0 }
  equality = is_same(_, _, @is_loose)
  if @has_input_test {
    memoised_by(input_of, are_equal, compute(_, fee), equality)
  } else {
    memoised(input_of, compute(_, fee), equality)
  }
}

data Listener { subscription: Subscription, query: Query, heard: Value, is_active: Bool = true }

// A step that has been undone: its actions, and the state after each.
data Undone { actions: List<Action>, states: List<Till> }

data Model {
  states: List<Till> = [Till {}],
  actions: List<Action> = [],
  trimmed: Int = 0,
  // How many actions each step has, oldest first.
  step_sizes: List<Int> = [],
  undone: List<Undone> = [],
  // How many actions there were when each open group was opened, outermost first.
  groups: List<Int> = [],
  listeners: List<Listener> = [],
  rules: Rules,
}

fn Model.state(self) -> read Till { @states[@states.size - 1] }

fn Model.answer(self, query: Query) -> Value {
  prices = @state().prices
  match query {
    :total => :cents(prices.map(Int).sum() + if @rules.has_fee { 7 } else { 0 })
    :price(at) => if at < prices.size { :cents(prices[at]) } else { :missing }
    :label => :text(@state().label)
  }
}

fn Model.dispatch(edit self, action: Action) -> (List<Effect>, List<Notification<Query, Value>>) {
  step = reduce(@state(), action)
  @states.push(step.state)
  if @groups.first() is some(opened_at) and opened_at < @actions.size {
    @step_sizes[@step_sizes.size - 1] += 1
  } else {
    @step_sizes.push(1)
  }

  @actions.push(action)
  @undone.clear()
  (step.effects, @notify())
}

fn Model.dispatch_checked(
  edit self,
  action: Action,
  check: Check,
) -> (List<Effect>, List<Notification<Query, Value>>) {
  step = reduce(@state(), action)
  if check.is_same(@state(), step.state) { (step.effects, @notify()) } else { @dispatch(action) }
}

// A step can be undone if none of its actions has been trimmed.
fn Model.undo_count(self) -> Int {
  var count = 0
  for at in 0..@step_sizes.size {
    if @step_sizes[..at].sum() >= @trimmed { count += 1 }
  }

  count
}

fn Model.undo(edit self) -> List<Notification<Query, Value>>? {
  if @undo_count() == 0 { return none }
  @groups.clear()
  left = @actions.size - @step_sizes.remove(@step_sizes.size - 1)
  @undone.push(Undone { actions: @actions.split_off(left), states: @states.split_off(left + 1) })
  @notify()
}

fn Model.redo(edit self) -> List<Notification<Query, Value>>? {
  step = try @undone.pop()
  @groups.clear()
  @step_sizes.push(step.actions.size)
  @actions.extend(step.actions)
  @states.extend(step.states)
  @notify()
}

fn Model.notify(edit self) -> List<Notification<Query, Value>> {
  var due = List<Notification<Query, Value>>()
  for at, listener in copy @listeners {
    value = @answer(listener.query)
    if listener.is_active and not is_same(listener.heard, value, @rules.is_loose) {
      due.push(Notification {
        subscription: listener.subscription,
        selector: listener.query,
        previous: listener.heard,
        value,
      })

      @listeners[at].heard = value
    }
  }

  due
}

fn middleware(state: Till, take action: Action) -> Action? {
  till.no_repeats(state, try till.discount(state, action))
}

fn call_both(edit store: TillStore, edit model: Model, call: Call) {
  match call {
    :dispatch(action) => {
      outcome = store.dispatch(action, reduce)
      expect (outcome.effects, outcome.notifications) == model.dispatch(action)
    }
    :dispatch_through(action) => {
      outcome = store.dispatch_through(action, middleware, reduce)
      if middleware(model.state(), action) is some(passed) {
        expect outcome is some(done)
          and (done.effects, done.notifications) == model.dispatch(passed)
      } else {
        expect outcome is none
      }
    }
    :dispatch_checked(action, check) => {
      outcome = store.dispatch_checked(action, (a, b) => check.is_same(a, b), reduce)
      expect (outcome.effects, outcome.notifications) == model.dispatch_checked(action, check)
    }
    :dispatch_checked_through(action, check) => {
      outcome =
        store.dispatch_checked_through(action, middleware, (a, b) => check.is_same(a, b), reduce)
      if middleware(model.state(), action) is some(passed) {
        expect outcome is some(done)
          and (done.effects, done.notifications) == model.dispatch_checked(passed, check)
      } else {
        expect outcome is none
      }
    }
    :select(query) => {
      expect store.select(query) == model.answer(query)
      expect model.rules.selectors().fresh(store.state(), query) == model.answer(query)
    }
    :subscribe(query) => {
      subscription = store.subscribe(query)
      expect model.listeners.all(listener => listener.subscription != subscription)
      heard = model.answer(query)
      model.listeners.push(Listener { subscription, query, heard })
    }
    :unsubscribe(at) => if edit model.listeners.get(at) is some(listener) {
      expect store.unsubscribe(listener.subscription) == listener.is_active
      listener.is_active = false
    }
    :trim_log(keep) => {
      store.trim_log(keep, reduce)
      model.trimmed = max(model.trimmed, model.actions.size - keep)
    }
    :trim_log_by(count) => {
      store.trim_log(max(store.log().size - count, 0), reduce)
      model.trimmed = min(model.trimmed + count, model.actions.size)
    }
    :trim_steps(keep) => {
      store.trim_steps(keep, reduce)
      kept = model.step_sizes.last_items(min(keep, model.undo_count()))
      model.trimmed = model.actions.size - kept.sum()
    }
    :trim_cache => store.trim_cache()
    :replace_selectors(rules) => {
      model.rules = rules
      expect store.replace_selectors(rules.selectors()) == model.notify()
    }
    :open_group => {
      store.open_group()
      model.groups.push(model.actions.size)
    }
    :close_group => {
      store.close_group()
      model.groups.pop()
    }
    :undo => expect store.undo(reduce) == model.undo()
    :redo => expect store.redo(reduce) == model.redo()
  }
}

fn call_and_compare(edit store: TillStore, edit model: Model, call: Call) {
  call_both(edit store, edit model, call)
  expect store.state() == model.state()
  expect store.checkpoint() == model.states[model.trimmed]
  expect store.log() == model.actions[model.trimmed..]
  expect replay(store.checkpoint(), store.log(), reduce) == store.state()
  expect store.undo_count() == model.undo_count() and store.redo_count() == model.undone.size
}

test "any series of calls agrees with the model" (
  rules: Rules,
  watched: List<Query>,
  calls: List<Call>,
) {
  var store = TillStore.new(Till {}, rules.selectors()), model = Model { rules }
  for query in watched { call_both(edit store, edit model, :subscribe(query)) }
  for call in calls { call_and_compare(edit store, edit model, call) }
}

// Generated series are short, and seldom undo far. These have runs of one call, as when a key is
// held down, and each action leaves its mark on the state.
test "a long session of drags, undos, redos and trims agrees with the model" (seed: u64) {
  rules = Rules { has_fee: false, is_loose: true, has_input_test: false }
  var store = TillStore.new(Till {}, rules.selectors()), model = Model { rules }
  call_both(edit store, edit model, :subscribe(:total))

  var rng = random.new(seed)
  for _ in 0..40 {
    kind = rng.below(12)
    for _ in 0..=rng.below(if kind < 7 { 12 } else { 2 }) {
      call: Call = match kind {
        0..=2 => :dispatch(:ring_up(u8(rng.below(256))))
        3 | 4 => :undo
        5 | 6 => :redo
        7 => :open_group
        8 | 9 => :close_group
        10 => :trim_log_by(rng.below(6))
        else => :trim_steps(max(store.undo_count() + 1 - rng.below(5), 0))
      }

      call_and_compare(edit store, edit model, call)

      // A checked action can come at any point. Most are left out, whether or not they'd relabel.
      if rng.below(4) == 0 {
        action: Action = if rng.below(8) == 0 { :void_last } else { :relabel("{rng.below(2)}") }
        call_and_compare(edit store, edit model, :dispatch_checked(action, :same_prices))
      }
    }
  }
}
