// The functions that answer a store's selectors, and their memoised answers. They're kept together
// so that nothing can change the functions and keep the answers.

import ./replay_store { Selectors }

// The latest answer to each selector that has been asked.
pub type Cache<State, Selector: Key + Owned + Copy, Value: Owned, Input: Owned> {
  pub readonly selectors: Selectors<State, Selector, Value, Input>,
  entries: Map<Selector, Entry<Value, Input>> = Map(),
  // Counts the changes to the state, so that an input is picked and compared once for each change,
  // however many callers ask for that selector.
  revision: Int = 0,
  pub readonly computations: Int = 0,
}

type Entry<Value, Input> { input: Input, value: Value, checked_at: Int }

pub fn Cache.new(
  take selectors: Selectors<State, Selector, Value, Input>,
) -> Cache<State, Selector, Value, Input> {
  Cache { selectors }
}

// This has to follow every change to the state.
pub fn Cache.note_change(edit self) { @revision += 1 }

// Forgets every answer, since no test can tell that these functions would give the same ones. Their
// `==` can hide a change to a stored argument.
pub fn Cache.replace_selectors(
  edit self,
  take selectors: Selectors<State, Selector, Value, Input>,
) {
  @entries.clear()
  @selectors = selectors
}

// Brings a selector's answer up to date.
pub fn Cache.refresh(edit self, state: State, selector: Selector) {
  claim identical(@selectors, old @selectors)
  claim if (old self).is_sound(state) and @selectors.is_exact() {
    @is_sound(state) and @holds(selector, @selectors.fresh(state, selector))
  }

  claim every other: Selector {
    @has_answer(other) == ((old self).has_answer(other) or other == selector)
  }

  // Only the first refresh of a selector after each change does anything.
  claim @is_checked(selector)
  claim every other: Selector {
    if (old self).is_checked(other) { @is_checked(other) }
  }

  claim if (old self).is_checked(selector) { identical(self, old self) }

  // That one computes just if there's no answer yet, or its input has changed.
  claim if not (old self).is_checked(selector) {
    if (old @entries).get(selector) is some(cached)
        and @selectors.is_same_input(cached.input, @selectors.input_of(state, selector)) {
      @computations == old @computations and identical(@entries[selector].input, cached.input)
    } else {
      @computations == old @computations + 1
    }
  }

  if @entries.get(selector)?.checked_at == @revision { return }
  input = @selectors.input_of(state, selector)
  if edit @entries.get(selector) is some(entry) and @selectors.is_same_input(entry.input, input) {
    entry.checked_at = @revision
    return
  }

  value = @selectors.compute(input)
  @entries[selector] = Entry { input, value, checked_at: @revision }
  @computations += 1
}

// Returns the answer to a selector that has just been refreshed.
pub fn Cache.answer(self, selector: Selector) -> read Value {
  entry = @entries.get(selector) else panic("a selector is refreshed before it's read")
  entry.value
}

pub fn Cache.keep_only(edit self, selectors: Set<Selector>) {
  @entries.retain((selector, _) => selectors.has(selector))
}

// Each answer is the one for its input, and is fresh if it's been checked since the last change.
pub spec fn Cache.is_sound(self, state: State) -> Bool {
  every selector, entry in @entries {
    identical(entry.value, @selectors.compute(entry.input))
      and entry.checked_at <= @revision
      and (entry.checked_at < @revision
        or identical(entry.value, @selectors.fresh(state, selector)))
  }
}

pub spec fn Cache.has_answer(self, selector: Selector) -> Bool { @entries.has(selector) }

spec fn Cache.is_checked(self, selector: Selector) -> Bool {
  @entries.get(selector) is some(entry) and entry.checked_at == @revision
}

spec fn Cache.holds(self, selector: Selector, value: Value) -> Bool {
  @entries.get(selector) is some(entry) and identical(entry.value, value)
}
