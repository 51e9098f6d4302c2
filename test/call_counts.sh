#!/bin/bash
# Counts how often the store calls each of its user's functions. They're pure, so no test in Stet can
# see a call that's wasted. Here each one prints its name by `trace`.
# A release refuses that, so the program is written out here and not kept in the package.
set -euo pipefail
mkdir -p tmp
folder=$(mktemp -d tmp/call_counts.XXXXXX)
trap 'rm -r "$folder"' EXIT

cat > "$folder/counted.stet" << 'END'
import replay_store { Step, Store, memoised_by }

fn bump(take cells: List<Int>, at: Int) -> Step<List<Int>, ()> {
  _ = trace("call reduce")
  if edit cells.get(at) is some(count) { count += 1 }
  Step { state: cells }
}

fn cell(cells: List<Int>, at: Int) -> Int { _ = trace("call input_of"); cells[at] }
fn is_same_input(a: Int, b: Int) -> Bool { _ = trace("call is_same_input"); a == b }
fn double(input: Int) -> Int { _ = trace("call compute"); 2 * input }
fn is_same(a: Int, b: Int) -> Bool { _ = trace("call is_same"); a == b }
fn is_same_state(a: List<Int>, b: List<Int>) -> Bool { _ = trace("call is_same_state"); a == b }

fn main() {
  selectors = memoised_by(cell, is_same_input, double, is_same)
  var store = Store<List<Int>, Int, Int, Int, Int>.new([0, 0, 0, 0], selectors)

  _ = trace("step 10 subscribe to 2 selectors")
  for at in 0..10 { _ = store.subscribe(at % 2) }
  _ = trace("step ask twice for a third")
  for _ in 0..2 { _ = store.select(2) }
  _ = trace("step change neither of the 2")
  _ = store.dispatch(3, bump)
  _ = trace("step change one of them")
  _ = store.dispatch(0, bump)
  _ = trace("step ask for both")
  for at in 0..2 { _ = store.select(at) }
  _ = trace("step ask twice for the third")
  for _ in 0..2 { _ = store.select(2) }
  _ = trace("step change the other through middleware")
  _ = store.dispatch_through(0, (_, take at) => at + 1, bump)
  _ = trace("step drop an action")
  _ = store.dispatch_through(0, (_, take _at) => none, bump)
  _ = trace("step replace the selectors")
  _ = store.replace_selectors(selectors)
  _ = trace("step ask for all 3")
  for at in 0..3 { _ = store.select(at) }
  _ = trace("step trim 3 actions to 2")
  store.trim_log(2, bump)
  _ = trace("step trim those to none")
  store.trim_log(0, bump)

  _ = trace("step find nothing to undo or redo")
  _ = (store.undo(bump), store.redo(bump))
  _ = trace("step dispatch a group of 3")
  store.open_group()
  for _ in 0..3 { _ = store.dispatch(0, bump) }
  store.close_group()
  _ = trace("step undo it")
  _ = store.undo(bump)
  _ = trace("step redo it")
  _ = store.redo(bump)

  // There's no cell 4, so bumping it changes nothing.
  _ = trace("step check a change")
  _ = store.dispatch_checked(0, is_same_state, bump)
  _ = trace("step check no change")
  _ = store.dispatch_checked(4, is_same_state, bump)
  _ = trace("step check one through middleware")
  _ = store.dispatch_checked_through(3, (_, take at) => at + 1, is_same_state, bump)
  _ = trace("step drop a checked action")
  _ = store.dispatch_checked_through(0, (_, take _at) => none, is_same_state, bump)
}
END

stet run "$folder/counted.stet" 2> "$folder/trace" || { cat "$folder/trace"; exit 1; }

# Prints each step, with the number of calls of each function.
tally() {
  awk -F '"' '
    function report() {
      if (step == "") return
      print step ": " n["reduce"] + 0, n["input_of"] + 0, n["is_same_input"] + 0,
        n["compute"] + 0, n["is_same"] + 0, n["is_same_state"] + 0
      split("", n)
    }
    $2 ~ /^step / { report(); step = substr($2, 6) }
    $2 ~ /^call / { n[substr($2, 6)]++ }
    END { report() }
  ' "$folder/trace"
}

# The columns are reduce, input_of, is_same_input, compute, is_same and is_same_state.
diff -u - <(tally) << 'END'
10 subscribe to 2 selectors: 0 2 0 2 0 0
ask twice for a third: 0 1 0 1 0 0
change neither of the 2: 1 2 2 0 10 0
change one of them: 1 2 2 1 10 0
ask for both: 0 0 0 0 0 0
ask twice for the third: 0 1 1 0 0 0
change the other through middleware: 1 2 2 1 10 0
drop an action: 0 0 0 0 0 0
replace the selectors: 0 2 0 2 10 0
ask for all 3: 0 1 0 1 0 0
trim 3 actions to 2: 1 0 0 0 0 0
trim those to none: 2 0 0 0 0 0
find nothing to undo or redo: 0 0 0 0 0 0
dispatch a group of 3: 3 6 6 3 30 0
undo it: 0 2 2 1 10 0
redo it: 3 2 2 1 10 0
check a change: 1 2 2 1 10 1
check no change: 1 2 2 0 10 1
check one through middleware: 1 2 2 0 10 1
drop a checked action: 0 0 0 0 0 0
END
