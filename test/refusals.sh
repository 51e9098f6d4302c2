#!/bin/bash
# Some rules hold only because the code that would break them doesn't compile. This puts each such
# misuse in a small program, and expects the error for it. The same line has to compile with a
# harmless argument, so that a case can't pass because of some other mistake.
set -euo pipefail
mkdir -p tmp
folder=$(mktemp -d tmp/refusals.XXXXXX)
trap 'rm -r "$folder"' EXIT

# Checks a program whose last statement is $1.
check() {
  cat > "$folder/misuse.stet" << END
import replay_store { Step, Store, are_equal, memoised, memoised_by, plain, replay, scope }

// A pure operation's answer changes with its provider, so a replay may get a different one.
pub port Rates { rate() pure -> Int }

pub data Parent { part: Int, other: Int }

fn add(take n: Int, action: Int) -> Step<Int, Int> { Step { state: n + action } }
fn add_random(take n: Int, _action: Int) -> Step<Int, Int> { add(n, Random.below(9)) }
fn add_rate(take n: Int, _action: Int) -> Step<Int, Int> { add(n, Rates.rate()) }

fn pick(n: Int, _selector: ()) -> Int { n }
fn pick_random(n: Int, _selector: ()) -> Int { n + Random.below(9) }
fn pick_list(n: Int, _selector: ()) -> List<Int> { [n] }
fn pick_float(n: Int, _selector: ()) -> F64 { F64(n) }
fn pick_floats(n: Int, _selector: ()) -> List<F64> { [F64(n)] }
fn pick_map(n: Int, _selector: ()) -> Map<Int, Int> { Map.of_pairs([(n, n)]) }
fn pick_set(n: Int, _selector: ()) -> Set<Int> { Set.of([n]) }

fn zero<T>(_input: T) -> Int { 0 }
fn random(_input: Int) -> Int { Random.below(9) }

pub fn use(edit store: Store<Int, Int, (), Int, Int>, edit parent: Parent) {
  $1
}
END

  stet check "$folder/misuse.stet" > "$folder/report" 2>&1
}

status=0
complain() { echo "$1"; cat "$folder/report"; status=1; }

# refuses ERROR STATEMENT HARMLESS HARMFUL…, where each of those goes in place of the statement's ARG.
refuses() {
  local error=$1 statement=$2 harmless=$3 harmful
  check "${statement/ARG/"$harmless"}" || complain "This should compile: $statement, with $harmless"
  for harmful in "${@:4}"; do
    if check "${statement/ARG/"$harmful"}" || ! grep -q "error: $error:" "$folder/report"; then
      complain "This should be refused as $error: $statement, with $harmful"
    fi
  done
}

# No call takes a reducer that reads the outside world, or that edits something besides its state.
# For `scope`, that's a child that edits the rest of its parent.
for statement in \
  '_ = store.dispatch(1, ARG)' \
  '_ = store.dispatch_through(1, (_, take action) => action, ARG)' \
  '_ = store.dispatch_checked(1, are_equal, ARG)' \
  '_ = store.dispatch_checked_through(1, (_, take action) => action, are_equal, ARG)' \
  'store.trim_log(0, ARG)' \
  'store.trim_steps(0, ARG)' \
  '_ = store.undo(ARG)' \
  '_ = store.redo(ARG)' \
  '_ = replay(0, [1], ARG)' \
  '_ = add(0, 1).then(1, ARG)' \
  '_ = scope(edit parent.part, 1, ARG, effect => effect)'; do
  refuses effect-not-allowed "$statement" add add_random add_rate
  refuses capture-edited "$statement" \
    '(take n, action) => add(n, action)' \
    '(take n, action) => { parent.other += 1; add(n, action) }'
done

# Nor can the function that wraps a child's effects.
statement='_ = scope(edit parent.part, 1, add, effect => ARG)'
refuses effect-not-allowed "$statement" effect 'Random.below(effect)' 'effect + Rates.rate()'
refuses capture-edited "$statement" effect '{ parent.other += 1; effect }'

# `memoised` takes no input whose == can hide a change.
refuses unmet-trait '_ = memoised(ARG, zero, are_equal)' pick_list \
  pick_float pick_floats pick_map pick_set

# A selector can't depend on anything but its input.
for statement in \
  '_ = store.replace_selectors(plain(ARG, are_equal))' \
  '_ = store.replace_selectors(memoised(ARG, zero, are_equal))' \
  '_ = store.replace_selectors(memoised_by(ARG, are_equal, zero, are_equal))'; do
  refuses effect-not-allowed "$statement" pick pick_random
done

refuses effect-not-allowed \
  '_ = store.replace_selectors(memoised(pick, ARG, are_equal))' zero random
refuses effect-not-allowed \
  '_ = store.replace_selectors(memoised_by(pick, are_equal, ARG, are_equal))' zero random

# The state, the checkpoint and the log change only through the store's own calls.
refuses immutable 'edit n = ARG; n += 1' parent.part 'store.state()' 'store.checkpoint()' 'store.log()[0]'

exit $status
