// Selector functions can be stored with arguments, such as `columns` in `titled(_, columns)`. Two
// of those can be == and still give different answers.

import replay_store {
  Notification, Selectors, Step, Store, are_equal, memoised, memoised_by, plain,
}

type Way = plain | memoised | memoised_by
type TextStore = Store<Text, (), (), Text, Text>
type TextSelectors = Selectors<Text, (), Text, Text>

fn keep(take state: Text, _action: ()) -> Step<Text, ()> { Step { state } }
fn whole(state: Text, _selector: ()) -> Text { state }

fn titled(_table: Text, columns: Map<Text, Int>) -> Text { columns.keys().join(",") }
fn header(table: Text, _selector: (), columns: Map<Text, Int>) -> Text { titled(table, columns) }

fn headers(way: Way, titles: [Str]) -> TextSelectors {
  columns = Map<Text, Int>.of(titles, title => (copy title, title.size))
  match way {
    :plain => plain(header(_, _, columns), are_equal)
    :memoised => memoised(whole, titled(_, columns), are_equal)
    :memoised_by => memoised_by(whole, are_equal, titled(_, columns), are_equal)
  }
}

test "columns that are put in another order are listed in that order" {
  way = each(Way.all)
  name_first = headers(way, ["name", "age"])
  age_first = headers(way, ["age", "name"])
  var store = TextStore.new("people")
  subscription = store.subscribe((), name_first)
  expect store.select((), name_first) == "name,age"

  expect store.select((), age_first) == "age,name"
  expect store.dispatch((), keep, age_first).notifications
    == [Notification { subscription, selector: (), previous: "name,age", value: "age,name" }]
  expect store.dispatch((), keep, age_first).notifications == []
}

fn divided(state: F64, _selector: (), divisor: F64) -> F64 { state / divisor }

test "dividing by a stored zero follows its sign" {
  var store = Store<F64, (), (), F64, F64>.new(1.0)
  expect store.select((), plain(divided(_, _, 0.0), are_equal)) == F64.infinity()
  expect store.select((), plain(divided(_, _, -0.0), are_equal)) == -F64.infinity()
  expect store.state() == 1.0 and store.log() == []
}
