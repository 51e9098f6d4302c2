// Selector functions can be stored with arguments, such as `columns` in `titled(_, columns)`. Two
// of those can be == and still give different answers.

import replay_store {
  Notification, Selectors, Step, Store, are_equal, memoised, memoised_by, plain,
}

type Way = plain | memoised | memoised_by
type TextStore = Store<Text, (), (), Text, Text>
type TextSelectors = Selectors<Text, (), Text, Text>

fn keep(take state: Text, _action: ()) -> Step<Text, ()> { Step { state } }
fn whole(state: Text, _selector: ()) -> Text { state }

fn titled(_table: Text, columns: Map<Text, Int>) -> Text { columns.keys().join(",") }
fn header(table: Text, _selector: (), columns: Map<Text, Int>) -> Text { titled(table, columns) }

fn headers(way: Way, titles: [Str]) -> TextSelectors {
  columns = Map<Text, Int>.of(titles, title => (copy title, title.size))
  match way {
    :plain => plain(header(_, _, columns), are_equal)
    :memoised => memoised(whole, titled(_, columns), are_equal)
    :memoised_by => memoised_by(whole, are_equal, titled(_, columns), are_equal)
  }
}

test "columns that are put in another order are listed in that order" {
  way = each(Way.all)
  var store = TextStore.new("people", headers(way, ["name", "age"]))
  subscription = store.subscribe(())
  expect store.select(()) == "name,age"

  expect store.replace_selectors(headers(way, ["age", "name"]))
    == [Notification { subscription, selector: (), previous: "name,age", value: "age,name" }]
  expect store.select(()) == "age,name"
  expect store.dispatch((), keep).notifications == []
}

fn divided(state: F64, _selector: (), divisor: F64) -> F64 { state / divisor }

test "dividing by a stored zero follows its sign" {
  var store = Store<F64, (), (), F64, F64>.new(1.0, plain(divided(_, _, 0.0), are_equal))
  expect store.select(()) == F64.infinity()
  expect store.replace_selectors(plain(divided(_, _, -0.0), are_equal)) == []
  expect store.select(()) == -F64.infinity()
  expect store.state() == 1.0 and store.log() == []
}

type Few = Int where 0 <= it < 3
type Name { text: Text }

Name is Equal {
  fn equals(self, other: Self) -> Bool { @text.lower_ascii() == other.text.lower_ascii() }
}

// There's a case for each way that == can be wrong about an argument.
type Argument = map(Map<Few, ()>) | set(Set<Few>) | float(F64) | name(Name)

// What to make an argument from. There are few choices, so two in a row are often ==.
type Recipe = map(List<Few>) | set(List<Few>) | float(Few) | name(Few)

fn Recipe.make(self) -> Argument {
  match self {
    :map(keys) => :map(Map.of(keys, key => (key, ())))
    :set(keys) => :set(Set.of(keys))
    :float(at) => :float([0.0, -0.0, 0.0 / 0.0][at])
    :name(at) => :name(Name { text: ["ann", "Ann", "bo"][at] })
  }
}

fn shown(_input: Text, argument: Argument) -> Text {
  match argument {
    :map(map) => "map {map.keys()}"
    :set(set) => "set {set.keys()}"
    :float(number) => "float {number.bits()}"
    :name(name) => "name {name.text}"
  }
}

fn picked(state: Text, _selector: (), argument: Argument) -> Text { shown(state, argument) }
fn as_is(input: Text) -> Text { input }

// Selectors that show their argument, with it stored in either step.
fn showing(argument: Argument) -> List<TextSelectors> {
  [
    plain(picked(_, _, argument), are_equal),
    memoised(picked(_, _, argument), as_is, are_equal),
    memoised(whole, shown(_, argument), are_equal),
    memoised_by(picked(_, _, argument), are_equal, as_is, are_equal),
    memoised_by(whole, are_equal, shown(_, argument), are_equal),
  ]
}

test "answers and notifications follow the latest functions, whatever they're stored with" (
  first: Recipe,
  later: List<Recipe>,
) {
  way = each(0..5)
  var store = TextStore.new("", showing(first.make())[way]), heard = shown("", first.make())
  subscription = store.subscribe(())
  for recipe in later {
    value = shown("", recipe.make())
    due = store.replace_selectors(showing(recipe.make())[way])
    if value == heard {
      expect due == []
    } else {
      expect due == [Notification { subscription, selector: (), previous: heard, value }]
    }

    expect store.select(()) == value
    expect store.dispatch((), keep).notifications == []
    heard = value
  }
}
