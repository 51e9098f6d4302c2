// Times a state of a million numbers, laid out in each way that's named on the command line. Build
// it natively and with --js, since a Frozen's costs differ.

import replay_store { Step, Store, are_equal, plain }
import ./timing { time }

type Layout = unfrozen | frozen | frozen_in_pieces | frozen_and_left_alone
type Cells = List<Int>

fn mark_cell(edit cells: Cells, at: Int) {
  if edit cells.get(at) is some(cell) { cell = 1 }
}

fn mark(take cells: Cells, at: Int) -> Step<Cells, ()> {
  mark_cell(edit cells, at)
  Step { state: cells }
}

fn mark_frozen(take cells: Frozen<Cells>, at: Int) -> Step<Frozen<Cells>, ()> {
  cells.edit_value(inside => mark_cell(edit inside, at))
  Step { state: cells }
}

fn mark_piece(take pieces: List<Frozen<Cells>>, at: Int) -> Step<List<Frozen<Cells>>, ()> {
  if edit pieces.get(at) is some(piece) { piece.edit_value(inside => mark_cell(edit inside, 0)) }
  Step { state: pieces }
}

data Sheet { cells: Frozen<Cells>, cursor: Int = 0 }

fn move_to(take sheet: Sheet, cursor: Int) -> Step<Sheet, ()> {
  Step { state: Sheet { ..sheet, cursor } }
}

fn zeros(count: Size) -> Cells { List.filled(count, 0) }
fn unread<State>(_state: State, _selector: ()) -> () {}

fn time_calls<State: Owned + Copy>(
  take state: State,
  reduce: pure fn(take State, Int) -> Step<State, ()> uses nothing,
) {
  var store = Store<State, Int, (), (), ()>.new(state, plain(unread, are_equal))
  time("  dispatch", 1000, at => _ = store.dispatch(at, reduce))
  time("  the first undo of 1,000", 1, _ => _ = store.undo(reduce))
  time("  undo", 32, _ => _ = store.undo(reduce))
}

fn main() {
  for name in Env.args() {
    layout = Layout.from_name(name.utf8_lossy()) else panic("that isn't a layout")
    Console.print(layout.name)
    match layout {
      :unfrozen => time_calls(zeros(1_000_000), mark)
      :frozen => time_calls(Frozen.of(zeros(1_000_000)), mark_frozen)
      :frozen_in_pieces => time_calls(List.filled_by(1000, _ => Frozen.of(zeros(1000))), mark_piece)
      :frozen_and_left_alone => time_calls(Sheet { cells: Frozen.of(zeros(1_000_000)) }, move_to)
    }
  }
}
