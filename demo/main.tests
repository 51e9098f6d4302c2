import system { FakeLog, FakeStdout }

test "the editor redraws only what changed, writes its file once and undoes a whole drag" {
  var stdout = FakeStdout.new()
  with Console = edit stdout, Log = FakeLog.new() { main() }
  expect stdout.out.utf8_lossy().lines() == [
    "> canvas(erase_last)",
    "  beep",
    "> canvas(draw(Rectangle \{ width: 4, height: 3 }))",
    "  redraw status_bar: area 12",
    "> canvas(draw(Rectangle \{ width: 0, height: 9 }))",
    "  dropped",
    `> rename("  Shed ")`,
    "  redraw title_bar: Shed - Sketch",
    "> save",
    "  would write Shed.sketch",
    `log: [rename("Shed"), save]`,
    "replay matches, with nothing written again: true",
    "> canvas(widen_last(5))",
    "  redraw status_bar: area 15",
    "> canvas(widen_last(6))",
    "  redraw status_bar: area 18",
    "> canvas(widen_last(7))",
    "  redraw status_bar: area 21",
    "> undo",
    "  redraw status_bar: area 12",
    "  menu: 2 to undo, 1 to redo",
    "> redo",
    "  redraw status_bar: area 21",
    "  menu: 3 to undo, 0 to redo",
    "> undo",
    "  redraw status_bar: area 12",
    "  menu: 2 to undo, 1 to redo",
    "> undo",
    "  menu: 1 to undo, 2 to redo",
    "> undo",
    "  redraw title_bar: Untitled - Sketch",
    "  menu: 0 to undo, 3 to redo",
    "> undo",
    "  nothing to undo",
  ]
}
