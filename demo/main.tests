import system { FakeLog, FakeStdout }

test "the editor redraws only what changed, writes once for each save and undoes a whole drag" {
  var stdout = FakeStdout.new()
  with Console = edit stdout, Log = FakeLog.new() { main() }
  expect stdout.out.utf8_lossy().lines() == [
    "> canvas(erase_last)",
    "  beep",
    "> canvas(draw(Rectangle \{ width: 4, height: 3 }))",
    "  redraw status_bar: area 12",
    "> canvas(draw(Rectangle \{ width: 0, height: 9 }))",
    "  dropped",
    `> rename("  Shed ")`,
    "  redraw title_bar: Shed - Sketch",
    "> save",
    "  would write Shed.sketch",
    `log: [rename("Shed")]`,
    "replay matches, with nothing written again: true",
    "> canvas(widen_last(5))",
    "  redraw status_bar: area 15",
    "> canvas(widen_last(6))",
    "  redraw status_bar: area 18",
    "> canvas(widen_last(7))",
    "  redraw status_bar: area 21",
    "> undo",
    "  redraw status_bar: area 12",
    "  menu: 1 to undo, 1 to redo",
    "> save",
    "  would write Shed.sketch",
    "> redo",
    "  redraw status_bar: area 21",
    "  menu: 2 to undo, 0 to redo",
    "> undo",
    "  redraw status_bar: area 12",
    "  menu: 1 to undo, 1 to redo",
    "> undo",
    "  redraw title_bar: Untitled - Sketch",
    "  menu: 0 to undo, 2 to redo",
    "> undo",
    "  nothing to undo",
  ]
}

fn counts(editor: Editor) -> (Int, Int) { (editor.undo_count(), editor.redo_count()) }

test "erasing nothing, saving and renaming to the same title cost no undo and no redo" {
  var editor = Editor.new(Document { title: "Untitled" }, labels()), stdout = FakeStdout.new()
  _ = editor.subscribe(:status_bar)
  with Console = edit stdout, Log = FakeLog.new() {
    send(edit editor, :canvas(:erase_last))
    expect counts(editor) == (0, 0)
    send(edit editor, :canvas(:draw(canvas.Rectangle { width: 4, height: 3 })))
    press(edit editor, :undo)
    send(edit editor, :save)
    expect counts(editor) == (0, 1)
    send(edit editor, :rename(" Untitled "))
    expect counts(editor) == (0, 1)
    press(edit editor, :redo)
  }

  expect stdout.out.utf8_lossy().lines() == [
    "> canvas(erase_last)",
    "  beep",
    "> canvas(draw(Rectangle \{ width: 4, height: 3 }))",
    "  redraw status_bar: area 12",
    "> undo",
    "  redraw status_bar: area 0",
    "  menu: 0 to undo, 1 to redo",
    "> save",
    "  would write Untitled.sketch",
    `> rename(" Untitled ")`,
    "> redo",
    "  redraw status_bar: area 12",
    "  menu: 1 to undo, 0 to redo",
  ]
}
