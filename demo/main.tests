import system { FakeLog, FakeStdout }

test "the editor redraws only what changed, and writes its file once" {
  var stdout = FakeStdout.new()
  with Console = edit stdout, Log = FakeLog.new() { main() }
  expect stdout.out.utf8_lossy().lines() == [
    "> canvas(erase_last)",
    "  beep",
    "> canvas(draw(Rectangle \{ width: 4, height: 3 }))",
    "  redraw status_bar: area 12",
    "> canvas(draw(Rectangle \{ width: 0, height: 9 }))",
    "  dropped",
    `> rename("  Shed ")`,
    "  redraw title_bar: Shed - Sketch",
    "> save",
    "  would write Shed.sketch",
    `log: [rename("Shed"), save]`,
    "replay matches, with nothing written again: true",
  ]
}
