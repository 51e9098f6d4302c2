// A drawing editor that keeps its document in a store.

import replay_store { Notification, Selectors, Step, Store, are_equal, memoised, replay, scope }
import ./canvas

data Document { title: Text, shapes: List<canvas.Rectangle> = [] }
type Action = canvas(canvas.Action) | rename(Text) | save
type Effect = canvas(canvas.Effect) | write_file(Text)

fn reduce(take document: Document, action: Action) -> Step<Document, Effect> {
  var effects = List<Effect>()
  match action {
    :canvas(inner) => effects = scope(edit document.shapes, inner, canvas.reduce, Effect.canvas)
    :rename(title) => document.title = title
    :save => effects = [:write_file(document.title)]
  }

  Step { state: document, effects }
}

// Middleware that drops a rectangle with no area, and tidies a title.
fn tidy(_document: Document, take action: Action) -> Action? {
  match action {
    :canvas(:draw(shape)) if shape.width == 0 or shape.height == 0 => none
    :rename(title) => Action.rename(title.trim())
    else => action
  }
}

// Each label on the screen is a selector, whose answer is its text.
type Label = title_bar | status_bar

// An input has a case for each computation, and holds all that it needs.
type Input = title(Text) | area(List<canvas.Rectangle>)

fn input_of(document: Document, label: Label) -> Input {
  match label {
    :title_bar => :title(document.title)
    :status_bar => :area(document.shapes)
  }
}

fn compute(input: Input) -> Text {
  match input {
    :title(title) => "{title} - Sketch"
    :area(shapes) => "area {shapes.sum(shape => Int(shape.width) * shape.height)}"
  }
}

fn labels() -> Selectors<Document, Label, Text, Input> { memoised(input_of, compute, are_equal) }

type Editor = Store<Document, Action, Label, Text, Input>

fn redraw(notifications: [Notification<Label, Text>]) {
  for due in notifications { Console.print("  redraw {due.selector}: {due.value}") }
}

// The store only says what's due. This is the one place that performs its effects. The dispatch is
// checked, so an action that changes nothing, such as a save, makes no step and costs no redo.
fn send(edit editor: Editor, take action: Action) {
  Console.print("> {action}")
  outcome = editor.dispatch_checked_through(action, tidy, are_equal, reduce) else {
    Console.print("  dropped")
    return
  }

  redraw(outcome.notifications)
  for effect in outcome.effects {
    match effect {
      :canvas(:beep) => Console.print("  beep")
      :write_file(title) => Console.print("  would write {title}.sketch")
    }
  }
}

// Every move of the mouse is drawn, but the whole drag is one step.
fn drag_edge(edit editor: Editor, widths: [u16]) {
  editor.open_group()
  for width in widths { send(edit editor, :canvas(:widen_last(width))) }
  editor.close_group()
}

type Shortcut = undo | redo

// These issue no effect, so a file that was saved stays as it was written.
fn press(edit editor: Editor, shortcut: Shortcut) {
  Console.print("> {shortcut}")
  moved = match shortcut {
    :undo => editor.undo(reduce)
    :redo => editor.redo(reduce)
  }

  notifications = moved else {
    Console.print("  nothing to {shortcut}")
    return
  }

  redraw(notifications)
  Console.print("  menu: {editor.undo_count()} to undo, {editor.redo_count()} to redo")
}

fn main() {
  var editor = Editor.new(Document { title: "Untitled" }, labels())
  for label in Label.all { _ = editor.subscribe(label) }

  send(edit editor, :canvas(:erase_last))
  send(edit editor, :canvas(:draw(canvas.Rectangle { width: 4, height: 3 })))
  send(edit editor, :canvas(:draw(canvas.Rectangle { width: 0, height: 9 })))
  send(edit editor, :rename("  Shed "))
  send(edit editor, :save)

  editor.trim_steps(1, reduce)
  replayed = replay(editor.checkpoint(), editor.log(), reduce)
  Console.print("log: {editor.log()}")
  Console.print("replay matches, with nothing written again: {replayed == editor.state()}")

  // The trim has left only the rename to undo before this drag.
  drag_edge(edit editor, [5, 6, 7])
  press(edit editor, :undo)
  send(edit editor, :save)
  press(edit editor, :redo)
  for _ in 0..3 { press(edit editor, :undo) }
}
