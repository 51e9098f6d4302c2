// The shapes of a drawing. This child knows nothing of the editor that it's scoped into.

import replay_store { Step }

pub data Rectangle { width: u16, height: u16 }
pub type Action = draw(Rectangle) | erase_last
pub type Effect = beep

pub fn reduce(take shapes: List<Rectangle>, action: Action) -> Step<List<Rectangle>, Effect> {
  match action {
    :draw(shape) => shapes.push(shape)
    :erase_last => if shapes.pop() is none { return Step { state: shapes, effects: [:beep] } }
  }

  Step { state: shapes }
}
