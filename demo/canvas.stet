// The shapes of a drawing. This child knows nothing of the editor that it's scoped into.

import replay_store { Step }

pub data Rectangle { width: u16, height: u16 }
pub type Action = draw(Rectangle) | widen_last(u16) | erase_last
pub type Effect = beep

pub fn reduce(take shapes: List<Rectangle>, action: Action) -> Step<List<Rectangle>, Effect> {
  match action {
    :draw(shape) => shapes.push(shape)
    :widen_last(width) => if edit shapes.last() is some(shape) { shape.width = width }
    :erase_last => if shapes.pop() is none { return Step { state: shapes, effects: [:beep] } }
  }

  Step { state: shapes }
}
