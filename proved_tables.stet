// Generic code is proved only for the functions that something passes it. So the functions here
// look their answers up in tables, and each law is proved for every table. A run calls a function
// on finitely many arguments, so some table stands for any pure function that a user might write.

part of proved

pub type Table<Answer> { rows: List<((Int, Int), Answer)> }

// Selectors are stored with tables, and a stored argument's == may hide any difference. This one
// hides them all, so that no law can rest on it.
Table<Answer> is Equal {
  fn equals(self, _other: Self) -> Bool { true }
}

fn look_up<Answer: Owned + Copy>(from: Table<Answer>, a: Int, b: Int) -> Answer? {
  (try from.rows.first_where(row => row.0 == (a, b))).1
}

fn reduce_by(steps: Table<Step<Int, Int>>, state: Int, action: Int) -> Step<Int, Int> {
  look_up(steps, state, action) else Step { state }
}

fn int_by(rows: Table<Int>, a: Int, b: Int) -> Int { look_up(rows, a, b) else 0 }
fn bool_by(rows: Table<Bool>, a: Int, b: Int) -> Bool { look_up(rows, a, b) else false }
