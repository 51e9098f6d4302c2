// Makes the selectors that the laws are proved for, in each of the three ways. The laws speak of
// `fresh` and `is_same`, so each function here claims that those are the user's own functions.

part of proved

pub type AnySelectors = Selectors<Int, Int, Int, Int>

pub fn any_plain(answers: Table<Int>, equality: Table<Bool>) -> AnySelectors {
  claim result.is_exact()
  claim every a: Int {
    every b: Int {
      result.fresh(a, b) == int_by(answers, a, b)
        and result.is_same(a, b) == bool_by(equality, a, b)
    }
  }

  plain(int_by(answers, _, _), bool_by(equality, _, _))
}

pub fn any_memoised(
  inputs: Table<Int>,
  answers: Table<Int>,
  equality: Table<Bool>,
) -> AnySelectors {
  claim result.is_exact()
  claim every a: Int {
    every b: Int {
      result.fresh(a, b) == int_by(answers, int_by(inputs, a, b), 0)
        and result.is_same(a, b) == bool_by(equality, a, b)
        and result.is_same_input(a, b) == (a == b)
    }
  }

  memoised(int_by(inputs, _, _), int_by(answers, _, 0), bool_by(equality, _, _))
}

pub fn any_memoised_by(
  inputs: Table<Int>,
  input_test: Table<Bool>,
  answers: Table<Int>,
  equality: Table<Bool>,
) -> AnySelectors {
  claim if hides_no_change(input_test, answers) { result.is_exact() }
  claim every a: Int {
    every b: Int {
      result.fresh(a, b) == int_by(answers, int_by(inputs, a, b), 0)
        and result.is_same(a, b) == bool_by(equality, a, b)
        and result.is_same_input(a, b) == bool_by(input_test, a, b)
    }
  }

  memoised_by(
    int_by(inputs, _, _),
    bool_by(input_test, _, _),
    int_by(answers, _, 0),
    bool_by(equality, _, _),
  )
}

spec fn hides_no_change(input_test: Table<Bool>, answers: Table<Int>) -> Bool {
  every a: Int {
    every b: Int {
      if bool_by(input_test, a, b) { int_by(answers, a, 0) == int_by(answers, b, 0) }
    }
  }
}
