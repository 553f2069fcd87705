// What a detector says when it refuses a call.

part of oddness

// Why a call was refused. It has changed nothing.
pub type Problem =
  | wrong_size(Int, Int)  // How many values the record has, and how many it should have.
  | not_finite(Text)  // This dimension's value is NaN or infinite, or is too large for its scale.
  | bad_random(F64)  // This random number isn't at least 0 and less than 1.

Problem is Shown {
  fn text(self) -> Text {
    match self {
      :wrong_size(given, wanted) =>
        "the record has {given.with_noun("value", "values")}, but needs {wanted}"
      :not_finite(name) => "{name}, divided by its scale, isn't a finite number"
      :bad_random(number) =>
        "a random number has to be at least 0 and less than 1, but was {number}"
    }
  }
}

// Why a list was refused: the position of the first record that can't be observed, counting from 0,
// and what's wrong with it. None of the list has been observed.
pub data ListProblem { position: Int, problem: Problem }

ListProblem is Shown {
  fn text(self) -> Text { "at position {@position} of the list, {@problem}" }
}
