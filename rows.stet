// What the documentation says that the answer is.

import ./conditions { Condition, with_conditions }

// One row of a published table. Every point that meets its conditions has its outcome.
pub type Row { pub readonly outcome: Text, pub readonly conditions: List<Condition> = [] }

// "The fare is half": the answer is this everywhere, until conditions are added.
pub fn Row.gives(take outcome: Text) -> Row { Row { outcome } }

// Limits the row to the points where an input is one of these categories.
pub fn Row.when(take self, take input: Text, take categories: List<Text>) -> Row {
  @conditions.push(:among(input, categories))
  self
}

// Limits the row to the points where an integer input is from low to high, including both.
pub fn Row.when_between(take self, take input: Text, low: Int, high: Int) -> Row {
  @conditions.push(:between(input, low, high))
  self
}

Row is Shown {
  fn text(self) -> Text { with_conditions(@outcome, @conditions) }
}
