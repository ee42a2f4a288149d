// The conditions that say where a threshold or a row holds, as the user wrote them.

// Each case starts with the name of an input.
pub type Condition = among(Text, List<Text>) | between(Text, Int, Int)

internal fn Condition.input(self) -> Text {
  match self {
    :among(input, _) | :between(input, _, _) => input
  }
}

internal spec fn Condition.is_ordered(self) -> Bool {
  if self is :between(_, low, high) { low <= high }
}

Condition is Shown {
  fn text(self) -> Text {
    match self {
      :among(input, categories) => "{input} is {categories.join(" or ")}"
      :between(input, low, high) => "{input} is {low} to {high}"
    }
  }
}

internal fn with_conditions(statement: Str, conditions: [Condition]) -> Text {
  if conditions.is_empty() { return statement }
  "{statement} when {conditions.map(condition => "{condition}").join(" and ")}"
}

// Why a threshold or a row doesn't fit the plan's inputs.
pub type Flaw =
  | unknown_input(Text)
  | unknown_category(Text)
  | not_an_integer(Text)
  | not_a_category(Text)
  | condition_on_itself
  | never_applies

internal fn Flaw.reason(self) -> Text {
  match self {
    :unknown_input(name) => "no input is named {name}"
    :unknown_category(name) => "{name} isn't one of the input's categories"
    :not_an_integer(name) => "the input {name} isn't an integer"
    :not_a_category(name) => "the input {name} isn't a category"
    :condition_on_itself => "a threshold with a value can only have conditions on other inputs"
    :never_applies => "no point in the ranges meets its conditions"
  }
}
