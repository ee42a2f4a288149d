// What the documentation says about where the answer changes.

import ./conditions { Condition, with_conditions }

pub type Threshold {
  pub readonly input: Text,
  pub readonly rule: Rule,
  pub readonly conditions: List<Condition> = [],
}

pub type Rule = at_least(Int) | at_most(Int) | any_change

// "From 18 on": the answer changes between value - 1 and value.
pub fn Threshold.at_least(take input: Text, value: Int) -> Threshold {
  Threshold { input, rule: :at_least(value) }
}

// "Up to 2000": the answer changes between value and value + 1.
pub fn Threshold.at_most(take input: Text, value: Int) -> Threshold {
  Threshold { input, rule: :at_most(value) }
}

// "The price depends on the zone": the answer changes with this input, at no stated place.
pub fn Threshold.depends_on(take input: Text) -> Threshold {
  Threshold { input, rule: :any_change }
}

// Limits the threshold to the points where an input is one of these categories.
pub fn Threshold.when(take self, take input: Text, take categories: List<Text>) -> Threshold {
  @conditions.push(:among(input, categories))
  self
}

// Limits the threshold to the points where an integer input is from low to high, including both.
pub fn Threshold.when_between(take self, take input: Text, low: Int, high: Int) -> Threshold {
  @conditions.push(:between(input, low, high))
  self
}

// The number that the documentation gives, if it gives one.
pub fn Threshold.value(self) -> Int? {
  match @rule {
    :at_least(value) | :at_most(value) => value
    :any_change => none
  }
}

Threshold is Shown {
  fn text(self) -> Text {
    rule = match @rule {
      :at_least(value) => "{@input} >= {value}"
      :at_most(value) => "{@input} <= {value}"
      :any_change => "depends on {@input}"
    }

    with_conditions(rule, @conditions)
  }
}
