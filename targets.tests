import ./sides { side_of }

fn travel() -> Space {
  Space([
    Input.integer("age", 0, 120),
    Input.integer("km", 1, 999),
    Input.category("class", ["second", "first", "sleeper"]),
  ])
}

fn promised_for(threshold: Threshold) -> List<Position> {
  Target(travel(), threshold).promised(travel())
}

test "a threshold is promised its value and both sides" {
  threshold = each(Threshold.at_least("age", 18), Threshold.at_most("age", 18))
  expect promised_for(threshold) == [[17, 500, 0], [18, 500, 0], [19, 500, 0]]
}

test "the promised probes meet every condition" {
  threshold = Threshold.at_most("age", 5)
    .when("class", ["second", "sleeper"])
    .when("class", ["first", "sleeper"])
    .when_between("km", -50, 21)

  expect promised_for(threshold) == [[4, 11, 2], [5, 11, 2], [6, 11, 2]]
}

test "only what the range allows is promised" {
  expect promised_for(Threshold.at_least("age", 0)).map(position => position[0]) == [0, 1]
  expect promised_for(Threshold.at_most("age", 121)).map(position => position[0]) == [120]
  expect promised_for(Threshold.at_most("age", each(122, Int.max_value(), Int.min_value()))) == []
  expect promised_for(Threshold.depends_on("class")) == []
}

fn flaw_of(threshold: Threshold) -> Flaw? {
  _ = Target(travel(), threshold) catch BadThreshold(bad) { return bad.flaw }
  none
}

test "a threshold that doesn't fit the inputs is refused" {
  adult = Threshold.at_least("age", 18)
  expect flaw_of(Threshold.at_least("agge", 18)) == :unknown_input("agge")
  expect flaw_of(Threshold.at_least("class", 1)) == :not_an_integer("class")
  expect flaw_of(adult.when("coach", ["first"])) == :unknown_input("coach")
  expect flaw_of(adult.when("class", ["third"])) == :unknown_category("third")
  expect flaw_of(adult.when("km", ["first"])) == :not_a_category("km")
  expect flaw_of(adult.when_between("class", 0, 1)) == :not_an_integer("class")
  expect flaw_of(adult.when_between("age", 0, 50)) == :condition_on_itself
  expect flaw_of(adult.when_between("km", 1000, 2000)) == :never_applies
  expect flaw_of(adult.when("class", [])) == :never_applies
  expect flaw_of(Threshold.depends_on("age").when_between("age", 0, 50)) is none
}

test "a threshold with several faulty conditions is refused for the first" {
  adult = Threshold.at_least("age", 18)
  expect flaw_of(adult.when("class", []).when_between("age", 0, 50)) == :never_applies
  expect flaw_of(adult.when_between("age", 200, 300).when("class", [])) == :condition_on_itself
}

test "a refusal quotes the threshold" {
  threshold = Threshold.at_most("age", 5).when("class", ["a", "b"]).when_between("km", 1, 9)
  expect "{BadThreshold { threshold, flaw: :unknown_category("a") }}"
    == `can't check "age <= 5 when class is a or b and km is 1 to 9": `
      + "a isn't one of the input's categories"
}

test "a threshold only has two sides where its conditions are met" {
  target = Target(travel(), Threshold.at_least("age", 18).when("class", ["first"]))
  expect [17, 18].map(age => side_of(target, :as_stated, [age, 1, 1])) == [:below, :above]
  expect [17, 18].map(age => side_of(target, :as_stated, [age, 1, 0]))
    == [:excluded_by(2), :excluded_by(2)]
  expect [17, 18].map(age => side_of(target, :everywhere, [age, 1, 0])) == [:below, :above]
}

test "a threshold with no value sets apart each value within its conditions" {
  target = Target(travel(), Threshold.depends_on("age").when_between("age", 10, 12))
  expect [0, 10, 11, 12, 99].map(age => side_of(target, :as_stated, [age, 1, 0]))
    == [:at(10), :at(10), :at(11), :at(12), :at(12)]
}

test "categories are only set apart by a step whose two ends meet the conditions" {
  target = Target(travel(), Threshold.depends_on("class").when("class", ["second", "first"]))
  expect [0, 1, 2].map(class => side_of(target, :as_stated, [0, 1, class]))
    == [:at(0), :at(1), :at(1)]
}
