fn ticket(point: Point) -> Text {
  if point.integer("age") < 3 { "free" } else { point.category("day") }
}

fn ticket_plan(budget: Size) -> Plan {
  Plan { inputs: [Input.integer("age", 1, 4), Input.category("day", ["week", "weekend"])], budget }
}

test "a space that fits the budget gives every pair" {
  found = explore(ticket_plan(each(8, 100)), ticket)
  expect found.is_exhaustive and found.probe_count == 8
  expect found.pairs.map(pair => "{pair.input()}: {pair}") == [
    "age: (age = 2, day = week) gives free, but (age = 3, day = week) gives week",
    "age: (age = 2, day = weekend) gives free, but (age = 3, day = weekend) gives weekend",
    "day: (age = 3, day = week) gives week, but (age = 3, day = weekend) gives weekend",
    "day: (age = 4, day = week) gives week, but (age = 4, day = weekend) gives weekend",
  ]
}

test "a smaller budget is spent exactly" {
  budget = each(0..8)
  var calls = 0
  found = explore(ticket_plan(budget), point => {
    calls += 1
    ticket(point)
  })

  expect calls == budget and found.probe_count == budget and not found.is_exhaustive
}

test "a function of no inputs is called once" {
  found = explore(Plan { inputs: [] }, _ => "always")
  expect found.probe_count == 1 and found.is_exhaustive and found.pairs.is_empty()
}

test "the function may use ports, though the search uses none" {
  start = Clock.now()
  found =
    explore(ticket_plan(8), point => if Clock.now() < start { "early" } else { ticket(point) })
  expect found == explore(ticket_plan(8), ticket)
}

data Offline {}

test "the function's failure stops the exploration" {
  var calls = 0
  expect explore(ticket_plan(8), point => {
    calls += 1
    if calls == 3 { fail Offline {} }
    ticket(point)
  }) fails Offline {}

  expect calls == 3
}

fn size_plan(budget: Size) -> Plan {
  Plan {
    inputs: [Input.integer("bytes", 0, 1_000_000)],
    documented: [
      Threshold.at_most("bytes", 4096),
      Threshold.at_least("bytes", 4097),
      Threshold.at_most("bytes", 1_000_000),
    ],
    budget,
  }
}

test "the thresholds are tried first, and share their probes" {
  var tried = List<Int>()
  _ = explore(size_plan(6), point => {
    tried.push(point.integer("bytes"))
    "accepted"
  })

  expect tried == [4095, 4096, 4097, 4098, 999_999, 1_000_000]
}

test "a budget that can't try every threshold is refused before any probe" {
  expect explore(size_plan(5), _ => fail Offline {}) fails BudgetTooSmall { budget: 5, needed: 6 }
}
