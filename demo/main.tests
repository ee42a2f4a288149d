import system { FakeLog, FakeStdout }

test "the demo finds both mistakes, and flags nothing else" {
  var stdout = FakeStdout.new()
  code = with Console = edit stdout, Log = FakeLog.new() { main() }
  expect code == 0

  printed = stdout.out.utf8_lossy()
  expect printed.lines().filter(line => not line.starts_with(" "))[..7] == [
    "confirmed: grams <= 500",
    "shifted by -1 in places: grams <= 2000",
    "confirmed: grams <= 20000",
    "confirmed: depends on zone",
    "confirmed: order_cents >= 5000 when zone is home",
    "never observed: length_cm <= 150",
    "undocumented: length_cm between 120 and 121",
  ]

  expect printed.count("undocumented") == 1
}

// This is the start of what the demo prints.
expect shipping(500, 1, 0, "home") == "$2"
expect shipping(501, 1, 0, "home") == "$5"
