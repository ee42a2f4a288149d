fn parcels() -> Space {
  Space([Input.integer("grams", 1, 3), Input.category("zone", ["home", "world"])])
}

test "a point gives its values by name" {
  point = Point(parcels(), [3, 1])
  expect point.integer("grams") == 3 and point.category("zone") == "world"
  expect "{point}" == "grams = 3, zone = world"
}

test "a space has just the positions inside every range" {
  expect parcels().has([1, 0]) and parcels().has([3, 1])
  expect not parcels().has([each(0, 4), 0])
  expect not parcels().has([1, each(-1, 2)])
  expect not parcels().has([1])
}

test "counting visits each position once" {
  space = parcels()
  var visited: List<Position> = [space.first()]
  while space.after(visited[visited.size - 1]) is some(next) { visited.push(next) }
  expect visited == [[1, 0], [1, 1], [2, 0], [2, 1], [3, 0], [3, 1]]
}

test "counting stops at the largest Int" {
  space = Space([Input.integer("n", 0, Int.max_value())])
  expect space.after([Int.max_value()]) is none
}

test "inputs that are empty or ambiguous are refused" {
  age = Input.integer("age", 0, 9)
  expect Space([age, age]) fails :repeated_name("age")
  expect Space([Input.integer("age", 1, 0)]) fails :no_values("age")
  expect Space([Input.category("zone", [])]) fails :no_values("zone")
  expect Space([Input.category("zone", ["a", "b", "a"])]) fails :repeated_category("zone", "a")
}
