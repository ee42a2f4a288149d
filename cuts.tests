import ./space { Input }

fn cube() -> Space {
  Space(["x", "y", "z"].map(name => Input.integer(name, 0, 100)))
}

fn cuts_on_x(values: [Int]) -> KnownCuts {
  var known = KnownCuts(cube())
  for cut in values { known.add(0, cut) }
  known
}

test "a cell starts just above the last cut below a position" {
  known = cuts_on_x([10, 20])
  expect known.cell_of(cube(), [10, 5, 5]) == [0, 0, 0]
  expect known.cell_of(cube(), [each(11, 20), 5, 5]) == [11, 0, 0]
  expect known.cell_of(cube(), [21, 5, 5]) == [21, 0, 0]
}

test "a cell ends just below the first cut above a position" {
  known = cuts_on_x([10, 20])
  expect known.top_of_cell(cube(), [10, 5, 5]) == [10, 100, 100]
  expect known.top_of_cell(cube(), [each(11, 20), 5, 5]) == [20, 100, 100]
  expect known.top_of_cell(cube(), [21, 5, 5]) == [100, 100, 100]
}

test "several differing inputs are split before any distance is" {
  expect cuts_on_x([]).split([0, 0, 0], [9, 0, 9]) == [[0, 0, 0], [9, 0, 0], [9, 0, 9]]
}

test "a distance is split at the most central known cut, or else halved" {
  expect cuts_on_x([10, 55, 70]).split([100, 1, 1], [0, 1, 1]).map(at => at[0]) == [100, 56, 55, 0]
  expect cuts_on_x([10, 70]).split([20, 1, 1], [70, 1, 1]).map(at => at[0]) == [20, 45, 70]
}
