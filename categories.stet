// Thresholds and rows are judged in each category that they cover. This names the ones where they
// fall short.

import ./scopes { Scope }
import ./space { Space }

pub data Category { input: Text, name: Text }

// For each axis, some of its categories. An integer input has none.
internal type CategorySets = List<Set<Int>>

// Only asks about the axes of categorical inputs.
internal fn category_sets(space: Space, on_axis: pure fn(Int) -> Set<Int>) -> CategorySets {
  List.filled_by(space.inputs.size, axis => {
    if space.inputs[axis].is_category() { on_axis(axis) } else { Set<Int>() }
  })
}

// The categories that a scope covers and that pass a test, by input and then in declared order.
// The test is given an axis and a category's index.
internal fn covered_where(
  space: Space,
  scope: Scope,
  is_wanted: pure fn(Int, Int) -> Bool,
) -> List<Category> {
  var wanted = List<Category>()
  for axis, input in space.inputs {
    invariant wanted.is_empty() == every earlier in 0..axis {
      every category: Int {
        if is_covered(space, scope, earlier, category) { not is_wanted(earlier, category) }
      }
    }

    :categories(names) = input.domain else continue
    spec had_none = wanted.is_empty()
    for category, name in names {
      invariant wanted.is_empty()
        == (had_none and every earlier in 0..category {
          if is_covered(space, scope, axis, earlier) { not is_wanted(axis, earlier) }
        })

      if scope.by_axis[axis].has(category) and is_wanted(axis, category) {
        wanted.push(Category { input: input.name, name })
      }
    }
  }

  wanted
}

internal spec fn is_covered(space: Space, scope: Scope, axis: Int, category: Int) -> Bool {
  space.inputs.get(axis)?.domain is some(:categories(names))
    and 0 <= category < names.size
    and scope.by_axis.get(axis) is some(values)
    and values.has(category)
}
