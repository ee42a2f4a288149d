// The lemmas that tie a placed table to the words in promises.stet.

part of tables

internal proof fn admits_what_meets_it(placed: PlacedRow, space: Space, position: Position) {
  claim if placed.is_in(space) and position.size == space.inputs.size {
    placed.scope.admits(position) == meets(space.inputs, placed.row, position)
  }
}

internal proof fn undivided_share_a_section(
  space: Space,
  published: Table,
  a: Position,
  b: Position,
) {
  require published.is_in(space), a.size == space.inputs.size, b.size == space.inputs.size
  require not divides(space.inputs, published.source(), a, b)
  claim published.section_at(a) == published.section_at(b)
}

internal proof fn has_every_end(placed: PlacedRow, space: Space) {
  require placed.is_in(space)
  claim every axis: Int {
    every value: Int {
      if is_end(space.inputs, placed.row, axis, value) {
        any ends in placed.ends {
          ends.axis == axis and (value == ends.least or value == ends.greatest)
        }
      }
    }
  }
}

proof fn covers_its_row(placed: PlacedRow, space: Space, positions: [Position]) {
  require placed.is_in(space), placed.is_covered_by(positions, space)
  claim covers_row_from(placed.scope.base(), positions, space.inputs, placed.row)
}

proof fn stays_covered(placed: PlacedRow, space: Space, few: [Position], many: [Position]) {
  require placed.is_covered_by(few, space), every position in few { many.has(position) }
  claim placed.is_covered_by(many, space)
}
