const cell: Cell = Cell { width: 4, height: 4 }

fn dot_at(x: Int, y: Int, may_touch: Size? = none) -> Piece {
  Piece { ink: Ink.from_rows(["#"]), at: Dot { x: i16(x), y: i16(y) }, may_touch }
}

test "ink past any edge is a fault, but blank dots may hang over" {
  (x, y) = each((-1, 0), (0, -1), (4, 0), (0, 4), (32, 0), (0, 64), (-100, 100))
  expect assemble(cell, [dot_at(2, 2), dot_at(x, y)]) fails :clipped(1)

  padded = Piece { ink: Ink.from_rows(["...", ".#.", "..."]), at: Dot { x: -1, y: -1 } }
  expect assemble(cell, [padded]).ink.to_rows(2, 2) == ["#.", ".."]
}

test "the last dot of the largest cell can be used" {
  largest = Cell { width: 32, height: 64 }
  expect assemble(largest, [dot_at(31, 63), dot_at(0, 0)]).ink.is_inked(31, 63)
}

test "a side, a corner and an overlap all count as touching" {
  x = each(0..3)
  y = each(0..3)
  expect assemble(cell, [dot_at(1, 1), dot_at(x, y)]) fails :touching(1, 0)
  expect assemble(cell, [dot_at(1, 1), dot_at(x, y, may_touch: 0)]).ink.is_inked(x, y)
}

test "leave to touch one piece doesn't cover another" {
  expect assemble(cell, [dot_at(0, 0), dot_at(2, 0), dot_at(1, 1, may_touch: 1)]) fails :touching(
    2,
    0,
  )
}
