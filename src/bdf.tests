import ./export { Face }
import ./ink { Cell, Ink }

test "the room that's set aside holds the longest codes, name and comments" (
  cell: Cell,
  scale: Scale,
  is_bold: Bool,
  count: u8,
) {
  c = '\u{10ffff}'
  for size in [cell, Cell { width: 32, height: 64 }] {
    contents = Contents {
      name: "n".repeat(40),
      face: Face { scale, is_bold },
      cell: size,
      baseline: 0,
      bitmaps: List.filled(count % 8, Bitmap { character: c, ink: Ink {} }),
      comments: List.filled(count, Comment.twin(c, c)) + [Comment.not_thickened(c)],
    }

    expect print(contents).size <= max_reply_size(contents)
  }
}
