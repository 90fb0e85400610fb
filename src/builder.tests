import ./ink { Ink }
import ./parts { Hook, ShapeName }

// A block of ink, whose anchor is `gap` blank rows above its top left dot. Its hook is at its
// bottom left dot.
fn block(width: Int, height: Int, top: i8 = 0, gap: i8 = 1) -> Shape {
  row = "#".repeat(width)
  Shape {
    name: ShapeName { part: "block" },
    ink: Ink.from_rows(List.filled(height, row[..])),
    width,
    height,
    at: Point { x: 0, y: top },
    anchors: Map.of_pairs([("top", Point { x: 0, y: -1 - gap })]),
    hook: Hook { anchor: "top", point: Point { x: 0, y: i8(height - 1) } },
  }
}

fn of(shapes: List<Shape>, may_touch: Bool = false) -> Component {
  Component { part: Part { shapes }, may_touch }
}

const cell: Cell = Cell { width: 3, height: 6 }

fn picture(components: [Component]) -> Text {
  :built(built) = build(cell, components).outcome else return "unbuilt"
  built.ink.to_rows(cell.width, cell.height).join(" ")
}

test "accents hang from the letter, and stack on each other" {
  letter = of([block(3, 2, top: 4)])
  expect picture([letter, of([block(2, 1)])]) == "... ... ##. ... ### ###"
  expect picture([letter, of([block(2, 1)]), of([block(1, 1)])]) == "#.. ... ##. ... ### ###"
}

test "an accent gives way before its letter does" {
  accent = of([block(1, 3), block(2, 2), block(3, 1)])
  short = block(2, 1, top: 5)
  expect build(cell, [of([block(3, 3, top: 3), short]), accent]).choice == [0, 1]
  expect build(cell, [of([block(3, 4, top: 2), short]), accent]).choice == [0, 2]
  expect build(cell, [of([block(3, 5, top: 1), short]), accent]).choice == [1, 0]
}

test "if nothing fits, the fault is that of the main shapes" {
  attempt = build(cell, [of([block(3, 6), block(3, 5, top: 1, gap: 0)]), of([block(1, 1)])])
  expect attempt.choice == [0, 0] and attempt.outcome is :no_room(_, :clipped(1))
}

test "contact is avoided by an alternate, unless it's allowed" {
  letter = of([block(3, 4, top: 2, gap: 0), block(3, 3, top: 3)])
  expect picture([letter, of([block(1, 1)])]) == "... #.. ... ### ### ###"
  expect picture([letter, of([block(1, 1)], may_touch: true)]) == "... #.. ### ### ### ###"
}

test "an alternate doesn't hide a main shape's missing anchor" {
  bare = Shape { ..block(3, 2, top: 4), anchors: Map() }
  expect build(cell, [of([bare, block(3, 2, top: 4)]), of([block(1, 1)])]).outcome is :unattached(1)
}

test "an alternate with no anchor doesn't pass its accent on to the letter" {
  letter = of([block(1, 2, top: 4, gap: 0)])
  aside = Shape {
    ..block(1, 1),
    anchors: Map(),
    hook: Hook { anchor: "top", point: Point { x: -2, y: 0 } },
  }

  expect picture([letter, of([block(1, 5), aside]), of([block(1, 1)], may_touch: true)])
    == "unbuilt"
}

test "an accent below hangs from the letter, and mayn't touch the accent before it" {
  var letter = block(1, 1, top: 2, gap: 0), below = block(1, 1)
  letter.anchors["bottom"] = Point { x: 0, y: 1 }
  below.hook = Hook { anchor: "bottom", point: Point { x: 0, y: 0 } }
  above = of([block(1, 1)], may_touch: true)
  expect picture([of([letter]), above, of([below], may_touch: true)]) == "... #.. #.. #.. ... ..."

  letter.anchors["bottom"] = Point { x: 1, y: 0 }
  expect build(cell, [of([letter]), above, of([below], may_touch: true)]).outcome
    is :no_room(_, :touching(2, 1))
}
