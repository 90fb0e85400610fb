import ./helpers { apply }

// Why x is unbuilt in bold, or "" if it's built.
fn objection(commands: [Text], scale: Scale = 1) -> Text {
  var font = Font()
  apply(edit font, commands.map(command => command[..]))
  if looks(font, scale)['x'] is :unbuilt(reason, _) { reason } else { "" }
}

test "bold needs the cell's last column, however wide the cell is" {
  width = each(2, 5, 8, 32)
  commands = ["cell {width} 1", "draw dot; #..; at {width - 2} 0", "define x dot"]
  expect objection(commands) == ""

  moved = commands[..] + ["mark dot at {width - 1} 0", each("attach x", "detach x")]
  expect objection(moved) == "it leaves the cell"
}

test "a narrower alternate isn't tried, since bold has only the regular dots to go on" {
  expect objection(["cell 2 1", "draw bar; ##", "draw bar/narrow; #", "define x bar"])
    == "it leaves the cell"
}

test "a blank character fits even the smallest cell" {
  expect objection(["cell 1 1", "draw blank; .", "define x blank"]) == ""
}

// A stem in column 2, from row 1 to row 3, and a dot that hangs from it at this place in the cell.
fn stem_and_dot(x: Int, y: Int, accent: Str = "dot") -> List<Text> {
  [
    "draw stem; #; #; #; at 2 1; anchor side {x - 2} {y - 1}",
    "draw dot; #; hook side 0 0",
    "define x stem {accent}",
  ]
}

test "an accent one column from its letter would touch it, on either side and even at a corner" {
  x = each(0, 4)
  y = each(0..=4)
  expect objection(stem_and_dot(x, y)) == "dot touches stem"
  expect objection(stem_and_dot(x, y), each(2..=4)) == ""
  expect objection(stem_and_dot(x, y, "dot:touch")) == ""
}

test "an accent that's two columns away, or a row away, stays apart" {
  expect objection(stem_and_dot(5, 2)) == ""
  expect objection(stem_and_dot(each(0..=4), 5)) == ""
}

test ":touch doesn't let an accent meet any piece but the one that it hangs from" {
  commands: List<Text> = [
    "draw base; #; at 0 4; anchor left 0 -2; anchor right 2 -2",
    "draw grave; #; hook left 0 0",
    "draw acute; #; hook right 0 0",
    "define x base grave:touch acute:touch",
  ]
  expect objection(commands) == "acute touches grave"
}

test "a dot in the last column of the widest drawing is thickened too" {
  commands: List<Text> = [
    "draw stem; {".".repeat(31)}#; at -31 0; anchor side 33 0",
    "draw dot; #; hook side 0 0",
    "define x stem dot",
  ]
  expect objection(commands) == "dot touches stem"
}

test "a detached character is judged by where its accent was, however often it's detached" {
  again = each("name Same", "detach x")
  expect objection(stem_and_dot(4, 2) + ["detach x", "mark stem anchor side 3 1", again])
    == "dot touches stem"
  expect objection(stem_and_dot(5, 2) + ["detach x", "mark stem anchor side 2 1", again]) == ""
}

test "once it's attached, it's judged by its parts again" {
  moved = stem_and_dot(4, 2) + ["detach x", "mark stem anchor side 3 1"]
  expect objection(moved + [each("attach x", "define x stem dot")]) == ""
}
