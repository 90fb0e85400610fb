import ./helpers { apply }

// Why x is unbuilt in bold, or "" if it's built.
fn objection(commands: [Text]) -> Text {
  var font = Font()
  apply(edit font, commands.map(command => command[..]))
  if looks(font)['x'] is :unbuilt(reason, _) { reason } else { "" }
}

test "bold needs the cell's last column, however wide the cell is" {
  width = each(2, 5, 8, 32)
  commands = ["cell {width} 1", "draw dot; #..; at {width - 2} 0", "define x dot"]
  expect objection(commands) == ""

  moved = commands[..] + ["mark dot at {width - 1} 0", each("attach x", "detach x")]
  expect objection(moved) == "it leaves the cell"
}

test "a narrower alternate isn't tried, since bold has only the regular dots to go on" {
  expect objection(["cell 2 1", "draw bar; ##", "draw bar/narrow; #", "define x bar"])
    == "it leaves the cell"
}

test "a blank character fits even the smallest cell" {
  expect objection(["cell 1 1", "draw blank; .", "define x blank"]) == ""
}
