import ./helpers { apply }

fn font_after(commands: [Text]) -> Font {
  var font = Font()
  apply(edit font, commands.map(command => command[..]))
  font
}

fn reason_in(verdict: Verdict) -> Text {
  match verdict {
    :as_regular(:built(_)) => ""
    :as_regular(:unbuilt(reason, _)) | :unbuilt_in_bold(reason) => reason
  }
}

// Why x is unbuilt in bold, or "" if it's built.
fn objection(commands: [Text], scale: Scale = 1) -> Text {
  font = font_after(commands)
  reason_in(judge(font, font.character('x'), scale))
}

// The same, for an x that an earlier version detached after `before`, so that it kept no pieces.
fn objection_to_old(before: [Text], after: [Text], scale: Scale = 1) -> Text {
  font = font_after(before + ["detach x"] + after)
  reason_in(judge(font, Character { ..font.character('x'), kept_pieces: [] }, scale))
}

// Whether x is built in bold, and has room to be thickened.
fn is_thickened(commands: [Text]) -> Bool {
  font = font_after(commands)
  can_thicken(judge(font, font.character('x'), 1).ink() else panic("x is built in bold"), font.cell)
}

test "thickening needs the cell's last column, however wide the cell is" {
  width = each(2, 5, 8, 32)
  commands = ["cell {width} 1", "draw dot; #..; at {width - 2} 0", "define x dot"]
  expect is_thickened(commands)

  moved = commands[..] + ["mark dot at {width - 1} 0", each("attach x", "detach x")]
  expect not is_thickened(moved)
}

test "a narrower alternate isn't tried, since bold has only the regular dots to go on" {
  expect not is_thickened(["cell 2 1", "draw bar; ##", "draw bar/narrow; #", "define x bar"])
}

test "a blank character fits even the smallest cell" {
  expect is_thickened(["cell 1 1", "draw blank; .", "define x blank"])
}

// A stem in column 2, from row 1 to row 3, and a dot that hangs from it at this place in the cell.
fn stem_and_dot(x: Int, y: Int, accent: Str = "dot") -> List<Text> {
  [
    "draw stem; #; #; #; at 2 1; anchor side {x - 2} {y - 1}",
    "draw dot; #; hook side 0 0",
    "define x stem {accent}",
  ]
}

test "an accent one column from its letter would touch it, on either side and even at a corner" {
  x = each(0, 4)
  y = each(0..=4)
  expect objection(stem_and_dot(x, y)) == "dot touches stem"
  expect objection(stem_and_dot(x, y), each(2..=4)) == ""
  expect objection(stem_and_dot(x, y, "dot:touch")) == ""
}

test "an accent that's two columns away, or a row away, stays apart" {
  expect objection(stem_and_dot(5, 2)) == ""
  expect objection(stem_and_dot(each(0..=4), 5)) == ""
}

test ":touch doesn't let an accent meet any piece but the one that it hangs from" {
  commands: List<Text> = [
    "draw base; #; at 0 4; anchor left 0 -2; anchor right 2 -2",
    "draw grave; #; hook left 0 0",
    "draw acute; #; hook right 0 0",
    "define x base grave:touch acute:touch",
  ]
  expect objection(commands) == "acute touches grave"
}

test "a dot in the last column of the widest drawing is thickened too" {
  commands: List<Text> = [
    "draw stem; {".".repeat(31)}#; at -31 0; anchor side 33 0",
    "draw dot; #; hook side 0 0",
    "define x stem dot",
  ]
  expect objection(commands) == "dot touches stem"
}

test "a detached character is judged by where its accent was, however often it's detached" {
  again = each("name Same", "detach x")
  expect objection(stem_and_dot(4, 2) + ["detach x", "mark stem anchor side 3 1", again])
    == "dot touches stem"
  expect objection(stem_and_dot(5, 2) + ["detach x", "mark stem anchor side 2 1", again]) == ""
}

test "once it's attached, it's judged by its parts again" {
  moved = stem_and_dot(4, 2) + ["detach x", "mark stem anchor side 3 1"]
  expect objection(moved + [each("attach x", "define x stem dot")]) == ""
}

const unsure = "an accent might touch (use a scale, or attach it and detach it again)"

test "without kept pieces, its parts aren't trusted, even while they give its pixels" {
  expect objection_to_old(stem_and_dot(4, 2), []) == unsure

  dieresis = stem_and_dot(2, 5) + ["draw dot; #.#; hook side 0 0"]
  expect objection_to_old(dieresis, []) == unsure
  expect objection_to_old(dieresis, ["mark stem at 3 1"]) == unsure
}

test "without kept pieces, a character that isn't thickened is built all the same" {
  expect objection_to_old(["cell 5 4"] + stem_and_dot(4, 2), []) == ""
}

test "without kept pieces, any separate patch might be an accent" {
  redrawn: List<Text> = [each("mark stem anchor side 3 3", "draw stem; #")]
  expect objection_to_old(stem_and_dot(4, 2), redrawn) == unsure
  expect objection_to_old(stem_and_dot(4, 2), redrawn, 2) == ""
  expect objection_to_old(stem_and_dot(5, 2), redrawn) == ""
  expect objection_to_old(stem_and_dot(4, 2, "dot:touch"), redrawn) == ""
  expect objection_to_old(["draw stem; #.#", "define x stem"], ["draw stem; #"]) == ""
}

test "without kept pieces, a chain of :touch doesn't hide an accent that would meet the letter" {
  chain: List<Text> = [
    "draw base; #; anchor side 1 0",
    "draw link; #; hook side 0 0; anchor side 1 0",
    "define x base link:touch link:touch",
  ]
  expect objection(chain) == "link touches base"
  expect objection_to_old(chain, ["draw base; #"]) == unsure
}

type Offset = Int where -2 <= it <= 2

// A dot that's this far from the letter, or from the accent before it.
data Accent { x: Offset, y: Offset, is_stacked: Bool, may_touch: Bool }

test "without kept pieces, no accent comes to touch in bold, however the parts are redrawn" (
  accents: [Accent; 3],
) {
  for count in 1..=3 {
    var commands: List<Text> = [
      "cell 16 16",
      "draw p0; #; at 6 6; anchor letter 0 0; anchor last 0 0",
    ]
    var recipe = "define x p0", blanks = List<Text>()
    for i, accent in accents[..count] {
      anchor = if accent.is_stacked { "last" } else { "letter" }
      marks = "hook {anchor} {-accent.x} {-accent.y}; anchor last 0 0"
      commands.push("draw p{i + 1}; #; {marks}")
      blanks.push("draw p{i + 1}; .; {marks}")
      recipe.add(" p{i + 1}{if accent.may_touch { ":touch" } else { "" }}")
    }

    commands.push(recipe)
    ink = survey.of(font_after(commands))['x'].ink() else continue

    // The letter takes every dot, so that the parts give the same pixels with no accent in sight.
    whole = "draw p0; {ink.to_rows(16, 16).join("; ")}; anchor letter 0 0; anchor last 0 0"
    verdict = objection_to_old(commands, [])
    expect objection_to_old(commands, blanks + [whole]) == verdict
    if objection(commands) != "" { expect verdict != "" }
  }
}
