// Returns the reason why a request is refused, or "" if it isn't.
fn objection(request: Str) -> Text {
  lines = request.lines().map(line => copy line.bytes)
  _ = parse(lines[0], lines[1..]) catch reason { return reason.message }
  ""
}

test "a drawing that wouldn't be kept whole is refused" {
  widest = "#".repeat(32)
  expect objection("draw n\n{"{widest}\n".repeat(64)}save") == ""
  expect objection("draw n\n{widest}#\nsave") == "a row has 1 to 32 dots"
  expect objection("draw n\n{"#\n".repeat(65)}save") == "a drawing has 1 to 64 rows"
  expect objection("draw n\nsave") == "a drawing has 1 to 64 rows"
  expect objection("draw n\n##\n###\nsave") == "row 2 has 3 dots, but the first has 2"
}

test "marks" {
  expect objection("mark n at -128 127") == ""
  expect objection("mark n at 0 128") == "a coordinate is a whole number from -128 to 127"
  expect objection("mark n anchor 1 2") == "a mark is at X Y, anchor NAME X Y or hook NAME X Y"
  expect objection("draw n\n#\nhook a 0 0\nhook b 0 0\nsave") == "a shape has only one hook"

  anchors = List.filled_by(17, i => "anchor a{i} 0 0")
  expect objection("draw n\n#\n{anchors[..16].join("\n")}\nsave") == ""
  expect objection("draw n\n#\n{anchors.join("\n")}\nsave") == "a shape can have 16 anchors"
}

test "characters and recipes" {
  expect parse("show U+00f1") == :ask(:show('ñ')) and parse("show n\u{303}") == :ask(:show('ñ'))
  expect objection("show {each("ch", "U+", "U+D800", "U+110000", "U+FFFFFFFFFFFFFFFFF")}")
    == "write one character, or its code, as in ñ or U+00F1"
  expect objection("define x a b c:touch d") == ""
  expect objection("define x a b c d e") == "a character can have 3 accents"
  expect objection("define x a:touch b") == ":touch goes on an accent, not on the letter"
}

test "cell sizes" {
  expect objection("cell {each("1 1", "32 64")}") == ""
  expect objection("cell {each("0 8", "33 8", "8 65", "8 x")}")
    == "a cell is from 1 by 1 to 32 by 64"
}

test "a font's name is ASCII words, and its size is counted once they're joined" {
  expect parse("name  Pampa \t Mono2") == :change(:set_name("Pampa Mono2"))
  expect objection("name {"a".repeat(20)}     {"b".repeat(19)}") == ""
  expect objection("name") == "write name WORDS"

  too_long = ["a".repeat(41), "{"a".repeat(20)} {"b".repeat(20)}"]
  for name in too_long[..] + ["Ñandú", "Pampa-Mono", "\"Pampa\"", "a\u{a0}b", "a_b"] {
    expect objection("name {name}") == "a font's name has 1 to 40 ASCII letters, digits and spaces"
  }
}

test "a baseline is one whole number" {
  expect objection("baseline {each("x", "1.5", "99999999999999999999")}")
    == "a baseline is a row of the cell, counted from 0"
  expect objection(each("baseline", "baseline 1 2")) == "write baseline ROW"
}

test "an export takes one scale and draft, in either order" {
  scale = each(2..5)
  face = export.Face { scale }
  expect parse("export {scale}x") == :ask(:export(export.Options { face }))
  expect parse(each("export {scale}x draft", "export draft {scale}x"))
    == :ask(:export(export.Options { face, is_draft: true }))
}

test "an export takes no other word, and none twice" {
  words =
    each("1x", "5x", "02x", "2X", "2", "Draft", "2x 3x", "2x 2x", "draft draft", "2x draft 2x")
  usage = "write export [2x|3x|4x] [bold] [draft]"
  expect objection("export {each("", "bold ")}{words}") == usage
  expect objection("export {each("Bold", "bold bold", "bold 2x bold", "bold draft bold")}") == usage
}

test "a proof's text is the rest of its line" {
  expect parse("proof  el  ñandú") == :ask(:proof("el  ñandú"))
    and parse("proof") == :ask(:proof(""))
}

test "names" {
  expect parse("part die\u{301}resis") == parse("part diéresis")
  expect objection("part a\u{1b}b") == "a name can't have a /, a : or an invisible character"
  expect objection("draw n/\n#\nsave") == "a name has 1 to 64 bytes"
  expect objection("part") == "write part PART"
  expect parse("part \u{fffd}") == :ask(:part("\u{fffd}"))
  expect objection("draw \u{fffd}/\u{fffd}\n#\nanchor a\u{fffd} 0 0\nsave") == ""
}

test "broken bytes may be in a comment or a sample text, and any kind of space is blank" {
  latin_1: [u8; 1] = [0xf1]
  expect is_ignored(concat(["// ", latin_1])) and not is_ignored(latin_1)
  expect parse(concat(["proof a", latin_1])) == :ask(:proof("a\u{fffd}"))
  expect is_ignored(" \u{a0}\u{feff}")
}

test "no line makes the parser panic" (
  command: Command,
  rest: Text,
  drawing: List<Text>,
  bytes: List<u8>,
) {
  lines = (drawing + ["save"]).map(line => copy line.bytes)
  for line in [concat([command.name, " ", rest]), concat([command.name, " ", rest, bytes])] {
    _ = parse(line, lines) catch _ { continue }
  }
}
