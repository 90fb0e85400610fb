// Returns the reason why a request is refused, or "" if it isn't.
fn objection(request: Str) -> Text {
  lines = request.lines().map(line => "{line}")
  _ = parse(lines[0], lines[1..]) catch reason { return reason.message }
  ""
}

test "a drawing that wouldn't be kept whole is refused" {
  widest = "#".repeat(32)
  expect objection("draw n\n{"{widest}\n".repeat(64)}save") == ""
  expect objection("draw n\n{widest}#\nsave") == "a row has 1 to 32 dots"
  expect objection("draw n\n{"#\n".repeat(65)}save") == "a drawing has 1 to 64 rows"
  expect objection("draw n\nsave") == "a drawing has 1 to 64 rows"
  expect objection("draw n\n##\n###\nsave") == "row 2 has 3 dots, but the first has 2"
}

test "names" {
  expect parse("part die\u{301}resis") == parse("part diéresis")
  expect objection("part a\u{1b}b") == "a name can't have a /, a : or an invisible character"
  expect objection("draw n/\n#\nsave") == "a name has 1 to 64 bytes"
  expect objection("part") == "write part PART"
}

test "no line makes the parser panic" (command: Command, rest: Text, drawing: List<Text>) {
  _ = parse("{command.name} {rest}", drawing + ["save"]) catch _ { return }
}
