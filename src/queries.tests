import ./helpers { apply, small_font }
import ./refusal { Refusal }

// The reply's lines, without their indentation or the rows that have no ink.
fn ask(font: Font, query: Query) -> List<Text> {
  answer(font, query)
    .lines()
    .map(line => "{line.trim_prefix("  ")}")
    .filter(line => line != "........")
}

test "a character follows its parts" {
  var font = small_font()
  expect ask(font, :show('ñ')) == [
    "ñ (U+00F1) = n tilde",
    "n + tilde: fits",
    ".##.....",
    "#.......",
    "##......",
    "#.#.....",
    "OK built",
  ]

  apply(edit font, ["mark n anchor top 2 -2"])
  expect ask(font, :show('ñ'))[2..4] == ["..##....", ".#......"]
}

test "ink that would be clipped is drawn outside the cell, until an alternate fits" {
  var font = small_font()
  apply(edit font, ["mark n at 0 2"])
  expect ask(font, :show('ñ'))[1..]
    == ["n + tilde: tilde leaves the cell", " XX", "#.......", "##......", "#.#.....", "OK unbuilt"]

  apply(edit font, ["draw tilde/flat; ###; hook top 1 0"])
  expect ask(font, :show('ñ'))[1..4]
    == ["n + tilde: tilde leaves the cell", "n + tilde/flat: fits", "###....."]
}

test "the dots that touch are marked, until she allows it" {
  var font = small_font()
  apply(edit font, ["mark n anchor top 1 -1"])
  expect ask(font, :show('ñ'))[1..5]
    == ["n + tilde: tilde touches n", ".##.....", "X.......", "##......"]

  apply(edit font, ["define ñ n tilde:touch"])
  expect ask(font, :show('ñ')).last() == "OK built"
}

test "an accent that can't be attached is named" {
  var font = small_font()
  apply(edit font, ["define x n n", "mark tilde hook side 0 0"])
  expect ask(font, :show('x'))[1..] == ["n + n: n has no hook", "OK unbuilt"]
  expect ask(font, :show('ñ'))[1] == "n + tilde: tilde finds no anchor named side"
}

test "a recipe can't name a part that isn't drawn" {
  var font = small_font()
  expect apply(edit font, ["define ü u dieresis"]) fails Refusal { kind: :missing, .. }
  expect answer(font, :show('ü')) fails Refusal { kind: :missing, .. }
}

test "list, check and show" {
  var font = small_font()
  expect ask(font, :check) == ["OK 0 warnings"]

  apply(edit font, ["draw n/short; #", "define m n"])
  expect ask(font, :list)
    == ["cell 8 16", "part n n/short", "part tilde", "m = n", "n = n", "ñ (U+00F1) = n tilde", "OK"]
  expect ask(font, :check) == ["identical: m n", "OK 1 warning"]
  expect ask(font, :show('n')).has("identical: m n")
}

test "help says that confirm and cancel cover all the waiting edits" {
  lines = ask(Font(), :help).map(line => line.words().list().join(" "))
  expect lines.has("confirm save all the waiting edits")
  expect lines.has("cancel drop all the waiting edits")
}
