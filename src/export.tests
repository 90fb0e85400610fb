import ./helpers { apply, small_font }

fn objection(font: Font) -> Text {
  _ = contents(font, Options {}) catch reason { return "{reason.kind.name}: {reason.message}" }
  ""
}

test "a baseline that the cell has lost is blamed before the unbuilt characters" {
  var font = small_font()
  apply(edit font, ["baseline 4", "cell 8 4"])
  expect objection(font)
    == "baseline: the cell no longer has row 4, the baseline; set one with baseline ROW"

  apply(edit font, ["baseline 3"])
  expect objection(font)
    == "unbuilt: 2 characters are unbuilt, starting with n; try check or export draft"

  apply(edit font, ["cell 8 5", "mark n anchor top 1 -3"])
  expect objection(font)
    == "unbuilt: 1 character is unbuilt, starting with ñ (U+00F1); try check or export draft"
}

test "the space that's added goes in order of code, and never replaces hers" {
  var font = small_font()
  apply(edit font, ["baseline 4", "define U+0009 n"])
  added = contents(font, Options {}).bitmaps
  expect added.map(bitmap => bitmap.character) == ['\t', ' ', 'n', 'ñ'] and added[1].ink == Ink {}

  apply(edit font, ["define U+0020 n"])
  own = contents(font, Options {}).bitmaps
  expect own.size == 4 and own[1].ink == own[2].ink
}

test "a comment names the lowest twin in the file, which may be lower than the added space" {
  var font = small_font()
  apply(edit font, ["baseline 4", "draw blank; .", "define U+0009 blank", "define _ blank"])
  expect contents(font, Options {}).comments == [Comment.twin(' ', '\t'), Comment.twin('_', '\t')]
}

test "hidden kept pixels are left out of a draft, and are identical to nothing" {
  var font = small_font()
  apply(edit font, ["baseline 0", "define m n", "detach m", "detach n", "cell 8 4"])
  draft = contents(font, Options { is_draft: true })
  expect draft.bitmaps == [Bitmap { character: ' ', ink: Ink {} }]
  expect draft.comments == ['m', 'n', 'ñ'].map(c => Comment.left_out(c))
}
