import ./helpers { apply, small_font }

test "twins are found by their pixels, however they were made" {
  var font = small_font()
  expect warnings(of(font)).is_empty()

  apply(edit font, [
    "draw whole; ..##; .#..; ....; .##.; .#.#; at -1 0",
    "define ŋ whole",
    "draw blank; .",
    "define U+A0 blank",
    "define U+20 blank",
    "define п n",
    "define h n",
  ])
  expect warnings(of(font))
    == ["identical: U+0020 U+00A0", "identical: h n п (U+043F)", "identical: ñ (U+00F1) ŋ (U+014B)"]
}

test "characters with no pixels are reported, but aren't twins" {
  var font = small_font()
  apply(edit font, ["define m n", "mark n at 6 3"])
  expect warnings(of(font)) == [
    "unbuilt: m: n leaves the cell",
    "unbuilt: n: n leaves the cell",
    "unbuilt: ñ (U+00F1): n leaves the cell",
  ]
}

test "a detached character can be a twin" {
  var font = small_font()
  apply(edit font, ["define ŋ n tilde", "detach ŋ"])
  expect warnings(of(font)) == ["identical: ñ (U+00F1) ŋ (U+014B)"]
}

test "a smaller cell doesn't clip a detached character, which comes back when there's room" {
  var font = small_font()
  apply(edit font, ["undefine n", "detach ñ"])
  before = of(font)

  apply(edit font, ["cell 8 4"])
  expect warnings(of(font)) == ["unbuilt: ñ (U+00F1): its own drawing leaves the cell"]

  apply(edit font, ["cell 8 5"])
  expect of(font) == before
}
