import ./helpers { apply, small_font }

fn tiny_font() -> Font {
  var font = small_font()
  apply(edit font, ["cell 4 5"])
  font
}

test "a proof prints the text, and ranks its characters" {
  expect proof_sheet(tiny_font(), "n {each("ñ", "n\u{303}")}é") == [
    "        ▄▀▀ ░░░░",
    "▄▄      ▄▄  ░░░░",
    "▀ ▀     ▀ ▀ ░░░░",
    "1. n and ñ (U+00F1): 57% alike, 3 dots apart",
    "undefined: é (U+00E9)",
  ]
}

test "with no text it proofs the whole font" {
  expect proof_sheet(tiny_font(), "") == proof_sheet(tiny_font(), "nñ")
  expect proof_sheet(Font(), "").is_empty()
}

test "twins are reported even if the text has neither" {
  var font = tiny_font()
  apply(edit font, ["define m n"])
  expect proof_sheet(font, "ñ").last() == "identical: m n"
}

test "long text wraps at spaces, and a long word loses no letters" {
  font = tiny_font()
  expect proof_sheet(font, "{"n".repeat(10)} {"n".repeat(10)}")
    == proof_sheet(font, "n".repeat(10)) + proof_sheet(font, "n".repeat(10))
  expect proof_sheet(font, "n".repeat(20))
    == proof_sheet(font, "n".repeat(19)) + proof_sheet(font, "n")
}

test "any text can be proofed" (text: Text) { _ = proof_sheet(tiny_font(), text) }
