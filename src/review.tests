import ./helpers { edit_of, small_font }

// The characters that the command would change.
fn previewed(font: Font, command: Str) -> Text {
  var draft = copy font
  _ = apply(edit draft, [edit_of(command)], []) catch Preview(preview) {
    return preview.changes.map(change => "{change.character}").join("")
  }

  ""
}

test "a preview has just the characters whose pixels would change" {
  font = small_font()
  expect previewed(font, "draw n; ###; #.#; at 0 3; anchor top 1 -2") == "nñ"
  expect previewed(font, "mark n anchor top 2 -2") == "ñ"
  expect previewed(font, "draw n; ##.; #.#; at 0 3") == "ñ"
  expect previewed(font, "define n tilde") == "n"
  expect previewed(font, "undefine n") == "n"
  expect previewed(font, "cell 2 16") == "nñ"
  expect previewed(font, "cell 3 5") == ""
  expect previewed(font, "mark n anchor bottom 1 2") == ""
  expect previewed(font, "draw n/short; #") == ""
  expect previewed(font, "define m n") == ""
}

test "an alternate that rescues a character is a change" {
  var font = small_font()
  helpers.apply(edit font, ["mark n at 0 2"])
  expect previewed(font, "draw tilde/flat; ###; hook top 1 0") == "ñ"
}

test "a detached character that's unbuilt doesn't lose its kept pixels without a preview" {
  var font = small_font()
  helpers.apply(edit font, ["detach ñ", "cell 8 4"])
  expect previewed(font, each("undefine ñ", "attach ñ", "define ñ n tilde")) == "ñ"
}
