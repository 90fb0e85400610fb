import ./helpers { apply, small_font }
import ./refusal { Refusal }

test "a character with no pixels can't be detached" {
  var font = small_font()
  apply(edit font, ["mark n at 0 0"])
  expect apply(edit font, ["detach ñ"]) fails Refusal { kind: :invalid, .. }
}

test "defining a detached character again attaches it" {
  var font = small_font()
  apply(edit font, ["detach ñ", "define ñ n tilde"])
  expect font.character('ñ').detached is none
}
