import error
import system { FakeDisk, FakeEnv }
import server/rules
import ./helpers { apply, small_font }
import ./refusal { Refusal }

test "a character with no pixels can't be detached" {
  var font = small_font()
  apply(edit font, ["mark n at 0 0"])
  expect apply(edit font, ["detach ñ"]) fails Refusal { kind: :invalid, .. }
}

test "defining a detached character again attaches it" {
  var font = small_font()
  apply(edit font, ["detach ñ", "define ñ n tilde"])
  expect font.character('ñ').detached is none
}

test "a part can't be erased while a character names it, even a detached one" {
  var font = small_font()
  apply(edit font, ["detach ñ", "draw tilde/flat; #", "erase tilde/flat"])
  expect font.part("tilde").shapes.size == 1
  expect apply(edit font, ["erase tilde"]) fails Refusal {
    kind: :in_use,
    message: "tilde is part of ñ (U+00F1)",
  }

  apply(edit font, ["undefine ñ", "erase tilde"])
  expect font.parts.all().keys() == ["n"] and font.characters.all().keys() == ['n']
}

test "a character that names a part twice is counted once among its users, in order of code" {
  var font = small_font()
  apply(edit font, ["define x tilde tilde tilde", "define a n tilde", "define ñ n"])
  expect font.users_of("tilde") == ['a', 'x']
}

test "a part has room for three alternates, which keep their order when they're redrawn" {
  var font = small_font()
  apply(edit font, ["draw n/c; #", "draw n/a; #", "draw n/b; #", "draw n/c; ##"])
  expect font.part("n").shapes.map(shape => shape.name.text()) == ["n", "n/c", "n/a", "n/b"]
  expect apply(edit font, ["draw n/d; #"]) fails Refusal { kind: :full, .. }
}

test "a full font refuses more, but what it has can still be edited" {
  var font = Font()
  for i in 0..4_096 {
    apply(edit font, ["draw p{i}; #", "define U+{i.hex(4)} p{i}"])
  }

  expect apply(edit font, ["draw more; #"]) fails Refusal { kind: :full, .. }
  expect apply(edit font, ["define U+1000 p0"]) fails Refusal { kind: :full, .. }
  apply(edit font, ["draw p0; ##", "draw p0/short; #", "define ñ p0"])
}

test "the store refuses a change that would leave a recipe without its part"
    with Fs, Disk, FileInfo, FileControl = FakeDisk.new(), Env = FakeEnv {} {
  with saved_state.Store = database.open_in("data") {
    database.change(rules.no_caller(), (font, _) => apply(edit font, ["draw n; #", "define n n"]))

    stray = Character { recipe: [characters.Ingredient { part: "m" }] }
    expect database.change(
      rules.no_caller(),
      (font, _) => font.characters.put('m', stray),
    ) fails error.Error { status: 500, .. }
    expect database.change(rules.no_caller(), (font, _) => {
      font.parts.remove("n")
    }) fails error.Error { status: 500, .. }

    saved = database.state()
    expect saved.parts.all().keys() == ["n"] and saved.characters.all().keys() == ['n']
  }
}
