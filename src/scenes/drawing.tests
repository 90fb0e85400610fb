// Drawing a shape, marking it and printing it back.
import server/scenarios { power_loss, set_disk_fault, start, write_bytes }
import ../main { one_change, send, status, with_server }

with scenarios

test "a drawing survives a power failure, and prints as it would be typed" {
  with_server(() => {
    expect send("before", "draw tilde\r\n  .#.#\r\n\n// The lower row.\n  #.#.\nsave") == "OK saved"
    expect send("before", "draw tilde/flat\n####\nsave") == "OK saved"

    power_loss()
    start([])
    expect send("after", "part tilde")
      == "  draw tilde\n  .#.#\n  #.#.\n  save\n  draw tilde/flat\n  ####\n  save\nOK"
  })
}

test "points are marked in a drawing or afterward" {
  with_server(() => {
    expect send("client", "draw n\nat 1 4\n##\nanchor top 0 -2\nsave") == "OK saved"
    expect send("client", "mark n anchor top 1 -3") == "OK saved"
    expect send("client", "mark n hook right 0 0") == "OK saved"
    expect send("client", "mark n/short at 0 0") == "ERR missing: there's no shape named n/short"
    expect send("client", "part n")
      == "  draw n\n  ##\n  at 1 4\n  anchor top 1 -3\n  hook right 0 0\n  save\nOK"
  })
}

test "the later of two marks counts, and an unused part is redrawn or erased with no preview" {
  marks = "at 1 1\nanchor t 0 0\nanchor u 1 1\nat 2 3\nanchor t 4 5"
  with_server(() => {
    expect send("ana", "draw p\n#\n{marks}\nsave") == "OK saved"
    expect send("ana", "part p")
      == "  draw p\n  #\n  at 2 3\n  anchor t 4 5\n  anchor u 1 1\n  save\nOK"
    expect send("ana", "draw p\n##\nsave") == "OK saved"
    expect send("ana", "part p") == "  draw p\n  ##\n  save\nOK"
    expect send("ana", "erase p") == "OK saved"
  })
}

test "a drawing that's bad or canceled gets one reply, and isn't saved" {
  with_server(() => {
    expect send("client", "draw n\n##\n#o\n##\nsave")
      == "ERR invalid: line 2 of the drawing isn't a row of # and . or a mark"
    expect send("client", "draw n\n##\ncancel") == "OK nothing saved"
    expect send("client", "draw n/short\n##\nsave") == "ERR missing: there's no part named n"
    expect send("client", "part n") == "ERR missing: there's no part named n"
  })
}

test "a full disk is reported, and the edit isn't seen" {
  with_server(() => {
    set_disk_fault(:full)
    expect send("client", "draw n\n#\nsave").starts_with("ERR storage: ")
    expect send("client", "part n") == "ERR missing: there's no part named n"
  })
}

// ## White space in a drawing

fn uneven(row: Int) -> Text {
  "ERR invalid: row {row} doesn't begin with the same white space as the first; write blanks as dots"
}

test "a slant that's drawn with spaces is refused, and so is any uneven indent" {
  with_server(() => {
    for rows in ["  #\n #\n#", "  .#\n#.", "\t.#\n #."] {
      expect send("ana", "draw acute\n{rows}\nsave") == uneven(2)
    }

    // Only rows are counted, and the indent is blamed before the length.
    expect send("ana", "draw acute\nat 0 0\n##\n\n// Next.\n##\n #\nsave") == uneven(3)
    expect send("ana", "part acute") == "ERR missing: there's no part named acute"
  })
}

test "rows may share any indent, so what part prints can be pasted back" {
  typed = "draw acute\n    ..#  \n    .#.\n\n    #..\nhook top 0 2\nsave\n".replace("\n", "\r\n")
  printed = "  draw acute\n  ..#\n  .#.\n  #..\n  hook top 0 2\n  save"
  with_server(() => {
    expect write_bytes("ana", typed, 5s).bytes() == "OK saved\n"
    expect send("ana", "part acute") == "{printed}\nOK"
    expect send("ana", printed) == "OK saved"
    expect send("ana", "part acute") == "{printed}\nOK"
  })
}

test "a drawing with an uneven indent leaves the preview waiting" {
  with_server(() => {
    expect send("ana", "cell 3 3\ndraw dot\n#\nsave\ndefine x dot")
      == "OK saved\nOK saved\nOK saved"
    expect status(send("ana", "mark dot at 1 1")) == one_change
    expect send("ana", "draw dot\n #\n#\nsave") == uneven(2)
    expect send("ana", "confirm") == "OK saved"
    expect send("ana", "show x") == "  x = dot\n  dot: fits\n  ...\n  .#.\n  ...\nOK built"
  })
}

table Blank       | typed: Str {
  space           | " "
  tab             | "\t"
  form_feed       | "\u{c}"
  carriage_return | "\r"
}

type Blanks = List<Blank> where it.size <= 3

fn typed_blanks(blanks: Blanks) -> Text { blanks.map(blank => blank.typed).join("") }

// What can come between two rows.
table Aside | typed: Str {
  empty     | ""
  comment   | "// #."
  mark      | "at 0 0"
}

data TypedRow {
  own_indent: Blanks?,  // In place of the one that the rows share.
  dots: [Bool; 3],
  ending: Blanks,
  aside: (Blanks, Aside)?,
}

type TypedRows = List<TypedRow> where 1 <= it.size <= 5

test "however a drawing is spaced, it's saved with its dots lined up as typed, or refused" (
  shared_indent: Blanks,
  rows: TypedRows,
  is_even: Bool,
  around: Blanks,
) {
  indents = rows.map(row => {
    typed_blanks(if is_even { shared_indent } else { row.own_indent else shared_indent })
  })

  dots = rows.map(row => row.dots.map(is_inked => if is_inked { "#" } else { "." }).join(""))
  margin = typed_blanks(around)
  var typed = "{margin}draw p{margin}\n"
  for y, row in rows {
    if row.aside is some((indent, aside)) { typed.add("{typed_blanks(indent)}{aside.typed}\n") }
    typed.add("{indents[y]}{dots[y]}{typed_blanks(row.ending)}\n")
  }

  with_server(() => {
    reply = send("ana", "{typed}{margin}save{margin}")
    if indents.find_where(indent => indent != indents[0]) is some(y) {
      expect reply == uneven(y + 1)
      expect send("ana", "part p") == "ERR missing: there's no part named p"
    } else {
      expect reply == "OK saved"
      expect send("ana", "part p") == "  draw p\n  {dots.join("\n  ")}\n  save\nOK"
    }
  })
}
