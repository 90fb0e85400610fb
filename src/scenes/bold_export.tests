// Exporting the bold face.
import server/scenarios { power_loss, start }
import ../main { save_all, send, status, with_server }
import ./bdf_file { entry_in, file_in, rows_in, values_in }
import ./fonts { draw_enye_with_room_for_bold, load_demo }

with scenarios

const bold_enye = "F8 00 F0 D8 D8 00 00"

test "a bold export has each dot again to its right, and leaves the regular face alone" {
  with_server(() => {
    draw_enye_with_room_for_bold()
    expect send("ana", "export bold").starts_with("ERR baseline: ")
    expect send("ana", "baseline 4") == "OK saved"
    regular_queries = "export\nshow ñ\nproof\ncheck\nlist"
    before = send("ana", regular_queries)

    bold = send("ana", "export bold")
    expect file_in(bold)[1..8] == [
      "FONT -misc-Pampa Mono-Bold-R-Normal--7-70-72-72-C-60-ISO10646-1",
      "SIZE 7 72 72",
      "FONTBOUNDINGBOX 6 7 0 -2",
      "STARTPROPERTIES 9",
      "FAMILY_NAME \"Pampa Mono\"",
      "WEIGHT_NAME \"Bold\"",
      "PIXEL_SIZE 7",
    ]
    expect rows_in(bold, "U+00F1") == bold_enye
    expect rows_in(bold, "U+0020") == "00 00 00 00 00 00 00"
    expect status(bold) == "OK exported 2, left out 0, identical 0"

    regular = send("ana", "export")
    expect regular.contains("-Medium-") and not regular.contains("WEIGHT_NAME")
    expect values_in(regular, "STARTPROPERTIES") == ["8"]
    expect rows_in(regular, "U+00F1") == "F0 00 E0 90 90 00 00"
    expect send("ana", regular_queries) == before
  })
}

test "bold thickens by one dot of the file, after scaling" {
  with_server(() => {
    draw_enye_with_room_for_bold()
    _ = send("ana", "baseline 4")
    doubled = send("ana", "export bold 2x")
    expect doubled == send("ana", "export 2x bold")
    expect values_in(doubled, "FONTBOUNDINGBOX") == ["12 14 0 -4"]
    expect entry_in(doubled, "U+00F1").has("DWIDTH 12 0")
    rows = ["FF80", "0000", "FE00", "E380", "E380", "0000", "0000"]
    expect rows_in(doubled, "U+00F1") == rows.map(row => "{row} {row}").join(" ")
  })
}

test "help offers bold, which is refused if it's misspelled or repeated" {
  with_server(() => {
    expect send("ana", "help")
      .contains("\n  export [2x|3x|4x] [bold] [draft]  print the font as a BDF file\n")
    for words in ["bold bold", "Bold", "italic", "bold 2x 3x"] {
      expect send("ana", "export {words}").starts_with("ERR invalid: ")
    }
  })
}

test "a bold export names its twins, ignores what's waiting, and can be a draft" {
  with_server(() => {
    draw_enye_with_room_for_bold()
    _ = send("ana", "baseline 4\ndefine n n\ndefine h n")
    whole = send("ana", "export bold")
    expect rows_in(whole, "U+006E") == "00 00 F0 D8 D8 00 00"
    expect values_in(whole, "COMMENT") == ["U+006E is identical to U+0068"]
    expect status(whole) == "OK exported 4, left out 0, identical 1"

    expect status(send("ana", "detach ñ\nmark n at 0 5")).starts_with("PREVIEW ")
    expect send("ana", "export bold") == whole

    expect status(send("ana", "confirm")) == "OK saved"
    expect send("ana", "export bold")
      .starts_with("ERR unbuilt: 2 characters are unbuilt, starting with h;")
    draft = send("ana", "export draft bold")
    expect values_in(draft, "COMMENT")
      == ["U+0068 is unbuilt and left out", "U+006E is unbuilt and left out"]
    expect rows_in(draft, "U+00F1") == bold_enye
    expect status(draft) == "OK exported 2, left out 2, identical 0"

    tripled = send("ana", "export bold draft 3x")
    expect status(tripled) == status(draft)
    others = ["bold 3x draft", "draft bold 3x", "draft 3x bold", "3x bold draft", "3x draft bold"]
    for words in others { expect send("ana", "export {words}") == tripled }
  })
}

test "the whole demo has a bold face" {
  with_server(() => {
    load_demo()
    bold = send("ana", "export bold")
    expect status(bold) == "OK exported 34, left out 0, identical 0"
    expect rows_in(bold, "U+00F1") == "00 7C D8 00 F8 EC CC CC CC 00 00"
  })
}

test "characters that only thickening makes identical are named, at the scale where they are" {
  with_server(() => {
    _ = send("ana", "cell 4 1\nbaseline 0\ndraw dots\n#.#\nsave\ndraw dash\n###\nsave")
    _ = send("ana", "define - dash\ndefine : dots")
    bold = send("ana", "export bold")
    expect rows_in(bold, "U+002D") == "F0" and rows_in(bold, "U+003A") == "F0"
    expect values_in(bold, "COMMENT") == ["U+003A is identical to U+002D"]
    expect status(bold) == "OK exported 3, left out 0, identical 1"

    for words in ["", "bold 2x", "bold 3x", "bold 4x"] {
      expect status(send("ana", "export {words}")) == "OK exported 3, left out 0, identical 0"
    }

    expect send("ana", "check") == "OK 0 warnings"
  })
}

// ## Characters with ink in the last column

const unthickened_underscore = "U+005F is not thickened"

// Loads the demo, and adds an underscore whose last row fills the cell's.
fn load_demo_with_underscore(upper_row: Str) {
  load_demo()
  save_all(["draw under\n{upper_row}\n######\nat 0 9\nsave", "define _ under"])
}

test "a full-width character has its regular dots in bold, at any scale, and the file says so" {
  (scale, word, rows) = each(
    (1, "", ["00", "80", "FC"]),
    (2, "2x", ["0000", "C000", "FFF0"]),
    (3, "3x", ["000000", "E00000", "FFFFC0"]),
    (4, "4x", ["000000", "F00000", "FFFFFF"]),
  )
  regular_rows = (List.filled(9, rows[0]) + rows[1..]).flat_map(row => List.filled(scale, row))
  with_server(() => {
    load_demo_with_underscore(upper_row: "#.....")
    bold = send("ana", "export bold {word}")
    expect status(bold) == "OK exported 35, left out 0, identical 0, not thickened 1"
    expect values_in(bold, "COMMENT") == [unthickened_underscore]
    expect rows_in(bold, "U+005F") == regular_rows.join(" ")
    expect send("ana", "export bold draft {word}") == bold

    regular = send("ana", "export {word}")
    expect status(regular) == "OK exported 35, left out 0, identical 0"
    expect values_in(regular, "COMMENT").is_empty()
    expect rows_in(regular, "U+005F") == regular_rows.join(" ")
    expect send("ana", "check") == "OK 0 warnings"

    // A wider cell gives it room.
    expect send("ana", "cell 7 11") == "OK saved"
    expect rows_in(send("ana", "export bold"), "U+005F") == "{"00 ".repeat(9)}C0 FE"
  })
}

test "a full-width character isn't counted as unbuilt, and its comment goes in order of code" {
  scale = each("", "2x", "3x", "4x")
  with_server(() => {
    draw_enye_with_room_for_bold()
    save_all(["baseline 4", "draw bar\n######\nsave", "define _ bar"])
    _ = send("ana", "define A n n\ndefine z n n\ndefine | bar")
    expect send("ana", "export bold {scale}")
      == "ERR unbuilt: 2 characters are unbuilt, starting with A; try check or export draft"
    draft = send("ana", "export bold draft {scale}")
    expect values_in(draft, "COMMENT") == [
      "U+0041 is unbuilt and left out",
      "U+005F is not thickened",
      "U+007A is unbuilt and left out",
      "U+007C is not thickened",
      "U+007C is identical to U+005F",
    ]
    expect values_in(draft, "ENCODING") == ["32", "95", "124", "241"]
    expect status(draft) == "OK exported 4, left out 2, identical 1, not thickened 2"
  })
}

test "thickening makes a shorter dash the underscore's twin, unless there's a scale or more room" {
  with_server(() => {
    load_demo_with_underscore(upper_row: "......")
    save_all(["draw dash\n#####\nat 0 10\nsave", "define - dash"])
    twins = send("ana", "export bold")
    expect values_in(twins, "COMMENT") == [unthickened_underscore, "U+005F is identical to U+002D"]
    expect status(twins) == "OK exported 36, left out 0, identical 1, not thickened 1"
    expect status(send("ana", "export bold 2x"))
      == "OK exported 36, left out 0, identical 0, not thickened 1"

    expect send("ana", "cell 7 11") == "OK saved"
    wider = send("ana", "export bold")
    expect values_in(wider, "COMMENT").is_empty() and rows_in(wider, "U+005F").ends_with(" FE")
    expect status(wider) == "OK exported 36, left out 0, identical 0"
  })
}

// ## Accents that thickening would bring too close

// The caron is one column from the stem, and the dots of the dieresis are one column apart.
fn draw_close_accents() {
  save_all([
    "cell 4 4",
    "baseline 3",
    "draw l\n#\n#\n#\n#\nanchor side 2 0\nsave",
    "draw caron\n#\nhook side 0 0\nsave",
    "define ľ l caron",
    "draw u\n#.#\n###\nat 0 2\nanchor top 0 -2\nsave",
    "draw dieresis\n#.#\nhook top 0 0\nsave",
    "define ü u dieresis",
  ])
}

const caron_touches = "ERR unbuilt: 1 character is unbuilt, starting with ľ (U+013E); in bold, caron touches l; try export bold draft"

test "thickening makes an accent touch its letter only if she allows it" {
  with_server(() => {
    draw_close_accents()
    expect send("ana", "export bold") == caron_touches
    draft = send("ana", "export bold draft")
    expect values_in(draft, "COMMENT") == ["U+013E is unbuilt and left out"]
    expect rows_in(draft, "U+00FC") == "F0 00 F0 F0"
    expect rows_in(send("ana", "export bold 2x"), "U+013E") == "EE EE E0 E0 E0 E0 E0 E0"

    expect send("ana", "define ľ l caron:touch") == "OK saved"
    expect rows_in(send("ana", "export bold"), "U+013E") == "F0 C0 C0 C0"

    // One that's unbuilt only in bold is counted along with one that's unbuilt in both faces.
    _ = send("ana", "define ľ l caron\ndefine A l l")
    expect send("ana", "export bold")
      == "ERR unbuilt: 2 characters are unbuilt, starting with A; try check or export draft"
  })
}

test "a detached character's accent is told from its letter, after redrawing and a power failure" {
  with_server(() => {
    draw_close_accents()
    _ = send("ana", "detach ľ\ndetach ü")
    for part in ["l", "caron", "u", "dieresis"] {
      expect send("ana", "draw {part}\n#\nsave") == "OK saved"
    }

    power_loss()
    start([])
    expect send("later", "export bold") == caron_touches
    expect rows_in(send("later", "export bold draft"), "U+00FC") == "F0 00 F0 F0"
  })
}

test "a close accent in the last column stays apart, since its character isn't thickened" {
  with_server(() => {
    _ = send("ana", "cell 6 4\nbaseline 3\ndraw l\n#\n#\n#\nat 3 0\nanchor r 2 0\nsave")
    _ = send("ana", "draw caron\n#\nhook r 0 0\nsave\ndefine ľ l caron")
    bold = send("ana", "export bold")
    expect status(bold) == "OK exported 2, left out 0, identical 0, not thickened 1"
    expect rows_in(bold, "U+013E") == "14 10 10 00"

    expect send("ana", "detach ľ") == "OK saved"
    expect send("ana", "export bold") == bold

    expect send("ana", "cell 7 4") == "OK saved"
    expect send("ana", "export bold") == caron_touches
  })
}
