// These tests run the real main on a simulated network, disk and clock.
import tasks
import server/scenarios { kill, power_loss, start, write_bytes }
import ./scenes/fonts {
  define_n_and_enye, draw_enye_that_fills_its_cell, draw_enye_with_room_for_bold, load_demo,
  preview_two_edits,
}

with scenarios

pub fn with_server(scenario: fn()) { scenarios.run(main, settings: ["--port", "8090"], scenario) }

// Sends lines on the named connection, which stays open, and returns what comes back.
pub fn send(connection: Str, lines: Str) -> Text {
  write_bytes(connection, "{lines}\n", 5s).bytes().utf8_lossy().trim_end()
}

pub fn status(reply: Str) -> Text { reply.lines().last() else "" }

pub const one_change = "PREVIEW 1 character would change; confirm or cancel"
pub const two_changes = "PREVIEW 2 characters would change; confirm or cancel"
pub const nothing_waiting = "ERR missing: there's no preview waiting"

pub const confirm_first =
  "ERR waiting: only draw or mark can join a preview; confirm or cancel first"

pub const too_long = "ERR invalid: that line or drawing is too long"

// The characters that a preview pictures, as in "n ñ". Its status has to count just those.
pub fn pictured(reply: Str) -> Text {
  lines = reply.lines()
  headings =
    lines.filter(line => line.starts_with("  ") and not line.bytes.any(b => b is '.' | ':'))
  names = headings.flat_map(line => line.words().filter(word => word.char_count() == 1))
  count = names.size.with_noun("character", "characters")
  expect status(reply) == "PREVIEW {count} would change; confirm or cancel"
  names.join(" ")
}

pub fn is_at(part: Str, at: Str) -> Bool { send("reader", "part {part}").contains("\n  at {at}\n") }

// Sends edits that need no preview and leave no warning.
pub fn save_all(requests: [Str]) {
  expect send("setup", requests.join("\n")).lines() == List.filled(requests.size, "OK saved")
}

// ## Exports

// The lines of the file in an export's reply.
fn file_in(reply: Str) -> List<Text> {
  reply.lines().filter_map(line => line.strip_prefix("  ").map(rest => "{rest}"))
}

const small_file = """
  STARTFONT 2.1
  FONT -misc-Pampa Mono-Medium-R-Normal--7-70-72-72-C-30-ISO10646-1
  SIZE 7 72 72
  FONTBOUNDINGBOX 3 7 0 -2
  STARTPROPERTIES 8
  FAMILY_NAME "Pampa Mono"
  PIXEL_SIZE 7
  SPACING "C"
  AVERAGE_WIDTH 30
  CHARSET_REGISTRY "ISO10646"
  CHARSET_ENCODING "1"
  FONT_ASCENT 5
  FONT_DESCENT 2
  ENDPROPERTIES
  CHARS 2
  STARTCHAR U+0020
  ENCODING 32
  SWIDTH 428 0
  DWIDTH 3 0
  BBX 3 7 0 -2
  BITMAP
  00
  00
  00
  00
  00
  00
  00
  ENDCHAR
  STARTCHAR U+00F1
  ENCODING 241
  SWIDTH 428 0
  DWIDTH 3 0
  BBX 3 7 0 -2
  BITMAP
  E0
  00
  C0
  A0
  A0
  00
  00
  ENDCHAR
  ENDFONT
  """

test "an export needs a baseline, and is a BDF file with a space that the font doesn't get" {
  with_server(() => {
    draw_enye_that_fills_its_cell()
    expect send("ana", "export")
      == "ERR baseline: the font has no baseline; set one with baseline ROW"
    for row in [7, -1] {
      expect send("ana", "baseline {row}").starts_with("ERR invalid: ")
    }

    expect send("ana", "baseline 4") == "OK saved"
    expect file_in(send("ana", "export")).has("FAMILY_NAME \"Untitled\"")

    expect send("ana", "name Pampa   Mono") == "OK saved"
    expect send("ana", "list")
      == "  cell 3 7\n  name Pampa Mono\n  baseline 4\n  part n\n  part tilde\n  ñ (U+00F1) = n tilde\nOK"
    expect send("ana", "export")
      == "  {small_file.replace("\n", "\n  ")}\nOK exported 2, left out 0, identical 0"
  })
}

// What follows the word on each line of the file that begins with it.
fn values_in(reply: Str, word: Str) -> List<Text> {
  file_in(reply).filter_map(line => line.strip_prefix("{word} ").map(rest => "{rest}"))
}

// A character's lines, from ENCODING to its last row.
fn entry_in(reply: Str, code: Str) -> List<Text> {
  lines = file_in(reply)
  start = lines.find("STARTCHAR {code}") else panic("the file lacks {code}")
  copy lines[start + 1..][..lines[start + 1..].find("ENDCHAR") else panic("{code} doesn't end")]
}

fn rows_in(reply: Str, code: Str) -> Text { entry_in(reply, code)[5..].join(" ") }

test "a scale grows every dot and size" {
  with_server(() => {
    draw_enye_that_fills_its_cell()
    expect send("ana", "export 5x").starts_with("ERR invalid: ")
    _ = send("ana", "baseline 4\nname Pampa Mono")
    tripled = send("ana", "export 3x")
    lines = [
      "FONT -misc-Pampa Mono-Medium-R-Normal--21-210-72-72-C-90-ISO10646-1",
      "SIZE 21 72 72",
      "FONTBOUNDINGBOX 9 21 0 -6",
      "PIXEL_SIZE 21",
      "AVERAGE_WIDTH 90",
      "FONT_ASCENT 15",
      "FONT_DESCENT 6",
    ]
    for line in lines { expect file_in(tripled).has(line) }
    expect entry_in(tripled, "U+00F1")[1..4] == ["SWIDTH 428 0", "DWIDTH 9 0", "BBX 9 21 0 -6"]
    rows = ["FF80", "0000", "FC00", "E380", "E380", "0000", "0000"]
    expect rows_in(tripled, "U+00F1") == rows.map(row => "{row} {row} {row}").join(" ")

    for words in ["1x", "5x", "2x 3x", "draft draft"] {
      expect send("ana", "export {words}").starts_with("ERR invalid: ")
    }

    for words in ["", "Ñandú", "Pampa-Mono", "a".repeat(41)] {
      expect send("ana", "name {words}").starts_with("ERR invalid: ")
    }

    expect send("ana", "export 3x") == tripled
  })
}

test "an export names its twins, ignores what's waiting, and as a draft names what it leaves out" {
  with_server(() => {
    draw_enye_that_fills_its_cell()
    _ = send("ana", "baseline 4\nname Pampa Mono")
    _ = send("ana", "define n n\ndefine U+F0000 n\ndefine h n")
    _ = send("ana", "draw blank\n.\nsave\ndefine U+00A0 blank")
    whole = send("ana", "export")
    expect values_in(whole, "ENCODING") == ["32", "104", "110", "160", "241", "983040"]
    expect file_in(whole)[..4] == [
      "STARTFONT 2.1",
      "COMMENT U+006E is identical to U+0068",
      "COMMENT U+00A0 is identical to U+0020",
      "COMMENT U+F0000 is identical to U+0068",
    ]
    expect status(whole) == "OK exported 6, left out 0, identical 3"

    // A waiting preview isn't exported, and outlasts both the export and another client's baseline.
    expect status(send("ana", "mark n at 0 3")).starts_with("PREVIEW 4 characters ")
    expect send("ana", "export") == whole
    for request in ["name Other", "baseline 3"] { expect send("ana", request) == confirm_first }
    expect send("other", "baseline 4").ends_with("  identical: h n U+F0000\nOK saved")
    expect status(send("ana", "confirm")) == "OK saved"
    expect status(send("ana", "mark n at 0 2\nconfirm")) == "OK saved"

    // Only the detached characters still fit.
    expect status(send("ana", "detach ñ\ndetach n\nmark n at 1 2\nconfirm")) == "OK saved"
    expect send("ana", "export")
      == "ERR unbuilt: 2 characters are unbuilt, starting with h; try check or export draft"
    draft = send("ana", "export draft")
    expect values_in(draft, "CHARS") == ["4"]
    expect values_in(draft, "COMMENT") == [
      "U+0068 is unbuilt and left out",
      "U+00A0 is identical to U+0020",
      "U+F0000 is unbuilt and left out",
    ]
    expect rows_in(draft, "U+006E") == "00 00 C0 A0 A0 00 00"
    expect status(draft) == "OK exported 4, left out 2, identical 1"
    doubled = send("ana", "export draft 2x")
    expect doubled == send("ana", "export 2x draft") and status(doubled) == status(draft)

    // Her own space isn't replaced by a blank one, even while it's unbuilt.
    expect status(send("ana", "define U+0020 n")) == "OK saved"
    spaceless = send("ana", "export draft")
    expect not values_in(spaceless, "ENCODING").has("32")
    expect status(spaceless) == "OK exported 3, left out 3, identical 0"
    expect status(send("ana", "undefine U+0020")) == "OK saved"

    // The baseline stays where it is while the cell lacks its row.
    expect status(send("ana", "cell 4 4\nconfirm")) == "OK saved"
    expect send("ana", "list").contains("\n  baseline 4\n")
    for request in ["export", "export draft"] {
      expect send("ana", request).starts_with("ERR baseline: ")
    }

    expect status(send("ana", "cell 4 5\nconfirm")) == "OK saved"
    kill()
    start([])
    later = send("later", "export")
    lines = [
      "FAMILY_NAME \"Pampa Mono\"",
      "FONTBOUNDINGBOX 4 5 0 0",
      "FONT_DESCENT 0",
      "SWIDTH 800 0",
    ]
    for line in lines { expect file_in(later).has(line) }
    expect rows_in(later, "U+0068") == "00 00 60 50 50"
    expect status(later) == "OK exported 6, left out 0, identical 2"
  })
}

test "an export is of one moment, while another client edits" {
  with_server(() => {
    define_n_and_enye()
    _ = send("ana", "baseline 4")
    preview_two_edits("client-0")
    before = send("reader", "export")
    replies = simulate(only: [], () => {
      tasks.map_index(3, i => send("client-{i}", if i == 0 { "confirm" } else { "export" }))
    })

    after = send("reader", "export")
    expect replies[0] == "OK saved" and after != before
    for reply in replies[1..] { expect reply == before or reply == after }
  })
}

// ## The bold face

const bold_enye = "F8 00 F0 D8 D8 00 00"

test "a bold export has each dot again to its right, and leaves the regular face alone" {
  with_server(() => {
    draw_enye_with_room_for_bold()
    expect send("ana", "export bold").starts_with("ERR baseline: ")
    expect send("ana", "baseline 4") == "OK saved"
    regular_queries = "export\nshow ñ\nproof\ncheck\nlist"
    before = send("ana", regular_queries)

    bold = send("ana", "export bold")
    expect file_in(bold)[1..8] == [
      "FONT -misc-Pampa Mono-Bold-R-Normal--7-70-72-72-C-60-ISO10646-1",
      "SIZE 7 72 72",
      "FONTBOUNDINGBOX 6 7 0 -2",
      "STARTPROPERTIES 9",
      "FAMILY_NAME \"Pampa Mono\"",
      "WEIGHT_NAME \"Bold\"",
      "PIXEL_SIZE 7",
    ]
    expect rows_in(bold, "U+00F1") == bold_enye
    expect rows_in(bold, "U+0020") == "00 00 00 00 00 00 00"
    expect status(bold) == "OK exported 2, left out 0, identical 0"

    regular = send("ana", "export")
    expect regular.contains("-Medium-") and not regular.contains("WEIGHT_NAME")
    expect values_in(regular, "STARTPROPERTIES") == ["8"]
    expect rows_in(regular, "U+00F1") == "F0 00 E0 90 90 00 00"
    expect send("ana", regular_queries) == before
  })
}

test "bold thickens by one dot of the file, after scaling" {
  with_server(() => {
    draw_enye_with_room_for_bold()
    _ = send("ana", "baseline 4")
    doubled = send("ana", "export bold 2x")
    expect doubled == send("ana", "export 2x bold")
    expect values_in(doubled, "FONTBOUNDINGBOX") == ["12 14 0 -4"]
    expect entry_in(doubled, "U+00F1").has("DWIDTH 12 0")
    rows = ["FF80", "0000", "FE00", "E380", "E380", "0000", "0000"]
    expect rows_in(doubled, "U+00F1") == rows.map(row => "{row} {row}").join(" ")
  })
}

test "help offers bold, which is refused if it's misspelled or repeated" {
  with_server(() => {
    expect send("ana", "help")
      .contains("\n  export [2x|3x|4x] [bold] [draft]  print the font as a BDF file\n")
    for words in ["bold bold", "Bold", "italic", "bold 2x 3x"] {
      expect send("ana", "export {words}").starts_with("ERR invalid: ")
    }
  })
}

test "a bold export names its twins, ignores what's waiting, and can be a draft" {
  with_server(() => {
    draw_enye_with_room_for_bold()
    _ = send("ana", "baseline 4\ndefine n n\ndefine h n")
    whole = send("ana", "export bold")
    expect rows_in(whole, "U+006E") == "00 00 F0 D8 D8 00 00"
    expect values_in(whole, "COMMENT") == ["U+006E is identical to U+0068"]
    expect status(whole) == "OK exported 4, left out 0, identical 1"

    expect status(send("ana", "detach ñ\nmark n at 0 5")).starts_with("PREVIEW ")
    expect send("ana", "export bold") == whole

    expect status(send("ana", "confirm")) == "OK saved"
    expect send("ana", "export bold")
      .starts_with("ERR unbuilt: 2 characters are unbuilt, starting with h;")
    draft = send("ana", "export draft bold")
    expect values_in(draft, "COMMENT")
      == ["U+0068 is unbuilt and left out", "U+006E is unbuilt and left out"]
    expect rows_in(draft, "U+00F1") == bold_enye
    expect status(draft) == "OK exported 2, left out 2, identical 0"

    tripled = send("ana", "export bold draft 3x")
    expect status(tripled) == status(draft)
    others = ["bold 3x draft", "draft bold 3x", "draft 3x bold", "3x bold draft", "3x draft bold"]
    for words in others { expect send("ana", "export {words}") == tripled }
  })
}

test "the whole demo has a bold face" {
  with_server(() => {
    load_demo()
    bold = send("ana", "export bold")
    expect status(bold) == "OK exported 34, left out 0, identical 0"
    expect rows_in(bold, "U+00F1") == "00 7C D8 00 F8 EC CC CC CC 00 00"
  })
}

test "a character with no room to thicken has its regular dots in bold, at any scale" {
  scale = each("", "2x", "3x", "4x")
  with_server(() => {
    draw_enye_with_room_for_bold()
    _ = send("ana", "baseline 4\ndraw bar\n######\n#.....\nsave\ndefine _ bar")
    regular = send("ana", "export {scale}")
    expect status(regular) == "OK exported 3, left out 0, identical 0"
    expect rows_in(send("ana", "export bold {scale}"), "U+005F") == rows_in(regular, "U+005F")
    expect send("ana", "check") == "OK 0 warnings"

    // It isn't counted as unbuilt, and its comment goes among the others in order of code.
    _ = send("ana", "define A n n\ndefine z n n\ndefine | bar")
    expect send("ana", "export bold {scale}")
      == "ERR unbuilt: 2 characters are unbuilt, starting with A; try check or export draft"
    draft = send("ana", "export bold draft {scale}")
    expect values_in(draft, "COMMENT") == [
      "U+0041 is unbuilt and left out",
      "U+005F is not thickened",
      "U+007A is unbuilt and left out",
      "U+007C is not thickened",
      "U+007C is identical to U+005F",
    ]
    expect values_in(draft, "ENCODING") == ["32", "95", "124", "241"]
    expect status(draft) == "OK exported 4, left out 2, identical 1, not thickened 2"

    expect status(send("ana", "undefine A\nundefine z\ncell 7 7")) == "OK saved"
    expect rows_in(send("ana", "export bold"), "U+005F") == "FE C0 00 00 00 00 00"
  })
}

test "characters that only thickening makes identical are named, at the scale where they are" {
  with_server(() => {
    _ = send("ana", "cell 4 1\nbaseline 0\ndraw dots\n#.#\nsave\ndraw dash\n###\nsave")
    _ = send("ana", "define - dash\ndefine : dots")
    bold = send("ana", "export bold")
    expect rows_in(bold, "U+002D") == "F0" and rows_in(bold, "U+003A") == "F0"
    expect values_in(bold, "COMMENT") == ["U+003A is identical to U+002D"]
    expect status(bold) == "OK exported 3, left out 0, identical 1"

    for words in ["", "bold 2x", "bold 3x", "bold 4x"] {
      expect status(send("ana", "export {words}")) == "OK exported 3, left out 0, identical 0"
    }

    expect send("ana", "check") == "OK 0 warnings"
  })
}

// The caron is one column from the stem, and the dots of the dieresis are one column apart.
fn draw_close_accents() {
  save_all([
    "cell 4 4",
    "baseline 3",
    "draw l\n#\n#\n#\n#\nanchor side 2 0\nsave",
    "draw caron\n#\nhook side 0 0\nsave",
    "define ľ l caron",
    "draw u\n#.#\n###\nat 0 2\nanchor top 0 -2\nsave",
    "draw dieresis\n#.#\nhook top 0 0\nsave",
    "define ü u dieresis",
  ])
}

const caron_touches = "ERR unbuilt: 1 character is unbuilt, starting with ľ (U+013E); in bold, caron touches l; try export bold draft"

test "thickening makes an accent touch its letter only if she allows it" {
  with_server(() => {
    draw_close_accents()
    expect send("ana", "export bold") == caron_touches
    draft = send("ana", "export bold draft")
    expect values_in(draft, "COMMENT") == ["U+013E is unbuilt and left out"]
    expect rows_in(draft, "U+00FC") == "F0 00 F0 F0"
    expect rows_in(send("ana", "export bold 2x"), "U+013E") == "EE EE E0 E0 E0 E0 E0 E0"

    expect send("ana", "define ľ l caron:touch") == "OK saved"
    expect rows_in(send("ana", "export bold"), "U+013E") == "F0 C0 C0 C0"

    // One that's unbuilt only in bold is counted along with one that's unbuilt in both faces.
    _ = send("ana", "define ľ l caron\ndefine A l l")
    expect send("ana", "export bold")
      == "ERR unbuilt: 2 characters are unbuilt, starting with A; try check or export draft"
  })
}

test "a detached character's accent is told from its letter, after redrawing and a power failure" {
  with_server(() => {
    draw_close_accents()
    _ = send("ana", "detach ľ\ndetach ü")
    for part in ["l", "caron", "u", "dieresis"] {
      expect send("ana", "draw {part}\n#\nsave") == "OK saved"
    }

    power_loss()
    start([])
    expect send("later", "export bold") == caron_touches
    expect rows_in(send("later", "export bold draft"), "U+00FC") == "F0 00 F0 F0"
  })
}

const unthickened_underscore = "U+005F is not thickened"

test "a full-width underscore has its regular dots in bold, and the file says so" {
  with_server(() => {
    load_demo()
    expect send("ana", "draw under\n######\nat 0 10\nsave\ndefine _ under") == "OK saved\nOK saved"
    bold = send("ana", "export bold")
    expect status(bold) == "OK exported 35, left out 0, identical 0, not thickened 1"
    expect values_in(bold, "COMMENT") == [unthickened_underscore]
    expect rows_in(bold, "U+005F") == "{"00 ".repeat(10)}FC"
    expect send("ana", "export bold draft") == bold

    doubled = send("ana", "export bold 2x")
    expect status(doubled) == status(bold)
    expect values_in(doubled, "COMMENT") == [unthickened_underscore]
    expect rows_in(doubled, "U+005F") == "{"0000 ".repeat(20)}FFF0 FFF0"

    regular = send("ana", "export")
    expect status(regular) == "OK exported 35, left out 0, identical 0"
    expect values_in(regular, "COMMENT").is_empty()

    // Thickening makes a shorter dash just as long, unless there's a scale.
    expect send("ana", "draw dash\n#####\nat 0 10\nsave\ndefine - dash") == "OK saved\nOK saved"
    twins = send("ana", "export bold")
    expect values_in(twins, "COMMENT") == [unthickened_underscore, "U+005F is identical to U+002D"]
    expect status(twins) == "OK exported 36, left out 0, identical 1, not thickened 1"
    expect status(send("ana", "export bold 2x"))
      == "OK exported 36, left out 0, identical 0, not thickened 1"

    expect send("ana", "cell 7 11") == "OK saved"
    wider = send("ana", "export bold")
    expect values_in(wider, "COMMENT").is_empty() and rows_in(wider, "U+005F").ends_with(" FE")
    expect status(wider) == "OK exported 36, left out 0, identical 0"
  })
}

test "a close accent in the last column stays apart, since its character isn't thickened" {
  with_server(() => {
    _ = send("ana", "cell 6 4\nbaseline 3\ndraw l\n#\n#\n#\nat 3 0\nanchor r 2 0\nsave")
    _ = send("ana", "draw caron\n#\nhook r 0 0\nsave\ndefine ľ l caron")
    bold = send("ana", "export bold")
    expect status(bold) == "OK exported 2, left out 0, identical 0, not thickened 1"
    expect rows_in(bold, "U+013E") == "14 10 10 00"

    expect send("ana", "detach ľ") == "OK saved"
    expect send("ana", "export bold") == bold

    expect send("ana", "cell 7 4") == "OK saved"
    expect send("ana", "export bold") == caron_touches
  })
}
