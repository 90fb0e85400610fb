// Exporting the regular face.
import tasks
import server/scenarios { kill, start }
import ../main { confirm_first, send, status, with_server }
import ./bdf_file { entry_in, file_in, rows_in, values_in }
import ./fonts { define_n_and_enye, draw_enye_that_fills_its_cell, preview_two_edits }

with scenarios

const small_file = """
  STARTFONT 2.1
  FONT -misc-Pampa Mono-Medium-R-Normal--7-70-72-72-C-30-ISO10646-1
  SIZE 7 72 72
  FONTBOUNDINGBOX 3 7 0 -2
  STARTPROPERTIES 8
  FAMILY_NAME "Pampa Mono"
  PIXEL_SIZE 7
  SPACING "C"
  AVERAGE_WIDTH 30
  CHARSET_REGISTRY "ISO10646"
  CHARSET_ENCODING "1"
  FONT_ASCENT 5
  FONT_DESCENT 2
  ENDPROPERTIES
  CHARS 2
  STARTCHAR U+0020
  ENCODING 32
  SWIDTH 428 0
  DWIDTH 3 0
  BBX 3 7 0 -2
  BITMAP
  00
  00
  00
  00
  00
  00
  00
  ENDCHAR
  STARTCHAR U+00F1
  ENCODING 241
  SWIDTH 428 0
  DWIDTH 3 0
  BBX 3 7 0 -2
  BITMAP
  E0
  00
  C0
  A0
  A0
  00
  00
  ENDCHAR
  ENDFONT
  """

test "an export needs a baseline, and is a BDF file with a space that the font doesn't get" {
  with_server(() => {
    draw_enye_that_fills_its_cell()
    expect send("ana", "export")
      == "ERR baseline: the font has no baseline; set one with baseline ROW"
    for row in [7, -1] {
      expect send("ana", "baseline {row}").starts_with("ERR invalid: ")
    }

    expect send("ana", "baseline 4") == "OK saved"
    expect file_in(send("ana", "export")).has("FAMILY_NAME \"Untitled\"")

    expect send("ana", "name Pampa   Mono") == "OK saved"
    expect send("ana", "list")
      == "  cell 3 7\n  name Pampa Mono\n  baseline 4\n  part n\n  part tilde\n  ñ (U+00F1) = n tilde\nOK"
    expect send("ana", "export")
      == "  {small_file.replace("\n", "\n  ")}\nOK exported 2, left out 0, identical 0"
  })
}

test "a scale grows every dot and size" {
  with_server(() => {
    draw_enye_that_fills_its_cell()
    expect send("ana", "export 5x").starts_with("ERR invalid: ")
    _ = send("ana", "baseline 4\nname Pampa Mono")
    tripled = send("ana", "export 3x")
    lines = [
      "FONT -misc-Pampa Mono-Medium-R-Normal--21-210-72-72-C-90-ISO10646-1",
      "SIZE 21 72 72",
      "FONTBOUNDINGBOX 9 21 0 -6",
      "PIXEL_SIZE 21",
      "AVERAGE_WIDTH 90",
      "FONT_ASCENT 15",
      "FONT_DESCENT 6",
    ]
    for line in lines { expect file_in(tripled).has(line) }
    expect entry_in(tripled, "U+00F1")[1..4] == ["SWIDTH 428 0", "DWIDTH 9 0", "BBX 9 21 0 -6"]
    rows = ["FF80", "0000", "FC00", "E380", "E380", "0000", "0000"]
    expect rows_in(tripled, "U+00F1") == rows.map(row => "{row} {row} {row}").join(" ")

    for words in ["1x", "5x", "2x 3x", "draft draft"] {
      expect send("ana", "export {words}").starts_with("ERR invalid: ")
    }

    for words in ["", "Ñandú", "Pampa-Mono", "a".repeat(41)] {
      expect send("ana", "name {words}").starts_with("ERR invalid: ")
    }

    expect send("ana", "export 3x") == tripled
  })
}

test "an export names its twins, ignores what's waiting, and as a draft names what it leaves out" {
  with_server(() => {
    draw_enye_that_fills_its_cell()
    _ = send("ana", "baseline 4\nname Pampa Mono")
    _ = send("ana", "define n n\ndefine U+F0000 n\ndefine h n")
    _ = send("ana", "draw blank\n.\nsave\ndefine U+00A0 blank")
    whole = send("ana", "export")
    expect values_in(whole, "ENCODING") == ["32", "104", "110", "160", "241", "983040"]
    expect file_in(whole)[..4] == [
      "STARTFONT 2.1",
      "COMMENT U+006E is identical to U+0068",
      "COMMENT U+00A0 is identical to U+0020",
      "COMMENT U+F0000 is identical to U+0068",
    ]
    expect status(whole) == "OK exported 6, left out 0, identical 3"

    // A waiting preview isn't exported, and outlasts both the export and another client's baseline.
    expect status(send("ana", "mark n at 0 3")).starts_with("PREVIEW 4 characters ")
    expect send("ana", "export") == whole
    for request in ["name Other", "baseline 3"] { expect send("ana", request) == confirm_first }
    expect send("other", "baseline 4").ends_with("  identical: h n U+F0000\nOK saved")
    expect status(send("ana", "confirm")) == "OK saved"
    expect status(send("ana", "mark n at 0 2\nconfirm")) == "OK saved"

    // Only the detached characters still fit.
    expect status(send("ana", "detach ñ\ndetach n\nmark n at 1 2\nconfirm")) == "OK saved"
    expect send("ana", "export")
      == "ERR unbuilt: 2 characters are unbuilt, starting with h; try check or export draft"
    draft = send("ana", "export draft")
    expect values_in(draft, "CHARS") == ["4"]
    expect values_in(draft, "COMMENT") == [
      "U+0068 is unbuilt and left out",
      "U+00A0 is identical to U+0020",
      "U+F0000 is unbuilt and left out",
    ]
    expect rows_in(draft, "U+006E") == "00 00 C0 A0 A0 00 00"
    expect status(draft) == "OK exported 4, left out 2, identical 1"
    doubled = send("ana", "export draft 2x")
    expect doubled == send("ana", "export 2x draft") and status(doubled) == status(draft)

    // Her own space isn't replaced by a blank one, even while it's unbuilt.
    expect status(send("ana", "define U+0020 n")) == "OK saved"
    spaceless = send("ana", "export draft")
    expect not values_in(spaceless, "ENCODING").has("32")
    expect status(spaceless) == "OK exported 3, left out 3, identical 0"
    expect status(send("ana", "undefine U+0020")) == "OK saved"

    // The baseline stays where it is while the cell lacks its row.
    expect status(send("ana", "cell 4 4\nconfirm")) == "OK saved"
    expect send("ana", "list").contains("\n  baseline 4\n")
    for request in ["export", "export draft"] {
      expect send("ana", request).starts_with("ERR baseline: ")
    }

    expect status(send("ana", "cell 4 5\nconfirm")) == "OK saved"
    kill()
    start([])
    later = send("later", "export")
    lines = [
      "FAMILY_NAME \"Pampa Mono\"",
      "FONTBOUNDINGBOX 4 5 0 0",
      "FONT_DESCENT 0",
      "SWIDTH 800 0",
    ]
    for line in lines { expect file_in(later).has(line) }
    expect rows_in(later, "U+0068") == "00 00 60 50 50"
    expect status(later) == "OK exported 6, left out 0, identical 2"
  })
}

test "an export is of one moment, while another client edits" {
  with_server(() => {
    define_n_and_enye()
    _ = send("ana", "baseline 4")
    preview_two_edits("client-0")
    before = send("reader", "export")
    replies = simulate(only: [], () => {
      tasks.map_index(3, i => send("client-{i}", if i == 0 { "confirm" } else { "export" }))
    })

    after = send("reader", "export")
    expect replies[0] == "OK saved" and after != before
    for reply in replies[1..] { expect reply == before or reply == after }
  })
}
