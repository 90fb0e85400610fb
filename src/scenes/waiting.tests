// Several edits that wait together in one preview.
import tasks
import server/scenarios { becomes_true, close, kill, set_disk_fault, start }
import ../main { confirm_first, is_at, nothing_waiting, pictured, send, status, with_server }
import ./fonts { bolder_n, define_n_and_enye, load_demo, preview_two_edits, two_edits_saved }

with scenarios

// Each shape of a part, as `part` prints it.
fn shapes_of(part: Str) -> List<Text> {
  printed = send("ana", "part {part}").trim_suffix("\nOK")
  printed.split_text("  draw ").list()[1..].map(shape => "  draw {shape.trim_end()}")
}

fn with_first_row(shape: Str, row: Str) -> Text {
  var lines = shape.lines().map(line => "{line}")
  lines[1] = "  {row}"
  lines.join("\n")
}

test "a part that's pasted back keeps its edit, since its untouched alternate joins the preview" {
  with_server(() => {
    load_demo()
    shapes = shapes_of("A")
    pointed = with_first_row(shapes[0], "..#..")
    expect pictured(send("ana", pointed)) == "A"
    expect pictured(send("ana", shapes[1])) == "A"
    expect shapes_of("A") == shapes
    expect send("ana", "confirm") == "OK saved"
    expect shapes_of("A") == [pointed, shapes[1]]
  })
}

test "canceling drops every shape that's waiting" {
  with_server(() => {
    load_demo()
    shapes = shapes_of("A")
    expect pictured(send("ana", with_first_row(shapes[0], "#####"))) == "A"
    expect pictured(send("ana", with_first_row(shapes[1], "#####"))) == "A Á"
    expect send("ana", "cancel") == "OK nothing saved"
    expect shapes_of("A") == shapes
  })
}

test "a letter that's moved is still saved after other edits are refused" {
  with_server(() => {
    load_demo()
    expect pictured(send("ana", "mark n at 1 4")) == "n ñ"
    expect send("ana", "detach ñ") == confirm_first
    expect send("ana", "draw m\n##\n#\nsave")
      == "ERR invalid: row 2 has 1 dots, but the first has 2"
    expect send("ana", "confirm") == "OK saved"
    expect send("ana", "show n").contains("  .#.##.\n  .##..#\n")
    expect send("ana", "show ñ").starts_with("  ñ (U+00F1) = n tilde\n")
    expect send("ana", "show ñ").contains("  ..##.#\n  .#..#.\n  ......\n  .#.##.\n")
  })
}

test "edits that undo each other are saved at once" {
  with_server(() => {
    load_demo()
    expect pictured(send("ana", "mark n at 1 4")) == "n ñ"
    expect send("ana", "mark n at 0 4") == "OK saved"
    expect send("ana", "confirm") == nothing_waiting
  })
}

test "another client's new character is shown before the waiting edits change it" {
  with_server(() => {
    load_demo()
    expect pictured(send("ana", "mark n at 1 4")) == "n ñ"
    expect pictured(send("ana", "mark m at 1 4")) == "m n ñ"
    expect status(send("other", "define h n")) == "OK saved"
    again = send("ana", "confirm")
    expect pictured(again) == "h m n ñ" and again.contains("  identical: h n\n")
    expect status(send("ana", "confirm")) == "OK saved"

    kill()
    start([])
    expect is_at("n", "1 4") and is_at("m", "1 4")
  })
}

test "if one waiting edit can no longer be made, none is saved" {
  with_server(() => {
    load_demo()

    // After a restart, the first previews have no cache to go on.
    kill()
    start([])
    expect pictured(send("later", "undefine y")) == "y"
    expect pictured(send("later", "draw ring\n###\n#.#\n###\nsave")) == "y"
    expect pictured(send("later", "draw ring/flat\n###\nsave")) == "y"
    expect send("later", "part ring") == "ERR missing: there's no part named ring"
    expect status(send("second", "undefine b\nconfirm")) == "OK saved"
    expect pictured(send("later", "mark b at 1 2")) == "y"
    expect status(send("second", "erase b")) == "OK saved"
    expect send("later", "confirm") == "ERR missing: there's no part named b"
    expect send("later", "cancel") == "OK nothing saved"
    expect status(send("later", "show y")) == "OK built"
    expect send("later", "part ring") == "ERR missing: there's no part named ring"
  })
}

test "two redrawn letters that are pasted together are both saved" {
  with_server(() => {
    load_demo()
    b = with_first_row(shapes_of("b")[0], "##...")
    d = with_first_row(shapes_of("d")[0], "...##")
    expect send("ana", "{b}\n{d}\nconfirm").ends_with("\nOK saved")
    expect shapes_of("b") == [b] and shapes_of("d") == [d]
  })
}

test "a refused edit or a canceled drawing leaves the preview as it was" {
  with_server(() => {
    define_n_and_enye()
    preview_two_edits("ana")
    requests = ["define m n", "detach ñ", "attach ñ", "undefine n", "erase n", "cell 9 16"]
    for request in requests[..] + ["name Other", "baseline 3"] {
      expect send("ana", request) == confirm_first
    }

    expect send("ana", "draw n\n#\ncancel") == "OK nothing saved"
    expect send("ana", "draw o/short\n#\nsave") == "ERR missing: there's no part named o"
    expect send("ana", "mark n/short at 0 0") == "ERR missing: there's no shape named n/short"
    expect two_edits_saved() == (false, false)

    expect send("ana", "confirm") == "OK saved"
    expect two_edits_saved() == (true, true)
  })
}

test "queries answer from the saved font, and closing the connection drops what's waiting" {
  with_server(() => {
    define_n_and_enye()
    queries = "show ñ\npart n\nlist\ncheck\nproof"
    answers = send("ana", queries)
    expect pictured(send("ana", "define ñ n")) == "ñ"
    expect pictured(send("ana", "draw o\n#\nsave")) == "ñ"
    expect pictured(send("ana", bolder_n)) == "n ñ"
    expect send("ana", queries) == answers

    close("ana")
    expect send("ana", "confirm") == nothing_waiting
    expect send("ana", queries) == answers
  })
}

test "a preview has the final result's warnings, and what any of its edits leaves alone" {
  with_server(() => {
    define_n_and_enye()
    _ = send("ana", "define m n\ndefine ~ tilde\ndetach m\ndetach ñ\ndetach ~")
    expect send("ana", "mark n at 0 2").contains("  detached, so left alone: m ñ (U+00F1)\nPREVIEW")
    expect send("ana", "mark n at 7 2").contains("  unbuilt: n: n leaves the cell\n")
    expect send("ana", "mark tilde at 1 1").contains("  unbuilt: n: n leaves the cell\n")
    expect send("ana", "mark n at 1 2")
      .contains("  detached, so left alone: m ~ ñ (U+00F1)\nPREVIEW")
  })
}

test "edits that the disk has no room for go on waiting" {
  with_server(() => {
    define_n_and_enye()
    preview_two_edits("ana")
    set_disk_fault(:full)
    expect send("ana", "confirm").starts_with("ERR storage: ")
    expect two_edits_saved() == (false, false)

    set_disk_fault(:ok)
    expect becomes_true(1m, () => send("ana", "confirm") == "OK saved")
    expect two_edits_saved() == (true, true)
  })
}

test "whatever fails, edits that wait together are saved all or none" {
  with_server(() => {
    define_n_and_enye()
    preview_two_edits("ana")
    reply = simulate(() => send("ana", "confirm"))
    (first, second) = two_edits_saved()
    expect first == second
    if status(reply) == "OK saved" { expect first }
  })
}

test "when two designers confirm several edits at once, the second's all go on waiting" {
  with_server(() => {
    define_n_and_enye()
    preview_two_edits("client-0")
    expect pictured(send("client-1", "mark n anchor top 2 -2")) == "ñ"
    expect pictured(send("client-1", "draw o\n#\nsave")) == "ñ"
    replies =
      simulate(only: [], () => tasks.map_index(2, i => status(send("client-{i}", "confirm"))))
    second = replies.find_where(reply => reply.starts_with("PREVIEW")) else panic("{replies}")
    expect replies[1 - second] == "OK saved"
    expect two_edits_saved() == (second == 1, second == 1)
    expect (status(send("reader", "part o")) == "OK") == (second == 0)

    expect send("client-{second}", "confirm") == "OK saved"
    expect two_edits_saved() == (true, true) and status(send("reader", "part o")) == "OK"
  })
}
