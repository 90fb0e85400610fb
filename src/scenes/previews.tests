// Previewing one edit, and confirming or canceling it.
import tasks
import server/scenarios
import ../main { nothing_waiting, pictured, save_all, send, status, two_changes, with_server }
import ./fonts { bolder_n, define_n_and_enye, is_bolder }

with scenarios

test "saving a letter previews its characters, and changes them only when confirmed" {
  with_server(() => {
    define_n_and_enye()
    preview = send("ana", bolder_n)
    expect preview.lines()[..6] == [
      "  n                      ñ (U+00F1)",
      "  ........   ........    .##.....   .##.....",
      "  ........   ........    #.......   #.......",
      "  ........   ........    ........   ........",
      "  ##......   ###.....    ##......   ###.....",
      "  #.#.....   #.#.....    #.#.....   #.#.....",
    ]
    expect status(preview) == two_changes
    expect not is_bolder("n") and not is_bolder("ñ")
    expect send("other", "confirm") == nothing_waiting

    expect send("ana", "confirm") == "OK saved"
    expect is_bolder("n") and is_bolder("ñ")
  })
}

test "a preview ends with cancel" {
  with_server(() => {
    define_n_and_enye()
    _ = send("ana", bolder_n)
    expect send("ana", "cancel") == "OK nothing saved"
    expect send("ana", "confirm") == nothing_waiting
    expect not is_bolder("n")
  })
}

test "a preview warns of what the edit would break" {
  with_server(() => {
    define_n_and_enye()
    preview = send("ana", "mark n at 0 2")
    expect preview.contains("unbuilt: ñ (U+00F1): tilde leaves the cell")
    expect preview.contains(".##.....   ░░░░░░░░")
    expect send("ana", "cancel") == "OK nothing saved"
    expect send("ana", "define ñ n").contains("identical: n ñ (U+00F1)")
  })
}

test "a character that's added after a preview is shown before it's changed" {
  with_server(() => {
    define_n_and_enye()
    expect status(send("ana", bolder_n)) == two_changes
    _ = send("other", "define m n")
    expect status(send("ana", "confirm")) == "PREVIEW 3 characters would change; confirm or cancel"
    expect not is_bolder("m")

    _ = send("other", "draw unrelated\n#\nsave")
    expect status(send("ana", "confirm")) == "OK saved"
    expect is_bolder("m")
  })
}

test "when two designers confirm at once, the second sees a new preview" {
  with_server(() => {
    define_n_and_enye()
    expect status(send("client-0", bolder_n)) == two_changes
    expect status(send("client-1", "mark n at 1 3")) == two_changes
    replies =
      simulate(only: [], () => tasks.map_index(2, i => status(send("client-{i}", "confirm"))))
    expect replies.sorted() == ["OK saved", two_changes]
  })
}

test "whatever fails, an edit reaches all of its characters or none, and a saved one is kept" {
  with_server(() => {
    define_n_and_enye()
    reply = simulate(() => send("ana", "{bolder_n}\nconfirm"))
    expect is_bolder("n") == is_bolder("ñ")
    if status(reply) == "OK saved" { expect is_bolder("n") }
  })
}

test "a drawing that's confirmed replaces even a mark that another client has just set" {
  with_server(() => {
    save_all(["draw n\n#\nsave", "define n n"])
    expect pictured(send("ana", "draw n\n##\nsave")) == "n"
    expect send("other", "mark n anchor bottom 0 2") == "OK saved"
    expect send("ana", "confirm") == "OK saved"
    expect send("ana", "part n") == "  draw n\n  ##\n  save\nOK"
  })
}
