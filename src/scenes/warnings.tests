// The unbuilt and identical characters that each edit reports.
import tasks
import server/scenarios { becomes_true, kill, set_disk_fault, start }
import ../main { pictured, save_all, send, with_server }

with scenarios

test "twins are reported after every edit, without being asked for" {
  with_server(() => {
    expect send("client", "draw bar\n#\n#\nsave\ndefine l bar") == "OK saved\nOK saved"
    expect send("client", "define I bar") == "  identical: I l\nOK saved"
    expect send("client", "draw other\n#\nsave") == "  identical: I l\nOK saved"
  })
}

test "warnings are of the font as it is, after a restart, a canceled preview or a failed save" {
  with_server(() => {
    _ = send("ana", "draw bar\n#\nsave\ndefine l bar\ndefine I bar\ndefine x bar bar")
    kill()
    start([])
    warnings = "  unbuilt: x: bar has no hook\n  identical: I l\nOK saved"
    expect send("bea", "name One") == warnings

    expect not send("bea", "undefine I").contains("identical")
    expect send("other", "name Two") == warnings
    set_disk_fault(:full)
    expect send("bea", "confirm").starts_with("ERR storage: ")
    set_disk_fault(:ok)
    expect becomes_true(1m, () => send("other", "name Three") == warnings)

    expect send("bea", "confirm") == "  unbuilt: x: bar has no hook\nOK saved"
    expect send("other", "define x bar\nconfirm")
      .ends_with("confirm or cancel\n  identical: l x\nOK saved")
  })
}

test "when several clients define twins at once, each is warned of all that came before" {
  with_server(() => {
    _ = send("ana", "draw bar\n#\nsave\ndefine a bar")
    replies =
      simulate(only: [], () => tasks.map_index(3, i => send("client-{i}", "define {i} bar")))
    expect replies.map(reply => reply.lines()[0].words().count() - 1).sorted() == [2, 3, 4]
    expect send("ana", "name All") == "  identical: 0 1 2 a\nOK saved"
  })
}

test "the unbuilt come first, and then the twins in order of code, before and after a restart" {
  unbuilt = "  unbuilt: z: dot has no hook\n"
  with_server(() => {
    save_all(["draw dot\n#\nsave", "draw blank\n.\nsave"])
    _ = send("ana", "define c dot\ndefine b dot\ndefine a dot\ndefine y blank\ndefine z dot dot")
    expect pictured(send("ana", "undefine c")) == "c"
    expect send("ana", "confirm") == "{unbuilt}  identical: a b\nOK saved"

    kill()
    start([])
    expect send("later", "define A blank")
      == "{unbuilt}  identical: A y\n  identical: a b\nOK saved"
    expect pictured(send("later", "undefine a")) == "a"
    expect send("later", "confirm") == "{unbuilt}  identical: A y\nOK saved"
  })
}
