import system { FakeDisk, FakeEnv }
import ./export
import ./helpers { edit_of }

// Returns the reply's status line.
fn Session.send(edit self, request: Request, has_memory: Bool = true) -> Text {
  @respond(request, _ => has_memory).lines().last() else ""
}

fn change(command: Str) -> Request { :change(edit_of(command)) }

test "a preview that there's no memory to show isn't approved by the next confirm"
    with Fs, Disk, FileInfo, FileControl = FakeDisk.new(), Env = FakeEnv {} {
  no_memory = "ERR busy: the server hasn't enough memory for the reply"
  with saved_state.Store = database.open_in("data") {
    var ana = Session(), bea = Session()
    for command in ["draw n; #", "define n n"] {
      expect ana.send(change(command), has_memory: false) == "OK saved"
    }

    expect ana.send(change("mark n at 1 1"), has_memory: false) == no_memory
    expect ana.send(:confirm) == "ERR missing: there's no preview waiting"

    expect ana.send(change("mark n at 1 1")).starts_with("PREVIEW 1 ")
    expect bea.send(change("define m n")) == "OK saved"
    expect ana.send(:confirm, has_memory: false) == no_memory
    expect ana.send(:confirm).starts_with("PREVIEW 2 ")
    expect ana.send(:confirm, has_memory: false) == "OK saved"
  }
}

test "an export is refused for lack of memory only if nothing else is wrong with it"
    with Fs, Disk, FileInfo, FileControl = FakeDisk.new(), Env = FakeEnv {} {
  whole: Request = :ask(:export(export.Options {}))
  draft: Request = :ask(:export(export.Options { is_draft: true }))
  with saved_state.Store = database.open_in("data") {
    var ana = Session()
    for command in ["draw n; #; at 8 0", "define n n"] { _ = ana.send(change(command)) }
    expect ana.send(whole, has_memory: false).starts_with("ERR baseline: ")
    expect ana.send(change("baseline 4"), has_memory: false) == "OK saved"
    expect ana.send(whole, has_memory: false).starts_with("ERR unbuilt: ")

    expect ana.send(change("mark n at 0 0")).starts_with("PREVIEW 1 ")
    expect ana.respond(draft, _ => false)
      == "ERR busy: the server hasn't enough memory for the reply\n"
    expect ana.send(:confirm) == "OK saved"
  }
}

test "an export reserves memory for the font that it prints, though that's edited as it waits"
    with Fs, Disk, FileInfo, FileControl = FakeDisk.new(), Env = FakeEnv {} {
  with saved_state.Store = database.open_in("data") {
    var ana = Session(), bea = Session()
    _ = ana.send(change("baseline 4"))
    answer = ana.respond(:ask(:export(export.Options {})), _ => {
      bea.send(change("cell 32 64")) == "OK saved"
    })

    expect answer.contains("\n  FONTBOUNDINGBOX 8 16 0 -11\n")
  }
}
