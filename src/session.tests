import system { FakeDisk, FakeEnv }
import ./helpers { edit_of }

// Returns the reply's status line.
fn Session.send(edit self, request: Request, has_memory: Bool = true) -> Text {
  @respond(request, _ => has_memory).lines().last() else ""
}

fn change(command: Str) -> Request { :change(edit_of(command)) }

test "a preview that there's no memory to show isn't approved by the next confirm"
    with Fs, Disk, FileInfo, FileControl = FakeDisk.new(), Env = FakeEnv {} {
  no_memory = "ERR busy: the server hasn't enough memory for the reply"
  with saved_state.Store = database.open_in("data") {
    var ana = Session(), bea = Session()
    for command in ["draw n; #", "define n n"] {
      expect ana.send(change(command), has_memory: false) == "OK saved"
    }

    expect ana.send(change("mark n at 1 1"), has_memory: false) == no_memory
    expect ana.send(:confirm) == "ERR missing: there's no preview waiting"

    expect ana.send(change("mark n at 1 1")).starts_with("PREVIEW 1 ")
    expect bea.send(change("define m n")) == "OK saved"
    expect ana.send(:confirm, has_memory: false) == no_memory
    expect ana.send(:confirm).starts_with("PREVIEW 2 ")
    expect ana.send(:confirm, has_memory: false) == "OK saved"
  }
}
