// The font's name and its baseline.
import server/scenarios { power_loss, start }
import ../main { send, with_server }

with scenarios

test "the name and the baseline are saved at once, and outlast a resize and a power failure" {
  with_server(() => {
    expect send("ana", "baseline {each(-1, 16, 64)}") == "ERR invalid: the cell's rows are 0 to 15"
    expect send("ana", "list") == "  cell 8 16\nOK"
    expect send("ana", "baseline 0\nlist") == "OK saved\n  cell 8 16\n  baseline 0\nOK"

    _ = send("ana", "draw bar\n#\nsave\ndefine l bar\ndefine I bar")
    for request in ["baseline 15", "name Other", "name Pampa   Mono", "cell 3 4"] {
      expect send("ana", request) == "  identical: I l\nOK saved"
    }

    power_loss()
    start([])
    expect send("later", "list").lines()[..4]
      == ["  cell 3 4", "  name Pampa Mono", "  baseline 15", "  part bar"]
  })
}

test "whatever fails, a name or a baseline that was saved is kept" {
  with_server(() => {
    replies = simulate(() => send("ana", "name Pampa\nbaseline 4")).lines().map(line => "{line}")
    listed = send("reader", "list").lines().map(line => "{line}")
    for i, line in ["  name Pampa", "  baseline 4"] {
      if replies.get(i) == "OK saved" { expect listed.has(line) }
    }
  })
}
