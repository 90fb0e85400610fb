// These tests run the real main on a simulated network, disk and clock.
import server/scenarios { power_loss, set_disk_fault, start, write_bytes }

with scenarios

fn with_server(scenario: fn()) { scenarios.run(main, settings: ["--port", "8090"], scenario) }

// Sends lines on the named connection, which stays open, and returns what comes back.
fn send(connection: Str, lines: Str) -> Text {
  write_bytes(connection, "{lines}\n", 5s).bytes().utf8_lossy().trim_end()
}

test "a drawing survives a power failure, and prints as it would be typed" {
  with_server(() => {
    expect send("before", "draw tilde\r\n.#.#\r\n\n// The lower row.\n  #.#.\nsave") == "OK saved"
    expect send("before", "draw tilde/flat\n####\nsave") == "OK saved"

    power_loss()
    start([])
    expect send("after", "part tilde")
      == "  draw tilde\n  .#.#\n  #.#.\n  save\n  draw tilde/flat\n  ####\n  save\nOK"
  })
}

test "points are marked in a drawing or afterward" {
  with_server(() => {
    expect send("client", "draw n\nat 1 4\n##\nanchor top 0 -2\nsave") == "OK saved"
    expect send("client", "mark n anchor top 1 -3") == "OK saved"
    expect send("client", "mark n hook right 0 0") == "OK saved"
    expect send("client", "mark n/short at 0 0") == "ERR missing: there's no shape named n/short"
    expect send("client", "part n")
      == "  draw n\n  ##\n  at 1 4\n  anchor top 1 -3\n  hook right 0 0\n  save\nOK"
  })
}

test "a drawing that's bad or canceled gets one reply, and isn't saved" {
  with_server(() => {
    expect send("client", "draw n\n##\n#o\n##\nsave")
      == "ERR invalid: line 2 of the drawing isn't a row of # and . or a mark"
    expect send("client", "draw n\n##\ncancel") == "OK nothing saved"
    expect send("client", "draw n/short\n##\nsave") == "ERR missing: there's no part named n"
    expect send("client", "part n") == "ERR missing: there's no part named n"
  })
}

test "a stranger is cut off, but a designer may mistype" {
  with_server(() => {
    reply = write_bytes("stranger", "HELO\ndraw n\n#\nsave\n", 1s)
    expect reply.bytes() == "ERR unknown: that isn't a command; try help\n" and reply.is_closed()

    expect send("designer", "part n") == "ERR missing: there's no part named n"
    expect send("designer", "prat n") == "ERR unknown: that isn't a command; try help"
    expect send("designer", "quit") == "OK bye"
  })
}

test "a line or a drawing that never ends closes the connection" {
  with_server(() => {
    reply = write_bytes("client", each("#".repeat(5_000), "draw n\n" + "#\n".repeat(300)), 1s)
    expect reply.bytes() == "ERR invalid: that line or drawing is too long\n" and reply.is_closed()
  })
}

test "a full disk is reported, and the edit isn't seen" {
  with_server(() => {
    set_disk_fault(:full)
    expect send("client", "draw n\n#\nsave").starts_with("ERR storage: ")
    expect send("client", "part n") == "ERR missing: there's no part named n"
  })
}

test "twins are reported after every edit, without being asked for" {
  with_server(() => {
    expect send("client", "draw bar\n#\n#\nsave\ndefine l bar") == "OK saved\nOK saved"
    expect send("client", "define I bar") == "  identical: I l\nOK saved"
    expect send("client", "draw other\n#\nsave") == "  identical: I l\nOK saved"
  })
}
