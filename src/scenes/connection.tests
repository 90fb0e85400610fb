// What ends a connection, and what doesn't.
import server/scenarios { wait, write_bytes }
import ../main { send, status, too_long, with_server }
import ../protocol { Command }
import ./fonts { define_n_and_enye, preview_two_edits, two_edits_saved }

with scenarios

test "a stranger is cut off, but a designer may mistype" {
  with_server(() => {
    reply = write_bytes("stranger", "HELO\ndraw n\n#\nsave\n", 1s)
    expect reply.bytes() == "ERR unknown: that isn't a command; try help\n" and reply.is_closed()

    expect send("designer", "part n") == "ERR missing: there's no part named n"
    expect send("designer", "prat n") == "ERR unknown: that isn't a command; try help"
    expect send("designer", "quit") == "OK bye"
  })
}

test "a stranger whose first line is too long is cut off as well" {
  with_server(() => {
    reply = write_bytes("stranger", "{"#".repeat(5_000)}\ndraw n\n#\nsave\n", 1s)
    expect reply.bytes() == "ERR invalid: that line or drawing is too long\n" and reply.is_closed()
    expect send("designer", "part n") == "ERR missing: there's no part named n"
  })
}

// ## What doesn't end the connection

// Runs the steps on Ana's connection while two of her edits wait, and then confirms those.
fn with_edits_waiting(steps: fn()) {
  with_server(() => {
    define_n_and_enye()
    preview_two_edits("ana")
    steps()
    expect two_edits_saved() == (false, false)
    expect send("ana", "confirm") == "OK saved"
    expect two_edits_saved() == (true, true)
  })
}

test "a sample text or a drawing that's too long is refused, and the edits go on waiting" {
  request = each("proof {"ñandú ".repeat(600)}", "draw o\n{"#\n".repeat(300)}save")
  with_edits_waiting(() => { expect send("ana", request) == too_long })
}

test "she can stop for a while in the middle of a line" {
  with_edits_waiting(() => {
    _ = write_bytes("ana", "che", 1s)
    wait(2m)
    expect send("ana", "ck") == "OK 0 warnings"
  })
}

test "she can leave a long proof unread for a while" {
  with_edits_waiting(() => {
    _ = write_bytes("ana", "proof {"n".repeat(4_000)}\n", 0s)
    wait(2m)
    expect status(send("ana", "")) == "OK"
  })
}

type Length = short | longest | just_over | far_over

fn Length.of(self, limit: Int) -> Int {
  match self {
    :short => 16
    :longest => limit
    :just_over => limit + 1
    :far_over => 5 * limit
  }
}

fn Length.is_over(self) -> Bool { self is :just_over | :far_over }

type Minutes = Int where 0 <= it < 8 * 60

// A request that can't change anything, since no name or character of the font is "/". Cut off at
// the limit, though, it might be `confirm`, `cancel` or `quit`.
data Mishap {
  command: Command,
  line: Length,
  row: Length,  // This and the next two are for a drawing.
  lines: Length,
  is_canceled: Bool,
  pause_at: u16,
  pause: Minutes,
}

fn Mishap.typed(self) -> Text {
  line = "{@command.name.pad_end(@line.of(4_096) - 1)}/\n"
  if @command is not :draw { return line }

  rows = "{"#".repeat(@row.of(4_096))}\n{"#\n".repeat(@lines.of(256) - 2)}"
  "{line}{rows}{if @is_canceled { "cancel" } else { "save" }}\n"
}

fn Mishap.is_too_long(self) -> Bool {
  @line.is_over() or (@command is :draw and (@row.is_over() or @lines.is_over()))
}

test "however long or slow a request is, it gets one reply and the edits go on waiting" (
  mishap: Mishap,
  is_drawing: Bool,
) {
  request = if is_drawing { Mishap { ..mishap, command: :draw } } else { mishap }
  typed = request.typed()
  pause_at = Int(request.pause_at) % typed.size
  with_edits_waiting(() => {
    expect write_bytes("ana", typed[..pause_at], 1s).bytes().is_empty()
    wait(1m * request.pause, jumps: 2)
    reply = write_bytes("ana", typed[pause_at..], 5s).bytes().utf8_lossy()
    expect reply.lines().count(line => not line.starts_with("  ")) == 1
    expect (status(reply) == too_long) == request.is_too_long()
  })
}
