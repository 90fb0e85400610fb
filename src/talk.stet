// Handles one connection: it reads each request, parses it, and sends the reply.
import net
import server/listener
import ./protocol { Request }
import ./refusal { Refusal }
import ./reply
import ./session { Session, max_waiting_edits }

const max_line_size = 4_096
const max_drawing_lines = 256

// What it takes to keep a drawing with the most anchors and the longest names. 7 KB was measured.
const memory_per_waiting_edit = 8 << 10

// A designer may stop to think at any point, even partway through typing a line or reading a reply.
pub const options: listener.Options = listener.Options {
  idle_timeout: 8h,
  write_timeout: 8h,
  shutdown_timeout: 4s,
  files_per_connection: 0,
  memory_per_connection: max_drawing_lines * max_line_size
    + max_waiting_edits * memory_per_waiting_edit,
}

pub fn handle_connection(edit connection: listener.Connection) {
  // A connection keeps one session, so its waiting edits last as long as it does.
  claim Session.new.calls.size <= 1

  // Each reply is sent before the next request runs, so `confirm` never approves an unsent preview.
  claim before Session.respond {
    after Session.respond returned answer { listener.Connection.send(bytes: answer) returned _ }
  }

  // The session is given just what she typed.
  claim before Session.respond(_, request) {
    last protocol.parse returned parsed and identical(parsed, request)
  }

  // Once a request has run, only `quit` or a failure of the connection itself ends it.
  claim if succeeds {
    Session.respond never called or last protocol.parse returned :quit
  }

  claim if fails { is_connection_lost() }

  var session = Session(), is_first = true
  loop {
    invariant if is_first { Session.respond never called }

    line = read_line(edit connection)
    request = read_request(edit connection, line) catch Refusal(reason) {
      connection.send(reply.refused(reason))

      // A client that doesn't begin with a command may be speaking another protocol, so its later
      // lines mustn't run. After that, it's a person who has mistyped.
      if is_first and not protocol.is_command(line.bytes) { return }
      is_first = false
      continue
    }

    is_first = false
    response = session.respond(request, bytes => reserve(edit connection, bytes))
    connection.send(response)
    if request is :quit { return }
  }
}

spec fn is_connection_lost() -> Bool {
  (any listener.Connection.read_line failed reason { reason is not :too_long })
    or listener.Connection.skip_line failed _
    or listener.Connection.send failed _
}

// If it's the connection that has failed, sending the refusal will find that out.
fn reserve(edit connection: listener.Connection, bytes: Int) -> Bool {
  connection.reserve_memory(bytes) catch _ { return false }
  true
}

// Of a line that's too long, `bytes` is just the start.
data Line { bytes: List<u8>, is_whole: Bool }

// A request that's too long is still read to its end, so that none of it is taken for the next one.
fn read_request(edit connection: listener.Connection, first: Line) -> Request {
  // No line that was cut is taken for a request, or for part of one.
  claim if succeeds {
    first.is_whole and every read_line returned line { line.is_whole }
  }

  drawing = if protocol.opens_drawing(first.bytes) { read_drawing(edit connection) } else { [] }
  if not first.is_whole { fail too_long() }
  protocol.parse(first.bytes, drawing)
}

fn read_drawing(edit connection: listener.Connection) -> List<List<u8>> {
  var lines = List<List<u8>>(), is_whole = true
  loop {
    line = read_line(edit connection)
    is_whole = is_whole and line.is_whole and lines.size < max_drawing_lines
    if is_whole { lines.push(line.bytes) }
    if protocol.closes_drawing(line.bytes) { break }
  }

  if not is_whole { fail too_long() }
  lines
}

// Skips blank lines and comments. A line keeps its indent, which matters in a drawing.
fn read_line(edit connection: listener.Connection) -> Line {
  loop {
    connection.mark_idle()  // A shutdown doesn't wait for someone to type.
    bytes = connection.read_line(max_line_size) catch :too_long {
      start = copy connection.buffered().first_items(max_line_size)
      connection.skip_line()
      return Line { bytes: start, is_whole: false }
    }

    if not protocol.is_ignored(bytes) { return Line { bytes: bytes.trim_end(), is_whole: true } }
  }
}

fn too_long() -> Refusal { refusal.invalid("that line or drawing is too long") }

// This is worded ahead of time, since the server may have no memory to spare when it's sent.
const server_is_full = reply.refused(refusal.try_later())

pub fn send_goodbye(socket: net.Conn, reason: listener.EndReason) {
  match reason {
    :full => _ = Net.write(socket, server_is_full)
    :too_long | :draining | :idle | :stopped(_) | :closed | :aborted => {}
  }
}
