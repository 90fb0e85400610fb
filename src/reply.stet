// A reply is any number of indented lines, and then a status line that isn't indented.
import ./refusal { Refusal }

pub type Reply { pub readonly body: Text = "" }

pub fn Reply.new() -> Reply { Reply {} }

// A reply that grows bit by bit can take twice its size in memory.
pub fn Reply.reserve(edit self, bytes: Int) { @body.reserve(bytes) }

pub fn Reply.add(edit self, line: Str) { @body.add("  {line}\n") }

pub fn Reply.add_all(edit self, lines: [Text]) {
  claim @body == old @body + indented(lines)

  for line in lines { @add(line) }
}

pub spec fn indented(lines: [Text]) -> [u8] { lines.flat_map(line => "  {line}\n".bytes) }

pub fn Reply.finish(take self, status: Str) -> Text {
  var text = take @body
  text.add("{status}\n")
  text
}

pub fn refused(refusal: Refusal) -> Text { "ERR {refusal.kind.name}: {refusal.message}\n" }
