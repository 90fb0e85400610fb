// Reads the BDF file in the reply to an export.

// The lines of the file in an export's reply.
pub fn file_in(reply: Str) -> List<Text> {
  reply.lines().filter_map(line => line.strip_prefix("  ").map(rest => "{rest}"))
}

// What follows the word on each line of the file that begins with it.
pub fn values_in(reply: Str, word: Str) -> List<Text> {
  file_in(reply).filter_map(line => line.strip_prefix("{word} ").map(rest => "{rest}"))
}

// A character's lines, from ENCODING to its last row.
pub fn entry_in(reply: Str, code: Str) -> List<Text> {
  lines = file_in(reply)
  start = lines.find("STARTCHAR {code}") else panic("the file lacks {code}")
  copy lines[start + 1..][..lines[start + 1..].find("ENDCHAR") else panic("{code} doesn't end")]
}

pub fn rows_in(reply: Str, code: Str) -> Text { entry_in(reply, code)[5..].join(" ") }
