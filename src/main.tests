// Runs the real main on a simulated network, disk and clock, and talks to it. The tests that do so
// are in scenes/, which has a file for each subject.
import server/scenarios { write_bytes }

pub fn with_server(scenario: fn()) { scenarios.run(main, settings: ["--port", "8090"], scenario) }

// Sends lines on the named connection, which stays open, and returns what comes back.
pub fn send(connection: Str, lines: Str) -> Text {
  write_bytes(connection, "{lines}\n", 5s).bytes().utf8_lossy().trim_end()
}

pub fn status(reply: Str) -> Text { reply.lines().last() else "" }

pub const one_change = "PREVIEW 1 character would change; confirm or cancel"
pub const two_changes = "PREVIEW 2 characters would change; confirm or cancel"
pub const nothing_waiting = "ERR missing: there's no preview waiting"

pub const confirm_first =
  "ERR waiting: only draw or mark can join a preview; confirm or cancel first"

pub const too_long = "ERR invalid: that line or drawing is too long"

// The characters that a preview pictures, as in "n ñ". Its status has to count just those.
pub fn pictured(reply: Str) -> Text {
  lines = reply.lines()
  headings =
    lines.filter(line => line.starts_with("  ") and not line.bytes.any(b => b is '.' | ':'))
  names = headings.flat_map(line => line.words().filter(word => word.char_count() == 1))
  count = names.size.with_noun("character", "characters")
  expect status(reply) == "PREVIEW {count} would change; confirm or cancel"
  names.join(" ")
}

pub fn is_at(part: Str, at: Str) -> Bool { send("reader", "part {part}").contains("\n  at {at}\n") }

// Sends edits that need no preview and leave no warning.
pub fn save_all(requests: [Str]) {
  expect send("setup", requests.join("\n")).lines() == List.filled(requests.size, "OK saved")
}
