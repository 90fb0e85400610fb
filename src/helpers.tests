// Fonts for tests, made by the commands that a designer would type.
import ./font { Edit, Font }
import ./protocol

// The lines of a drawing are separated by ";".
pub fn edit_of(command: Str) -> Edit {
  lines = command.split(';').map(line => copy line.trim().bytes)
  :change(request) =
    protocol.parse(lines[0], lines[1..] + [copy "save".bytes]) else panic("it isn't an edit")
  request
}

pub fn apply(edit font: Font, commands: [Str]) {
  for command in commands { font.apply(edit_of(command)) }
}

// It has n and ñ, in the top left corner of the cell.
pub fn small_font() -> Font {
  var font = Font()
  apply(edit font, [
    "draw n; ##.; #.#; at 0 3; anchor top 1 -2",
    "draw tilde; .##; #..; hook top 1 1",
    "define n n",
    "define ñ n tilde",
  ])
  font
}
