// Draws several characters at once, in lines that fit a terminal.
import unicode
import ./characters { label }
import ./ink { Cell, Ink }
import ./review { Preview }

pub const page_width = 78
const gap = 4

// Draws each change with the old pixels on the left and the new on the right.
pub fn before_and_after(preview: Preview) -> List<Text> {
  height = max(preview.old_cell.height, preview.new_cell.height)
  blocks = preview.changes.map(change => {
    before = rows_or_blank(change.before, preview.old_cell, height)
    after = rows_or_blank(change.after, preview.new_cell, height)
    rows = List.filled_by(
      height,
      y => "{before[y]} {if y == height / 2 { ">" } else { " " }} {after[y]}",
    )
    [label(change.character)] + rows
  })

  side_by_side(blocks)
}

// Always returns `height` rows. No ink at all is drawn as spaces, unlike an empty cell.
fn rows_or_blank(ink: Ink?, cell: Cell, height: Int) -> List<Text> {
  var rows = if ink is some(dots) { dots.to_rows(cell.width, cell.height) } else { List<Text>() }
  rows.grow_to(height, " ".repeat(cell.width))
  rows
}

// The blocks all have the same number of lines.
fn side_by_side(blocks: [List<Text>]) -> List<Text> {
  widest =
    blocks.flat_map(block => block.map(line => unicode.display_width(line))).max() else return []
  var lines = List<Text>()
  for band in blocks.chunks(max(1, (page_width + gap) / (widest + gap))) {
    for y in 0..band[0].size {
      lines.push(band.map(block => unicode.pad_end(block[y], widest + gap)).join("").trim_end())
    }
  }

  lines
}
