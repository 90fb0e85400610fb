// Draws several characters at once, in lines that fit a terminal.
import unicode
import ./characters { label }
import ./ink { Cell, Ink }
import ./review { Preview }

pub const page_width = 78
const gap = 4
const memory_per_dot = 8

// The most memory that a reply takes while it's built, if it pictures this many cells. Labels and
// gaps cost about as much as a few more columns and a row.
pub fn memory_for(cells: Int, cell: Cell) -> Int {
  cells * (cell.width + 4) * (cell.height + 1) * memory_per_dot
}

// Draws each change with the old pixels on the left and the new on the right.
pub fn before_and_after(preview: Preview) -> List<Text> {
  height = max(preview.old_cell.height, preview.new_cell.height)
  blocks = preview.changes.map(change => {
    before = padded_rows(change.before, preview.old_cell, height)
    after = padded_rows(change.after, preview.new_cell, height)
    rows = List.filled_by(
      height,
      y => "{before[y]} {if y == height / 2 { ">" } else { " " }} {after[y]}",
    )
    [label(change.character)] + rows
  })

  side_by_side(blocks)
}

// Always returns `height` rows. A character with no pixels is shaded, as it is in a proof.
fn padded_rows(ink: Ink?, cell: Cell, height: Int) -> List<Text> {
  var rows =
    ink?.to_rows(cell.width, cell.height) else List.filled(cell.height, "░".repeat(cell.width))
  rows.grow_to(height, " ".repeat(cell.width))
  rows
}

// The blocks all have the same number of lines.
fn side_by_side(blocks: [List<Text>]) -> List<Text> {
  widest =
    blocks.flat_map(block => block.map(line => unicode.display_width(line))).max() else return []
  var lines = List<Text>()
  for band in blocks.chunks(max(1, (page_width + gap) / (widest + gap))) {
    for y in 0..band[0].size {
      lines.push(band.map(block => unicode.pad_end(block[y], widest + gap)).join("").trim_end())
    }
  }

  lines
}
