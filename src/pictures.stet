// Draws several characters at once, in lines that fit a terminal.
import unicode
import ./characters { label }
import ./explain
import ./glyph { Piece }
import ./ink { Cell, Dot, Ink }
import ./review { Change, Preview }

pub const page_width = 78
const gap = 4
const memory_per_dot = 8

// The most memory that a reply takes while it's built, if it pictures this many cells. Labels and
// gaps cost about as much as a few more columns and a row.
pub fn memory_for(cells: Int, cell: Cell) -> Int {
  cells * (cell.width + 4) * (cell.height + 1) * memory_per_dot
}

// Every change gets as many columns as the widest.
pub fn memory_for_preview(preview: Preview) -> Int {
  frames = preview.changes.map(change => old_frame(change, preview.old_cell))
  width = frames.map(frame => frame.width).max() else return 0
  frames.sum(frame => memory_for(1, Cell { ..frame, width }) + memory_for(1, preview.new_cell))
}

// Draws each change with the old pixels on the left and the new on the right.
pub fn before_and_after(preview: Preview) -> List<Text> {
  blocks = preview.changes.map(change => {
    frame = old_frame(change, preview.old_cell)
    height = max(frame.height, preview.new_cell.height)
    before = padded(old_rows(change, preview.old_cell), frame.width, height)
    after = padded(rows_of(change.after, preview.new_cell), preview.new_cell.width, height)
    rows = List.filled_by(
      height,
      y => "{before[y]} {if y == height / 2 { ">" } else { " " }} {after[y]}",
    )
    [label(change.character)] + rows
  })

  side_by_side(blocks)
}

// The room that a change's old picture takes.
fn old_frame(change: Change, cell: Cell) -> Cell {
  if change.lost is some(kept) { cell.grown_for(kept) } else { cell }
}

// Kept pixels that would be lost are drawn as `show` draws them, with an X for each outside the
// cell.
fn old_rows(change: Change, cell: Cell) -> List<Text> {
  kept = change.lost else return rows_of(change.before, cell)
  explain.collision(cell, [Piece { ink: kept, at: Dot { x: 0, y: 0 } }], :clipped(0))
}

// A character with no pixels is shaded, as it is in a proof.
fn rows_of(ink: Ink?, cell: Cell) -> List<Text> {
  ink?.to_rows(cell.width, cell.height) else List.filled(cell.height, "░".repeat(cell.width))
}

fn padded(rows: [Text], width: Int, height: Int) -> List<Text> {
  List.filled_by(height, y => (rows.get(y) else "").pad_end(width))
}

// A block that's shorter than its neighbors has blanks below it.
fn side_by_side(blocks: [List<Text>]) -> List<Text> {
  widest =
    blocks.flat_map(block => block.map(line => unicode.display_width(line))).max() else return []
  var lines = List<Text>()
  for band in blocks.chunks(max(1, (page_width + gap) / (widest + gap))) {
    height = band.map(block => block.size).max() else panic("a band has a block")
    for y in 0..height {
      lines.push(
        band.map(block => unicode.pad_end(block.get(y) else "", widest + gap)).join("").trim_end()
      )
    }
  }

  lines
}
