// Dots on a grid. x counts columns from the left, and y counts rows from the top, both from 0.

pub const max_width = 32
pub const max_height = 64

pub type Width = Int where 1 <= it <= max_width
pub type Height = Int where 1 <= it <= max_height
pub type Row = Int where 0 <= it < max_height

// In an export, each dot becomes a square with this side.
pub type Scale = Int where 1 <= it <= 4

pub data Dot { x: i16, y: i16 }

// The grid that every character occupies.
pub data Cell { width: Width, height: Height }

pub spec fn Cell.has(self, x: Int, y: Int) -> Bool { 0 <= x < @width and 0 <= y < @height }

// Bit x of rows[y] is the dot at (x, y), so equal values are equal pictures.
pub data Ink { rows: [u32; max_height] = [0; max_height] }

pub spec fn Ink.has(self, x: Int, y: Int) -> Bool { 0 <= y < max_height and has_bit32(@rows[y], x) }

pub spec fn Ink.is_inside(self, cell: Cell) -> Bool {
  every x: Int, y: Int {
    if @has(x, y) { cell.has(x, y) }
  }
}

// Two pictures with the same dots are equal, so comparing values finds all identical pixels.
pub proof fn same_dots_are_equal(a: Ink, b: Ink) {
  require every x in 0..max_width, y in 0..max_height { a.has(x, y) == b.has(x, y) }
  claim a == b

  prove every y in 0..max_height { a.rows[y] == b.rows[y] } by {
    prove every x in 0..max_width { a.has(x, y) == b.has(x, y) }
  }
}

pub fn Ink.is_inked(self, x: Int, y: Int) -> Bool {
  claim result == @has(x, y)

  0 <= x < max_width and 0 <= y < max_height and ((@rows[y] >> x) & 1) == 1
}

// Reads rows such as "#..#", which have "#" for ink.
pub fn Ink.from_rows(rows: [Str]) -> Ink {
  require rows.size <= max_height, rows.all(row => row.size <= max_width)
  claim every x: Int, y: Int { result.has(x, y) == is_drawn(rows, x, y) }

  var ink = Ink {}
  for y, row in rows { ink.rows[y] = read_row(row) }
  ink
}

spec fn is_drawn(rows: [Str], x: Int, y: Int) -> Bool {
  0 <= y < rows.size and 0 <= x < rows[y].size and rows[y][x] == '#'
}

fn read_row(row: Str) -> u32 {
  require row.size <= max_width
  claim every x in 0..max_width { has_bit32(result, x) == (x < row.size and row[x] == '#') }

  var bits: u32 = 0
  for x, dot in row.bytes {
    if dot == '#' { bits |= u32(1) << x }
  }

  bits
}

pub fn Ink.to_rows(self, width: Width, height: Height) -> List<Text> {
  claim result.size == height and every y, row in result { @is_printed(row, y, width) }

  List.filled_by(height, y => @print_row(y, width))
}

spec fn Ink.is_printed(self, row: Str, y: Int, width: Int) -> Bool {
  row.size == width and every x in 0..width {
    row[x] == if @has(x, y) { '#' } else { '.' }
  }
}

fn Ink.print_row(self, y: Int, width: Width) -> Text {
  claim @is_printed(result, y, width)

  var row = ""
  for x in 0..width {
    row.push(if @is_inked(x, y) { '#' } else { '.' })
  }

  row
}

// Whether all of the ink is inside the cell, when its top left corner is put at `at`.
pub fn Ink.fits(self, at: Dot, cell: Cell) -> Bool {
  claim result == every x: Int, y: Int {
    if @has(x, y) { cell.has(x + at.x, y + at.y) }
  }

  for y, row in @rows {
    if row == 0 { continue }
    if not (0 <= y + at.y < cell.height and row_fits(row, at.x, cell.width)) { return false }
  }

  true
}

fn row_fits(row: u32, left: Int, width: Width) -> Bool {
  require row != 0
  claim result == every x in 0..max_width {
    if has_bit32(row, x) { 0 <= left + x < width }
  }

  left + row.trailing_zeros() >= 0 and left + max_width - row.leading_zeros() <= width
}

// The cell, with as many more columns and rows as it takes to hold the ink.
pub fn Cell.grown_for(self, ink: Ink) -> Cell {
  var grown = self
  for y, row in ink.rows {
    if row == 0 { continue }
    grown.width = max(grown.width, max_width - row.leading_zeros())
    grown.height = max(grown.height, y + 1)
  }

  grown
}

// This drops whatever leaves the largest grid, so ask `fits` first.
pub fn Ink.moved(self, by: Dot) -> Ink {
  claim every x in 0..max_width, y in 0..max_height { result.has(x, y) == @has(x - by.x, y - by.y) }

  var moved = Ink {}
  for y in 0..max_height {
    if 0 <= y - by.y < max_height { moved.rows[y] = move_row(@rows[y - by.y], by.x) }
  }

  moved
}

fn move_row(row: u32, by: Int) -> u32 {
  claim every x in 0..max_width { has_bit32(result, x) == has_bit32(row, x - by) }

  if by <= -max_width or by >= max_width { return 0 }
  if by >= 0 { row <<% by } else { row >> -by }
}

pub fn Ink.union(self, other: Ink) -> Ink {
  claim every x: Int, y: Int { result.has(x, y) == (@has(x, y) or other.has(x, y)) }

  var both = Ink {}
  for y in 0..max_height { both.rows[y] = @rows[y] | other.rows[y] }
  both
}

// Adds the dot to the right of each. Like `moved`, this drops what leaves the largest grid.
pub fn Ink.thickened(self) -> Ink {
  claim every x: Int, y: Int {
    result.has(x, y) == (x < max_width and (@has(x, y) or @has(x - 1, y)))
  }

  @union(@moved(Dot { x: 1, y: 0 }))
}

// Whether the two share a dot, or have dots that meet at a side or a corner.
pub fn Ink.touches(self, other: Ink) -> Bool {
  claim result == any x: Int, y: Int, other_x: Int, other_y: Int {
    @has(x, y) and other.has(other_x, other_y) and are_near(x, other_x) and are_near(y, other_y)
  }

  for y, row in @rows {
    if rows_touch(row, other.rows[y]) { return true }
    if y > 0 and rows_touch(row, other.rows[y - 1]) { return true }
    if y + 1 < max_height and rows_touch(row, other.rows[y + 1]) { return true }
  }

  false
}

pub spec fn are_near(a: Int, b: Int) -> Bool { -1 <= a - b <= 1 }

fn rows_touch(row: u32, other: u32) -> Bool {
  claim result == any x in 0..max_width, other_x in 0..max_width {
    has_bit32(row, x) and has_bit32(other, other_x) and are_near(x, other_x)
  }

  (row & (other | (other <<% 1) | (other >> 1))) != 0
}

// A patch is dots that are joined to one another at sides or corners.
pub fn Ink.count_patches(self) -> Size {
  var rest = self, count: Size = 0
  for y in 0..max_height {
    while rest.rows[y] != 0 {
      rest.erase_patch(rest.rows[y].trailing_zeros(), y)
      count += 1
    }
  }

  count
}

fn Ink.erase_patch(edit self, start_x: Int, start_y: Int) {
  var places: List<(Int, Int)> = [(start_x, start_y)]
  while places.pop() is some((x, y)) {
    if not @is_inked(x, y) { continue }
    @rows[y] ^= u32(1) << x
    for down in -1..=1 {
      for across in -1..=1 { places.push((x + across, y + down)) }
    }
  }
}

expect Ink {}.count_patches() == 0
  and Ink { rows: [u32.max_value(); max_height] }.count_patches() == 1

expect Ink.from_rows(["#.#.#", "#.#..", ".#..#"]).count_patches() == 3
