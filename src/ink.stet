// Dots on a grid. x counts columns from the left, and y counts rows from the top, both from 0.

pub const max_width = 32
pub const max_height = 64

pub type Width = Int where 1 <= it <= max_width
pub type Height = Int where 1 <= it <= max_height

// Bit x of rows[y] is the dot at (x, y), so equal values are equal pictures.
pub data Ink { rows: [u32; max_height] = [0; max_height] }

pub fn Ink.is_inked(self, x: Int, y: Int) -> Bool {
  0 <= x < max_width and 0 <= y < max_height and ((@rows[y] >> x) & 1) == 1
}

// Reads rows such as "#..#", which have "#" for ink.
pub fn Ink.from_rows(rows: [Str]) -> Ink {
  require rows.size <= max_height, rows.all(row => row.size <= max_width)

  var ink = Ink {}
  for y, row in rows {
    for x, dot in row.bytes {
      if dot == '#' { ink.rows[y] |= u32(1) << x }
    }
  }

  ink
}

pub fn Ink.to_rows(self, width: Width, height: Height) -> List<Text> {
  List.filled_by(height, y => {
    var row = ""
    for x in 0..width {
      row.push(if @is_inked(x, y) { '#' } else { '.' })
    }

    row
  })
}
