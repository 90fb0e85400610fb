// Puts an attempt to build a character into words and pictures.
import ./builder { Attempt, Component }
import ./glyph { Fault, Piece }
import ./ink { Cell }

// As in "N/short + tilde/flat".
pub fn shapes(components: [Component], attempt: Attempt) -> Text {
  List.filled_by(components.size, index => shape_name(components, attempt, index)).join(" + ")
}

pub fn outcome(components: [Component], attempt: Attempt) -> Text {
  match attempt.outcome {
    :built(_) => "fits"
    :no_room(_, :clipped(piece)) => "{shape_name(components, attempt, piece)} leaves the cell"
    :no_room(_, :touching(piece, other)) =>
      "{shape_name(components, attempt, piece)} touches {shape_name(components, attempt, other)}"
    :unattached(accent) => {
      name = shape_name(components, attempt, accent)
      hook =
        components[accent].part.shapes[attempt.choice[accent]].hook else return "{name} has no hook"
      "{name} finds no anchor named {hook.anchor}"
    }
  }
}

fn shape_name(components: [Component], attempt: Attempt, index: Size) -> Text {
  components[index].part.shapes[attempt.choice[index]].name.text()
}

// Draws pieces that don't fit, with an X for each dot that's at fault. The picture grows to take in
// any ink outside the cell.
pub fn collision(cell: Cell, pieces: [Piece], fault: Fault) -> List<Text> {
  var left = 0, top = 0, right: Int = cell.width - 1, bottom: Int = cell.height - 1
  for piece in pieces {
    for y in 0..ink.max_height {
      for x in 0..ink.max_width {
        if not piece.ink.is_inked(x, y) { continue }
        left = min(left, piece.at.x + x)
        right = max(right, piece.at.x + x)
        top = min(top, piece.at.y + y)
        bottom = max(bottom, piece.at.y + y)
      }
    }
  }

  List.filled_by(bottom - top + 1, row => {
    var line = ""
    for x in left..=right { line.push(collision_dot(cell, pieces, fault, x, top + row)) }
    line.trim_end()
  })
}

fn collision_dot(cell: Cell, pieces: [Piece], fault: Fault, x: Int, y: Int) -> u8 {
  is_inside = 0 <= x < cell.width and 0 <= y < cell.height
  if not pieces.any(piece => is_inked(piece, x, y)) {
    return if is_inside { '.' } else { ' ' }
  }

  if not is_inside { return 'X' }
  if fault is :touching(piece, other)
      and is_inked(pieces[piece], x, y)
      and is_beside(pieces[other], x, y) {
    return 'X'
  }

  '#'
}

fn is_inked(piece: Piece, x: Int, y: Int) -> Bool {
  piece.ink.is_inked(x - piece.at.x, y - piece.at.y)
}

fn is_beside(piece: Piece, x: Int, y: Int) -> Bool {
  [-1, 0, 1].any(down => [-1, 0, 1].any(across => is_inked(piece, x + across, y + down)))
}
