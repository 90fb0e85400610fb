// Puts pieces of ink together in the cell. Only this module can make a Glyph.
import ./ink { Cell, Dot, Ink, are_near }

pub data Piece {
  ink: Ink,
  at: Dot,                  // Where its top left corner is in the cell.
  may_touch: Size? = none,  // The index of the one earlier piece that it may touch.
}

pub spec fn Piece.covers(self, x: Int, y: Int) -> Bool { @ink.has(x - @at.x, y - @at.y) }

spec fn Piece.is_inside(self, cell: Cell) -> Bool {
  every x: Int, y: Int {
    if @covers(x, y) { cell.has(x, y) }
  }
}

spec fn Piece.touches(self, other: Piece) -> Bool {
  any x: Int, y: Int, other_x: Int, other_y: Int {
    @covers(x, y)
      and other.covers(other_x, other_y)
      and are_near(x, other_x)
      and are_near(y, other_y)
  }
}

pub spec fn fit_together(cell: Cell, pieces: [Piece]) -> Bool {
  (every piece in pieces { piece.is_inside(cell) }) and every i in 0..pieces.size, earlier in 0..i {
    if pieces[i].touches(pieces[earlier]) { pieces[i].may_touch == earlier }
  }
}

pub type Glyph { pub readonly cell: Cell, pub readonly pieces: List<Piece>, pub readonly ink: Ink }
  // Every piece is inside the cell, and touches only what it may.
  claim fit_together(@cell, @pieces)
  // The glyph has every dot of its pieces, and no others.
  claim every x: Int, y: Int {
    @ink.has(x, y) == any piece in @pieces { piece.covers(x, y) }
  }

// Why pieces don't fit together. The numbers are their indexes.
pub type Fault = clipped(piece: Size) | touching(piece: Size, other: Size)

pub fn assemble(cell: Cell, pieces: [Piece]) -> Glyph fails Fault {
  claim succeeds == fit_together(cell, pieces)
  claim if succeeds { result.cell == cell and result.pieces == pieces }

  var layers = List<Ink>(), ink = Ink {}
  for index, piece in pieces {
    invariant layers.size == index and fit_together(cell, pieces[..index])
    invariant every i in 0..index { is_layer_of(layers[i], pieces[i]) }

    layer = place(piece, cell) else fail Fault.clipped(index)
    for earlier, other in layers {
      invariant every i in 0..earlier {
        if piece.touches(pieces[i]) { piece.may_touch == i }
      }

      if piece.may_touch != earlier and layer.touches(other) { fail Fault.touching(index, earlier) }
    }

    ink = ink.union(layer)
    layers.push(layer)
  }

  Glyph { cell, pieces: copy pieces, ink }
}

// A layer is a piece's ink in the cell's own coordinates.
spec fn is_layer_of(layer: Ink, piece: Piece) -> Bool {
  every x: Int, y: Int { layer.has(x, y) == piece.covers(x, y) }
}

fn place(piece: Piece, cell: Cell) -> Ink? {
  claim (result is not none) == piece.is_inside(cell)
  claim if result is some(layer) { is_layer_of(layer, piece) }

  if piece.ink.fits(piece.at, cell) { piece.ink.moved(piece.at) } else { none }
}
