// Decides which characters can be thickened. The bold face is only ever exported, and never saved.
import ./builder
import ./characters { Character, Recipe }
import ./font { Font }
import ./glyph { Piece }
import ./ink { Cell, Dot, Ink, Scale }
import ./survey { Look }

// A character keeps its regular look, built or not, unless thickening makes an accent touch.
pub type Verdict = as_regular(Look) | unbuilt_in_bold(reason: Text)

pub fn Verdict.ink(self) -> Ink? {
  if self is :as_regular(look) { look.ink() } else { none }
}

// A character with ink in the last column has no room to grow, so bold leaves it as it is.
pub fn can_thicken(ink: Ink, cell: Cell) -> Bool {
  claim result == has_room(ink, cell)

  ink.fits(Dot { x: 0, y: 0 }, cell) and ink.fits(Dot { x: 1, y: 0 }, cell)
}

pub fn judge(font: Font, character: Character, scale: Scale) -> Verdict {
  // It has its regular ink or none.
  claim if result.ink() is some(ink) {
    survey.look_of(font, character).ink() == ink and ink.is_inside(font.cell)
  }

  // Bold loses no character of the regular face, unless it's thickened without a scale.
  claim if survey.look_of(font, character).ink() is some(ink) {
    result.ink() == ink or (scale == 1 and has_room(ink, font.cell))
  }

  // One that follows its parts is built just when it isn't thickened, or no accent then touches
  // what it may not.
  claim if character.detached is none
      and builder.build(font.cell, font.components(character)).outcome is :built(built) {
    (result.ink() is not none)
      == (not has_room(built.ink, font.cell) or stay_apart(built.pieces, scale))
  }

  // So is one that's detached, going by the pieces that were kept with its pixels.
  claim if character.detached is some(kept)
      and not character.kept_pieces.is_empty()
      and is_made_of(kept, character.kept_pieces, font.cell) {
    (result.ink() is not none)
      == (not has_room(kept, font.cell) or stay_apart(character.kept_pieces, scale))
  }

  regular = Verdict.as_regular(survey.look_of(font, character))
  ink = regular.ink() else return regular
  if not can_thicken(ink, font.cell) { return regular }

  // Scaling widens every gap to two dots or more, and thickening fills only one.
  if scale > 1 { return regular }

  pieces = pieces_of(font, character) else {
    if not might_touch(character.recipe, ink) { return regular }
    return :unbuilt_in_bold("an accent might touch (use a scale, or attach it and detach it again)")
  }

  (accent, other) = find_contact(pieces) else return regular
  :unbuilt_in_bold("{character.recipe[accent].part} touches {character.recipe[other].part}")
}

// Whatever becomes of the parts, bold does the same with a detached character, for the same reason.
pub proof fn detached_ignores_parts(before: Font, after: Font, character: Character, scale: Scale) {
  require before.cell == after.cell, character.detached is not none
  claim if judge(before, character, scale) returns first {
    if judge(after, character, scale) returns second { first == second }
  }
}

// Which of a built character's dots came from each part. That's unknown if it was detached before
// its pieces were kept. Parts that give the same pixels now may divide them differently.
fn pieces_of(font: Font, character: Character) -> List<Piece>? {
  if character.detached is not none {
    return if character.kept_pieces.is_empty() { none } else { character.kept_pieces }
  }

  :built(glyph) = builder.build(font.cell, font.components(character)).outcome
    else panic("the character is built")
  glyph.pieces
}

// The indexes of an accent, and of an earlier piece that it mustn't touch but would in bold.
fn find_contact(pieces: [Piece]) -> (Size, Size)? {
  claim if every piece in pieces { is_in_grid(piece) } { (result is none) == stay_apart(pieces, 1) }

  for index, piece in pieces {
    for earlier in 0..index {
      if piece.may_touch != earlier and touch_in_bold(piece, pieces[earlier]) {
        return (index, earlier)
      }
    }
  }

  none
}

fn touch_in_bold(piece: Piece, other: Piece) -> Bool {
  claim if is_in_grid(piece) and is_in_grid(other) { result == meet(piece, other, 1) }

  layer = thickened(piece)
  other_layer = thickened(other)
  prove if is_in_grid(piece) {
    every x: Int, y: Int {
      if piece.covers(x, y) { layer.has(x, y) and layer.has(x + 1, y) }
    }
  }

  prove if is_in_grid(other) {
    every x: Int, y: Int {
      if other.covers(x, y) { other_layer.has(x, y) and other_layer.has(x + 1, y) }
    }
  }

  layer.touches(other_layer)
}

// A piece is put in the cell first, since its own drawing may have no column to spare.
fn thickened(piece: Piece) -> Ink {
  claim if is_in_grid(piece) {
    every x: Int, y: Int {
      result.has(x, y) == (piece.covers(x, y) or piece.covers(x - 1, y))
    }
  }

  piece.ink.moved(piece.at).thickened()
}

// Any separate patch of the ink might be an accent. Two accents with `:touch` can even make one
// patch of pieces that mustn't meet.
fn might_touch(recipe: Recipe, ink: Ink) -> Bool {
  touching = recipe.count(ingredient => ingredient.may_touch)
  has_free_accent = recipe.size > 1 + touching
  touching > 1 or (has_free_accent and ink.thickened().count_patches() < ink.count_patches())
}

// ## What the claims mean

// Each dot is in the cell, and so is the one to its right.
pub spec fn has_room(ink: Ink, cell: Cell) -> Bool {
  every x: Int, y: Int {
    if ink.has(x, y) { cell.has(x, y) and cell.has(x + 1, y) }
  }
}

// The piece and the dots that bold adds to it are inside the largest cell.
spec fn is_in_grid(piece: Piece) -> Bool {
  every x: Int, y: Int {
    if piece.covers(x, y) { 0 <= x < ink.max_width - 1 and 0 <= y < ink.max_height }
  }
}

// This holds of every Glyph.
spec fn is_made_of(ink: Ink, pieces: [Piece], cell: Cell) -> Bool {
  glyph.fit_together(cell, pieces) and every x: Int, y: Int {
    ink.has(x, y) == any piece in pieces { piece.covers(x, y) }
  }
}

spec fn stay_apart(pieces: [Piece], scale: Scale) -> Bool {
  every i in 0..pieces.size, earlier in 0..i {
    if meet(pieces[i], pieces[earlier], scale) { pieces[i].may_touch == earlier }
  }
}

// Whether the two touch in the bold file. There a dot is `scale` high, and one more than that wide.
spec fn meet(piece: Piece, other: Piece, scale: Scale) -> Bool {
  any x: Int, y: Int, other_x: Int, other_y: Int {
    piece.covers(x, y)
      and other.covers(other_x, other_y)
      and runs_meet(scale * x, scale * other_x, scale + 1)
      and runs_meet(scale * y, scale * other_y, scale)
  }
}

// Two runs of dots with this length overlap, or have no gap between them.
spec fn runs_meet(start: Int, other_start: Int, length: Int) -> Bool {
  start <= other_start + length and other_start <= start + length
}
