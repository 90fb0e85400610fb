// Decides which characters can be thickened. The bold face is only ever exported, and never saved.
import ./builder
import ./characters { Character, Recipe }
import ./font { Font }
import ./glyph { Piece }
import ./ink { Dot, Ink, Scale }
import ./survey { Look, Survey }

// Each character's regular look, except that one that can't be thickened is unbuilt.
pub fn looks(font: Font, scale: Scale) -> Survey {
  var found = Survey()
  for (c, character) in font.characters.all().to_list() {
    found[c] = look_of(font, character, scale)
  }

  found
}

fn look_of(font: Font, character: Character, scale: Scale) -> Look {
  regular = survey.look_of(font, character)
  ink = regular.ink() else return regular
  if not ink.fits(Dot { x: 1, y: 0 }, font.cell) { return :unbuilt("it leaves the cell", none) }

  // Scaling widens every gap to two dots or more, and thickening fills only one.
  if scale > 1 { return regular }

  pieces = pieces_of(font, character) else {
    if not might_touch(character.recipe, ink) { return regular }
    return :unbuilt("an accent might touch, and its parts no longer show where that is", none)
  }

  (accent, other) = find_contact(pieces) else return regular
  :unbuilt("{character.recipe[accent].part} touches {character.recipe[other].part}", none)
}

// Which of a built character's dots came from each part. That's unknown only if it was detached
// before its pieces were kept, and its parts no longer give its pixels.
fn pieces_of(font: Font, character: Character) -> List<Piece>? {
  if character.detached is not none and not character.kept_pieces.is_empty() {
    return character.kept_pieces
  }

  components = font.components(Character { recipe: character.recipe })
  :built(glyph) = builder.build(font.cell, components).outcome else return none
  if character.detached is none or character.detached == glyph.ink { glyph.pieces } else { none }
}

// The indexes of an accent, and of an earlier piece that it mustn't touch but would in bold.
fn find_contact(pieces: [Piece]) -> (Size, Size)? {
  // A piece is put in the cell first, since its own drawing may have no column to spare.
  layers = pieces.map(piece => piece.ink.moved(piece.at).thickened())
  for index, piece in pieces {
    for earlier in 0..index {
      if piece.may_touch != earlier and layers[index].touches(layers[earlier]) {
        return (index, earlier)
      }
    }
  }

  none
}

// Any separate patch of the ink might be an accent. Two accents with `:touch` can even make one
// patch of pieces that mustn't meet.
fn might_touch(recipe: Recipe, ink: Ink) -> Bool {
  touching = recipe.count(ingredient => ingredient.may_touch)
  has_free_accent = recipe.size > 1 + touching
  touching > 1 or (has_free_accent and ink.thickened().count_patches() < ink.count_patches())
}
