// Decides which characters can be thickened. The bold face is only ever exported, and never saved.
import ./builder
import ./characters { Character }
import ./font { Font }
import ./glyph { Piece }
import ./ink { Dot, Scale }
import ./survey { Look, Survey }

// Each character's regular look, except that one that can't be thickened is unbuilt.
pub fn looks(font: Font, scale: Scale) -> Survey {
  var found = Survey()
  for (c, character) in font.characters.all().to_list() {
    found[c] = look_of(font, character, scale)
  }

  found
}

fn look_of(font: Font, character: Character, scale: Scale) -> Look {
  regular = survey.look_of(font, character)
  ink = regular.ink() else return regular
  if not ink.fits(Dot { x: 1, y: 0 }, font.cell) { return :unbuilt("it leaves the cell", none) }

  // Scaling widens every gap to two dots or more, and thickening fills only one.
  if scale > 1 { return regular }
  (accent, other) = find_contact(pieces_of(font, character)) else return regular
  :unbuilt("{character.recipe[accent].part} touches {character.recipe[other].part}", none)
}

fn pieces_of(font: Font, character: Character) -> List<Piece> {
  if character.detached is not none { return character.kept_pieces }
  :built(glyph) = builder.build(font.cell, font.components(character)).outcome
    else panic("the character is built")
  glyph.pieces
}

// The indexes of an accent, and of an earlier piece that it mustn't touch but would in bold.
fn find_contact(pieces: [Piece]) -> (Size, Size)? {
  // A piece is put in the cell first, since its own drawing may have no column to spare.
  layers = pieces.map(piece => piece.ink.moved(piece.at).thickened())
  for index, piece in pieces {
    for earlier in 0..index {
      if piece.may_touch != earlier and layers[index].touches(layers[earlier]) {
        return (index, earlier)
      }
    }
  }

  none
}
