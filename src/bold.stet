// Decides which characters can be thickened. The bold face is only ever exported, and never saved.
import ./characters { Character }
import ./font { Font }
import ./ink { Dot }
import ./survey { Look, Survey }

// Each character's regular look, except that one that can't be thickened is unbuilt.
pub fn looks(font: Font) -> Survey {
  var found = Survey()
  for (c, character) in font.characters.all().to_list() { found[c] = look_of(font, character) }
  found
}

fn look_of(font: Font, character: Character) -> Look {
  regular = survey.look_of(font, character)
  ink = regular.ink() else return regular
  if not ink.fits(Dot { x: 1, y: 0 }, font.cell) { return :unbuilt("it leaves the cell", none) }
  regular
}
