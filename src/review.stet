// Lets edits through only if the designer has approved all that they do to her characters.
import ./font { Edit, Font }
import ./ink { Cell, Ink }
import ./survey { Survey }

// A character has no ink while it's unbuilt, or once it's removed.
pub data Change { character: Char, before: Ink?, after: Ink? }

// What some edits would do together.
pub data Preview {
  changes: List<Change>,
  left_alone: List<Char>,  // The detached characters that would otherwise have followed a part.
  old_cell: Cell,
  new_cell: Cell,
  after: Survey,
}

// Makes the edits in order and returns the font's new survey, or else fails with a Preview.
// `approved` is the changes that she has seen, so a preview that another client has made stale no
// longer counts. If this fails, discard the font.
pub fn apply(edit font: Font, edits: [Edit], approved: [Change]) -> Survey {
  // Every character either keeps its pixels, or changes in just the way that was approved.
  claim if succeeds {
    every c: Char {
      if (old font).characters.row(c) is some(character) {
        before = survey.look_of(old font, character).ink()
        after = result.get(c)?.ink()
        before == after or approved.has(Change { character: c, before, after })
      }
    }
  }

  claim if succeeds { identical(result, survey.of(font)) }

  // No edit is skipped.
  claim if succeeds {
    every request in edits {
      any Font.apply(_, made) returned _ { identical(made, request) }
    }
  }

  old_cell = font.cell
  old_survey = survey.of(font)
  for request in edits { font.apply(request) }
  new_survey = survey.of(font)
  found = changes(old_survey, new_survey)
  if not found.is_empty() and found != approved {
    left_alone = detached_users(font, edits)
    fail Preview { changes: found, left_alone, old_cell, new_cell: font.cell, after: new_survey }
  }

  new_survey
}

fn detached_users(font: Font, edits: [Edit]) -> List<Char> {
  edited = Set.of(edits.filter_map(request => request.part()))
  font.characters.all().to_list().filter_map(((c, character)) => {
    is_user = character.recipe.any(ingredient => edited.has(ingredient.part))
    if is_user and character.detached is not none { c } else { none }
  })
}

// A new character isn't a change, since it replaces nothing.
fn changes(before: Survey, after: Survey) -> List<Change> {
  claim every c, look in before {
    look.ink() == after.get(c)?.ink()
      or result.has(Change { character: c, before: look.ink(), after: after.get(c)?.ink() })
  }

  claim every change in result { change.before != change.after }

  var found = List<Change>()
  for c, look in before {
    change = Change { character: c, before: look.ink(), after: after.get(c)?.ink() }
    if change.before != change.after { found.push(change) }
  }

  found
}
