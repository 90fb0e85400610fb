// Lets edits through only if the designer has approved all that they do to her characters.
import ./font { Edit, Font }
import ./ink { Cell, Ink }
import ./refusal { Refusal }
import ./survey { Look, Survey }

// A character has no ink while it's unbuilt, or once it's removed.
pub data Change {
  character: Char,
  before: Ink?,
  after: Ink?,
  lost: Ink?,  // The kept pixels that it would lose, if it's detached and unbuilt.
}

// What some edits would do together. Only this module can make or alter one.
pub type Preview {
  pub readonly changes: List<Change>,
  pub readonly left_alone: List<Char>,  // Detached, or they would have followed a part.
  pub readonly old_cell: Cell,
  pub readonly new_cell: Cell,
  pub readonly after: Survey,
}

// Makes the edits in order and returns the font's new survey, or else fails with a Preview.
// `approved` is the changes that she has seen, so a preview that another client has made stale no
// longer counts. If this fails, discard the font.
pub fn apply(edit font: Font, edits: [Edit], approved: [Change]) -> Survey {
  // Every character either keeps its pixels, or changes in just the way that was approved.
  claim if succeeds {
    every c: Char {
      if (old font).characters.row(c) is some(character) {
        before = survey.look_of(old font, character).ink()
        after = result.get(c)?.ink()
        before == after or any change in approved {
          change.character == c and change.before == before and change.after == after
        }
      }
    }
  }

  // Kept pixels are never lost, unless the parts now give them or she approved a preview of them.
  claim if succeeds {
    every c: Char {
      if (old font).characters.row(c)?.detached is some(kept) {
        font.characters.row(c)?.detached == kept
          or result.get(c)?.ink() == kept
          or any change in approved {
            change.character == c and (change.before == kept or change.lost == kept)
          }
      }
    }
  }

  claim if succeeds { identical(result, survey.of(font)) }

  // No edit is skipped.
  claim if succeeds {
    every request in edits {
      any Font.apply(_, made) returned _ { identical(made, request) }
    }
  }

  // Each edit is made once, in order, and they're refused only if one of them is.
  claim before Font.apply(_, made) {
    edits.get(Font.apply.calls.size) is some(next) and identical(made, next)
  }

  claim if fails Refusal(_) {
    Font.apply failed _
  } else {
    Font.apply never failed and Font.apply.calls.size == edits.size
  }

  // They're made to this very font, and nothing else is done to it.
  claim before Font.apply(target, _) { is_left_by_edits(target, old font) }
  claim if not fails Refusal(_) { is_left_by_edits(font, old font) }

  // They need a preview just when they change or lose pixels, and that isn't what was approved.
  claim if succeeds {
    real = changes(survey.of(old font), result)
    real.is_empty() or real == approved
  }

  claim if fails Preview(preview) {
    identical(preview.after, survey.of(font))
      and preview.changes == changes(survey.of(old font), preview.after)
      and not preview.changes.is_empty()
      and preview.changes != approved
      and preview.old_cell == (old font).cell
      and preview.new_cell == font.cell
  }

  // A preview calls kept pixels lost only if the character had them, and no longer does.
  claim if fails Preview(preview) {
    every change in preview.changes {
      if change.lost is some(kept) {
        change.before is none
          and change.after != kept
          and (old font).characters.row(change.character)?.detached == kept
          and font.characters.row(change.character)?.detached != kept
      }
    }
  }

  old_cell = font.cell
  old_survey = survey.of(font)
  for request in edits { font.apply(request) }
  new_survey = survey.of(font)
  found = changes(old_survey, new_survey)
  if not found.is_empty() and found != approved {
    left_alone = detached_users(font, edits)
    fail Preview { changes: found, left_alone, old_cell, new_cell: font.cell, after: new_survey }
  }

  new_survey
}

spec fn is_left_by_edits(font: Font, start: Font) -> Bool {
  (Font.apply never called and identical(font, start))
    or (last Font.apply(edited, _) returned _ and identical(edited, font))
}

fn detached_users(font: Font, edits: [Edit]) -> List<Char> {
  edited = Set.of(edits.filter_map(request => request.part()))
  font.characters.all().filter_map(row => {
    character = row.value()
    is_user = character.recipe.any(ingredient => edited.has(ingredient.part))
    if is_user and character.detached is not none { row.key() } else { none }
  })
}

// A new character isn't a change, since it replaces nothing.
fn changes(before: Survey, after: Survey) -> List<Change> {
  claim every c, look in before {
    ink = after.get(c)?.ink()
    lost = lost_pixels(look, after.get(c))
    (look.ink() == ink and lost is none)
      or result.has(Change { character: c, before: look.ink(), after: ink, lost })
  }

  claim every change in result {
    (change.before != change.after or change.lost is not none)
      and before.get(change.character) is some(look)
      and change.before == look.ink()
      and change.after == after.get(change.character)?.ink()
      and change.lost == lost_pixels(look, after.get(change.character))
  }

  var found = List<Change>()
  for c, look in before {
    lost = lost_pixels(look, after.get(c))
    change = Change { character: c, before: look.ink(), after: after.get(c)?.ink(), lost }
    if change.before != change.after or lost is not none { found.push(change) }
  }

  found
}

// Hidden pixels are safe if they stay hidden, or come back into view.
fn lost_pixels(before: Look, after: read Look?) -> Ink? {
  hidden = try before.hidden()
  if after?.hidden() == hidden or after?.ink() == hidden { none } else { hidden }
}
