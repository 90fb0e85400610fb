// Lets edits through only if the designer has approved all that they do to her characters.
import ./cache
import ./font { Edit, Font }
import ./ink { Cell, Ink }
import ./refusal { Refusal }
import ./survey { Look, Looks, Shortlist }

// A character has no ink while it's unbuilt, or once it's removed.
pub data Change {
  character: Char,
  before: Ink?,
  after: Ink?,
  lost: Ink?,  // The kept pixels that it would lose, if it's detached and unbuilt.
}

// What some edits would do together. Only this module can make or alter one.
pub type Preview {
  pub readonly changes: List<Change>,
  pub readonly left_alone: List<Char>,  // Detached, or they would have followed a part.
  pub readonly old_cell: Cell,
  pub readonly new_cell: Cell,
  pub readonly shortlist: Shortlist,  // It's of the font as the edits would leave it.
}

// Makes the edits in order and returns the font's new shortlist, or else fails with a Preview.
// `approved` is the changes that she has seen, so a preview that another client has made stale no
// longer counts. If this fails, discard the font.
pub fn apply(edit font: Font, edits: [Edit], approved: [Change]) -> Shortlist {
  // Every character either keeps its pixels, or changes in just the way that was approved.
  claim if succeeds and survey.of(old font) returns before and survey.of(font) returns after {
    every c, look in before {
      look.ink() == after.get(c)?.ink() or any change in approved {
        change.character == c
          and change.before == look.ink()
          and change.after == after.get(c)?.ink()
      }
    }
  }

  // Kept pixels are never lost, unless the parts now give them or she approved a preview of them.
  claim if succeeds and survey.of(old font) returns _ and survey.of(font) returns after {
    every c: Char {
      if (old font).characters.row(c)?.detached is some(kept) {
        font.characters.row(c)?.detached == kept
          or after.get(c)?.ink() == kept
          or any change in approved {
            change.character == c and (change.before == kept or change.lost == kept)
          }
      }
    }
  }

  // The warnings are true of the font as it is now, and the cache stays fresh for the next edit.
  claim if succeeds and cache.is_fresh(old font) {
    survey.has_every_warning(result, font) and cache.is_fresh(font)
  }

  claim if fails Preview(preview) and cache.is_fresh(old font) {
    survey.has_every_warning(preview.shortlist, font)
  }

  // No edit is skipped.
  claim if succeeds {
    every request in edits {
      any Font.apply(_, made) returned _ { identical(made, request) }
    }
  }

  // Each edit is made once, in order, and they're refused only if one of them is.
  claim before Font.apply(_, made) {
    edits.get(Font.apply.calls.size) is some(next) and identical(made, next)
  }

  claim if fails Refusal(_) {
    Font.apply failed _
  } else {
    Font.apply never failed and Font.apply.calls.size == edits.size
  }

  // They're made to this very font, and nothing else but its cache is altered.
  claim before Font.apply(target, _) { is_left_by_edits(target, old font) }
  claim if not fails Refusal(_) { is_left_by_edits(font, old font) }

  // They need a preview just when they change or lose pixels, and that isn't what was approved.
  claim if survey.of(old font) returns before and survey.of(font) returns after {
    (if succeeds {
      are_changes([], before, after) or are_changes(approved, before, after)
    }) and if fails Preview(preview) { are_changes(preview.changes, before, after) }
  }

  claim if fails Preview(preview) {
    not preview.changes.is_empty()
      and preview.changes != approved
      and preview.old_cell == (old font).cell
      and preview.new_cell == font.cell
  }

  // A preview calls kept pixels lost only if the character had them, and no longer does.
  claim if fails Preview(preview) and survey.of(old font) returns _ and survey.of(font) returns _ {
    every change in preview.changes {
      if change.lost is some(kept) {
        change.before is none
          and change.after != kept
          and (old font).characters.row(change.character)?.detached == kept
          and font.characters.row(change.character)?.detached != kept
      }
    }
  }

  spec start = font
  old_cell = font.cell
  codes = to_rebuild(font, edits)
  old_looks = survey.looks_of(font, codes)
  for request in edits {
    // This is why only those characters need to be rebuilt.
    invariant every c: Char { codes.has(c) or start.agrees_on(font, c) }

    font.apply(request)
  }

  prove is_left_by_edits(font, start)
  proof cache.stays_fresh(start, font, codes)
  new_looks = survey.looks_of(font, codes)
  found = changes(old_looks, new_looks)
  shortlist = cache.refresh(edit font, codes, new_looks)
  prove is_left_by_edits(font, start)  // Without these two steps, that claim takes a long search.
  proof others_are_unchanged(start, font, codes, old_looks, new_looks, found)
  if not found.is_empty() and found != approved {
    left_alone = detached_users(font, edits)
    fail Preview { changes: found, left_alone, old_cell, new_cell: font.cell, shortlist }
  }

  shortlist
}

spec fn is_left_by_edits(font: Font, start: Font) -> Bool {
  (Font.apply never called and font.differs_only_in_cache(start))
    or (last Font.apply(edited, _) returned _ and font.differs_only_in_cache(edited))
}

// So the changes to the characters that were rebuilt are all the changes to the font.
proof fn others_are_unchanged(
  before: Font,
  after: Font,
  codes: [Char],
  old_looks: Looks,
  new_looks: Looks,
  found: [Change],
) {
  require every c: Char { codes.has(c) or before.agrees_on(after, c) }
  require survey.are_looks_of(old_looks, before, codes),
    survey.are_looks_of(new_looks, after, codes)
  require are_changes(found, old_looks, new_looks)
  claim if survey.of(before) returns first {
    if survey.of(after) returns second { are_changes(found, first, second) }
  }

  if survey.of(before) returns first and survey.of(after) returns second {
    prove every c: Char {
      if codes.has(c) {
        first.get(c) == old_looks.get(c) and second.get(c) == new_looks.get(c)
      }
    } by {
      survey.one_look_is_true(before, c)
      survey.one_look_is_true(after, c)
    }

    prove every c: Char {
      if not codes.has(c) { first.get(c) == second.get(c) }
    } by {
      survey.looks_agree(before, after, c)
      survey.one_look_is_true(after, c)
    }
  }
}

// The characters that the edits might alter, or all of them while the cache is empty, in order.
fn to_rebuild(font: Font, edits: [Edit]) -> List<Char> {
  claim every c: Char {
    if not result.has(c) {
      (every request in edits { leaves_alone(request, font, c) })
        and (font.cache.size() > 0 or font.characters.row(c) is none)
    }
  }

  var codes = Set.of(edits.filter_map(request => request.character()))
  if font.cache.size() == 0 or edits.any(request => request is :resize(_)) {
    codes.extend(font.characters.all().keys())
  } else {
    codes.add_all(users(font, edits))
  }

  codes.keys().sorted()
}

spec fn leaves_alone(request: Edit, font: Font, c: Char) -> Bool {
  request.character() != c
    and if font.characters.row(c) is some(character) {
      request is not :resize(_) and not (request.part() is some(name) and character.has_part(name))
    }
}

// The characters that name a part that's edited.
fn users(font: Font, edits: [Edit]) -> Set<Char> {
  claim every request in edits, c: Char {
    if request.part() is some(name)
        and font.characters.row(c) is some(character)
        and character.has_part(name) {
      result.has(c)
    }
  }

  names = Set.of(edits.filter_map(request => request.part()))
  var found = Set<Char>()
  for name in names {
    invariant every done in names, c: Char {
      if not _rest.has(done)
          and font.characters.row(c) is some(character)
          and character.has_part(done) {
        found.has(c)
      }
    }

    found.extend(font.users_of(name))
  }

  found
}

fn detached_users(font: Font, edits: [Edit]) -> List<Char> {
  users(font, edits).keys().filter(c => font.characters.get(c)?.detached is not none).sorted()
}

// A new character isn't a change, since it replaces nothing.
fn changes(before: Looks, after: Looks) -> List<Change> {
  claim are_changes(result, before, after)

  var found = List<Change>()
  for c, look in before {
    lost = lost_pixels(look, after.get(c))
    change = Change { character: c, before: look.ink(), after: after.get(c)?.ink(), lost }
    if change.before != change.after or lost is not none { found.push(change) }
  }

  found
}

// The list has every change from the first looks to the second, and nothing else.
spec fn are_changes(list: [Change], before: Looks, after: Looks) -> Bool {
  (every c, look in before {
    ink = after.get(c)?.ink()
    lost = lost_pixels(look, after.get(c))
    (look.ink() == ink and lost is none)
      or list.has(Change { character: c, before: look.ink(), after: ink, lost })
  })
    and every change in list {
      (change.before != change.after or change.lost is not none)
        and before.get(change.character) is some(look)
        and change.before == look.ink()
        and change.after == after.get(change.character)?.ink()
        and change.lost == lost_pixels(look, after.get(change.character))
    }
}

// Hidden pixels are safe if they stay hidden, or come back into view.
fn lost_pixels(before: Look, after: read Look?) -> Ink? {
  hidden = try before.hidden()
  if after?.hidden() == hidden or after?.ink() == hidden { none } else { hidden }
}
