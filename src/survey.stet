// Builds the font's characters, and finds what the designer has to be told about.
import ./builder { Component }
import ./characters { Character, label, labels }
import ./explain
import ./font { Font, detached_pixels_are_kept }
import ./ink { Cell, Ink }

// A detached character still has its kept pixels while it's unbuilt, though they're hidden.
pub type Look = built(Ink) | unbuilt(reason: Text, hidden: Ink?)

pub fn Look.ink(self) -> Ink? {
  if self is :built(ink) { ink } else { none }
}

pub fn Look.hidden(self) -> Ink? {
  if self is :unbuilt(_, hidden) { hidden } else { none }
}

// The looks of any characters, in the order of their codes.
pub type Looks = Map<Char, Look>

// The looks of all of a font's characters.
pub type Survey = Looks

// The looks of just the characters that may need a warning.
pub type Shortlist = Looks

pub fn look_of(font: Font, character: Character) -> Look {
  // A character's pixels are always those of a Glyph, made from its parts as they are now.
  claim match builder.build(font.cell, font.components(character)).outcome {
    :built(glyph) => result.ink() == glyph.ink
    else => result.ink() is none
  }

  claim is_look_of(result, font, character) and accounts_for(result, character.detached)
  claim if result.ink() is some(ink) { ink.is_inside(font.cell) }

  if character.detached is some(kept) {
    proof detached_pixels_are_kept(font, character, kept)
  }

  look_from(font.cell, font.components(character), character.detached)
}

fn look_from(cell: Cell, components: [Component], kept: Ink?) -> Look {
  attempt = builder.build(cell, components)
  :built(glyph) = attempt.outcome else return :unbuilt(explain.outcome(components, attempt), kept)
  :built(glyph.ink)
}

// Whether `look_of` gives this. It names only what the look depends on, so other edits keep it
// true.
pub spec fn is_look_of(look: Look, font: Font, character: Character) -> Bool {
  any components: List<Component> {
    font.has_components(character, components)
      and look == look_from(font.cell, components, character.detached)
  }
}

// Any kept pixels are either in view or hidden, and nothing else is hidden.
spec fn accounts_for(look: Look, kept: Ink?) -> Bool {
  match look {
    :built(ink) => kept is none or kept == ink
    :unbuilt(_, hidden) => hidden == kept
  }
}

// A detached character looks the same whatever becomes of the parts.
pub proof fn detached_ignores_parts(before: Font, after: Font, character: Character) {
  require before.cell == after.cell, character.detached is not none
  claim if look_of(before, character) returns first {
    if look_of(after, character) returns second { first.ink() == second.ink() }
  }
}

pub fn of(font: Font) -> Survey {
  claim every c: Char { result.has(c) == (font.characters.row(c) is not none) }
  claim every c, look in result {
    font.characters.row(c) is some(character) and look == look_of(font, character)
  }

  claim every c: Char { is_true(result.get(c), font, c) }
  claim every c, look in result { accounts_for(look, font.characters.row(c)?.detached) }
  claim every _, look in result {
    if look.ink() is some(ink) { ink.is_inside(font.cell) }
  }

  var survey = Survey()
  for row in font.characters.all() { survey[row.key()] = look_of(font, row.value()) }
  survey
}

// The looks of those of these characters that are defined.
pub fn looks_of(font: Font, codes: [Char]) -> Looks {
  claim are_looks_of(result, font, codes)

  var looks = Looks()
  for c in codes {
    if font.characters.get(c) is some(character) { looks[c] = look_of(font, character) }
  }

  looks
}

pub spec fn are_looks_of(looks: Looks, font: Font, codes: [Char]) -> Bool {
  every c: Char {
    if codes.has(c) { is_true(looks.get(c), font, c) } else { not looks.has(c) }
  }
}

// This is the character's look, or none if it isn't defined.
pub spec fn is_true(look: Look?, font: Font, c: Char) -> Bool {
  character = font.characters.row(c) else return look is none
  look is some(found) and is_look_of(found, font, character)
}

// Fonts that agree on a character give it the same look.
pub proof fn looks_agree(font: Font, other: Font, c: Char) {
  claim every look: Look? {
    if font.agrees_on(other, c) and is_true(look, font, c) { is_true(look, other, c) }
  }
}

pub proof fn one_look_is_true(font: Font, c: Char) {
  claim every a: Look?, b: Look? {
    if is_true(a, font, c) and is_true(b, font, c) { a == b }
  }
}

// The shortlist gives the same warnings as the whole font: its looks are true, and it has each
// unbuilt character and each twin.
pub spec fn has_every_warning(shortlist: Shortlist, font: Font) -> Bool {
  (every c, look in shortlist { is_true(look, font, c) })
    and (every c: Char, look: Look {
      if look is :unbuilt(_, _) and is_true(look, font, c) { shortlist.has(c) }
    })
    and every a: Char, b: Char, look: Look {
      if a != b and is_true(look, font, a) and is_true(look, font, b) { shortlist.has(a) }
    }
}

// The groups of different characters that have the same pixels.
pub fn twins(looks: Looks) -> List<List<Char>> {
  // No pair is missed.
  claim every a: Char, b: Char {
    if a != b and are_identical(looks, a, b) {
      any group in result { group.has(a) and group.has(b) }
    }
  }

  // No pair is made up, and no character is listed as its own twin.
  claim every group in result { are_twins(looks, group) }

  built = looks.keys().filter(c => looks.get(c)?.ink() is not none)
  groups = built.group_by(c => looks.get(c)?.ink())
  prove every ink, group in groups {
    ink is not none and every c in group { looks.get(c)?.ink() == ink }
  }

  prove every group in groups.values() {
    every a in group, b in group { are_identical(looks, a, b) }
  }

  prove every c in built { looks.keys().count_of(c) <= 1 }
  prove every c in built { built.count_of(c) <= 1 }
  prove every _, group in groups {
    every c in group { group.count_of(c) == 1 }
  }

  prove every group in groups.values() {
    every c in group { group.count_of(c) == 1 }
  }

  prove every a: Char, b: Char {
    if a != b and are_identical(looks, a, b) {
      built.has(a)
        and built.has(b)
        and groups.get(looks.get(a)?.ink()) is some(group)
        and group.has(a)
        and group.has(b)
        and group.size >= 2
        and groups.values().has(group)
    }
  }

  groups.values().filter(group => group.size >= 2)
}

spec fn are_identical(looks: Looks, a: Char, b: Char) -> Bool {
  looks.get(a) is some(:built(first)) and looks.get(b) is some(:built(second)) and first == second
}

spec fn are_twins(looks: Looks, group: [Char]) -> Bool {
  group.size >= 2
    and (every a in group, b in group { are_identical(looks, a, b) })
    and every c in group { group.count_of(c) == 1 }
}

// A line for each character that can't be built, and for each group of twins.
pub fn warnings(looks: Looks) -> List<Text> {
  // Every unbuilt character has a line, and every identical pair is named in one line.
  claim every c, look in looks {
    if look is :unbuilt(reason, _) { result.has("unbuilt: {label(c)}: {reason}") }
  }

  claim every a: Char, b: Char {
    if a != b and are_identical(looks, a, b) {
      any group in twins(looks) {
        group.has(a) and group.has(b) and result.has("identical: {labels(group)}")
      }
    }
  }

  // There are no other lines.
  claim every line in result {
    (any c, look in looks {
      look is :unbuilt(reason, _) and line == "unbuilt: {label(c)}: {reason}"
    }) or any group in twins(looks) { line == "identical: {labels(group)}" }
  }

  var lines = List<Text>()
  for c, look in looks {
    if look is :unbuilt(reason, _) { lines.push("unbuilt: {label(c)}: {reason}") }
  }

  for group in twins(looks) { lines.push("identical: {labels(group)}") }

  prove every group in twins(looks) { lines.has("identical: {labels(group)}") }
  lines
}
