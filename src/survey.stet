// Builds every character of the font, and finds what the designer has to be told about.
import ./builder
import ./characters { Character, label, labels }
import ./explain
import ./font { Font, detached_pixels_are_kept }
import ./ink { Ink }

// A detached character still has its kept pixels while it's unbuilt, though they're hidden.
pub type Look = built(Ink) | unbuilt(reason: Text, hidden: Ink?)

pub fn Look.ink(self) -> Ink? {
  if self is :built(ink) { ink } else { none }
}

pub fn Look.hidden(self) -> Ink? {
  if self is :unbuilt(_, hidden) { hidden } else { none }
}

// Each character's look, in the order of their codes.
pub type Survey = Map<Char, Look>

pub fn look_of(font: Font, character: Character) -> Look {
  // A character's pixels are always those of a Glyph, made from its parts as they are now.
  claim match builder.build(font.cell, font.components(character)).outcome {
    :built(glyph) => result.ink() == glyph.ink
    else => result.ink() is none
  }

  claim accounts_for(result, character.detached)
  claim if result.ink() is some(ink) { ink.is_inside(font.cell) }

  if character.detached is some(kept) {
    proof detached_pixels_are_kept(font, character, kept)
  }

  components = font.components(character)
  attempt = builder.build(font.cell, components)
  :built(glyph) =
    attempt.outcome else return :unbuilt(explain.outcome(components, attempt), character.detached)
  :built(glyph.ink)
}

// Any kept pixels are either in view or hidden, and nothing else is hidden.
spec fn accounts_for(look: Look, kept: Ink?) -> Bool {
  match look {
    :built(ink) => kept is none or kept == ink
    :unbuilt(_, hidden) => hidden == kept
  }
}

// A detached character looks the same whatever becomes of the parts.
pub proof fn detached_ignores_parts(before: Font, after: Font, character: Character) {
  require before.cell == after.cell, character.detached is not none
  claim if look_of(before, character) returns first {
    if look_of(after, character) returns second { first.ink() == second.ink() }
  }
}

pub fn of(font: Font) -> Survey {
  claim every c: Char { result.has(c) == (font.characters.row(c) is not none) }
  claim every c, look in result {
    font.characters.row(c) is some(character) and look == look_of(font, character)
  }

  claim every c, look in result { accounts_for(look, font.characters.row(c)?.detached) }
  claim every _, look in result {
    if look.ink() is some(ink) { ink.is_inside(font.cell) }
  }

  var survey = Survey()
  for row in font.characters.all() { survey[row.key()] = look_of(font, row.value()) }
  survey
}

// The groups of different characters that have the same pixels.
pub fn twins(survey: Survey) -> List<List<Char>> {
  // No pair is missed.
  claim every a: Char, b: Char {
    if a != b and are_identical(survey, a, b) {
      any group in result { group.has(a) and group.has(b) }
    }
  }

  // No pair is made up, and no character is listed as its own twin.
  claim every group in result { are_twins(survey, group) }

  built = survey.keys().filter(c => survey.get(c)?.ink() is not none)
  groups = built.group_by(c => survey.get(c)?.ink())
  prove every ink, group in groups {
    ink is not none and every c in group { survey.get(c)?.ink() == ink }
  }

  prove every group in groups.values() {
    every a in group, b in group { are_identical(survey, a, b) }
  }

  prove every c in built { survey.keys().count_of(c) <= 1 }
  prove every c in built { built.count_of(c) <= 1 }
  prove every _, group in groups {
    every c in group { group.count_of(c) == 1 }
  }

  prove every group in groups.values() {
    every c in group { group.count_of(c) == 1 }
  }

  prove every a: Char, b: Char {
    if a != b and are_identical(survey, a, b) {
      built.has(a)
        and built.has(b)
        and groups.get(survey.get(a)?.ink()) is some(group)
        and group.has(a)
        and group.has(b)
        and group.size >= 2
        and groups.values().has(group)
    }
  }

  groups.values().filter(group => group.size >= 2)
}

spec fn are_identical(survey: Survey, a: Char, b: Char) -> Bool {
  survey.get(a) is some(:built(first)) and survey.get(b) is some(:built(second)) and first == second
}

spec fn are_twins(survey: Survey, group: [Char]) -> Bool {
  group.size >= 2
    and (every a in group, b in group { are_identical(survey, a, b) })
    and every c in group { group.count_of(c) == 1 }
}

// A line for each character that can't be built, and for each group of twins.
pub fn warnings(survey: Survey) -> List<Text> {
  // Every unbuilt character has a line, and every identical pair is named in one line.
  claim every c, look in survey {
    if look is :unbuilt(reason, _) { result.has("unbuilt: {label(c)}: {reason}") }
  }

  claim every a: Char, b: Char {
    if a != b and are_identical(survey, a, b) {
      any group in twins(survey) {
        group.has(a) and group.has(b) and result.has("identical: {labels(group)}")
      }
    }
  }

  // There are no other lines.
  claim every line in result {
    (any c, look in survey {
      look is :unbuilt(reason, _) and line == "unbuilt: {label(c)}: {reason}"
    }) or any group in twins(survey) { line == "identical: {labels(group)}" }
  }

  var lines = List<Text>()
  for c, look in survey {
    if look is :unbuilt(reason, _) { lines.push("unbuilt: {label(c)}: {reason}") }
  }

  for group in twins(survey) { lines.push("identical: {labels(group)}") }

  prove every group in twins(survey) { lines.has("identical: {labels(group)}") }
  lines
}
