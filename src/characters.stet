// A character is a recipe that names its parts. Unless it's detached, its pixels aren't saved,
// so they can't go stale.
import unicode
import ./glyph { Piece }
import ./ink { Ink }
import ./parts { Name }

pub const max_accents = 3

// `may_touch` lets an accent touch the piece that it hangs from.
pub data Ingredient { part: Name, may_touch: Bool = false }

// A letter, and then its accents from the innermost outward.
pub type Recipe = List<Ingredient> where 1 <= it.size <= 1 + max_accents

pub data Character {
  recipe: Recipe,
  detached: Ink? = none,  // The pixels that it had when it was detached from its parts.

  // Which of those pixels came from each part. It's empty if an earlier version detached it.
  kept_pieces: List<Piece> = [],
}

pub fn Character.has_part(self, name: Name) -> Bool { @recipe.any(it => it.part == name) }

// The recipe as it would be typed, and whether it's detached.
pub fn Character.describe(self) -> Text {
  words = @recipe.map(it => if it.may_touch { "{it.part}:touch" } else { "{it.part}" }).join(" ")
  if @detached is none { words } else { "{words} (detached)" }
}

pub fn code(c: Char) -> Text { "U+{Int(c).hex(4).upper_ascii()}" }

// Anything beyond ASCII comes with its code, since a Cyrillic А looks just like a Latin A.
pub fn label(c: Char) -> Text {
  if not is_visible(c) or unicode.char_width(c) == 0 { return code(c) }
  if Int(c) < 128 { "{c}" } else { "{c} ({code(c)})" }
}

pub fn labels(characters: [Char]) -> Text {
  claim every c in characters { result.contains(label(c)) }

  characters.map(c => label(c)).join(" ")
}

pub fn is_visible(c: Char) -> Bool {
  unicode.is_printable(c) and not c.is_space() and not unicode.is_default_ignorable(c)
}

// Returns the character that some typed text stands for, such as ñ for an n and a combining tilde.
// A lone character is left alone, since normalizing would turn the ohm sign into an omega.
pub fn from_text(text: Str) -> Char? {
  if text.char_list() is [c] { return c }
  if unicode.nfc(text).char_list() is [c] { c } else { none }
}

expect labels(['n', 'ñ', ' ', '\u{1b}', '\u{303}']) == "n ñ (U+00F1) U+0020 U+001B U+0303"
expect from_text("n\u{303}") == 'ñ' and from_text("\u{2126}") == '\u{2126}'
expect from_text("ch") is none
