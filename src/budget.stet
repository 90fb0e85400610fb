// Sets memory aside before a large reply is built, so that one that doesn't fit is refused.
import ./bdf
import ./export
import ./font { Font }
import ./isolation
import ./pictures
import ./protocol { Query }
import ./refusal

// The most memory that the answer takes, or none if it isn't a kind that has memory set aside.
pub fn for_query(font: Font, query: Query) -> Int? {
  match query {
    :help | :part(_) | :show(_) | :list | :check => none
    :proof(text) => {
      cells = if text.is_empty() { font.characters.size() } else { text.char_count() }
      pictures.memory_for(cells, font.cell)
    }

    // This refuses an export for any other reason first, and keeps nothing but the number.
    :export(options) => isolation.compute(() => bdf.memory_for(export.contents(font, options)))
  }
}

// `reserve` waits for that many bytes, and returns false if it can't have them.
pub fn make_room(bytes: Int, reserve: fn(Int) -> Bool) {
  if not reserve(bytes) { fail refusal.no_memory() }
}
