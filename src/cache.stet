// Remembers each character's look, so that an edit's warnings needn't go through the whole font.
// It's a table of the font, so all clients share it, and it changes only along with a saved edit.
import server/store
import ./font { Font }
import ./ink { Ink }
import ./survey { Look, Looks, Shortlist }

// A suspect is unbuilt, or had another's fingerprint when it was added.
pub data Entry { look: Look, fingerprint: u64, is_suspect: Bool }

pub data Indexes { fingerprint: store.Index<u64>, suspect: store.Index<u8> }

// All suspects have this one key.
const yes: u8 = 1

pub Indexes is store.Indexes<Char, Entry> {
  fn add_keys(edit self, _c: Char, entry: Entry) {
    @fingerprint.add(entry.fingerprint)
    if entry.is_suspect { @suspect.add(yes) }
  }
}

pub type Cache = store.Table<Char, Entry, store.Unsaved, Indexes>

// Identical pixels have the same fingerprint. If others do too, that only makes more suspects.
fn fingerprint_of(look: Look) -> u64 {
  var mixed: u64 = 0
  for row in (look.ink() else Ink {}).rows {
    mixed = (mixed ^ (mixed >> 32) ^ row) *% 0x9e37_79b9_7f4a_7c15
  }

  mixed
}

// Takes in the new looks of the characters that were rebuilt, and returns the whole font's
// shortlist.
pub fn refresh(edit font: Font, codes: [Char], looks: Looks) -> Shortlist {
  proved require survey.are_looks_of(looks, font, codes)
  claim font.differs_only_in_cache(old font)
  claim if is_fresh_except(old font, codes) {
    is_fresh(font) and survey.has_every_warning(result, font)
  }

  spec was_fresh = is_fresh_except(font, codes)
  update(edit font.cache, codes, looks)
  prove every c: Char {
    if was_fresh { is_fresh_at(font, c) }
  }

  prove every c: Char, look: Look? {
    if was_fresh and survey.is_true(look, font, c) { font.cache.row(c)?.look == look }
  } by {
    survey.one_look_is_true(font, c)
  }

  shortlist_of(font.cache)
}

// Gives these characters their new looks, and forgets those of them that have none.
fn update(edit cache: Cache, codes: [Char], looks: Looks) {
  claim if is_well_marked(old cache) { is_well_marked(cache) }
  claim every c: Char {
    if looks.get(c) is some(look) {
      cache.row(c)?.look == look
    } else if codes.has(c) {
      cache.row(c) is none
    } else {
      identical(cache.row(c), (old cache).row(c))
    }
  }

  for c in codes { cache.remove(c) }
  for c, look in looks { add(edit cache, c, look) }
}

fn add(edit cache: Cache, c: Char, look: Look) {
  claim if is_well_marked(old cache) { is_well_marked(cache) }
  claim cache.row(c)?.look == look and cache.differs_only_at(old cache, c)

  fingerprint = fingerprint_of(look)
  is_suspect = look is :unbuilt(_, _) or cache.count_by(it => it.fingerprint, fingerprint) > 0
  cache.put(c, Entry { look, fingerprint, is_suspect })
}

// The looks of the suspects, and of the characters that may be their twins.
fn shortlist_of(cache: Cache) -> Shortlist {
  claim every c, look in result { cache.row(c)?.look == look }
  claim if is_well_marked(cache) {
    (every c: Char {
      if cache.row(c)?.look is some(:unbuilt(_, _)) { result.has(c) }
    })
      and every a: Char, b: Char {
        if a != b and cache.row(a) is some(first) and cache.row(b)?.look == first.look {
          result.has(a)
        }
      }
  }

  var codes = Set<Char>()
  marked = cache.all_with_key(it => it.suspect, yes).keys()
  for done, suspect in marked {
    invariant every c in codes { cache.row(c) is not none }
    invariant every a in codes, b: Char {
      if cache.row(a)?.fingerprint == cache.row(b)?.fingerprint { codes.has(b) }
    }

    invariant every c in marked[..done] { codes.has(c) }

    if not codes.has(suspect) {
      codes.extend(with_fingerprint(cache, entry_of(cache, suspect).fingerprint))
    }
  }

  prove every c: Char {
    if cache.row(c) is some(entry) and entry.is_suspect { marked.has(c) and codes.has(c) }
  }

  cached_looks(cache, codes.keys().sorted())
}

fn cached_looks(cache: Cache, codes: [Char]) -> Looks {
  claim every c: Char { result.has(c) == codes.has(c) }
  claim every c, look in result { cache.row(c)?.look == look }

  var found = Looks()
  for c in codes { found[c] = entry_of(cache, c).look }
  found
}

fn with_fingerprint(cache: Cache, fingerprint: u64) -> List<Char> {
  claim every c: Char { result.has(c) == (cache.row(c)?.fingerprint == fingerprint) }

  cache.all_with_key(it => it.fingerprint, fingerprint).keys()
}

fn entry_of(cache: Cache, c: Char) -> Entry {
  cache.get(c) else panic("an index finds only rows that exist")
}

// ## What makes the cache right

// It's empty, as it is after each start, or else it has just each character's look as it is now.
pub spec fn is_fresh(font: Font) -> Bool {
  is_well_marked(font.cache) and (font.cache.size() == 0 or every c: Char { is_fresh_at(font, c) })
}

pub spec fn is_fresh_except(font: Font, codes: [Char]) -> Bool {
  is_well_marked(font.cache) and every c: Char { codes.has(c) or is_fresh_at(font, c) }
}

spec fn is_fresh_at(font: Font, c: Char) -> Bool {
  survey.is_true(font.cache.row(c)?.look, font, c)
}

// Edits leave the cache true of the characters that they don't disturb.
pub proof fn stays_fresh(before: Font, after: Font, codes: [Char]) {
  require identical(before.cache, after.cache)
  require every c: Char {
    codes.has(c)
      or (before.agrees_on(after, c)
        and (before.cache.size() > 0 or before.characters.row(c) is none))
  }

  claim if is_fresh(before) { is_fresh_except(after, codes) }

  prove every c: Char {
    if is_fresh(before) and not codes.has(c) { is_fresh_at(after, c) }
  } by {
    survey.looks_agree(before, after, c)
  }
}

// Each unbuilt character is a suspect, and so is at least one of any two with one fingerprint.
spec fn is_well_marked(cache: Cache) -> Bool {
  (every c: Char {
    if cache.row(c) is some(entry) {
      entry.fingerprint == fingerprint_of(entry.look)
        and (entry.look is :built(_) or entry.is_suspect)
    }
  })
    and every a: Char, b: Char {
      if a != b and cache.row(a) is some(first) and cache.row(b) is some(second) {
        first.fingerprint != second.fingerprint or first.is_suspect or second.is_suspect
      }
    }
}

pub proof fn empty_cache_is_fresh(font: Font) {
  require font.cache.size() == 0
  claim is_fresh(font)
}
