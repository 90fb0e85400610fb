// Decides what goes into an export of the font, or refuses it.
import ./bold
import ./characters { label }
import ./font { Font, FontName }
import ./ink { Cell, Ink, Row, Scale, max_height, max_width }
import ./refusal { Refusal }
import ./survey { Survey }

pub data Options { scale: Scale = 1, is_draft: Bool = false, is_bold: Bool = false }

// The ink is the regular face's. It's scaled and thickened as it's printed.
pub data Bitmap { character: Char, ink: Ink }

pub type Comment = left_out(Char) | twin(character: Char, lowest: Char)

// The bitmaps and the comments are both in the order of their codes.
pub data Contents {
  name: FontName,
  cell: Cell,
  baseline: Row,
  scale: Scale,
  is_bold: Bool,
  bitmaps: List<Bitmap>,
  comments: List<Comment>,
}

pub fn contents(font: Font, options: Options) -> Contents fails Refusal {
  // It's refused only for lack of a baseline, or else for an unbuilt character in a whole export.
  claim if not (font.baseline is some(row) and row < font.cell.height) {
    fails Refusal { kind: :baseline, .. }
  } else if not options.is_draft and any c: Char { is_unbuilt(looks_of(font, options), c) } {
    fails Refusal { kind: :unbuilt, .. }
  } else {
    succeeds
  }

  claim if succeeds {
    result.cell == font.cell
      and result.baseline == font.baseline
      and result.scale == options.scale
      and result.is_bold == options.is_bold
  }

  // It has each built character once, with its own pixels, and nothing else but a blank space.
  claim if succeeds {
    every bitmap in result.bitmaps {
      match looks_of(font, options).get(bitmap.character) {
        some(look) => look.ink() == bitmap.ink
        none => bitmap.character == ' ' and bitmap.ink == Ink {}
      }
    }
  }

  claim if succeeds {
    every c: Char {
      if looks_of(font, options).get(c)?.ink() is some(ink) {
        result.bitmaps.has(Bitmap { character: c, ink })
      }
    }
  }

  claim if succeeds and not looks_of(font, options).has(' ') {
    result.bitmaps.has(Bitmap { character: ' ', ink: Ink {} })
  }

  claim if succeeds { are_in_order(result.bitmaps) }

  // None of their ink is outside the cell, where the file has no room for it.
  claim if succeeds {
    every bitmap in result.bitmaps { bitmap.ink.is_inside(result.cell) }
  }

  // In bold, each is still the regular character, and the cell has room for the dots that are
  // added.
  claim if succeeds and options.is_bold {
    every bitmap in result.bitmaps {
      bold.has_room(bitmap.ink, result.cell)
        and if survey.of(font).get(bitmap.character) is some(look) { look.ink() == bitmap.ink }
    }
  }

  // The comments name just the unbuilt characters as left out.
  claim if succeeds {
    every c: Char {
      result.comments.has(:left_out(c)) == is_unbuilt(looks_of(font, options), c)
    }
  }

  claim if succeeds { links_every_pair(result.comments, result.bitmaps, options) }
  claim if succeeds { names_lowest_twins(result.comments, result.bitmaps, options) }

  baseline = baseline_of(font)
  var looks = looks_of(font, options)

  // A terminal needs a space.
  if not looks.has(' ') { looks[' '] = :built(Ink {}) }
  codes = codes_of(looks)
  if not options.is_draft { refuse_unbuilt(font, looks, codes) }

  bitmaps = bitmaps_of(looks, codes)
  comments = comments_on(looks, codes, bitmaps, options)
  Contents {
    name: font.name else "Untitled",
    cell: font.cell,
    baseline,
    scale: options.scale,
    is_bold: options.is_bold,
    bitmaps,
    comments,
  }
}

fn looks_of(font: Font, options: Options) -> Survey {
  // Bold has no say in which characters a regular export has.
  claim if not options.is_bold { identical(result, survey.of(font)) }

  if options.is_bold { bold.looks(font, options.scale) } else { survey.of(font) }
}

// Two characters have the same dots in the file just when they have the same picture. Thickening
// can fill a gap of one dot and make them so, but once they're scaled no gap is that narrow.
fn Options.picture(self, ink: Ink) -> Ink {
  if @is_bold and @scale == 1 { ink.thickened() } else { ink }
}

// Whether the file has the dot at (x, y). Each dot of the ink is a square, and bold also has the
// dots just to the right of those.
pub spec fn is_in_file(ink: Ink, scale: Scale, is_bold: Bool, x: Int, y: Int) -> Bool {
  is_in_square(ink, scale, x, y) or (is_bold and is_in_square(ink, scale, x - 1, y))
}

spec fn is_in_square(ink: Ink, scale: Scale, x: Int, y: Int) -> Bool {
  x >= 0 and y >= 0 and ink.has(x / scale, y / scale)
}

// So the comments, which go by pictures, are about the very dots that the file has.
pub proof fn pictures_match_the_file(options: Options, a: Ink, b: Ink) {
  claim (options.picture(a) == options.picture(b))
    == every x in 0..options.scale * max_width, y in 0..options.scale * max_height {
      is_in_file(a, options.scale, options.is_bold, x, y)
        == is_in_file(b, options.scale, options.is_bold, x, y)
    }

  spec scale = options.scale
  spec is_bold = options.is_bold

  // The file's last dot for each dot of the picture is that dot.
  prove every x in 0..max_width, y in 0..max_height {
    options.picture(a).has(x, y) == is_in_file(a, scale, is_bold, scale * x + scale - 1, scale * y)
      and options.picture(b).has(x, y)
        == is_in_file(b, scale, is_bold, scale * x + scale - 1, scale * y)
  }

  if every x in 0..max_width, y in 0..max_height {
    options.picture(a).has(x, y) == options.picture(b).has(x, y)
  } {
    ink.same_dots_are_equal(options.picture(a), options.picture(b))
  }
}

spec fn is_unbuilt(looks: Survey, c: Char) -> Bool { looks.get(c) is some(:unbuilt(_, _)) }

spec fn are_in_order(bitmaps: [Bitmap]) -> Bool {
  every j in 0..bitmaps.size, i in 0..j { bitmaps[i].character < bitmaps[j].character }
}

// Of two identical characters, either one's comment names the other, or both name the same third.
spec fn links_every_pair(comments: [Comment], bitmaps: [Bitmap], options: Options) -> Bool {
  every a in bitmaps, b in bitmaps {
    if a.character < b.character and options.picture(a.ink) == options.picture(b.ink) {
      any lowest: Char {
        comments.has(:twin(b.character, lowest))
          and (lowest == a.character or comments.has(:twin(a.character, lowest)))
      }
    }
  }
}

// No pair is made up, and a comment names the lowest character that has those pixels.
spec fn names_lowest_twins(comments: [Comment], bitmaps: [Bitmap], options: Options) -> Bool {
  every comment in comments {
    if comment is :twin(c, lowest) {
      lowest < c and any bitmap in bitmaps {
        bitmap.character == c and is_lowest(lowest, options.picture(bitmap.ink), bitmaps, options)
      }
    }
  }
}

spec fn is_lowest(c: Char, picture: Ink, bitmaps: [Bitmap], options: Options) -> Bool {
  (any bitmap in bitmaps {
    bitmap.character == c and options.picture(bitmap.ink) == picture
  })
    and every other in bitmaps {
      options.picture(other.ink) != picture or c <= other.character
    }
}

spec fn are_built_ones(bitmaps: [Bitmap], looks: Survey, codes: [Char]) -> Bool {
  (every bitmap in bitmaps {
    codes.has(bitmap.character) and looks.get(bitmap.character)?.ink() == bitmap.ink
  })
    and every c in codes {
      if looks.get(c)?.ink() is some(ink) { bitmaps.has(Bitmap { character: c, ink }) }
    }
}

fn baseline_of(font: Font) -> Row {
  row = font.baseline else fail no_baseline("the font has no baseline")
  if row >= font.cell.height {
    fail no_baseline("the cell no longer has row {row}, the baseline")
  }

  row
}

fn no_baseline(reason: Str) -> Refusal {
  Refusal { kind: :baseline, message: "{reason}; set one with baseline ROW" }
}

fn refuse_unbuilt(font: Font, looks: Survey, codes: [Char]) {
  unbuilt = codes.filter(c => looks[c].ink() is none)
  lowest = unbuilt.first() else return
  count = unbuilt.size.with_noun("character is", "characters are")

  // `check` wouldn't explain a character that's unbuilt only in bold.
  is_regular_built = survey.look_of(font, font.character(lowest)).ink() is not none
  advice = if is_regular_built and looks[lowest] is :unbuilt(reason, _) {
    "in bold, {reason}; try export bold draft"
  } else {
    "try check or export draft"
  }

  fail Refusal {
    kind: :unbuilt,
    message: "{count} unbuilt, starting with {label(lowest)}; {advice}",
  }
}

fn codes_of(looks: Survey) -> List<Char> {
  claim every c: Char { result.has(c) == looks.has(c) }
  claim every j in 0..result.size, i in 0..j { result[i] < result[j] }

  looks.keys().sorted()
}

fn bitmaps_of(looks: Survey, codes: [Char]) -> List<Bitmap> {
  proved require every j in 0..codes.size, i in 0..j { codes[i] < codes[j] }
  claim are_in_order(result) and are_built_ones(result, looks, codes)

  var bitmaps = List<Bitmap>()
  for index, c in codes {
    invariant are_in_order(bitmaps) and are_built_ones(bitmaps, looks, codes[..index])

    if looks[c].ink() is some(ink) { bitmaps.push(Bitmap { character: c, ink }) }
  }

  bitmaps
}

fn comments_on(looks: Survey, codes: [Char], bitmaps: [Bitmap], options: Options) -> List<Comment> {
  proved require are_built_ones(bitmaps, looks, codes)
  claim every c: Char {
    result.has(:left_out(c)) == (codes.has(c) and is_unbuilt(looks, c))
  }

  claim links_every_pair(result, bitmaps, options)
  claim names_lowest_twins(result, bitmaps, options)

  lowest = lowest_codes(bitmaps, options)
  comments = codes.filter_map(c => {
    ink = looks[c].ink() else return Comment.left_out(c)
    first = lowest[options.picture(ink)]
    if first < c { Comment.twin(c, first) } else { none }
  })

  prove every bitmap in bitmaps {
    lowest.get(options.picture(bitmap.ink)) is some(first)
      and (first == bitmap.character or comments.has(:twin(bitmap.character, first)))
  }

  comments
}

// The lowest character that has each picture.
fn lowest_codes(bitmaps: [Bitmap], options: Options) -> Map<Ink, Char> {
  claim every picture, c in result {
    any bitmap in bitmaps {
      bitmap.character == c and options.picture(bitmap.ink) == picture
    }
  }

  claim every bitmap in bitmaps {
    result.get(options.picture(bitmap.ink)) is some(c) and c <= bitmap.character
  }

  var lowest = Map<Ink, Char>()
  for bitmap in bitmaps {
    picture = options.picture(bitmap.ink)
    if lowest.get(picture) is some(c) and c < bitmap.character { continue }
    lowest[picture] = bitmap.character
  }

  lowest
}
