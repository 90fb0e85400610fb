// Decides what goes into an export of the font, or refuses it.
import ./bold
import ./characters { label }
import ./font { Font, FontName }
import ./ink { Cell, Ink, Row, Scale, max_height, max_width }
import ./refusal { Refusal }
import ./survey { Survey }

pub data Options { scale: Scale = 1, is_draft: Bool = false, is_bold: Bool = false }

// What decides the dots that the file has for some ink.
pub data Face { cell: Cell, scale: Scale, is_bold: Bool }

// The ink is the regular face's. It's scaled and thickened as it's printed.
pub data Bitmap { character: Char, ink: Ink }

pub type Comment = left_out(Char) | not_thickened(Char) | twin(character: Char, lowest: Char)

// The bitmaps and the comments are both in the order of their codes.
pub data Contents {
  name: FontName,
  face: Face,
  baseline: Row,
  bitmaps: List<Bitmap>,
  comments: List<Comment>,
}

pub fn contents(font: Font, options: Options) -> Contents fails Refusal {
  // It's refused only for lack of a baseline, or else for an unbuilt character in a whole export.
  claim if not (font.baseline is some(row) and row < font.cell.height) {
    fails Refusal { kind: :baseline, .. }
  } else if not options.is_draft and any c: Char { is_unbuilt(looks_of(font, options), c) } {
    fails Refusal { kind: :unbuilt, .. }
  } else {
    succeeds
  }

  claim if succeeds {
    result.face.cell == font.cell
      and result.baseline == font.baseline
      and result.face.scale == options.scale
      and result.face.is_bold == options.is_bold
  }

  // It has each built character once, with its own pixels, and nothing else but a blank space.
  claim if succeeds {
    every bitmap in result.bitmaps {
      match looks_of(font, options).get(bitmap.character) {
        some(look) => look.ink() == bitmap.ink
        none => bitmap.character == ' ' and bitmap.ink == Ink {}
      }
    }
  }

  claim if succeeds {
    every c: Char {
      if looks_of(font, options).get(c)?.ink() is some(ink) {
        result.bitmaps.has(Bitmap { character: c, ink })
      }
    }
  }

  claim if succeeds and not looks_of(font, options).has(' ') {
    result.bitmaps.has(Bitmap { character: ' ', ink: Ink {} })
  }

  claim if succeeds { are_in_order(result.bitmaps) }

  // None of their ink is outside the cell, where the file has no room for it.
  claim if succeeds {
    every bitmap in result.bitmaps { bitmap.ink.is_inside(font.cell) }
  }

  // In bold, each is still the regular character.
  claim if succeeds and options.is_bold {
    every bitmap in result.bitmaps {
      if survey.of(font).get(bitmap.character) is some(look) { look.ink() == bitmap.ink }
    }
  }

  // The comments name just the unbuilt characters as left out.
  claim if succeeds {
    every c: Char {
      result.comments.has(:left_out(c)) == is_unbuilt(looks_of(font, options), c)
    }
  }

  claim if succeeds {
    names_unthickened(result.comments, result.bitmaps, result.face)
  }

  claim if succeeds {
    links_every_pair(result.comments, result.bitmaps, result.face)
  }

  claim if succeeds {
    names_lowest_twins(result.comments, result.bitmaps, result.face)
  }

  baseline = baseline_of(font)
  var looks = looks_of(font, options)

  // A terminal needs a space.
  if not looks.has(' ') { looks[' '] = :built(Ink {}) }
  codes = codes_of(looks)
  if not options.is_draft { refuse_unbuilt(font, looks, codes) }

  face = Face { cell: font.cell, scale: options.scale, is_bold: options.is_bold }
  bitmaps = bitmaps_of(looks, codes)
  comments = comments_on(looks, codes, bitmaps, face)
  Contents { name: font.name else "Untitled", face, baseline, bitmaps, comments }
}

fn looks_of(font: Font, options: Options) -> Survey {
  // Bold has no say in which characters a regular export has.
  claim if not options.is_bold { identical(result, survey.of(font)) }

  if options.is_bold { bold.looks(font, options.scale) } else { survey.of(font) }
}

pub fn Face.thickens(self, ink: Ink) -> Bool {
  claim result == (@is_bold and bold.has_room(ink, @cell))

  @is_bold and bold.can_thicken(ink, @cell)
}

// Two characters have the same dots in the file just when they have the same picture. Thickening
// can fill a gap of one dot and make them so, but once they're scaled no gap is that narrow.
fn Face.picture(self, ink: Ink) -> Ink {
  if @scale == 1 and @thickens(ink) { ink.thickened() } else { ink }
}

// Whether the file has the dot at (x, y). Each dot of the ink is a square, and thickening adds the
// dots just to the right of those.
pub spec fn is_in_file(ink: Ink, scale: Scale, is_thickened: Bool, x: Int, y: Int) -> Bool {
  is_in_square(ink, scale, x, y) or (is_thickened and is_in_square(ink, scale, x - 1, y))
}

spec fn is_in_square(ink: Ink, scale: Scale, x: Int, y: Int) -> Bool {
  x >= 0 and y >= 0 and ink.has(x / scale, y / scale)
}

// The file's rows end where the cell does, and no dot is beyond them.
pub proof fn no_dot_is_cut_off(face: Face, ink: Ink, x: Int, y: Int) {
  require ink.is_inside(face.cell)
  claim if is_in_file(ink, face.scale, face.thickens(ink), x, y) {
    0 <= x < face.scale * face.cell.width and 0 <= y < face.scale * face.cell.height
  }
}

// So the comments, which go by pictures, are about the very dots that the file has.
pub proof fn pictures_match_the_file(face: Face, a: Ink, b: Ink) {
  claim (face.picture(a) == face.picture(b))
    == every x in 0..face.scale * max_width, y in 0..face.scale * max_height {
      is_in_file(a, face.scale, face.thickens(a), x, y)
        == is_in_file(b, face.scale, face.thickens(b), x, y)
    }

  spec scale = face.scale

  // The file's last dot for each dot of the picture is that dot.
  prove every x in 0..max_width, y in 0..max_height {
    face.picture(a).has(x, y)
        == is_in_file(a, scale, face.thickens(a), scale * x + scale - 1, scale * y)
      and face.picture(b).has(x, y)
        == is_in_file(b, scale, face.thickens(b), scale * x + scale - 1, scale * y)
  }

  if every x in 0..max_width, y in 0..max_height {
    face.picture(a).has(x, y) == face.picture(b).has(x, y)
  } {
    ink.same_dots_are_equal(face.picture(a), face.picture(b))
  }
}

spec fn is_unbuilt(looks: Survey, c: Char) -> Bool { looks.get(c) is some(:unbuilt(_, _)) }

spec fn are_in_order(bitmaps: [Bitmap]) -> Bool {
  every j in 0..bitmaps.size, i in 0..j { bitmaps[i].character < bitmaps[j].character }
}

// The comments name just the characters that a bold file has no room to thicken.
spec fn names_unthickened(comments: [Comment], bitmaps: [Bitmap], face: Face) -> Bool {
  every c: Char {
    comments.has(:not_thickened(c)) == any bitmap in bitmaps {
      bitmap.character == c and face.is_bold and not bold.has_room(bitmap.ink, face.cell)
    }
  }
}

// Of two identical characters, either one's comment names the other, or both name the same third.
spec fn links_every_pair(comments: [Comment], bitmaps: [Bitmap], face: Face) -> Bool {
  every a in bitmaps, b in bitmaps {
    if a.character < b.character and face.picture(a.ink) == face.picture(b.ink) {
      any lowest: Char {
        comments.has(:twin(b.character, lowest))
          and (lowest == a.character or comments.has(:twin(a.character, lowest)))
      }
    }
  }
}

// No pair is made up, and a comment names the lowest character that has those pixels.
spec fn names_lowest_twins(comments: [Comment], bitmaps: [Bitmap], face: Face) -> Bool {
  every comment in comments {
    if comment is :twin(c, lowest) {
      lowest < c and any bitmap in bitmaps {
        bitmap.character == c and is_lowest(lowest, face.picture(bitmap.ink), bitmaps, face)
      }
    }
  }
}

spec fn is_lowest(c: Char, picture: Ink, bitmaps: [Bitmap], face: Face) -> Bool {
  (any bitmap in bitmaps {
    bitmap.character == c and face.picture(bitmap.ink) == picture
  }) and every other in bitmaps { face.picture(other.ink) != picture or c <= other.character }
}

spec fn are_built_ones(bitmaps: [Bitmap], looks: Survey, codes: [Char]) -> Bool {
  (every bitmap in bitmaps {
    codes.has(bitmap.character) and looks.get(bitmap.character)?.ink() == bitmap.ink
  })
    and every c in codes {
      if looks.get(c)?.ink() is some(ink) { bitmaps.has(Bitmap { character: c, ink }) }
    }
}

fn baseline_of(font: Font) -> Row {
  row = font.baseline else fail no_baseline("the font has no baseline")
  if row >= font.cell.height {
    fail no_baseline("the cell no longer has row {row}, the baseline")
  }

  row
}

fn no_baseline(reason: Str) -> Refusal {
  Refusal { kind: :baseline, message: "{reason}; set one with baseline ROW" }
}

fn refuse_unbuilt(font: Font, looks: Survey, codes: [Char]) {
  unbuilt = codes.filter(c => looks[c].ink() is none)
  lowest = unbuilt.first() else return
  count = unbuilt.size.with_noun("character is", "characters are")

  // `check` wouldn't explain a character that's unbuilt only in bold.
  is_regular_built = survey.look_of(font, font.character(lowest)).ink() is not none
  advice = if is_regular_built and looks[lowest] is :unbuilt(reason, _) {
    "in bold, {reason}; try export bold draft"
  } else {
    "try check or export draft"
  }

  fail Refusal {
    kind: :unbuilt,
    message: "{count} unbuilt, starting with {label(lowest)}; {advice}",
  }
}

fn codes_of(looks: Survey) -> List<Char> {
  claim every c: Char { result.has(c) == looks.has(c) }
  claim every j in 0..result.size, i in 0..j { result[i] < result[j] }

  looks.keys().sorted()
}

fn bitmaps_of(looks: Survey, codes: [Char]) -> List<Bitmap> {
  proved require every j in 0..codes.size, i in 0..j { codes[i] < codes[j] }
  claim are_in_order(result) and are_built_ones(result, looks, codes)

  var bitmaps = List<Bitmap>()
  for index, c in codes {
    invariant are_in_order(bitmaps) and are_built_ones(bitmaps, looks, codes[..index])

    if looks[c].ink() is some(ink) { bitmaps.push(Bitmap { character: c, ink }) }
  }

  bitmaps
}

fn comments_on(looks: Survey, codes: [Char], bitmaps: [Bitmap], face: Face) -> List<Comment> {
  proved require are_built_ones(bitmaps, looks, codes)
  claim every c: Char {
    result.has(:left_out(c)) == (codes.has(c) and is_unbuilt(looks, c))
  }

  claim names_unthickened(result, bitmaps, face)
  claim links_every_pair(result, bitmaps, face)
  claim names_lowest_twins(result, bitmaps, face)

  lowest = lowest_codes(bitmaps, face)
  comments = codes.flat_map(c => comments_for(c, looks[c].ink(), lowest, face))

  prove every bitmap in bitmaps {
    lowest.get(face.picture(bitmap.ink)) is some(first)
      and (first == bitmap.character or comments.has(:twin(bitmap.character, first)))
  }

  comments
}

fn comments_for(c: Char, built: Ink?, lowest: Map<Ink, Char>, face: Face) -> List<Comment> {
  claim every comment: Comment {
    result.has(comment) == match comment {
      :left_out(named) => named == c and built is none
      :not_thickened(named) =>
        named == c and built is some(ink) and face.is_bold and not face.thickens(ink)
      :twin(named, first) =>
        named == c and built is some(ink) and lowest.get(face.picture(ink)) == first and first < c
    }
  }

  ink = built else return [:left_out(c)]
  var comments = List<Comment>()
  if face.is_bold and not face.thickens(ink) { comments.push(:not_thickened(c)) }

  first = lowest[face.picture(ink)]
  if first < c { comments.push(:twin(c, first)) }
  comments
}

// The lowest character that has each picture.
fn lowest_codes(bitmaps: [Bitmap], face: Face) -> Map<Ink, Char> {
  claim every picture, c in result {
    any bitmap in bitmaps {
      bitmap.character == c and face.picture(bitmap.ink) == picture
    }
  }

  claim every bitmap in bitmaps {
    result.get(face.picture(bitmap.ink)) is some(c) and c <= bitmap.character
  }

  var lowest = Map<Ink, Char>()
  for bitmap in bitmaps {
    picture = face.picture(bitmap.ink)
    if lowest.get(picture) is some(c) and c < bitmap.character { continue }
    lowest[picture] = bitmap.character
  }

  lowest
}
