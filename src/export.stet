// Decides what goes into an export of the font, or refuses it.
import ./bold { Verdict }
import ./characters { label }
import ./font { Font, FontName }
import ./ink { Cell, Ink, Row, Scale, max_height, max_width }
import ./refusal { Refusal }
import ./survey

// The scale and the weight that she asked for.
pub data Face { scale: Scale = 1, is_bold: Bool = false }

pub data Options { face: Face = Face {}, is_draft: Bool = false }

// The ink is the regular face's. It's scaled and thickened as it's printed.
pub data Bitmap { character: Char, ink: Ink, is_thickened: Bool = false }

pub type Comment = left_out(Char) | not_thickened(Char) | twin(character: Char, lowest: Char)

fn Comment.character(self) -> Char {
  match self {
    :left_out(c) | :not_thickened(c) | :twin(c, _) => c
  }
}

// The bitmaps and the comments are both in the order of their codes.
pub data Contents {
  name: FontName,
  face: Face,
  cell: Cell,
  baseline: Row,
  bitmaps: List<Bitmap>,
  comments: List<Comment>,
}

pub fn contents(font: Font, options: Options) -> Contents fails Refusal {
  // It's refused only for lack of a baseline, or else for an unbuilt character in a whole export.
  claim if not (font.baseline is some(row) and row < font.cell.height) {
    fails Refusal { kind: :baseline, .. }
  } else if not options.is_draft and any c: Char { is_unbuilt(judge_all(font, options.face), c) } {
    fails Refusal { kind: :unbuilt, .. }
  } else {
    succeeds
  }

  claim if succeeds {
    result.face == options.face and result.cell == font.cell and result.baseline == font.baseline
  }

  // It has each built character once, with its own pixels, and nothing else but a blank space.
  claim if succeeds {
    every bitmap in result.bitmaps {
      match judge_all(font, options.face).get(bitmap.character) {
        some(verdict) => verdict.ink() == bitmap.ink
        none => bitmap.character == ' ' and bitmap.ink == Ink {}
      }
    }
  }

  claim if succeeds {
    every c: Char {
      if judge_all(font, options.face).get(c)?.ink() is some(ink) {
        has_bitmap(result.bitmaps, c, ink)
      }
    }
  }

  claim if succeeds and not judge_all(font, options.face).has(' ') {
    has_bitmap(result.bitmaps, ' ', Ink {})
  }

  claim if succeeds { are_in_order(result.bitmaps) }

  // None of their ink is outside the cell, where the file has no room for it.
  claim if succeeds {
    every bitmap in result.bitmaps { bitmap.ink.is_inside(font.cell) }
  }

  // In bold, each is still the regular character.
  claim if succeeds and options.face.is_bold {
    every bitmap in result.bitmaps {
      if survey.of(font).get(bitmap.character) is some(look) { look.ink() == bitmap.ink }
    }
  }

  // Bold thickens just those that have room, and the regular face thickens none.
  claim if succeeds {
    every bitmap in result.bitmaps { is_rightly_weighted(bitmap, options.face, font.cell) }
  }

  // The comments name just the unbuilt characters as left out.
  claim if succeeds {
    every c: Char {
      result.comments.has(:left_out(c)) == is_unbuilt(judge_all(font, options.face), c)
    }
  }

  claim if succeeds {
    names_unthickened(result.comments, result.bitmaps, result.face)
  }

  claim if succeeds {
    links_every_pair(result.comments, result.bitmaps, result.face)
  }

  claim if succeeds {
    names_lowest_twins(result.comments, result.bitmaps, result.face)
  }

  face = options.face
  baseline = baseline_of(font)
  var verdicts = judge_all(font, face)

  // A terminal needs a space.
  if not verdicts.has(' ') { verdicts[' '] = :as_regular(:built(Ink {})) }
  codes = codes_of(verdicts)
  unbuilt = codes.filter(c => verdicts[c].ink() is none)
  if not options.is_draft { refuse_unbuilt(unbuilt, verdicts) }

  bitmaps = bitmaps_of(verdicts, codes, face, font.cell)
  comments = comments_on(bitmaps, left_out: unbuilt, face)
  Contents { name: font.name else "Untitled", face, cell: font.cell, baseline, bitmaps, comments }
}

// What becomes of each character in one face.
type Verdicts = Map<Char, Verdict>

fn judge_all(font: Font, face: Face) -> Verdicts {
  claim every c: Char { result.has(c) == (font.characters.row(c) is not none) }

  // Bold is judged at her scale, and has no say in which characters a regular export has.
  claim every c, verdict in result {
    font.characters.row(c) is some(character)
      and if face.is_bold {
        verdict == bold.judge(font, character, face.scale)
      } else {
        verdict == Verdict.as_regular(survey.look_of(font, character))
      }
  }

  claim every c, verdict in result {
    if verdict.ink() is some(ink) {
      ink.is_inside(font.cell)
        and font.characters.row(c) is some(character)
        and survey.look_of(font, character).ink() == ink
    }
  }

  var verdicts = Verdicts()
  for row in font.characters.all() {
    verdicts[row.key()] = if face.is_bold {
      bold.judge(font, row.value(), face.scale)
    } else {
      :as_regular(survey.look_of(font, row.value()))
    }
  }

  verdicts
}

// Two characters have the same dots in the file just when they have the same picture. Thickening
// can fill a gap of one dot and make them so, but once they're scaled no gap is that narrow.
fn Face.picture(self, bitmap: Bitmap) -> Ink {
  if @scale == 1 and bitmap.is_thickened { bitmap.ink.thickened() } else { bitmap.ink }
}

// Whether the file has the dot at (x, y). Each dot of the ink is a square, and thickening adds the
// dots just to the right of those.
pub spec fn is_in_file(bitmap: Bitmap, scale: Scale, x: Int, y: Int) -> Bool {
  is_in_square(bitmap.ink, scale, x, y)
    or (bitmap.is_thickened and is_in_square(bitmap.ink, scale, x - 1, y))
}

spec fn is_in_square(ink: Ink, scale: Scale, x: Int, y: Int) -> Bool {
  x >= 0 and y >= 0 and ink.has(x / scale, y / scale)
}

// The file's rows end where the cell does, and no dot is beyond them.
pub proof fn no_dot_is_cut_off(bitmap: Bitmap, face: Face, cell: Cell, x: Int, y: Int) {
  require bitmap.ink.is_inside(cell), is_rightly_weighted(bitmap, face, cell)
  claim if is_in_file(bitmap, face.scale, x, y) {
    0 <= x < face.scale * cell.width and 0 <= y < face.scale * cell.height
  }
}

// So the comments, which go by pictures, are about the very dots that the file has.
pub proof fn pictures_match_the_file(a: Bitmap, b: Bitmap, face: Face, cell: Cell) {
  require is_rightly_weighted(a, face, cell), is_rightly_weighted(b, face, cell)
  claim (face.picture(a) == face.picture(b))
    == every x in 0..face.scale * max_width, y in 0..face.scale * max_height {
      is_in_file(a, face.scale, x, y) == is_in_file(b, face.scale, x, y)
    }

  spec scale = face.scale

  // The file's last dot for each dot of the picture is that dot.
  prove every x in 0..max_width, y in 0..max_height {
    face.picture(a).has(x, y) == is_in_file(a, scale, scale * x + scale - 1, scale * y)
      and face.picture(b).has(x, y) == is_in_file(b, scale, scale * x + scale - 1, scale * y)
  }

  if every x in 0..max_width, y in 0..max_height {
    face.picture(a).has(x, y) == face.picture(b).has(x, y)
  } {
    ink.same_dots_are_equal(face.picture(a), face.picture(b))
  }
}

spec fn is_rightly_weighted(bitmap: Bitmap, face: Face, cell: Cell) -> Bool {
  bitmap.is_thickened == (face.is_bold and bold.has_room(bitmap.ink, cell))
}

spec fn has_bitmap(bitmaps: [Bitmap], c: Char, ink: Ink) -> Bool {
  any bitmap in bitmaps { bitmap.character == c and bitmap.ink == ink }
}

spec fn is_unbuilt(verdicts: Verdicts, c: Char) -> Bool {
  verdicts.get(c) is some(verdict) and verdict.ink() is none
}

spec fn are_in_order(bitmaps: [Bitmap]) -> Bool {
  every j in 0..bitmaps.size, i in 0..j { bitmaps[i].character < bitmaps[j].character }
}

// The comments name just the characters that a bold file doesn't thicken.
spec fn names_unthickened(comments: [Comment], bitmaps: [Bitmap], face: Face) -> Bool {
  every c: Char {
    comments.has(:not_thickened(c)) == any bitmap in bitmaps {
      bitmap.character == c and face.is_bold and not bitmap.is_thickened
    }
  }
}

// Of two identical characters, either one's comment names the other, or both name the same third.
spec fn links_every_pair(comments: [Comment], bitmaps: [Bitmap], face: Face) -> Bool {
  every a in bitmaps, b in bitmaps {
    if a.character < b.character and face.picture(a) == face.picture(b) {
      any lowest: Char {
        comments.has(:twin(b.character, lowest))
          and (lowest == a.character or comments.has(:twin(a.character, lowest)))
      }
    }
  }
}

// No pair is made up, and a comment names the lowest character that has those pixels.
spec fn names_lowest_twins(comments: [Comment], bitmaps: [Bitmap], face: Face) -> Bool {
  every comment in comments {
    if comment is :twin(c, lowest) {
      lowest < c and any bitmap in bitmaps {
        bitmap.character == c and is_lowest(lowest, face.picture(bitmap), bitmaps, face)
      }
    }
  }
}

spec fn is_lowest(c: Char, picture: Ink, bitmaps: [Bitmap], face: Face) -> Bool {
  (any bitmap in bitmaps { bitmap.character == c and face.picture(bitmap) == picture })
    and every other in bitmaps { face.picture(other) != picture or c <= other.character }
}

spec fn are_built_ones(bitmaps: [Bitmap], verdicts: Verdicts, codes: [Char]) -> Bool {
  (every bitmap in bitmaps {
    codes.has(bitmap.character) and verdicts.get(bitmap.character)?.ink() == bitmap.ink
  })
    and every c in codes {
      if verdicts.get(c)?.ink() is some(ink) { has_bitmap(bitmaps, c, ink) }
    }
}

fn baseline_of(font: Font) -> Row {
  row = font.baseline else fail no_baseline("the font has no baseline")
  if row >= font.cell.height {
    fail no_baseline("the cell no longer has row {row}, the baseline")
  }

  row
}

fn no_baseline(reason: Str) -> Refusal {
  Refusal { kind: :baseline, message: "{reason}; set one with baseline ROW" }
}

fn refuse_unbuilt(unbuilt: [Char], verdicts: Verdicts) {
  lowest = unbuilt.first() else return
  count = unbuilt.size.with_noun("character is", "characters are")

  // `check` wouldn't explain a character that's unbuilt only in bold.
  advice = match verdicts[lowest] {
    :unbuilt_in_bold(reason) => "in bold, {reason}; try export bold draft"
    :as_regular(_) => "try check or export draft"
  }

  fail Refusal {
    kind: :unbuilt,
    message: "{count} unbuilt, starting with {label(lowest)}; {advice}",
  }
}

fn codes_of(verdicts: Verdicts) -> List<Char> {
  claim every c: Char { result.has(c) == verdicts.has(c) }
  claim every j in 0..result.size, i in 0..j { result[i] < result[j] }

  verdicts.keys().sorted()
}

fn bitmaps_of(verdicts: Verdicts, codes: [Char], face: Face, cell: Cell) -> List<Bitmap> {
  proved require every j in 0..codes.size, i in 0..j { codes[i] < codes[j] }
  claim are_in_order(result) and are_built_ones(result, verdicts, codes)
  claim every bitmap in result { is_rightly_weighted(bitmap, face, cell) }

  var bitmaps = List<Bitmap>()
  for index, c in codes {
    invariant are_in_order(bitmaps) and are_built_ones(bitmaps, verdicts, codes[..index])

    ink = verdicts[c].ink() else continue
    is_thickened = face.is_bold and bold.can_thicken(ink, cell)
    bitmaps.push(Bitmap { character: c, ink, is_thickened })
  }

  bitmaps
}

fn comments_on(bitmaps: [Bitmap], left_out: [Char], face: Face) -> List<Comment> {
  claim every c: Char { result.has(:left_out(c)) == left_out.has(c) }
  claim names_unthickened(result, bitmaps, face)
  claim links_every_pair(result, bitmaps, face)
  claim names_lowest_twins(result, bitmaps, face)

  lowest = lowest_codes(bitmaps, face)
  comments = merged(left_out, bitmaps.flat_map(bitmap => comments_for(bitmap, lowest, face)))

  prove every bitmap in bitmaps {
    lowest.get(face.picture(bitmap)) is some(first)
      and (first == bitmap.character or comments.has(:twin(bitmap.character, first)))
  }

  comments
}

// Goes in order of code. The sort is stable, so one character's comments stay in their order.
fn merged(left_out: [Char], others: [Comment]) -> List<Comment> {
  claim every comment: Comment {
    result.has(comment) == (others.has(comment) or (comment is :left_out(c) and left_out.has(c)))
  }

  (left_out.map(c => Comment.left_out(c)) + others).sorted_by(comment => comment.character())
}

fn comments_for(bitmap: Bitmap, lowest: Map<Ink, Char>, face: Face) -> List<Comment> {
  claim every comment: Comment {
    result.has(comment) == match comment {
      :left_out(_) => false
      :not_thickened(c) => c == bitmap.character and face.is_bold and not bitmap.is_thickened
      :twin(c, first) =>
        c == bitmap.character and lowest.get(face.picture(bitmap)) == first and first < c
    }
  }

  var comments = List<Comment>()
  if face.is_bold and not bitmap.is_thickened { comments.push(:not_thickened(bitmap.character)) }

  first = lowest[face.picture(bitmap)]
  if first < bitmap.character { comments.push(:twin(bitmap.character, first)) }
  comments
}

// The lowest character that has each picture.
fn lowest_codes(bitmaps: [Bitmap], face: Face) -> Map<Ink, Char> {
  claim every picture, c in result {
    any bitmap in bitmaps { bitmap.character == c and face.picture(bitmap) == picture }
  }

  claim every bitmap in bitmaps {
    result.get(face.picture(bitmap)) is some(c) and c <= bitmap.character
  }

  var lowest = Map<Ink, Char>()
  for bitmap in bitmaps {
    picture = face.picture(bitmap)
    if lowest.get(picture) is some(c) and c < bitmap.character { continue }
    lowest[picture] = bitmap.character
  }

  lowest
}
