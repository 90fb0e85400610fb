// Decides what goes into an export of the font, or refuses it.
import ./characters { label }
import ./font { Font, FontName }
import ./ink { Cell, Ink, Row }
import ./refusal { Refusal }
import ./survey { Survey }

// Each dot becomes a square with this side.
pub type Scale = Int where 1 <= it <= 4

pub data Options { scale: Scale = 1, is_draft: Bool = false }

pub data Bitmap { character: Char, ink: Ink }

pub type Comment = left_out(Char) | twin(character: Char, lowest: Char)

// The bitmaps and the comments are both in the order of their codes.
pub data Contents {
  name: FontName,
  cell: Cell,
  baseline: Row,
  scale: Scale,
  bitmaps: List<Bitmap>,
  comments: List<Comment>,
}

pub fn contents(font: Font, options: Options) -> Contents fails Refusal {
  baseline = baseline_of(font)
  var looks = survey.of(font)

  // A terminal needs a space.
  if not looks.has(' ') { looks[' '] = :built(Ink {}) }
  codes = looks.keys().sorted()
  if not options.is_draft { refuse_unbuilt(looks, codes) }

  Contents {
    name: font.name else "Untitled",
    cell: font.cell,
    baseline,
    scale: options.scale,
    bitmaps: bitmaps_of(looks, codes),
    comments: comments_on(looks, codes),
  }
}

fn baseline_of(font: Font) -> Row {
  row = font.baseline else fail no_baseline("the font has no baseline")
  if row >= font.cell.height {
    fail no_baseline("the cell no longer has row {row}, the baseline")
  }

  row
}

fn no_baseline(reason: Str) -> Refusal {
  Refusal { kind: :baseline, message: "{reason}; set one with baseline ROW" }
}

fn refuse_unbuilt(looks: Survey, codes: [Char]) {
  unbuilt = codes.filter(c => looks[c].ink() is none)
  lowest = unbuilt.first() else return
  count = unbuilt.size.with_noun("character is", "characters are")
  fail Refusal {
    kind: :unbuilt,
    message: "{count} unbuilt, starting with {label(lowest)}; try check or export draft",
  }
}

fn bitmaps_of(looks: Survey, codes: [Char]) -> List<Bitmap> {
  codes.filter_map(c => looks[c].ink().map(ink => Bitmap { character: c, ink }))
}

fn comments_on(looks: Survey, codes: [Char]) -> List<Comment> {
  var comments = List<Comment>(), first_with = Map<Ink, Char>()
  for c in codes {
    match looks[c] {
      :unbuilt(_, _) => comments.push(:left_out(c))
      :built(ink) if first_with.get(ink) is some(lowest) => comments.push(:twin(c, lowest))
      :built(ink) => first_with[ink] = c
    }
  }

  comments
}
