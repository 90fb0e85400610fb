// Proof mode: it prints sample text in the font, and ranks the pairs that are easily confused.
import unicode
import unicode/wrapping
import ./characters { label, labels }
import ./font { Font }
import ./ink { Cell, Ink }
import ./likeness
import ./pictures { page_width }
import ./survey { Survey }

const ranked_pairs = 20

// With no text, the sample is every character of the font.
pub fn proof_sheet(font: Font, text: Str) -> List<Text> {
  // It ends with all of the font's warnings, whatever the sample is.
  spec warnings = survey.warnings(survey.of(font))
  claim result.size >= warnings.size and result[result.size - warnings.size..] == warnings

  looks = survey.of(font)
  lines = if text.is_empty() { [looks.keys()] } else { wrap(text, font.cell) }
  var sheet = List<Text>()
  for line in lines {
    for row in line.chunks(cells_per_line(font.cell)) {
      sheet.append(typeset(row, looks, font.cell))
    }
  }

  used = Set.of(lines.flat_map(line => copy line)).keys().sorted()
  glyphs = used.filter_map(c => looks.get(c)?.ink().map(ink => (c, ink)))
  for index, pair in likeness.most_alike(glyphs, ranked_pairs) {
    names = "{label(pair.first)} and {label(pair.second)}"
    apart = pair.dots_apart.with_noun("dot", "dots")
    sheet.push("{index + 1}. {names}: {pair.percent}% alike, {apart} apart")
  }

  undefined = used.filter(c => c != ' ' and not looks.has(c))
  if not undefined.is_empty() { sheet.push("undefined: {labels(undefined)}") }
  sheet + survey.warnings(looks)
}

fn cells_per_line(cell: Cell) -> Int { page_width / cell.width }

// Breaks the text at its spaces. A word that's too long for a line gets one to itself.
fn wrap(text: Str, cell: Cell) -> List<List<Char>> {
  lines = wrapping.at_spaces(text, F64(cells_per_line(cell)), line => F64(read_text(line).size))
  lines.map(line => read_text(line))
}

fn read_text(text: Str) -> List<Char> {
  var found = List<Char>()
  for typed in unicode.graphemes(text) {
    if characters.from_text(typed) is some(c) {
      found.push(c)
    } else {
      found.append(typed.char_list())
    }
  }

  found
}

// Each line of output holds two rows of dots, which makes the dots about square on a terminal. A
// character with no pixels is shaded, apart from a space that hasn't been defined.
fn typeset(row: [Char], looks: Survey, cell: Cell) -> List<Text> {
  List.filled_by(cell.height.ceil_div(2), index => {
    var line = ""
    for c in row {
      if looks.get(c)?.ink() is some(ink) {
        for x in 0..cell.width {
          line.add(half_blocks(ink.is_inked(x, 2 * index), ink.is_inked(x, 2 * index + 1)))
        }
      } else {
        line.add((if c == ' ' and not looks.has(c) { " " } else { "░" }).repeat(cell.width))
      }
    }

    line.trim_end()
  })
}

table half_blocks(upper: Bool, lower: Bool) -> Str {
  true  | true  => "█"
  true  | false => "▀"
  false | true  => "▄"
  false | false => " "
}
