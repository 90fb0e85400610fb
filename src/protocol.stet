// Parses what the designer types. A request is one line, apart from a drawing, which runs from
// `draw` to `save`. Lines stay as bytes until a word is decoded, since no character is spare to
// stand for those that aren't UTF-8.
import unicode
import ./characters { Ingredient, Recipe, is_visible, max_accents }
import ./export
import ./font { Edit, FontName, max_font_name_size }
import ./ink { Cell, Height, Ink, Scale, Width, max_height, max_width }
import ./parts { Hook, Mark, Name, Point, Shape, ShapeName, max_name_size }
import ./refusal { Refusal }

pub type Request = ask(Query) | change(Edit) | confirm | cancel | discard_drawing | quit

pub type Query =
  | help
  | part(Name)
  | show(Char)
  | list
  | check
  | proof(Text)
  | export(export.Options)

pub table Command | usage: Str                         | purpose: Str {
  draw            | "draw SHAPE"                       | "then rows of # and ., any marks, and save or cancel"
  mark            | "mark SHAPE MARK"                  | "set at X Y, anchor NAME X Y or hook NAME X Y"
  part            | "part PART"                        | "print a part's shapes"
  define          | "define CHAR LETTER ACCENT..."     | "build a character; ACCENT:touch allows contact"
  detach          | "detach CHAR"                      | "keep its pixels, whatever its parts become"
  attach          | "attach CHAR"                      | "have it follow its parts again"
  undefine        | "undefine CHAR"                    | "remove a character"
  erase           | "erase SHAPE"                      | "remove an alternate, or an unused part"
  cell            | "cell WIDTH HEIGHT"                | "resize the cell"
  baseline        | "baseline ROW"                     | "set the last row of letters with no descender"
  name            | "name WORDS"                       | "name the font"
  confirm         | "confirm"                          | "save all the waiting edits"
  cancel          | "cancel"                           | "drop all the waiting edits"
  show            | "show CHAR"                        | "print a character, or why it doesn't fit"
  list            | "list"                             | "list the parts and the characters"
  check           | "check"                            | "list the unbuilt and the identical characters"
  proof           | "proof [TEXT]"                     | "print TEXT or the font, and rank look-alikes"
  export          | "export [2x|3x|4x] [bold] [draft]" | "print the font as a BDF file"
  help            | "help"                             | "print this list"
  quit            | "quit"                             | "close the connection"
}

pub fn is_ignored(line: [u8]) -> Bool {
  line.utf8_lossy().is_blank() or line.trim().starts_with("//")
}

pub fn is_command(line: [u8]) -> Bool { Command.all.any(it => line.words().first() == it.name) }
pub fn opens_drawing(line: [u8]) -> Bool { line.words().first() == "draw" }
pub fn closes_drawing(line: [u8]) -> Bool { line.trim() is "save" | "cancel" }

// `drawing` is the lines that followed a `draw`, up to and including the one that closed it.
pub fn parse(line: [u8], drawing: [List<u8>] = []) -> Request fails Refusal {
  // Only those very words confirm or cancel a preview. A drawing that ends with `cancel` doesn't.
  claim (succeeds and result is :confirm) == (line.word_list() == ["confirm"])
  claim (succeeds and result is :cancel) == (line.word_list() == ["cancel"])

  words = line.words().list()
  match words[..] {
    ["draw", ..] if drawing.last()?.trim() != "save" => :discard_drawing
    ["draw", name] =>
      :change(:draw(parse_shape(parse_shape_name(name), drawing[..drawing.size - 1])))
    ["mark", name, _, ..] => :change(:mark(parse_shape_name(name), parse_mark(words[2..])))
    ["part", name] => :ask(:part(parse_name(name)))
    ["define", c, _, ..] => :change(:define(parse_character(c), parse_recipe(words[2..])))
    ["show", c] => :ask(:show(parse_character(c)))
    ["detach", c] => :change(:detach(parse_character(c)))
    ["attach", c] => :change(:attach(parse_character(c)))
    ["undefine", c] => :change(:undefine(parse_character(c)))
    ["erase", name] => :change(:erase(parse_shape_name(name)))
    ["cell", width, height] => :change(:resize(parse_cell(width, height)))
    ["baseline", row] => :change(:set_baseline(parse_row(row)))
    ["name", _, ..] => :change(:set_name(parse_font_name(words[1..])))
    ["confirm"] => :confirm
    ["cancel"] => :cancel
    ["list"] => :ask(:list)
    ["check"] => :ask(:check)
    ["proof", ..] => :ask(:proof(line.trim()["proof".size..].trim().utf8_lossy()))
    ["export", ..] => :ask(:export(parse_export(words[1..])))
    ["help"] => :ask(:help)
    ["quit"] => :quit
    [word, ..] if Command.from_name(word.utf8_lossy()) is some(command) =>
      fail refusal.invalid("write {command.usage}")
    else => fail Refusal { kind: :unknown, message: "that isn't a command; try help" }
  }
}

// One bad line refuses the whole drawing, so that a shape is never saved with a row missing.
fn parse_shape(name: ShapeName, lines: [List<u8>]) -> Shape {
  var rows = List<Str>(), indents = List<[u8]>(), marks = List<Mark>()
  for index, line in lines {
    words = line.words().list()
    match words[..] {
      [row] if row.all(dot => dot is '#' | '.') => {
        rows.push(decode(row))
        indents.push(indent_of(line))
      }
      ["at" | "anchor" | "hook", ..] => marks.push(parse_mark(words))
      else =>
        fail refusal.invalid("line {index + 1} of the drawing isn't a row of # and . or a mark")
    }
  }

  height = Height.of(rows.size) else fail refusal.invalid("a drawing has 1 to {max_height} rows")
  if indents.find_where(indent => indent != indents[0]) is some(index) {
    fail refusal.invalid(
      "row {index + 1} doesn't begin with the same white space as the first; write blanks as dots"
    )
  }

  width = Width.of(rows[0].size) else fail refusal.invalid("a row has 1 to {max_width} dots")
  if rows.find_where(row => row.size != width) is some(index) {
    fail refusal.invalid("row {index + 1} has {rows[index].size} dots, but the first has {width}")
  }

  if marks.count(mark => mark is :hook(_)) > 1 { fail refusal.invalid("a shape has only one hook") }

  var shape = Shape { name, ink: Ink.from_rows(rows), width, height }
  for mark in marks { shape.mark(mark) }
  shape
}

fn indent_of(line: [u8]) -> [u8] { line[..line.size - line.trim_start().size] }

fn parse_mark(words: [[u8]]) -> Mark {
  match words {
    ["at", x, y] => :at(parse_point(x, y))
    ["anchor", name, x, y] => :anchor(parse_name(name), parse_point(x, y))
    ["hook", name, x, y] => :hook(Hook { anchor: parse_name(name), point: parse_point(x, y) })
    else => fail refusal.invalid("a mark is at X Y, anchor NAME X Y or hook NAME X Y")
  }
}

fn parse_point(x: [u8], y: [u8]) -> Point {
  Point { x: parse_coordinate(x), y: parse_coordinate(y) }
}

fn parse_coordinate(word: [u8]) -> i8 {
  if word.to_int() is some(number) and i8.of(number) is some(coordinate) { return coordinate }
  fail refusal.invalid("a coordinate is a whole number from -128 to 127")
}

fn parse_cell(width: [u8], height: [u8]) -> Cell {
  read_cell(width, height)
    else fail refusal.invalid("a cell is from 1 by 1 to {max_width} by {max_height}")
}

fn read_cell(width: [u8], height: [u8]) -> Cell? {
  Cell { width: try Width.of(try width.to_int()), height: try Height.of(try height.to_int()) }
}

fn parse_row(word: [u8]) -> Int {
  word.to_int() else fail refusal.invalid("a baseline is a row of the cell, counted from 0")
}

fn parse_font_name(words: [[u8]]) -> FontName {
  FontName.of(words.map(word => word.utf8_lossy()).join(" ")) else fail refusal.invalid(
    "a font's name has 1 to {max_font_name_size} ASCII letters, digits and spaces"
  )
}

fn parse_export(words: [[u8]]) -> export.Options {
  var options = export.Options {}
  for word in words {
    match word {
      "bold" if not options.face.is_bold => options.face.is_bold = true
      "draft" if not options.is_draft => options.is_draft = true
      _ if options.face.scale == 1 => options.face.scale = parse_scale(word)
      else => fail bad_export()
    }
  }

  options
}

fn parse_scale(word: [u8]) -> Scale {
  match word {
    "2x" => 2
    "3x" => 3
    "4x" => 4
    else => fail bad_export()
  }
}

fn bad_export() -> Refusal { refusal.invalid("write {Command.export.usage}") }

fn parse_shape_name(word: [u8]) -> ShapeName {
  (part, alternate) = word.cut('/')
  ShapeName { part: parse_name(part), alternate: alternate.map(name => parse_name(name)) }
}

// A name is normalized, so that "diéresis" is the same name however a keyboard sends its é.
fn parse_name(typed: [u8]) -> Name {
  word = decode(typed)
  if not word.chars.all(c => is_visible(c) and c is not '/' | ':') {
    fail refusal.invalid("a name can't have a /, a : or an invisible character")
  }

  Name.of(unicode.nfc(word)) else fail refusal.invalid("a name has 1 to {max_name_size} bytes")
}

// If broken bytes were replaced, a Latin-1 terminal's ñ and ü would be one character.
fn decode(word: [u8]) -> Str {
  word.utf8() else fail refusal.invalid("that isn't UTF-8; check your terminal")
}

fn parse_character(typed: [u8]) -> Char {
  word = decode(typed)
  c = if word.strip_prefix("U+") is some(digits) {
    from_code(digits)
  } else {
    characters.from_text(word)
  }

  c else fail refusal.invalid("write one character, or its code, as in ñ or U+00F1")
}

fn from_code(digits: Str) -> Char? { Char.of(try u32.of(try digits.parse_digits(16))) }

fn parse_recipe(words: [[u8]]) -> Recipe {
  ingredients = words.map(word => Ingredient {
    part: parse_name(word.strip_suffix(":touch") else word),
    may_touch: word.ends_with(":touch"),
  })

  recipe =
    Recipe.of(ingredients) else fail refusal.invalid("a character can have {max_accents} accents")
  if recipe[0].may_touch {
    fail refusal.invalid(":touch goes on an accent, not on the letter")
  }

  recipe
}
