// Prints an export as a file in the Glyph Bitmap Distribution Format, version 2.1.
import ./characters { code }
import ./export { Bitmap, Comment, Contents, is_in_file }
import ./ink { Scale }
import ./reply { Reply, indented }

// The sizes that the file gives, which have been scaled. They're the same for both faces.
data Metrics { width: Size, height: Size, ascent: Int, descent: Int }

fn metrics_of(contents: Contents) -> Metrics {
  claim result.width == contents.face.scale * contents.cell.width
    and result.height == contents.face.scale * contents.cell.height

  scale = contents.face.scale
  height = scale * contents.cell.height
  ascent = scale * (contents.baseline + 1)
  Metrics { width: scale * contents.cell.width, height, ascent, descent: height - ascent }
}

fn Metrics.box(self) -> Text { "{@width} {@height} 0 {-@descent}" }

fn Metrics.digits_per_row(self) -> Size { 2 * @width.ceil_div(8) }

// The most bytes that parts of the reply take, with their indents and line ends.
const max_header_size = 600  // This includes the first line and the last two.
const max_comment_size = 48
const max_character_size = 112  // This is without its rows.

// What it takes to build a character, and hold its pixels until the reply is done.
const memory_per_character = 1 << 10

fn max_reply_size(contents: Contents) -> Int {
  metrics = metrics_of(contents)
  rows_size = metrics.height * (metrics.digits_per_row() + 3)
  max_header_size
    + contents.comments.size * max_comment_size
    + contents.bitmaps.size * (max_character_size + rows_size)
}

// The most memory that an export takes while it's built. The reply counts twice, since it may be
// copied when the task that built it hands it over.
pub fn memory_for(contents: Contents) -> Int {
  2 * max_reply_size(contents) + contents.bitmaps.size * memory_per_character
}

// The reply's indented lines are the file.
pub fn print(contents: Contents) -> Text {
  // It has each comment and each character once, in order.
  claim result
    == "  STARTFONT 2.1\n"
      + indented(contents.comments.map(comment => comment_line(comment)))
      + indented(header(contents, metrics_of(contents)))
      + contents.bitmaps.flat_map(bitmap => {
        indented(character_lines(bitmap, contents.face.scale, metrics_of(contents)))
      })
      + "  ENDFONT\n{status(contents)}\n"

  var reply = Reply()
  reply.reserve(max_reply_size(contents))
  metrics = metrics_of(contents)
  reply.add("STARTFONT 2.1")
  reply.add_all(contents.comments.map(comment => comment_line(comment)))
  reply.add_all(header(contents, metrics))
  add_characters(edit reply, contents.bitmaps, contents.face.scale, metrics)
  reply.add("ENDFONT")
  reply.finish(status(contents))
}

fn add_characters(edit reply: Reply, bitmaps: [Bitmap], scale: Scale, metrics: Metrics) {
  claim reply.body
    == (old reply).body + bitmaps.flat_map(it => indented(character_lines(it, scale, metrics)))

  for bitmap in bitmaps { reply.add_all(character_lines(bitmap, scale, metrics)) }
}

fn status(contents: Contents) -> Text {
  left_out = contents.comments.count(comment => comment is :left_out(_))
  twins = contents.comments.count(comment => comment is :twin(_, _))
  unthickened = contents.comments.count(comment => comment is :not_thickened(_))
  counts = "OK exported {contents.bitmaps.size}, left out {left_out}, identical {twins}"
  if unthickened == 0 { counts } else { "{counts}, not thickened {unthickened}" }
}

fn comment_line(comment: Comment) -> Text {
  match comment {
    :left_out(c) => "COMMENT {code(c)} is unbuilt and left out"
    :not_thickened(c) => "COMMENT {code(c)} is not thickened"
    :twin(c, lowest) => "COMMENT {code(c)} is identical to {code(lowest)}"
  }
}

fn header(contents: Contents, metrics: Metrics) -> List<Text> {
  Metrics { width, height, ascent, descent, .. } = metrics
  sizes = "{height}-{10 * height}-72-72-C-{10 * width}"
  weight = if contents.face.is_bold { "Bold" } else { "Medium" }
  var properties: List<Text> = ["FAMILY_NAME \"{contents.name}\""]
  if contents.face.is_bold { properties.push("WEIGHT_NAME \"{weight}\"") }
  properties.extend([
    "PIXEL_SIZE {height}",
    "SPACING \"C\"",
    "AVERAGE_WIDTH {10 * width}",
    "CHARSET_REGISTRY \"ISO10646\"",
    "CHARSET_ENCODING \"1\"",
    "FONT_ASCENT {ascent}",
    "FONT_DESCENT {descent}",
  ])

  start: List<Text> = [
    "FONT -misc-{contents.name}-{weight}-R-Normal--{sizes}-ISO10646-1",
    "SIZE {height} 72 72",
    "FONTBOUNDINGBOX {metrics.box()}",
    "STARTPROPERTIES {properties.size}",
  ]
  start + properties + ["ENDPROPERTIES", "CHARS {contents.bitmaps.size}"]
}

fn character_lines(bitmap: Bitmap, scale: Scale, metrics: Metrics) -> List<Text> {
  claim result.size == metrics.height + 7
    and result[1] == "ENCODING {Int(bitmap.character)}"
    and result[5] == "BITMAP"
  claim every y in 0..metrics.height { is_printed(result[6 + y], bitmap, scale, y, metrics) }

  var lines: List<Text> = [
    "STARTCHAR {code(bitmap.character)}",
    "ENCODING {Int(bitmap.character)}",
    "SWIDTH {1_000 * metrics.width / metrics.height} 0",
    "DWIDTH {metrics.width} 0",
    "BBX {metrics.box()}",
    "BITMAP",
  ]
  for y in 0..metrics.height { lines.push(hex_row(bitmap, scale, y, metrics)) }
  lines.push("ENDCHAR")
  lines
}

// A row is the fewest whole bytes that hold the width.
spec fn is_printed(row: Str, bitmap: Bitmap, scale: Scale, y: Int, metrics: Metrics) -> Bool {
  row.size % 2 == 0
    and metrics.width <= 4 * row.size < metrics.width + 8
    and every i in 0..row.size { is_digit_of(row[i], bitmap, scale, 4 * i, y) }
}

spec fn is_digit_of(digit: u8, bitmap: Bitmap, scale: Scale, x: Int, y: Int) -> Bool {
  digit is '0'..='9' | 'A'..='F'
    and every i in 0..4 { has_dot(digit, i) == is_in_file(bitmap, scale, x + i, y) }
}

// Whether a hex digit has the dot that's this far from its left.
spec fn has_dot(digit: u8, x: Int) -> Bool {
  match x {
    0 => digit is '8' | '9' | 'A'..='F'
    1 => digit is '4'..='7' | 'C'..='F'
    2 => digit is '2' | '3' | '6' | '7' | 'A' | 'B' | 'E' | 'F'
    else => digit is '1' | '3' | '5' | '7' | '9' | 'B' | 'D' | 'F'
  }
}

fn hex_row(bitmap: Bitmap, scale: Scale, y: Size, metrics: Metrics) -> Text {
  claim is_printed(result, bitmap, scale, y, metrics)

  var row = ""
  for index in 0..metrics.digits_per_row() { row.push(hex_digit(bitmap, scale, 4 * index, y)) }

  row
}

// A digit holds the four dots from x on, with the leftmost in its highest bit.
fn hex_digit(bitmap: Bitmap, scale: Scale, x: Size, y: Size) -> Ascii {
  claim is_digit_of(result, bitmap, scale, x, y)

  var value: u8 = 0
  for i in 0..4 {
    if is_inked(bitmap, scale, x + i, y) { value |= u8(8) >> i }
  }

  if value < 10 { '0' + value } else { 'A' + value - 10 }
}

// Bold thickens by one dot of the file, whatever the scale.
fn is_inked(bitmap: Bitmap, scale: Scale, x: Size, y: Size) -> Bool {
  claim result == is_in_file(bitmap, scale, x, y)

  bitmap.ink.is_inked(x / scale, y / scale)
    or (bitmap.is_thickened and x > 0 and bitmap.ink.is_inked((x - 1) / scale, y / scale))
}
