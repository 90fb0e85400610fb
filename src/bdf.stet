// Prints an export as a file in the Glyph Bitmap Distribution Format, version 2.1.
import ./characters { code }
import ./export { Bitmap, Comment, Contents, Scale }
import ./ink { Ink }
import ./reply { Reply }

// The sizes that the file gives, which have been scaled.
data Metrics { scale: Scale, width: Size, height: Size, ascent: Int, descent: Int }

fn metrics_of(contents: Contents) -> Metrics {
  scale = contents.scale
  height = scale * contents.cell.height
  ascent = scale * (contents.baseline + 1)
  Metrics { scale, width: scale * contents.cell.width, height, ascent, descent: height - ascent }
}

fn Metrics.box(self) -> Text { "{@width} {@height} 0 {-@descent}" }

fn Metrics.digits_per_row(self) -> Size { 2 * @width.ceil_div(8) }

// The most bytes that parts of the reply take, with their indents and line ends.
const max_header_size = 600  // This includes the first line and the last two.
const max_comment_size = 48
const max_character_size = 112  // This is without its rows.

// What it takes to build a character, and hold its pixels until the reply is done.
const memory_per_character = 1 << 10

fn max_reply_size(contents: Contents) -> Int {
  metrics = metrics_of(contents)
  rows_size = metrics.height * (metrics.digits_per_row() + 3)
  max_header_size
    + contents.comments.size * max_comment_size
    + contents.bitmaps.size * (max_character_size + rows_size)
}

// The most memory that an export takes while it's built. The reply counts twice, since it may be
// copied when the task that built it hands it over.
pub fn memory_for(contents: Contents) -> Int {
  2 * max_reply_size(contents) + contents.bitmaps.size * memory_per_character
}

// The reply's indented lines are the file.
pub fn print(contents: Contents) -> Text {
  var reply = Reply()
  reply.reserve(max_reply_size(contents))
  metrics = metrics_of(contents)
  reply.add("STARTFONT 2.1")
  reply.add_all(contents.comments.map(comment => comment_line(comment)))
  reply.add_all(header(contents, metrics))
  for bitmap in contents.bitmaps { reply.add_all(character_lines(bitmap, metrics)) }
  reply.add("ENDFONT")
  reply.finish(status(contents))
}

fn status(contents: Contents) -> Text {
  left_out = contents.comments.count(comment => comment is :left_out(_))
  twins = contents.comments.count(comment => comment is :twin(_, _))
  "OK exported {contents.bitmaps.size}, left out {left_out}, identical {twins}"
}

fn comment_line(comment: Comment) -> Text {
  match comment {
    :left_out(c) => "COMMENT {code(c)} is unbuilt and left out"
    :twin(c, lowest) => "COMMENT {code(c)} is identical to {code(lowest)}"
  }
}

fn header(contents: Contents, metrics: Metrics) -> List<Text> {
  Metrics { width, height, ascent, descent, .. } = metrics
  sizes = "{height}-{10 * height}-72-72-C-{10 * width}"
  [
    "FONT -misc-{contents.name}-Medium-R-Normal--{sizes}-ISO10646-1",
    "SIZE {height} 72 72",
    "FONTBOUNDINGBOX {metrics.box()}",
    "STARTPROPERTIES 8",
    "FAMILY_NAME \"{contents.name}\"",
    "PIXEL_SIZE {height}",
    "SPACING \"C\"",
    "AVERAGE_WIDTH {10 * width}",
    "CHARSET_REGISTRY \"ISO10646\"",
    "CHARSET_ENCODING \"1\"",
    "FONT_ASCENT {ascent}",
    "FONT_DESCENT {descent}",
    "ENDPROPERTIES",
    "CHARS {contents.bitmaps.size}",
  ]
}

fn character_lines(bitmap: Bitmap, metrics: Metrics) -> List<Text> {
  var lines: List<Text> = [
    "STARTCHAR {code(bitmap.character)}",
    "ENCODING {Int(bitmap.character)}",
    "SWIDTH {1_000 * metrics.width / metrics.height} 0",
    "DWIDTH {metrics.width} 0",
    "BBX {metrics.box()}",
    "BITMAP",
  ]
  for y in 0..metrics.height { lines.push(hex_row(bitmap.ink, y, metrics)) }
  lines.push("ENDCHAR")
  lines
}

// Each digit holds four dots, with the leftmost in its highest bit. A row is a whole number of
// bytes.
fn hex_row(ink: Ink, y: Int, metrics: Metrics) -> Text {
  var row = ""
  for index in 0..metrics.digits_per_row() {
    var value: u8 = 0
    for i in 0..4 {
      if ink.is_inked((4 * index + i) / metrics.scale, y / metrics.scale) { value |= u8(8) >> i }
    }

    row.push(hex_digit(value))
  }

  row
}

fn hex_digit(value: u8) -> Ascii {
  if value < 10 { '0' + value } else { 'A' + value - 10 }
}
