// Prints an export as a file in the Glyph Bitmap Distribution Format, version 2.1.
import ./characters { code }
import ./export { Bitmap, Comment, Contents }
import ./ink { Ink }
import ./reply { Reply }

// The sizes that the file gives, in dots.
data Metrics { width: Size, height: Size, ascent: Int, descent: Int }

fn metrics_of(contents: Contents) -> Metrics {
  Metrics {
    width: contents.cell.width,
    height: contents.cell.height,
    ascent: contents.baseline + 1,
    descent: contents.cell.height - contents.baseline - 1,
  }
}

fn Metrics.box(self) -> Text { "{@width} {@height} 0 {-@descent}" }

// The reply's indented lines are the file.
pub fn print(contents: Contents) -> Text {
  var reply = Reply()
  metrics = metrics_of(contents)
  reply.add("STARTFONT 2.1")
  reply.add_all(contents.comments.map(comment => comment_line(comment)))
  reply.add_all(header(contents, metrics))
  for bitmap in contents.bitmaps { reply.add_all(character_lines(bitmap, metrics)) }
  reply.add("ENDFONT")
  reply.finish(status(contents))
}

fn status(contents: Contents) -> Text {
  left_out = contents.comments.count(comment => comment is :left_out(_))
  twins = contents.comments.count(comment => comment is :twin(_, _))
  "OK exported {contents.bitmaps.size}, left out {left_out}, identical {twins}"
}

fn comment_line(comment: Comment) -> Text {
  match comment {
    :left_out(c) => "COMMENT {code(c)} is unbuilt and left out"
    :twin(c, lowest) => "COMMENT {code(c)} is identical to {code(lowest)}"
  }
}

fn header(contents: Contents, metrics: Metrics) -> List<Text> {
  Metrics { width, height, ascent, descent } = metrics
  sizes = "{height}-{10 * height}-72-72-C-{10 * width}"
  [
    "FONT -misc-{contents.name}-Medium-R-Normal--{sizes}-ISO10646-1",
    "SIZE {height} 72 72",
    "FONTBOUNDINGBOX {metrics.box()}",
    "STARTPROPERTIES 8",
    "FAMILY_NAME \"{contents.name}\"",
    "PIXEL_SIZE {height}",
    "SPACING \"C\"",
    "AVERAGE_WIDTH {10 * width}",
    "CHARSET_REGISTRY \"ISO10646\"",
    "CHARSET_ENCODING \"1\"",
    "FONT_ASCENT {ascent}",
    "FONT_DESCENT {descent}",
    "ENDPROPERTIES",
    "CHARS {contents.bitmaps.size}",
  ]
}

fn character_lines(bitmap: Bitmap, metrics: Metrics) -> List<Text> {
  var lines: List<Text> = [
    "STARTCHAR {code(bitmap.character)}",
    "ENCODING {Int(bitmap.character)}",
    "SWIDTH {1_000 * metrics.width / metrics.height} 0",
    "DWIDTH {metrics.width} 0",
    "BBX {metrics.box()}",
    "BITMAP",
  ]
  for y in 0..metrics.height { lines.push(hex_row(bitmap.ink, y, metrics)) }
  lines.push("ENDCHAR")
  lines
}

// Each digit holds four dots, with the leftmost in its highest bit. A row is a whole number of
// bytes.
fn hex_row(ink: Ink, y: Int, metrics: Metrics) -> Text {
  var row = ""
  for index in 0..2 * metrics.width.ceil_div(8) {
    x = 4 * index
    row.push(
      hex_digit(
        8 * bit(ink, x, y) + 4 * bit(ink, x + 1, y) + 2 * bit(ink, x + 2, y) + bit(ink, x + 3, y)
      )
    )
  }

  row
}

fn bit(ink: Ink, x: Int, y: Int) -> u8 {
  if ink.is_inked(x, y) { 1 } else { 0 }
}

fn hex_digit(value: u8) -> Ascii {
  if value < 10 { '0' + value } else { 'A' + value - 10 }
}
