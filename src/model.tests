// Checks whole sessions of edits against a slow model, which knows dots only as pairs of numbers.
import system { FakeDisk, FakeEnv }
import server/saved_state
import ./export { Face }
import ./font { database, Font }
import ./helpers { apply, edit_of }
import ./ink { Cell, Ink, Scale }
import ./protocol { Request }
import ./queries
import ./refusal { Refusal }
import ./review { Preview }
import ./session { Session }
import ./survey

type Spot = (Int, Int)
type Dots = List<Spot>
type Small = Int where 0 <= it <= 2  // As the number of a shape, 0 is the main one.
type Pair = (Small, Small)
type PartId = letter | acute | cedilla | spare
type CharId = w | x | y | z
type Title = pampa | andes
type RowNumber = Int where -1 <= it <= 16
type Side = top | bottom
type Accents = List<(PartId, Bool)> where it.size <= 3  // Each with whether it may touch.

// Up to three rows of three dots, and marks that may be outside them. It has both anchors and a
// hook, apart from the one that it `lacks` if it `is_bare`, so that most characters can be built.
data Sketch {
  dots: [Pair; 3],
  at: Pair,
  top: Pair,
  bottom: Pair,
  hook: (Side, Pair),
  is_bare: Bool,
  lacks: Side?,  // An anchor, or else the hook.
}

type Mark = at(Pair) | anchor(Side, Pair) | hook(Side, Pair)

type Step =
  | draw(PartId, shape: Small, Sketch)
  | mark(PartId, shape: Small, Mark)
  | erase(PartId, shape: Small)
  | define(CharId, letter: PartId, Accents)
  | undefine(CharId)
  | detach(CharId)
  | attach(CharId)
  | resize(Pair)
  | name(Title)
  | baseline(RowNumber)

data ModelShape { dots: Dots, at: Spot, anchors: Map<Side, Spot>, hook: (Side, Spot)? }

data ModelCharacter {
  parts: List<PartId>,
  touches: List<Bool>,
  kept: Dots? = none,
  kept_layers: List<Layer> = [],
}

data Model {
  width: Int = 8,
  height: Int = 16,
  title: Title? = none,
  baseline: Int? = none,
  shapes: Map<PartId, Map<Small, ModelShape>> = Map(),
  characters: Map<CharId, ModelCharacter> = Map(),
}

fn corner_at(at: Pair) -> Spot { (at.0, 2 + 2 * at.1) }
fn cell_size(size: Pair) -> Spot { (4 + 2 * size.0, 5 + 3 * size.1) }

fn anchor_at(side: Side, at: Pair) -> Spot {
  (at.0, if side is :top { -1 - at.1 } else { 3 + at.1 })
}

fn shape_of(sketch: Sketch) -> ModelShape {
  var anchors = Map.of_pairs([
    (Side.top, anchor_at(:top, sketch.top)),
    (Side.bottom, anchor_at(:bottom, sketch.bottom)),
  ])
  if sketch.is_bare { anchors.retain((side, _) => sketch.lacks != side) }

  (side, (x, y)) = sketch.hook
  ModelShape {
    dots: sketch.dots.map(dot => (Int(dot.0), Int(dot.1))),
    at: corner_at(sketch.at),
    anchors,
    hook: if sketch.is_bare and sketch.lacks is none { none } else { (side, (Int(x), Int(y))) },
  }
}

fn Model.holds(self, dots: Dots) -> Bool {
  dots.all(((x, y)) => 0 <= x < @width and 0 <= y < @height)
}

fn touch(a: Dots, b: Dots) -> Bool {
  a.any(((x, y)) => b.any(((u, v)) => (x - u).abs() <= 1 and (y - v).abs() <= 1))
}

// A shape's dots in the cell, and the layer that it hangs from.
data Layer { dots: Dots, corner: Spot, host: Int? }

// This is none if a hook or an anchor is missing.
fn hang(mains: [ModelShape], shapes: [ModelShape]) -> List<Layer>? {
  var layers = List<Layer>()
  for i, shape in shapes {
    var corner = shape.at, host: Int? = none
    if i > 0 {
      for j in 0..i {
        if mains[j].anchors.has((try mains[i].hook).0) { host = j }
      }

      (side, hook) = try shape.hook
      anchor = try shapes[try host].anchors.get(side)
      base = layers[try host].corner
      corner = (base.0 + anchor.0 - hook.0, base.1 + anchor.1 - hook.1)
    }

    dots = shape.dots.map(((x, y)) => (corner.0 + x, corner.1 + y))
    layers.push(Layer { dots, corner, host })
  }

  layers
}

fn Model.fits(self, layers: [Layer], touches: [Bool]) -> Bool {
  for i, layer in layers {
    if not @holds(layer.dots) { return false }
    for j in 0..i {
      if touch(layer.dots, layers[j].dots) and not (touches[i] and layer.host == j) { return false }
    }
  }

  true
}

// The first fit that begins with the shapes chosen so far.
fn Model.first_fit(self, character: ModelCharacter, chosen: [ModelShape]) -> List<Layer>? {
  part = character.parts.get(chosen.size) else {
    layers = try hang(@mains(character), chosen)
    return if @fits(layers, character.touches) { layers } else { none }
  }

  for _, shape in @shapes[part] {
    if @first_fit(character, chosen + [shape]) is some(layers) { return layers }
  }

  none
}

fn Model.mains(self, character: ModelCharacter) -> List<ModelShape> {
  character.parts.map(part => copy @shapes[part][0])
}

fn Model.pixels(self, id: CharId) -> Dots? {
  Set.of((try @layers(id)).flat_map(layer => copy layer.dots)).keys().sorted()
}

fn Model.layers(self, id: CharId) -> List<Layer>? {
  character = try @characters.get(id)
  if character.kept is some(dots) {
    return if @holds(dots) { character.kept_layers } else { none }
  }

  mains = @mains(character)
  _ = try hang(mains, mains)
  @first_fit(character, [])
}

fn Model.has_shape(self, part: PartId, shape: Small) -> Bool {
  @shapes.get(part)?.has(shape) == true
}

// Returns false if the step should be refused.
fn Model.take_step(edit self, step: Step) -> Bool {
  match step {
    :draw(part, shape, sketch) => {
      if shape != 0 and not @shapes.has(part) { return false }
      @shapes.get_or_insert(part, Map()).put(shape, shape_of(sketch))
    }
    :mark(part, shape, mark) => {
      if not @has_shape(part, shape) { return false }
      edit marked = @shapes[part][shape]
      match mark {
        :at(at) => marked.at = corner_at(at)
        :anchor(side, at) => marked.anchors[side] = anchor_at(side, at)
        :hook(side, (x, y)) => marked.hook = (side, (Int(x), Int(y)))
      }
    }
    :erase(part, shape) => {
      if not @has_shape(part, shape) { return false }
      if shape != 0 {
        @shapes[part].retain((other, _) => other != shape)
      } else if @characters.any((_, character) => character.parts.has(part)) {
        return false
      } else {
        @shapes.swap_remove(part)
      }
    }
    :define(id, base, accents) => {
      parts = [base] + accents.map(accent => accent.0)
      if not parts.all(part => @shapes.has(part)) { return false }
      @characters[id] = ModelCharacter { parts, touches: [false] + accents.map(accent => accent.1) }
    }
    :undefine(id) => return @characters.swap_remove(id) is not none
    :detach(id) => {
      layers = @layers(id) else return false
      @characters[id].kept = @pixels(id)
      @characters[id].kept_layers = layers
    }
    :attach(id) => {
      edit character = @characters.get(id) else return false
      character.kept = none
    }
    :resize(size) => {
      @width = cell_size(size).0
      @height = cell_size(size).1
    }
    :name(title) => @title = title
    :baseline(row) => {
      if not @holds([(0, row)]) { return false }
      @baseline = row
    }
  }

  true
}

// A character, its pixels before and after, and any kept pixels that it loses while it's unbuilt.
data Seen { id: CharId, was: Dots?, now: Dots?, lost: Dots? }

fn changes_between(before: Model, after: Model) -> List<Seen> {
  CharId.all.filter_map(id => {
    kept = (try before.characters.get(id)).kept
    was = before.pixels(id)
    now = after.pixels(id)
    lost = if was is none and after.characters.get(id)?.kept is none { copy kept } else { none }
    if was != now or lost is not none { Seen { id, was, now, lost } } else { none }
  })
}

// ## What she types

fn char_of(id: CharId) -> Char { id.name.char_list()[0] }
fn typed(spot: Spot) -> Text { "{spot.0} {spot.1}" }

fn name_of(part: PartId, shape: Small) -> Text {
  if shape == 0 { "{part.name}" } else { "{part.name}/{shape}" }
}

fn row_of(dots: Dots, y: Int, width: Int) -> Text {
  List.filled_by(width, x => if dots.has((x, y)) { "#" } else { "." }).join("")
}

// The lines of a drawing, up to its `save`.
fn drawing(part: PartId, number: Small, shape: ModelShape) -> List<Text> {
  var lines = ["draw {name_of(part, number)}"] + List.filled_by(3, y => row_of(shape.dots, y, 3))
  lines.push("at {typed(shape.at)}")
  for side, spot in shape.anchors { lines.push("anchor {side.name} {typed(spot)}") }
  if shape.hook is some((side, spot)) { lines.push("hook {side.name} {typed(spot)}") }
  lines
}

fn command_for(step: Step) -> Text {
  match step {
    :draw(part, shape, sketch) => drawing(part, shape, shape_of(sketch)).join(";")
    :mark(part, shape, mark) => "mark {name_of(part, shape)} " + match mark {
      :at(at) => "at {typed(corner_at(at))}"
      :anchor(side, at) => "anchor {side.name} {typed(anchor_at(side, at))}"
      :hook(side, (x, y)) => "hook {side.name} {x} {y}"
    }
    :erase(part, shape) => "erase {name_of(part, shape)}"
    :define(id, base, accents) => {
      words =
        accents.map(((part, may_touch)) => " {part.name}{if may_touch { ":touch" } else { "" }}")
      "define {id.name} {base.name}{words.join("")}"
    }
    :undefine(id) => "undefine {id.name}"
    :detach(id) => "detach {id.name}"
    :attach(id) => "attach {id.name}"
    :resize(size) => "cell {typed(cell_size(size))}"
    :name(title) => "name {title.name}"
    :baseline(row) => "baseline {row}"
  }
}

// ## A designer who confirms every edit

fn dots_of(ink: Ink) -> Dots {
  var dots = Dots()
  for x in 0..32 {
    for y in 0..64 {
      if ((ink.rows[y] >> x) & 1) == 1 { dots.push((x, y)) }
    }
  }

  dots
}

// Makes the edit as a designer would, and returns the characters that its preview showed.
fn edit_and_confirm(edit font: Font, step: Step) -> List<Char> {
  request = edit_of(command_for(step))
  var draft = copy font
  _ = review.apply(edit draft, [request], []) catch Preview(preview) {
    _ = review.apply(edit font, [request], preview.changes)
    return preview.changes.map(change => change.character)
  }

  font = draft
  []
}

// Draws three parts, each with one alternate. x has one accent, y has two that stack, and w has one
// above and one below.
fn opening(mains: [Sketch; 3], alternates: [Sketch; 3]) -> List<Step> {
  var steps = List<Step>()
  for i, part in [PartId.letter, :acute, :cedilla] {
    side: Side = if part is :cedilla { :bottom } else { :top }
    main = Sketch {
      ..mains[i],
      hook: (side, mains[i].hook.1),
      is_bare: i > 0,
      lacks: opposite(side),
    }

    steps.extend([Step.draw(part, 0, main), Step.draw(part, 1, alternates[i])])
  }

  steps + [
    Step.define(:w, :letter, [(:acute, false), (:cedilla, true)]),
    Step.define(:x, :letter, [(:acute, false)]),
    Step.define(:y, :letter, [(:acute, true), (:acute, false)]),
  ]
}

fn opposite(side: Side) -> Side {
  if side is :top { :bottom } else { :top }
}

test "pixels, previews and twins match the model" (
  mains: [Sketch; 3],
  alternates: [Sketch; 3],
  steps: List<Step>,
) {
  var font = Font(), model = Model {}
  for step in opening(mains, alternates) + steps {
    before = copy model
    if not model.take_step(step) {
      expect edit_and_confirm(edit font, step) fails Refusal { .. }
      continue
    }

    changes = changes_between(before, model)
    expect edit_and_confirm(edit font, step) == changes.map(change => char_of(change.id))

    looks = survey.of(font)
    twins = survey.twins(looks)
    for a in CharId.all {
      expect looks.get(char_of(a))?.ink().map(ink => dots_of(ink)) == model.pixels(a)
      for b in CharId.all.filter(other => other != a) {
        are_reported = twins.any(group => group.has(char_of(a)) and group.has(char_of(b)))
        expect are_reported == (model.pixels(a) is not none and model.pixels(a) == model.pixels(b))
      }
    }
  }
}

// ## Designers who don't always confirm

type Designer = ana | bea

// `paste` makes drawings common, so that several often wait together.
type Action =
  | send(Step)
  | paste(PartId, shape: Small, Sketch)
  | confirm
  | cancel
  | cancel_drawing
  | export(Scale, is_draft: Bool, is_bold: Bool)

// A reply's lines, each with single spaces between its words, and without any reason for a fault.
type Answer = List<Text>

const refused: Answer = ["ERR"]
const nothing_saved: Answer = ["OK nothing saved"]

// A designer's edits that are waiting, and the pixels that she last saw, before and after them.
data Desk { waiting: List<Step> = [], seen: List<Seen> = [] }

fn Desk.act(edit self, edit saved: Model, action: Action) -> Answer {
  match action {
    :paste(part, shape, sketch) => @act(edit saved, :send(:draw(part, shape, sketch)))
    :send(step) if @waiting.is_empty() or step is :draw(_, _, _) | :mark(_, _, _) =>
      @submit(edit saved, @waiting + [step], is_confirmed: false)
    :send(_) => refused
    :confirm | :cancel if @waiting.is_empty() => refused
    :confirm => @submit(edit saved, copy @waiting, is_confirmed: true)
    :cancel => {
      self = Desk {}
      nothing_saved
    }
    :cancel_drawing => nothing_saved
    :export(scale, is_draft, is_bold) => saved.export(scale, is_draft, is_bold)
  }
}

fn Desk.submit(edit self, edit saved: Model, steps: [Step], is_confirmed: Bool) -> Answer {
  var after = copy saved
  for step in steps {
    if not after.take_step(step) { return refused }
  }

  changes = changes_between(saved, after)
  if changes.is_empty() or (is_confirmed and changes == @seen) {
    saved = after
    self = Desk {}
    return saved.warnings() + ["OK saved"]
  }

  self = Desk { waiting: copy steps, seen: changes }
  var lines = pictures(saved, after, changes)
  left_alone = CharId.all.filter(id => steps.any(step => after.leaves_alone(id, step)))
  if not left_alone.is_empty() { lines.push("detached, so left alone: {names(left_alone)}") }
  lines.append(after.warnings())
  if is_confirmed {
    lines.push("the font has been edited since the last preview")
  }

  count = changes.size.with_noun("character", "characters")
  lines + ["PREVIEW {count} would change; confirm or cancel"]
}

fn names(ids: [CharId]) -> Text { ids.map(id => "{id.name}").join(" ") }

// As many changes go side by side as fit in 78 columns, with 4 between them.
fn pictures(before: Model, after: Model, changes: [Seen]) -> List<Text> {
  var lines = List<Text>()
  widest = changes.map(change => before.room_for(change.lost).0).max() else return []
  for band in changes.chunks((78 + 4) / (widest + 3 + after.width + 4)) {
    lines.push(names(band.map(change => change.id)))
    heights = band.map(change => max(before.room_for(change.lost).1, after.height))
    for y in 0..(heights.max() else 0) {
      var line = ""
      for i, change in band {
        was = if change.lost is some(dots) {
          before.kept_row(dots, y)
        } else {
          before.row(change.was, y)
        }

        line.add(" {was} {if y == heights[i] / 2 { ">" } else { "" }} {after.row(change.now, y)}")
      }

      lines.push(squeezed(line))
    }
  }

  lines
}

// The width and height that take in both the cell and the dots.
fn Model.room_for(self, dots: Dots?) -> Spot {
  var width = @width, height = @height
  for (x, y) in dots else [] {
    width = max(width, x + 1)
    height = max(height, y + 1)
  }

  (width, height)
}

fn Model.kept_row(self, dots: Dots, y: Int) -> Text {
  List
    .filled_by(@room_for(dots).0, x => match (dots.has((x, y)), @holds([(x, y)])) {
      (true, true) => "#"
      (true, false) => "X"
      (false, true) => "."
      (false, false) => " "
    })
    .join("")
}

fn Model.row(self, dots: Dots?, y: Int) -> Text {
  if y >= @height { return "" }
  row_of(dots else return "░".repeat(@width), y, @width)
}

fn Model.warnings(self) -> List<Text> {
  var lines = List<Text>(), groups = Map<Dots, List<CharId>>()
  for id in CharId.all.filter(id => @characters.has(id)) {
    if @pixels(id) is some(dots) {
      groups.get_or_insert(dots, []).push(id)
    } else {
      lines.push("unbuilt: {id.name}")
    }
  }

  lines + groups.values().filter(ids => ids.size > 1).map(ids => "identical: {names(ids)}")
}

// Whether the character is detached, and has the part that the step edits.
fn Model.leaves_alone(self, id: CharId, step: Step) -> Bool {
  character = @characters.get(id) else return false
  character.kept is not none
    and step is :draw(part, _, _) | :mark(part, _, _) | :erase(part, _)
    and character.parts.has(part)
}

fn code_of(id: CharId) -> Text { "U+00{Int(char_of(id)).hex(2).upper_ascii()}" }

// The dots of the file that bold makes of these.
fn thickened(dots: Dots, scale: Int) -> Dots {
  var found = Dots()
  for (x, y) in dots {
    for down in 0..scale {
      for across in 0..=scale { found.push((x * scale + across, y * scale + down)) }
    }
  }

  found
}

fn Model.is_full_width(self, id: CharId) -> Bool {
  (@pixels(id) else []).any(((x, _)) => x == @width - 1)
}

// A character's rows in the file. If it's thickened, it still has to fit by the same rules.
fn Model.exported(self, id: CharId, scale: Int, is_bold: Bool) -> List<Text>? {
  is_thickened = is_bold and not @is_full_width(id)
  if is_thickened {
    layers = (try @layers(id)).map(layer => Layer { ..layer, dots: thickened(layer.dots, scale) })
    scaled = Model { width: @width * scale, height: @height * scale }
    if not scaled.fits(layers, @characters[id].touches) { return none }
  }

  @hex_rows(try @pixels(id), scale, is_thickened)
}

fn Model.hex_rows(self, dots: Dots, scale: Int, is_bold: Bool) -> List<Text> {
  List.filled_by(@height * scale, y => in_hex(row_of(dots, y / scale, @width), scale, is_bold))
}

// The whole reply to `export`. The model never defines a space, or has a blank character.
fn Model.export(self, scale: Int, is_draft: Bool, is_bold: Bool) -> Answer {
  baseline = @baseline else return refused
  if not @holds([(0, baseline)]) { return refused }

  var entries = @entry("U+0020", 32, @hex_rows([], scale, is_bold), scale)
  var comments = List<Text>(), left_out = 0, unthickened = 0, twins = 0, count = 1
  for id in CharId.all.filter(id => @characters.has(id)) {
    rows = @exported(id, scale, is_bold) else {
      if not is_draft { return refused }
      comments.push("COMMENT {code_of(id)} is unbuilt and left out")
      left_out += 1
      continue
    }

    if is_bold and @is_full_width(id) {
      comments.push("COMMENT {code_of(id)} is not thickened")
      unthickened += 1
    }

    first = CharId.all.first_where(other => @exported(other, scale, is_bold) == rows)
    if first is some(lowest) and lowest != id {
      comments.push("COMMENT {code_of(id)} is identical to {code_of(lowest)}")
      twins += 1
    }

    entries.append(@entry(code_of(id), Int(char_of(id)), rows, scale))
    count += 1
  }

  var status = "OK exported {count}, left out {left_out}, identical {twins}"
  if unthickened > 0 { status.add(", not thickened {unthickened}") }
  ["STARTFONT 2.1"] + comments + @header(scale, is_bold, count) + entries + ["ENDFONT", status]
}

fn Model.header(self, scale: Int, is_bold: Bool, count: Int) -> List<Text> {
  (width, height, descent) = (@width * scale, @height * scale, @descent(scale))
  name = @title?.name else "Untitled"
  weight = if is_bold { "Bold" } else { "Medium" }
  start: Answer = [
    "FONT -misc-{name}-{weight}-R-Normal--{height}-{height}0-72-72-C-{width}0-ISO10646-1",
    "SIZE {height} 72 72",
    "FONTBOUNDINGBOX {width} {height} 0 {-descent}",
    "STARTPROPERTIES {if is_bold { 9 } else { 8 }}",
    "FAMILY_NAME \"{name}\"",
  ]
  weight_name: Answer = if is_bold { ["WEIGHT_NAME \"Bold\""] } else { [] }
  start + weight_name + [
    "PIXEL_SIZE {height}",
    "SPACING \"C\"",
    "AVERAGE_WIDTH {width}0",
    "CHARSET_REGISTRY \"ISO10646\"",
    "CHARSET_ENCODING \"1\"",
    "FONT_ASCENT {height - descent}",
    "FONT_DESCENT {descent}",
    "ENDPROPERTIES",
    "CHARS {count}",
  ]
}

fn Model.descent(self, scale: Int) -> Int {
  (@height - 1 - (@baseline else panic("an export has a baseline"))) * scale
}

fn Model.entry(self, code: Str, encoding: Int, rows: [Text], scale: Int) -> List<Text> {
  lines: Answer = [
    "STARTCHAR {code}",
    "ENCODING {encoding}",
    "SWIDTH {1_000 * @width / @height} 0",
    "DWIDTH {@width * scale} 0",
    "BBX {@width * scale} {@height * scale} 0 {-@descent(scale)}",
    "BITMAP",
  ]
  lines + rows + ["ENDCHAR"]
}

// Turns a row of # and . into a BDF row.
fn in_hex(row: Str, scale: Int, is_bold: Bool = false) -> Text {
  var binary = row.replace("#", "1".repeat(scale)).replace(".", "0".repeat(scale))
  if is_bold { binary = binary.replace("10", "11") }
  padded = binary.pad_end(binary.size.round_up(8), '0')
  padded.bytes.chunks(8)
    .map(byte => {
      Int(byte.parse_digits(2) else panic("it's binary")).hex(2).upper_ascii()
    })
    .join("")
}

fn request_for(action: Action) -> Request {
  match action {
    :send(step) => :change(edit_of(command_for(step)))
    :paste(part, shape, sketch) => request_for(:send(:draw(part, shape, sketch)))
    :confirm => :confirm
    :cancel => :cancel
    :cancel_drawing => :discard_drawing
    :export(scale, is_draft, is_bold) =>
      :ask(:export(export.Options { face: Face { scale, is_bold }, is_draft }))
  }
}

fn squeezed(line: Str) -> Text { line.words().list().join(" ") }

fn answer_in(reply: Str) -> Answer {
  reply.lines().map(line => match line.words().list()[..] {
    ["ERR", kind, ..] if kind != "storage:" => "ERR"
    ["unbuilt:", name, _, ..] => "unbuilt: {name.trim_suffix(":")}"
    else => squeezed(line)
  })
}

fn expect_saved(model: Model) {
  font = database.state()
  looks = survey.of(font)
  expect font.cell.width == model.width and font.cell.height == model.height
  expect font.name == model.title.map(title => "{title.name}") and font.baseline == model.baseline
  expect font.parts.size() == model.shapes.size
  for part, shapes in model.shapes {
    lines =
      shapes.map((number, shape) => drawing(part, number, shape) + ["save"]).flat_map(it => copy it)
    expect queries.answer(font, :part(part.name)) == "  {lines.join("\n  ")}\nOK\n"
  }

  expect answer_in(queries.answer(font, :check))
    == model.warnings() + ["OK {model.warnings().size.with_noun("warning", "warnings")}"]
  for id in CharId.all {
    expect looks.get(char_of(id))?.ink().map(ink => dots_of(ink)) == model.pixels(id)
    expect font.characters.get(char_of(id)).map(character => character.detached is none)
      == model.characters.get(id).map(character => character.kept is none)
  }
}

test "whatever two designers send, each edit waits until it's saved with the rest or canceled" (
  mains: [Sketch; 3],
  alternates: [Sketch; 3],
  is_cramped: Bool,
  baseline: RowNumber?,
  actions: List<(Designer, Action)>,
) with Fs, Disk, FileInfo, FileControl = FakeDisk.new(), Env = FakeEnv {} {
  // z has no accent, so it's built whatever was drawn. Detaching y gives previews one to leave
  // alone, and `spare` is a part that can be erased.
  steps = opening(mains, alternates)
    + [Step.define(:z, :letter, []), Step.detach(:y), Step.draw(:spare, 0, alternates[0])]
  var set_up = steps.map(step => Action.send(step))
  if baseline is some(row) { set_up.push(:send(:baseline(row))) }

  // The smallest cell seldom holds what was detached in the usual one.
  if is_cramped {
    set_up.extend(CharId.all.map(id => Action.send(:detach(id))))
    set_up.extend([Action.send(:resize((0, 0))), Action.confirm])
  }

  var ending = Designer.all.flat_map(designer => List.filled(2, (designer, Action.confirm)))
  ending.push((Designer.ana, Action.send(:baseline(4))))
  for (scale, is_bold) in [(2, false), (1, true), (2, true)] {
    ending.push((Designer.ana, Action.export(scale, true, is_bold)))
  }

  with saved_state.Store = database.open_in("data") {
    var model = Model {}, desks = [Desk {}, Desk {}], sessions = [Session(), Session()]
    for (designer, action) in set_up.map(action => (Designer.ana, action)) + actions + ending {
      reply = sessions[Int(designer)].respond(request_for(action), _ => true)
      expect answer_in(reply) == desks[Int(designer)].act(edit model, action)
      expect_saved(model)
    }
  }
}

// ## One character, in any cell

fn expect_exported_as_shown(font: Font, face: Face) {
  shown = answer_in(queries.answer(font, :show('x')))[2..][..font.cell.height].map(row => copy row)
  is_left_thin = face.is_bold and shown.any(row => row.ends_with("#"))
  file = answer_in(queries.answer(font, :export(export.Options { face })))
  expect file.has("COMMENT U+0078 is not thickened") == is_left_thin
  expect file[file.size - 1].ends_with(", not thickened 1") == is_left_thin

  rows = shown.map(row => in_hex(row, face.scale, is_bold: face.is_bold and not is_left_thin))
  start = file.find("STARTCHAR U+0078") else panic("x is in the file")
  expect file[start + 6..file.size - 3] == rows.flat_map(row => List.filled(face.scale, copy row))
}

test "in any cell, an export has the rows that show prints, thickened in bold if they have room" (
  cell: Cell,
  dots: [u32; 64],
  scale: Scale,
  is_detached: Bool,
) {
  for size in [cell, Cell { width: 32, height: 64 }] {
    for width in [size.width, max(size.width - 1, 1)] {
      var font = Font()
      rows = Ink { rows: dots }.to_rows(width, size.height).join(";")
      apply(edit font, [
        "cell {size.width} {size.height}",
        "baseline 0",
        "draw p;{rows}",
        "define x p",
      ])
      if is_detached { apply(edit font, ["detach x", "draw p; #"]) }

      for is_bold in [false, true] { expect_exported_as_shown(font, Face { scale, is_bold }) }
    }
  }
}
