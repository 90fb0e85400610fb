// Checks whole sessions of edits against a slow model, which knows dots only as pairs of numbers.
import system { FakeDisk, FakeEnv }
import server/saved_state
import ./characters { Ingredient }
import ./font { database, Edit, Font }
import ./ink { Cell, Ink }
import ./parts { Hook, Point, Shape, ShapeName }
import ./protocol { Request }
import ./refusal { Refusal }
import ./review { Preview }
import ./session { Session }
import ./survey

type Dots = List<(Int, Int)>
type Small = Int where 0 <= it <= 2
type Alternate = Int where 1 <= it <= 2  // Shape 0 is the main one.
type PartId = letter | lower | upper
type CharId = x | y | z

// Up to three rows of three dots, with an anchor and a hook that may be outside them.
data Sketch {
  dots: [(Small, Small); 3],
  at: (Small, Small),
  anchor: (Small, Small),
  hook: (Small, Small),
}

type Step =
  | draw(PartId, shape: Small, Sketch)
  | mark(PartId, shape: Small, at: (Small, Small))
  | erase(PartId, Alternate)
  | define(CharId, accents: Small, touches: [Bool; 2])
  | undefine(CharId)
  | detach(CharId)
  | attach(CharId)
  | resize(Small, Small)

data ModelCharacter { accents: Small, touches: [Bool; 2], kept: Dots? = none }

data Model {
  width: Int = 8,
  height: Int = 16,
  shapes: Map<PartId, Map<Small, Sketch>> = Map(),
  characters: Map<CharId, ModelCharacter> = Map(),
}

fn corner_at(at: (Small, Small)) -> (Int, Int) { (at.0, 2 + 2 * at.1) }
fn anchor_of(sketch: Sketch) -> (Int, Int) { (sketch.anchor.0, -1 - sketch.anchor.1) }

fn Model.holds(self, dots: Dots) -> Bool {
  dots.all(((x, y)) => 0 <= x < @width and 0 <= y < @height)
}

fn touch(a: Dots, b: Dots) -> Bool {
  a.any(((x, y)) => b.any(((u, v)) => (x - u).abs() <= 1 and (y - v).abs() <= 1))
}

fn Model.stack(self, sketches: [Sketch], touches: [Bool; 2]) -> Dots? {
  var layers = List<Dots>(), corner = corner_at(sketches[0].at)
  for i, sketch in sketches {
    if i > 0 {
      anchor = anchor_of(sketches[i - 1])
      corner = (corner.0 + anchor.0 - sketch.hook.0, corner.1 + anchor.1 - sketch.hook.1)
    }

    layer: Dots = sketch.dots.map(((x, y)) => (corner.0 + x, corner.1 + y))
    if not @holds(layer) { return none }
    for j, below in layers {
      if touch(layer, below) and not (j == i - 1 and touches[j]) { return none }
    }

    layers.push(layer)
  }

  Set.of(layers.flat_map(layer => copy layer)).keys().sorted()
}

fn Model.pixels(self, id: CharId) -> Dots? {
  character = try @characters.get(id)
  if character.kept is some(dots) {
    return if @holds(dots) { dots } else { none }
  }

  for _, letter in @shapes[:letter] {
    for _, lower in @shapes[:lower] {
      for _, upper in @shapes[:upper] {
        sketches = [letter, lower, upper]
        if @stack(sketches[..character.accents + 1], character.touches) is some(dots) {
          return dots
        }
      }
    }
  }

  none
}

// Returns false if the step should be refused.
fn Model.take_step(edit self, step: Step) -> Bool {
  match step {
    :draw(part, shape, sketch) => @shapes.get_or_insert(part, Map()).put(shape, sketch)
    :mark(part, shape, at) => {
      edit sketch = @shapes[part].get(shape) else return false
      sketch.at = at
    }
    :erase(part, shape) => {
      if not @shapes[part].has(shape) { return false }
      @shapes[part].retain((other, _) => other != shape)
    }
    :define(id, accents, touches) => @characters[id] = ModelCharacter { accents, touches }
    :undefine(id) => return @characters.swap_remove(id) is not none
    :detach(id) => {
      dots = @pixels(id) else return false
      @characters[id].kept = dots
    }
    :attach(id) => {
      edit character = @characters.get(id) else return false
      character.kept = none
    }
    :resize(width, height) => {
      @width = 4 + 2 * width
      @height = 5 + 2 * height
    }
  }

  true
}

fn char_of(id: CharId) -> Char { id.name.char_list()[0] }
fn point(pair: (Int, Int)) -> Point { Point { x: i8(pair.0), y: i8(pair.1) } }

fn name_of(part: PartId, shape: Small) -> ShapeName {
  ShapeName { part: part.name, alternate: if shape == 0 { none } else { "{shape}" } }
}

fn shape_of(part: PartId, shape: Small, sketch: Sketch) -> Shape {
  var ink = Ink {}
  for (x, y) in sketch.dots { ink.rows[y] |= u32(1) << x }
  Shape {
    name: name_of(part, shape),
    ink,
    width: 3,
    height: 3,
    at: point(corner_at(sketch.at)),
    anchors: Map.of_pairs([("top", point(anchor_of(sketch)))]),
    hook: Hook { anchor: "top", point: point((sketch.hook.0, sketch.hook.1)) },
  }
}

fn edit_for(step: Step) -> Edit {
  match step {
    :draw(part, shape, sketch) => :draw(shape_of(part, shape, sketch))
    :mark(part, shape, at) => :mark(name_of(part, shape), :at(point(corner_at(at))))
    :erase(part, shape) => :erase(name_of(part, shape))
    :undefine(id) => :undefine(char_of(id))
    :define(id, accents, touches) => :define(
      char_of(id),
      List.filled_by(accents + 1, i => Ingredient {
        part: PartId.all[i].name,
        may_touch: i > 0 and touches[i - 1],
      }),
    )
    :detach(id) => :detach(char_of(id))
    :attach(id) => :attach(char_of(id))
    :resize(width, height) => :resize(Cell { width: 4 + 2 * width, height: 5 + 2 * height })
  }
}

fn dots_of(ink: Ink) -> Dots {
  var dots = Dots()
  for x in 0..32 {
    for y in 0..64 {
      if ((ink.rows[y] >> x) & 1) == 1 { dots.push((x, y)) }
    }
  }

  dots
}

// Makes the edit as a designer would, and returns the characters that its preview showed.
fn edit_and_confirm(edit font: Font, request: Edit) -> List<Char> {
  var draft = copy font
  _ = review.apply(edit draft, [request], []) catch Preview(preview) {
    _ = review.apply(edit font, [request], preview.changes)
    return preview.changes.map(change => change.character)
  }

  font = draft
  []
}

// Draws each part with one alternate, and defines x and y.
fn opening(mains: [Sketch; 3], alternates: [Sketch; 3]) -> List<Step> {
  var steps = List<Step>()
  for i, part in PartId.all {
    steps.extend([Step.draw(part, 0, mains[i]), Step.draw(part, 1, alternates[i])])
  }

  steps + [Step.define(:x, 1, [false, false]), Step.define(:y, 2, [true, false])]
}

test "pixels, previews and twins match the model" (
  mains: [Sketch; 3],
  alternates: [Sketch; 3],
  steps: List<Step>,
) {
  var font = Font(), model = Model {}
  for step in opening(mains, alternates) + steps {
    before = copy model
    if not model.take_step(step) {
      expect edit_and_confirm(edit font, edit_for(step)) fails Refusal { .. }
      continue
    }

    changed =
      CharId.all.filter(id => before.characters.has(id) and before.pixels(id) != model.pixels(id))
    expect edit_and_confirm(edit font, edit_for(step)) == changed.map(id => char_of(id))

    looks = survey.of(font)
    twins = survey.twins(looks)
    for a in CharId.all {
      expect looks.get(char_of(a))?.ink().map(ink => dots_of(ink)) == model.pixels(a)
      for b in CharId.all.filter(other => other != a) {
        are_reported = twins.any(group => group.has(char_of(a)) and group.has(char_of(b)))
        expect are_reported == (model.pixels(a) is not none and model.pixels(a) == model.pixels(b))
      }
    }
  }
}

// ## Designers who don't always confirm

type Designer = ana | bea

// `paste` makes drawings common, so that several often wait together.
type Action = send(Step) | paste(PartId, shape: Small, Sketch) | confirm | cancel | cancel_drawing

type Answer = saved | nothing_saved | refused | previewed(count: Int, left_alone: List<Text>)

// A designer's edits that are waiting, and the pixels that she last saw, before and after them.
data Desk { waiting: List<Step> = [], seen: List<(CharId, Dots?, Dots?)> = [] }

fn Desk.act(edit self, edit saved: Model, action: Action) -> Answer {
  match action {
    :paste(part, shape, sketch) => @act(edit saved, :send(:draw(part, shape, sketch)))
    :send(step) if @waiting.is_empty() or step is :draw(_, _, _) | :mark(_, _, _) =>
      @submit(edit saved, @waiting + [step], is_confirmed: false)
    :send(_) => :refused
    :confirm | :cancel if @waiting.is_empty() => :refused
    :confirm => @submit(edit saved, copy @waiting, is_confirmed: true)
    :cancel => {
      self = Desk {}
      :nothing_saved
    }
    :cancel_drawing => :nothing_saved
  }
}

fn Desk.submit(edit self, edit saved: Model, steps: [Step], is_confirmed: Bool) -> Answer {
  var after = copy saved
  for step in steps {
    if not after.take_step(step) { return :refused }
  }

  changes = CharId.all
    .filter(id => saved.characters.has(id) and saved.pixels(id) != after.pixels(id))
    .map(id => (id, saved.pixels(id), after.pixels(id)))
  if changes.is_empty() or (is_confirmed and changes == @seen) {
    saved = after
    self = Desk {}
    return :saved
  }

  self = Desk { waiting: copy steps, seen: changes }
  left_alone = CharId.all.filter(id => steps.any(step => after.leaves_alone(id, step)))
  :previewed(changes.size, left_alone.map(id => "{id.name}"))
}

// Whether the character is detached, and has the part that the step edits.
fn Model.leaves_alone(self, id: CharId, step: Step) -> Bool {
  character = @characters.get(id) else return false
  character.kept is not none
    and step is :draw(part, _, _) | :mark(part, _, _) | :erase(part, _)
    and Int(part) <= character.accents
}

fn request_for(action: Action) -> Request {
  match action {
    :send(step) => :change(edit_for(step))
    :paste(part, shape, sketch) => :change(:draw(shape_of(part, shape, sketch)))
    :confirm => :confirm
    :cancel => :cancel
    :cancel_drawing => :discard_drawing
  }
}

fn answer_in(reply: Str) -> Answer {
  lines = reply.lines()
  match lines[lines.size - 1].words().list()[..] {
    ["OK", "saved"] => :saved
    ["OK", "nothing", "saved"] => :nothing_saved
    ["ERR", kind, ..] if kind != "storage:" => :refused
    ["PREVIEW", count, ..] => :previewed(
      count.to_int() else panic("{count} isn't a count"),
      lines
        .filter_map(line => line.strip_prefix("  detached, so left alone: "))
        .flat_map(line => line.words().map(word => "{word}")),
    )
    else => panic("an unexpected reply: {reply}")
  }
}

fn expect_saved(model: Model) {
  font = database.state()
  looks = survey.of(font)
  expect font.cell.width == model.width and font.cell.height == model.height
  for part, shapes in model.shapes {
    expect font.part(part.name).shapes == shapes.map((i, sketch) => shape_of(part, i, sketch))
  }

  for id in CharId.all {
    expect looks.get(char_of(id))?.ink().map(ink => dots_of(ink)) == model.pixels(id)
    expect font.characters.get(char_of(id)).map(character => character.detached is none)
      == model.characters.get(id).map(character => character.kept is none)
  }
}

test "whatever two designers send, each edit waits until it's saved with the rest or canceled" (
  mains: [Sketch; 3],
  alternates: [Sketch; 3],
  actions: List<(Designer, Action)>,
) with Fs, Disk, FileInfo, FileControl = FakeDisk.new(), Env = FakeEnv {} {
  // z has no accent, so it's built whatever was drawn. Detaching y gives previews one to leave
  // alone.
  set_up = opening(mains, alternates) + [Step.define(:z, 0, [false, false]), Step.detach(:y)]
  ending = Designer.all.flat_map(designer => List.filled(2, (designer, Action.confirm)))

  with saved_state.Store = database.open_in("data") {
    var model = Model {}, desks = [Desk {}, Desk {}], sessions = [Session(), Session()]
    for (designer, action) in set_up.map(step => (Designer.ana, Action.send(step)))
        + actions
        + ending {
      reply = sessions[Int(designer)].respond(request_for(action))
      expect answer_in(reply) == desks[Int(designer)].act(edit model, action)
      expect_saved(model)
    }
  }
}
