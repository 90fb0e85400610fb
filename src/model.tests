// Checks whole sessions of edits against a slow model, which knows dots only as pairs of numbers.
import ./characters { Ingredient }
import ./font { Edit, Font }
import ./ink { Cell, Ink }
import ./parts { Hook, Point, Shape, ShapeName }
import ./refusal { Refusal }
import ./review { Preview }
import ./survey

type Dots = List<(Int, Int)>
type Small = Int where 0 <= it <= 2
type PartId = letter | lower | upper
type CharId = x | y | z

// Up to three rows of three dots, with an anchor and a hook that may be outside them.
data Sketch {
  dots: [(Small, Small); 3],
  at: (Small, Small),
  anchor: (Small, Small),
  hook: (Small, Small),
}

type Step =
  | draw(PartId, shape: Small, Sketch)
  | define(CharId, accents: Small, touches: [Bool; 2])
  | detach(CharId)
  | attach(CharId)
  | resize(Small, Small)

data ModelCharacter { accents: Small, touches: [Bool; 2], kept: Dots? = none }

data Model {
  width: Int = 8,
  height: Int = 16,
  shapes: Map<PartId, Map<Small, Sketch>> = Map(),
  characters: Map<CharId, ModelCharacter> = Map(),
}

fn at_of(sketch: Sketch) -> (Int, Int) { (sketch.at.0, 2 + 2 * sketch.at.1) }
fn anchor_of(sketch: Sketch) -> (Int, Int) { (sketch.anchor.0, -1 - sketch.anchor.1) }

fn Model.holds(self, dots: Dots) -> Bool {
  dots.all(((x, y)) => 0 <= x < @width and 0 <= y < @height)
}

fn touch(a: Dots, b: Dots) -> Bool {
  a.any(((x, y)) => b.any(((u, v)) => (x - u).abs() <= 1 and (y - v).abs() <= 1))
}

fn Model.stack(self, sketches: [Sketch], touches: [Bool; 2]) -> Dots? {
  var layers = List<Dots>(), corner = at_of(sketches[0])
  for i, sketch in sketches {
    if i > 0 {
      anchor = anchor_of(sketches[i - 1])
      corner = (corner.0 + anchor.0 - sketch.hook.0, corner.1 + anchor.1 - sketch.hook.1)
    }

    layer: Dots = sketch.dots.map(((x, y)) => (corner.0 + x, corner.1 + y))
    if not @holds(layer) { return none }
    for j, below in layers {
      if touch(layer, below) and not (j == i - 1 and touches[j]) { return none }
    }

    layers.push(layer)
  }

  Set.of(layers.flat_map(layer => copy layer)).keys().sorted()
}

fn Model.pixels(self, id: CharId) -> Dots? {
  character = try @characters.get(id)
  if character.kept is some(dots) {
    return if @holds(dots) { dots } else { none }
  }

  for _, letter in @shapes[:letter] {
    for _, lower in @shapes[:lower] {
      for _, upper in @shapes[:upper] {
        sketches = [letter, lower, upper]
        if @stack(sketches[..character.accents + 1], character.touches) is some(dots) {
          return dots
        }
      }
    }
  }

  none
}

// Returns false if the step should be refused.
fn Model.take_step(edit self, step: Step) -> Bool {
  match step {
    :draw(part, shape, sketch) => @shapes.get_or_insert(part, Map()).put(shape, sketch)
    :define(id, accents, touches) => @characters[id] = ModelCharacter { accents, touches }
    :detach(id) => {
      dots = @pixels(id) else return false
      @characters[id].kept = dots
    }
    :attach(id) => {
      edit character = @characters.get(id) else return false
      character.kept = none
    }
    :resize(width, height) => {
      @width = 4 + 2 * width
      @height = 5 + 2 * height
    }
  }

  true
}

fn char_of(id: CharId) -> Char { id.name.char_list()[0] }
fn point(pair: (Int, Int)) -> Point { Point { x: i8(pair.0), y: i8(pair.1) } }

fn edit_for(step: Step) -> Edit {
  match step {
    :draw(part, shape, sketch) => {
      var ink = Ink {}
      for (x, y) in sketch.dots { ink.rows[y] |= u32(1) << x }
      :draw(Shape {
        name: ShapeName { part: part.name, alternate: if shape == 0 { none } else { "{shape}" } },
        ink,
        width: 3,
        height: 3,
        at: point(at_of(sketch)),
        anchors: Map.of_pairs([("top", point(anchor_of(sketch)))]),
        hook: Hook { anchor: "top", point: point((sketch.hook.0, sketch.hook.1)) },
      })
    }
    :define(id, accents, touches) => :define(
      char_of(id),
      List.filled_by(accents + 1, i => Ingredient {
        part: PartId.all[i].name,
        may_touch: i > 0 and touches[i - 1],
      }),
    )
    :detach(id) => :detach(char_of(id))
    :attach(id) => :attach(char_of(id))
    :resize(width, height) => :resize(Cell { width: 4 + 2 * width, height: 5 + 2 * height })
  }
}

fn dots_of(ink: Ink) -> Dots {
  var dots = Dots()
  for x in 0..32 {
    for y in 0..64 {
      if ((ink.rows[y] >> x) & 1) == 1 { dots.push((x, y)) }
    }
  }

  dots
}

// Makes the edit as a designer would, and returns the characters that its preview showed.
fn edit_and_confirm(edit font: Font, request: Edit) -> List<Char> {
  var draft = copy font
  _ = review.apply(edit draft, request, []) catch Preview(preview) {
    _ = review.apply(edit font, request, preview.changes)
    return preview.changes.map(change => change.character)
  }

  font = draft
  []
}

test "pixels, previews and twins match the model" (
  mains: [Sketch; 3],
  alternates: [Sketch; 3],
  steps: List<Step>,
) {
  var font = Font(), model = Model {}, opening = List<Step>()
  for i, part in PartId.all {
    opening.extend([Step.draw(part, 0, mains[i]), Step.draw(part, 1, alternates[i])])
  }

  opening.extend([Step.define(:x, 1, [false, false]), Step.define(:y, 2, [true, false])])
  for step in opening + steps {
    before = copy model
    if not model.take_step(step) {
      expect edit_and_confirm(edit font, edit_for(step)) fails Refusal { .. }
      continue
    }

    changed =
      CharId.all.filter(id => before.characters.has(id) and before.pixels(id) != model.pixels(id))
    expect edit_and_confirm(edit font, edit_for(step)) == changed.map(id => char_of(id))

    looks = survey.of(font)
    twins = survey.twins(looks)
    for a in CharId.all {
      expect looks.get(char_of(a))?.ink().map(ink => dots_of(ink)) == model.pixels(a)
      for b in CharId.all.filter(other => other != a) {
        are_reported = twins.any(group => group.has(char_of(a)) and group.has(char_of(b)))
        expect are_reported == (model.pixels(a) is not none and model.pixels(a) == model.pixels(b))
      }
    }
  }
}
