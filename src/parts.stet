// The shared parts that characters are built from. Letters and accents are both parts.
import ./ink { Height, Ink, Width }
import ./refusal

pub const max_name_size = 64
pub const max_alternates = 3
pub const max_anchors = 16

pub type Name = Text where 1 <= it.size <= max_name_size

// Names a part's main shape, as in "tilde", or one of its alternates, as in "tilde/flat".
pub data ShapeName { part: Name, alternate: Name? = none }

pub fn ShapeName.text(self) -> Text {
  if @alternate is some(alternate) { "{@part}/{alternate}" } else { "{@part}" }
}

// A position that the designer gives. It may be outside the drawing, as the anchor above a letter
// is.
pub data Point { x: i8, y: i8 }

// The point of an accent that's laid on the anchor with this name.
pub data Hook { anchor: Name, point: Point }

// One drawing of a part. Its anchors and its hook are measured from its own top left dot.
pub data Shape {
  name: ShapeName,
  ink: Ink,
  width: Width,
  height: Height,
  at: Point = Point { x: 0, y: 0 },   // Where that dot is in the cell, when this is the letter.
  anchors: Map<Name, Point> = Map(),  // Where accents can hang from it.
  hook: Hook? = none,
}

pub type Mark = at(Point) | anchor(name: Name, point: Point) | hook(Hook)

pub fn Shape.mark(edit self, take mark: Mark) {
  match mark {
    :at(point) => @at = point
    :hook(hook) => @hook = hook
    :anchor(name, point) => {
      if @anchors.size >= max_anchors and not @anchors.has(name) {
        fail refusal.full("a shape can have {max_anchors} anchors")
      }

      @anchors[name] = point
    }
  }
}

// The main shape comes first, and then the alternates in the order that they were first drawn.
pub data Part { shapes: List<Shape> } where 1 <= shapes.size <= 1 + max_alternates

pub fn Part.find(self, name: ShapeName) -> Size {
  @shapes.find_where(shape => shape.name == name)
    else fail refusal.missing("there's no shape named {name.text()}")
}

// Adds a shape, or replaces the one that has its name.
pub fn Part.put(edit self, take shape: Shape) {
  if @shapes.find_where(drawn => drawn.name == shape.name) is some(index) {
    @shapes[index] = shape
  } else if @shapes.size > max_alternates {
    fail refusal.full("a part can have {max_alternates} alternates")
  } else {
    @shapes.push(shape)
  }
}
