// The shared parts that characters are built from. Letters and accents are both parts.
import ./ink { Height, Ink, Width }
import ./refusal

pub const max_name_size = 64
pub const max_alternates = 3

pub type Name = Text where 1 <= it.size <= max_name_size

// Names a part's main shape, as in "tilde", or one of its alternates, as in "tilde/flat".
pub data ShapeName { part: Name, alternate: Name? = none }

pub fn ShapeName.text(self) -> Text {
  if @alternate is some(alternate) { "{@part}/{alternate}" } else { "{@part}" }
}

// One drawing of a part.
pub data Shape { name: ShapeName, ink: Ink, width: Width, height: Height }

// The main shape comes first, and then the alternates in the order that they were first drawn.
pub data Part { shapes: List<Shape> } where 1 <= shapes.size <= 1 + max_alternates

// Adds a shape, or replaces the one that has its name.
pub fn Part.put(edit self, take shape: Shape) {
  if @shapes.find_where(drawn => drawn.name == shape.name) is some(index) {
    @shapes[index] = shape
  } else if @shapes.size > max_alternates {
    fail refusal.full("a part can have {max_alternates} alternates")
  } else {
    @shapes.push(shape)
  }
}
