// Builds a character from its parts, and tries their alternate shapes when space runs out.
import ./glyph { Fault, Glyph, Piece }
import ./ink { Cell, Dot }
import ./parts { Part, Point, Shape }

// The first component is the letter, and the rest are its accents, from the innermost outward.
// `may_touch` lets an accent touch the component that it hangs from.
pub data Component { part: Part, may_touch: Bool = false }

// An index into each component's shapes.
pub type Choice = List<Size>

pub type Outcome =
  | built(Glyph)
  | no_room(pieces: List<Piece>, fault: Fault)
  | unattached(accent: Size)  // It has no hook, or there's no anchor for its hook.

pub data Attempt { choice: Choice, outcome: Outcome }

// Returns the first attempt that fits, or else the one with the main shapes.
pub fn build(cell: Cell, components: [Component]) -> Attempt {
  claim result.outcome == try_shapes(cell, components, result.choice)
  claim if result.outcome is :built(built) {
    built.cell == cell and is_layout(built.pieces, components, result.choice)
  }

  // Alternates are used only if the main shapes have no room, and only if the alternates do.
  claim result.choice == main_shapes(components)
    or (has_layout(components, main_shapes(components))
      and not fits(cell, components, main_shapes(components))
      and result.outcome is :built(_))

  // If any choice of shapes fits, the character is built, from the first one in her order.
  claim if has_layout(components, main_shapes(components)) {
    every choice: Choice {
      if is_choice(choice, components) and fits(cell, components, choice) {
        result.outcome is :built(_) and not is_preferred(choice, result.choice)
      }
    }
  }

  main = main_shapes(components)
  first = Attempt { choice: main, outcome: try_shapes(cell, components, main) }

  // A missing anchor is a mistake and not a lack of space, so an alternate mustn't hide it.
  if first.outcome is not :no_room(_, _) { return first }

  for choice in all_choices(components)[1..] {
    outcome = try_shapes(cell, components, choice)
    if outcome is :built(_) { return Attempt { choice, outcome } }
  }

  first
}

// A lone shape in the cell's corner is built exactly as drawn, unless the cell doesn't hold it.
pub proof fn lone_shape_is_kept(cell: Cell, components: [Component]) {
  require components.size == 1, components[0].part.shapes.size == 1
  require components[0].part.shapes[0].at == Point { x: 0, y: 0 }

  spec drawn = components[0].part.shapes[0].ink
  claim if build(cell, components) returns attempt {
    match attempt.outcome {
      :built(built) => built.ink == drawn
      else => not drawn.is_inside(cell)
    }
  }

  piece = Piece { ink: drawn, at: Dot { x: 0, y: 0 } }
  prove is_layout([piece], components, main_shapes(components))
  if build(cell, components) returns attempt and attempt.outcome is :built(built) {
    ink.same_dots_are_equal(built.ink, drawn)
  }
}

fn main_shapes(components: [Component]) -> Choice { List.filled(components.size, 0) }

// The choices in order of preference. The outermost accent gives way first, and the letter last.
pub fn all_choices(components: [Component]) -> List<Choice> {
  claim every choice: Choice { result.has(choice) == is_choice(choice, components) }
  claim are_in_order(result)

  var choices: List<Choice> = [[]]
  for done, component in components {
    spec starts = choices
    choices = extend_each(choices, component.part.shapes.size)

    // Each longer choice is one of the starts and one more index.
    prove every choice: Choice {
      if is_choice(choice, components[..done + 1]) { choices.has(choice) }
    } by {
      prove starts.has(choice[..done])
      prove choice == choice[..done] + [choice[done]]
    }
  }

  choices
}

// Follows each start with each index below `count`.
fn extend_each(starts: [Choice], count: Size) -> List<Choice> {
  claim every start in starts, index in 0..count { result.has(start + [Size(index)]) }
  claim every choice in result {
    any start in starts { extends(choice, start, count) }
  }

  claim if are_in_order(starts) { are_in_order(result) }

  var choices = List<Choice>()
  for done, start in starts {
    invariant every choice in choices {
      any earlier in starts[..done] { extends(choice, earlier, count) }
    }

    choices.append(List.filled_by(count, index => start + [Size(index)]))
  }

  choices
}

spec fn extends(choice: [Size], start: [Size], count: Int) -> Bool {
  choice.size == start.size + 1 and choice[..start.size] == start and choice[start.size] < count
}

pub fn try_shapes(cell: Cell, components: [Component], choice: [Size]) -> Outcome {
  // The glyph is made of the chosen shapes, whole, and each is where its marks put it.
  claim if result is :built(built) {
    built.cell == cell and is_layout(built.pieces, components, choice)
  }

  // Shapes are turned down only for a fault of theirs.
  claim (result is :built(_)) == fits(cell, components, choice)
  claim (result is :unattached(_)) == not has_layout(components, choice)

  pieces = lay_out(components, choice) catch e { return :unattached(e.accent) }
  :built(glyph.assemble(cell, pieces) catch fault { return :no_room(pieces, fault) })
}

data Unattached { accent: Size }

// Puts the letter where it was drawn, and each accent's hook on its anchor.
fn lay_out(components: [Component], choice: [Size]) -> List<Piece> fails Unattached {
  claim if succeeds { is_layout(result, components, choice) }
  claim every layout: List<Piece> {
    if is_layout(layout, components, choice) { succeeds and result == layout }
  }

  var pieces = List<Piece>()
  for index, component in components {
    invariant pieces.size == index
    invariant every layout: List<Piece> {
      if is_layout(layout, components, choice) {
        every i in 0..index { pieces[i] == layout[i] }
      }
    }

    shape = component.part.shapes[choice[index]]
    if index == 0 {
      pieces.push(Piece { ink: shape.ink, at: Dot { x: shape.at.x, y: shape.at.y } })
      continue
    }

    host = find_host(components[..index], component) else fail Unattached { accent: index }
    at = hang(shape, components[host].part.shapes[choice[host]], pieces[host].at)
      else fail Unattached { accent: index }
    pieces.push(Piece {
      ink: shape.ink,
      at,
      may_touch: if component.may_touch { host } else { none },
    })
  }

  pieces
}

// An accent hangs from the nearest earlier component that has its anchor, which is how accents
// stack. The main shapes decide, so that an alternate can't change what an accent may touch.
pub fn find_host(earlier: [Component], accent: Component) -> Size? {
  claim every host in 0..earlier.size { (result == host) == hangs_from(accent, earlier, host) }

  hook = try accent.part.shapes[0].hook
  earlier.find_last_where(component => component.part.shapes[0].anchors.has(hook.anchor))
}

fn hang(accent: Shape, host: Shape, host_at: Dot) -> Dot? {
  hook = try accent.hook
  anchor: Point = try host.anchors.get(hook.anchor)
  Dot { x: host_at.x + anchor.x - hook.point.x, y: host_at.y + anchor.y - hook.point.y }
}

// ## What the claims mean by a choice and a layout

spec fn is_choice(choice: [Size], components: [Component]) -> Bool {
  choice.size == components.size
    and every i, index in choice { index < components[i].part.shapes.size }
}

spec fn are_in_order(choices: [Choice]) -> Bool {
  every i in 0..choices.size, earlier in 0..i { is_preferred(choices[earlier], choices[i]) }
}

// At the innermost component where the two differ, `choice` has the shape that was drawn first.
spec fn is_preferred(choice: [Size], other: [Size]) -> Bool {
  any i in 0..min(choice.size, other.size) {
    choice[i] < other[i] and every inner in 0..i { choice[inner] == other[inner] }
  }
}

spec fn has_layout(components: [Component], choice: [Size]) -> Bool {
  any pieces: List<Piece> { is_layout(pieces, components, choice) }
}

spec fn fits(cell: Cell, components: [Component], choice: [Size]) -> Bool {
  any pieces: List<Piece> {
    is_layout(pieces, components, choice) and glyph.fit_together(cell, pieces)
  }
}

// There's a piece for each chosen shape, and it's where the marks put it.
spec fn is_layout(pieces: [Piece], components: [Component], choice: [Size]) -> Bool {
  pieces.size == components.size
    and every i in 0..pieces.size { is_placed(pieces, components, choice, i) }
}

spec fn is_placed(pieces: [Piece], components: [Component], choice: [Size], i: Int) -> Bool {
  shape = chosen_shape(components, choice, i) else return false
  piece = pieces.get(i) else return false
  if piece.ink != shape.ink { return false }
  if i == 0 {
    return piece.at.x == shape.at.x and piece.at.y == shape.at.y and piece.may_touch is none
  }

  any host in 0..i {
    hangs_from(components[i], components[..i], host)
      and chosen_shape(components, choice, host) is some(host_shape)
      and hook_meets_anchor(shape, piece.at, host_shape, pieces[host].at)
      and if components[i].may_touch { piece.may_touch == host } else { piece.may_touch is none }
  }
}

spec fn chosen_shape(components: [Component], choice: [Size], i: Int) -> Shape? {
  (try components.get(i)).part.shapes.get(try choice.get(i))
}

// Of the earlier components' main shapes, the host's is the last with an anchor for the accent.
spec fn hangs_from(accent: Component, earlier: [Component], host: Int) -> Bool {
  0 <= host < earlier.size
    and accent.part.shapes[0].hook is some(hook)
    and every i in host..earlier.size {
      earlier[i].part.shapes[0].anchors.has(hook.anchor) == (i == host)
    }
}

// The accent's hook and the host's anchor of that name are the same point of the cell.
spec fn hook_meets_anchor(accent: Shape, accent_at: Dot, host: Shape, host_at: Dot) -> Bool {
  accent.hook is some(hook)
    and host.anchors.get(hook.anchor) is some(anchor)
    and accent_at.x + hook.point.x == host_at.x + anchor.x
    and accent_at.y + hook.point.y == host_at.y + anchor.y
}
