// The typeface, and the edits that can be made to it.
import server/saved_state
import server/store
import ./builder { Component }
import ./cache { Cache }
import ./characters { Character, Recipe, label, labels }
import ./ink { Cell, Ink, Row, max_height, max_width }
import ./parts { Mark, Name, Part, Shape, ShapeName }
import ./refusal { Refusal }

pub const max_parts = 4_096
pub const max_characters = 4_096
pub const max_font_name_size = 40

// An export prints the name as it is, between quotes and between dashes.
pub type FontName = Text
  where 1 <= it.size <= max_font_name_size
    and it.bytes.all(c => c is 'A'..='Z' | 'a'..='z' | '0'..='9' | ' ')

// All of it is saved but the cache, which is empty after each start.
pub type Font {
  pub readonly cell: Cell = Cell { width: 8, height: 16 },
  pub readonly parts: store.Table<Name, Part> = store.Table(max_rows: max_parts),
  pub readonly characters: store.Table<Char, Character, store.InMemory, CharacterIndexes> =
    store.Table(max_rows: max_characters),
  pub readonly name: FontName? = none,
  pub readonly baseline: Row? = none,  // The cell may have shrunk since, and no longer have it.
  pub cache: Cache = store.Table(),
}

pub data CharacterIndexes { part: store.Index<Name> }

pub CharacterIndexes is store.Indexes<Char, Character> {
  fn add_keys(edit self, _c: Char, character: Character) {
    claim every name: Name {
      @part.has(name) == ((old @part).has(name) or character.has_part(name))
    }

    for ingredient in character.recipe { @part.add(ingredient.part) }
  }
}

pub Font is store.Tables

pub Font is saved_state.Stored {
  fn rules(before: Font, after: Font, edit tx: saved_state.Tx) {
    recipes_have_parts = after.characters.all_new_values(
      before.characters,
      character => character.recipe,
      recipe => recipe.all(ingredient => after.parts.has(ingredient.part)),
    )
    tx.guard_rule("a recipe names only parts that exist", recipes_have_parts)

    used_parts_remain = after.parts.all_changes(
      before.parts,
      (name, _, part) => part is not none or after.users_of(name).is_empty(),
    )
    tx.guard_rule("a part stays while a recipe names it", used_parts_remain)
  }
}

pub const database = saved_state.Database<Font>.new()

pub fn Font.new() -> Font { Font {} }

pub spec fn Font.differs_only_in_cache(self, other: Font) -> Bool {
  identical(self, Font { ..other, cache: @cache })
}

pub fn Font.part(self, name: Name) -> Part {
  @parts.get(name) else fail refusal.missing("there's no part named {name}")
}

pub fn Font.character(self, c: Char) -> Character {
  @characters.get(c) else fail refusal.missing("{label(c)} isn't defined")
}

// What the character is built from: its parts as they are now, or if it's detached, its own pixels.
pub fn Font.components(self, character: Character) -> List<Component> {
  claim @has_components(character, result)

  if character.detached is some(ink) { return own_drawing(ink) }
  character.recipe.map(ingredient => Component {
    part: @parts.get(ingredient.part) else panic("a recipe's parts exist"),
    may_touch: ingredient.may_touch,
  })
}

pub spec fn Font.has_components(self, character: Character, components: [Component]) -> Bool {
  match character.detached {
    some(ink) => identical(components, own_drawing(ink))
    none => components.size == character.recipe.size and every i, ingredient in character.recipe {
      @parts.row(ingredient.part) is some(part)
        and identical(components[i], Component { part, may_touch: ingredient.may_touch })
    }
  }
}

// The character is defined the same way in both fonts, with the same parts in the same cell.
pub spec fn Font.agrees_on(self, other: Font, c: Char) -> Bool {
  identical(@characters.row(c), other.characters.row(c))
    and if @characters.row(c) is some(character) {
      @cell == other.cell and every ingredient in character.recipe {
        identical(@parts.row(ingredient.part), other.parts.row(ingredient.part))
      }
    }
}

// Detached pixels go through the builder like any others, since the cell may have shrunk.
fn own_drawing(ink: Ink) -> List<Component> {
  shape = Shape {
    name: ShapeName { part: "its own drawing" },
    ink,
    width: max_width,
    height: max_height,
  }

  [Component { part: Part { shapes: [shape] } }]
}

// A detached character is built just as it was kept, or not at all if the cell no longer holds it.
pub proof fn detached_pixels_are_kept(font: Font, character: Character, kept: Ink) {
  require character.detached == kept
  claim if builder.build(font.cell, font.components(character)) returns attempt {
    match attempt.outcome {
      :built(built) => built.ink == kept
      else => not kept.is_inside(font.cell)
    }
  }

  builder.lone_shape_is_kept(font.cell, own_drawing(kept))
}

// The characters whose recipes name this part, whether or not they're detached.
pub fn Font.users_of(self, name: Name) -> List<Char> {
  claim every c: Char {
    result.has(c) == (@characters.row(c) is some(character) and character.has_part(name))
  }

  @characters.all_with_key(it => it.part, name).keys()
}

// ## Edits

pub type Edit =
  | draw(Shape)
  | mark(shape: ShapeName, mark: Mark)
  | define(character: Char, recipe: Recipe)
  | detach(Char)
  | attach(Char)
  | undefine(Char)
  | erase(ShapeName)
  | resize(Cell)
  | set_name(FontName)
  | set_baseline(Int)

// The part whose shapes this edit changes.
pub fn Edit.part(self) -> Name? {
  match self {
    :draw(shape) => shape.name.part
    :mark(shape, _) | :erase(shape) => shape.part
    :define(_, _) | :detach(_) | :attach(_) | :undefine(_) | :resize(_) => none
    :set_name(_) | :set_baseline(_) => none
  }
}

// The character whose definition this edit changes.
pub fn Edit.character(self) -> Char? {
  if self is :define(c, _) | :detach(c) | :attach(c) | :undefine(c) { c } else { none }
}

pub fn Font.apply(edit self, request: Edit) {
  // An edit leaves alone the cell, and every part and character, unless it names them.
  claim request is :resize(_) or @cell == old @cell
  claim every name: Name {
    if request.part() != name { identical(@parts.row(name), (old @parts).row(name)) }
  }

  claim every c: Char {
    if request.character() != c { identical(@characters.row(c), (old @characters).row(c)) }
  }

  // The cell becomes the size that she gave, and a character that she removes is gone.
  claim if request is :resize(cell) { succeeds and @cell == cell }
  claim if succeeds and request is :undefine(c) { @characters.row(c) is none }

  // The name and the baseline are what she last gave, and a new baseline is a row of the cell.
  claim if request is :set_name(name) { succeeds and @name == name } else { @name == old @name }
  claim if request is :set_baseline(row) and 0 <= row < @cell.height {
    succeeds and @baseline == row
  } else {
    @baseline == old @baseline and (fails or request is not :set_baseline(_))
  }

  // A drawing is stored whole, where its name finds it.
  claim if succeeds and request is :draw(shape) {
    @parts.row(shape.name.part) is some(part)
      and part.shapes.first_where(drawn => drawn.name == shape.name) is some(stored)
      and identical(stored, shape)
  }

  // Only `detach` stops a character from following its parts.
  claim if succeeds and request is :define(c, recipe) {
    @characters.row(c) is some(defined) and defined.recipe == recipe and defined.detached is none
  }

  claim if succeeds and request is :attach(c) {
    @characters.row(c) is some(attached)
      and (old @characters).row(c)?.recipe == attached.recipe
      and attached.detached is none
  }

  // Detaching keeps the character's recipe and the pixels that it had, which are inside the cell.
  claim if succeeds and request is :detach(c) {
    (old @characters).row(c) is some(before)
      and builder.build(@cell, (old self).components(before)).outcome is :built(built)
      and @characters.row(c)?.recipe == before.recipe
      and @characters.row(c)?.detached == built.ink
      and built.ink.is_inside(@cell)
  }

  // It also keeps the pieces that those pixels were made of, and detaching it again keeps the same.
  claim if succeeds and request is :detach(c) {
    (old @characters).row(c) is some(before)
      and builder.build(@cell, (old self).components(before)).outcome is :built(built)
      and @characters.row(c) is some(after)
      and after.kept_pieces
        == if before.detached is none { built.pieces } else { before.kept_pieces }
  }

  match request {
    :draw(shape) => @draw(shape)
    :mark(shape, mark) => @mark(shape, mark)
    :define(c, recipe) => @define(c, recipe)
    :detach(c) => @detach(c)
    :attach(c) => @characters.put(c, Character { ..@character(c), detached: none, kept_pieces: [] })
    :undefine(c) => {
      _ = @character(c)
      @characters.remove(c)
    }
    :erase(shape) => @erase(shape)
    :resize(cell) => @cell = cell
    :set_name(name) => @name = name
    :set_baseline(row) => @set_baseline(row)
  }
}

fn Font.set_baseline(edit self, row: Int) {
  if not (0 <= row < @cell.height) {
    fail refusal.invalid("the cell's rows are 0 to {@cell.height - 1}")
  }

  @baseline = row
}

fn Font.draw(edit self, shape: Shape) {
  name = shape.name.part
  if @parts.has(name) or shape.name.alternate is not none {
    var part = @part(name)
    part.put(shape)
    @parts.put(name, part)
  } else if @parts.size() >= max_parts {
    fail refusal.full("a font can have {max_parts} parts")
  } else {
    @parts.insert(name, Part { shapes: [shape] })
  }
}

fn Font.mark(edit self, shape: ShapeName, mark: Mark) {
  var part = @part(shape.part)
  index = part.find(shape)
  part.shapes[index].mark(mark)
  @parts.put(shape.part, part)
}

// Erasing the main shape erases the whole part.
fn Font.erase(edit self, shape: ShapeName) {
  var part = @part(shape.part)
  index = part.find(shape)
  if index > 0 {
    _ = part.shapes.remove(index)
    @parts.put(shape.part, part)
    return
  }

  users = @users_of(shape.part)
  if not users.is_empty() {
    fail Refusal { kind: :in_use, message: "{shape.part} is part of {labels(users)}" }
  }

  @parts.remove(shape.part)
}

fn Font.define(edit self, c: Char, recipe: Recipe) {
  for ingredient in recipe { _ = @part(ingredient.part) }

  if @characters.size() >= max_characters and not @characters.has(c) {
    fail refusal.full("a font can have {max_characters} characters")
  }

  @characters.put(c, Character { recipe })
}

fn Font.detach(edit self, c: Char) {
  character = @character(c)
  :built(glyph) = builder.build(@cell, @components(character)).outcome
    else fail refusal.invalid("{label(c)} is unbuilt, so it has no pixels to keep")

  // One that's already detached is built as a single piece, which would hide its accents.
  kept_pieces = if character.detached is none { glyph.pieces } else { character.kept_pieces }
  @characters.put(c, Character { ..character, detached: glyph.ink, kept_pieces })
}
