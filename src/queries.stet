// The requests that only read the font.
import ./bdf
import ./builder { Attempt }
import ./characters { label, labels }
import ./explain
import ./export
import ./font { Font }
import ./parts { Hook, Name }
import ./protocol { Command, Query }
import ./reply { Reply, indented }
import ./specimen
import ./survey

pub fn answer(font: Font, query: Query) -> Text {
  // `check` and `proof` print all of the font's warnings.
  claim if query is :check | :proof(_) {
    succeeds and result.contains(indented(survey.warnings(survey.of(font))))
  }

  // An export is of this font, with the options that she gave.
  claim if succeeds and query is :export(options) {
    result == bdf.print(export.contents(font, options))
  }

  match query {
    :help => help()
    :part(name) => print_part(font, name)
    :show(c) => show(font, c)
    :list => list(font)
    :check => check(font)
    :proof(text) => print_proof(font, text)
    :export(options) => bdf.print(export.contents(font, options))
  }
}

fn help() -> Text {
  var reply = Reply()
  for command in Command.all { reply.add("{command.usage.pad_end(30)}  {command.purpose}") }
  reply.finish("OK")
}

// Prints each shape as it would be typed, so that it can be edited and pasted back.
fn print_part(font: Font, name: Name) -> Text {
  var reply = Reply()
  for shape in font.part(name).shapes {
    reply.add("draw {shape.name.text()}")
    reply.add_all(shape.ink.to_rows(shape.width, shape.height))
    if shape.at.x != 0 or shape.at.y != 0 { reply.add("at {shape.at.x} {shape.at.y}") }
    for anchor, point in shape.anchors { reply.add("anchor {anchor} {point.x} {point.y}") }
    if shape.hook is some(Hook { anchor, point }) { reply.add("hook {anchor} {point.x} {point.y}") }
    reply.add("save")
  }

  reply.finish("OK")
}

fn show(font: Font, c: Char) -> Text {
  var reply = Reply()
  character = font.character(c)
  components = font.components(character)
  attempt = builder.build(font.cell, components)
  reply.add("{label(c)} = {character.describe()}")

  // Say what was wrong with each choice of shapes that was passed over.
  for choice in builder.all_choices(components) {
    tried = Attempt { choice, outcome: builder.try_shapes(font.cell, components, choice) }
    reply.add("{explain.shapes(components, tried)}: {explain.outcome(components, tried)}")
    if tried.outcome is :built(_) or attempt.outcome is :unattached(_) { break }
  }

  match attempt.outcome {
    :built(glyph) => reply.add_all(glyph.ink.to_rows(font.cell.width, font.cell.height))
    :no_room(pieces, fault) => reply.add_all(explain.collision(font.cell, pieces, fault))
    :unattached(_) => {}
  }

  for group in survey.twins(survey.of(font)) {
    if group.has(c) { reply.add("identical: {labels(group)}") }
  }

  reply.finish(if attempt.outcome is :built(_) { "OK built" } else { "OK unbuilt" })
}

fn list(font: Font) -> Text {
  var reply = Reply()
  reply.add("cell {font.cell.width} {font.cell.height}")
  if font.name is some(name) { reply.add("name {name}") }
  if font.baseline is some(row) { reply.add("baseline {row}") }
  for row in font.parts.all() {
    reply.add("part {row.value().shapes.map(shape => shape.name.text()).join(" ")}")
  }

  for row in font.characters.all() { reply.add("{label(row.key())} = {row.value().describe()}") }

  reply.finish("OK")
}

fn check(font: Font) -> Text {
  var reply = Reply()
  warnings = survey.warnings(survey.of(font))
  reply.add_all(warnings)
  reply.finish("OK {warnings.size.with_noun("warning", "warnings")}")
}

fn print_proof(font: Font, text: Str) -> Text {
  var reply = Reply()
  reply.add_all(specimen.proof_sheet(font, text))
  reply.finish("OK")
}
