// The requests that only read the font.
import ./font { Font }
import ./parts { Hook, Name }
import ./protocol { Command, Query }
import ./reply { Reply }

pub fn answer(font: Font, query: Query) -> Text {
  match query {
    :help => help()
    :part(name) => print_part(font, name)
  }
}

fn help() -> Text {
  var reply = Reply()
  for command in Command.all { reply.add("{command.usage.pad_end(32)}{command.purpose}") }
  reply.finish("OK")
}

// Prints each shape as it would be typed, so that it can be edited and pasted back.
fn print_part(font: Font, name: Name) -> Text {
  var reply = Reply()
  for shape in font.part(name).shapes {
    reply.add("draw {shape.name.text()}")
    reply.add_all(shape.ink.to_rows(shape.width, shape.height))
    if shape.at.x != 0 or shape.at.y != 0 { reply.add("at {shape.at.x} {shape.at.y}") }
    for anchor, point in shape.anchors { reply.add("anchor {anchor} {point.x} {point.y}") }
    if shape.hook is some(Hook { anchor, point }) { reply.add("hook {anchor} {point.x} {point.y}") }
    reply.add("save")
  }

  reply.finish("OK")
}
