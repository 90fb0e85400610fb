// The fonts that several scenes start from, and edits to them.
import server/scenarios { write_bytes_until }
import ../main { is_at, pictured, save_all, send }

const demo: Str = embed "../../demo/pampa.txt"

pub fn load_demo() {
  replies = write_bytes_until("setup", "{demo}quit\n", 1m, reply => reply.is_closed())
  expect replies.bytes() == "{"OK saved\n".repeat(66)}OK bye\n"
}

fn draw_enye(n: Str, tilde: Str) {
  save_all(["draw n\n{n}\nsave", "draw tilde\n{tilde}\nsave", "define ñ n tilde"])
}

// For exports. The cell is so small that a test can spell out the whole file.
pub fn draw_enye_that_fills_its_cell() {
  save_all(["cell 3 7"])
  draw_enye(n: "##.\n#.#\n#.#\nat 0 2\nanchor top 0 -2", tilde: "###\nhook top 0 0")
}

// For bold. The cell has columns to spare, and the n has a gap that thickening doesn't fill.
pub fn draw_enye_with_room_for_bold() {
  save_all(["cell 6 7", "name Pampa Mono"])
  draw_enye(n: "###.\n#..#\n#..#\nat 0 2\nanchor top 0 -2", tilde: "####\nhook top 0 0")
}

// For previews. Two characters share the n, and the usual cell leaves them room to move.
pub fn define_n_and_enye() {
  draw_enye(n: "##.\n#.#\nat 0 3\nanchor top 1 -2", tilde: ".##\n#..\nhook top 1 1")
  save_all(["define n n"])
}

// ## Edits to the font of `define_n_and_enye`

pub const bolder_n = "draw n\n###\n#.#\nat 0 3\nanchor top 1 -2\nsave"

pub fn is_bolder(c: Str) -> Bool { send("reader", "show {c}").contains("###.....\n  #.#.....") }

// Leaves two edits waiting, to different parts.
pub fn preview_two_edits(connection: Str) {
  expect pictured(send(connection, "mark n at 1 3")) == "n ñ"
  expect pictured(send(connection, "mark tilde hook top 0 1")) == "n ñ"
}

// Whether each of those is in the saved font.
pub fn two_edits_saved() -> (Bool, Bool) {
  (is_at("n", "1 3"), send("reader", "part tilde").contains("hook top 0 1"))
}
