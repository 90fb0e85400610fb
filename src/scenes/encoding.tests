// Which bytes can stand for a character or a name.
import server/scenarios { write_bytes }
import ../main { send, status, with_server }
import ./fonts { define_n_and_enye, load_demo }

with scenarios

const not_utf8 = "ERR invalid: that isn't UTF-8; check your terminal\n"

// Sends a request with these bytes in place of each "?".
fn send_with(request: Str, word: [u8]) -> Text {
  typed = "{request}\n".bytes.replace("?", word)
  write_bytes("ana", typed, 5s).bytes().utf8_lossy()
}

test "the replacement character can be typed, but broken bytes aren't taken for it" {
  request = each("define ? a", "define n ? a", "show ?")
  latin_1_enye: List<u8> = [0xf1]
  cut_short: List<u8> = [0xef, 0xbf]
  with_server(() => {
    load_demo()
    for broken in [latin_1_enye, cut_short] { expect send_with(request, broken) == not_utf8 }
    expect send("ana", "show U+FFFD") == "ERR missing: \u{fffd} (U+FFFD) isn't defined"

    expect send("ana", "define {each("\u{fffd}", "U+FFFD")} a")
      == "  identical: a \u{fffd} (U+FFFD)\nOK saved"
    expect send("ana", "show \u{fffd}") == send("ana", "show U+FFFD")
    for broken in [latin_1_enye, cut_short] { expect send_with(request, broken) == not_utf8 }
  })
}

// Where UTF-8 changes its length or has a gap, and what decoders treat specially.
const edges = ['\u{80}', '\u{800}', '\u{d7ff}', '\u{feff}', '\u{fffd}', '\u{ffff}', '\u{10ffff}']

// Words with the character, whole, cut short at either end, and beside a stray byte.
fn words_with(c: Char, stray: u8) -> List<List<u8>> {
  whole = copy "{c}".bytes
  [copy whole, copy whole[1..], copy whole[..whole.size - 1], whole + [stray], [stray] + whole]
}

type NotAscii = Char where Int(it) >= 128

test "a CHAR or a name is refused for its encoding just when its bytes aren't UTF-8" (
  other: NotAscii,
  stray: u8,
) {
  requests = [
    "define ? n",
    "show ?",
    "detach ?",
    "attach ?",
    "undefine ?",
    "define x n ?:touch",
    "draw ?\n#\nsave",
    "draw n/?\n#\nsave",
    "draw o\n#\nanchor ? 0 0\nsave",
    "mark n hook ? 0 0",
    "mark ? at 0 0",
    "part ?",
    "erase ?",
  ]
  words = (edges[..] + [other]).flat_map(c => words_with(c, stray | 0x80))
  with_server(() => {
    define_n_and_enye()
    for index, word in words {
      reply = send_with(requests[(index + stray) % requests.size], word)
      expect (reply == not_utf8) == (word.utf8() is none)
    }
  })
}

test "a character is one code, so a g with a tilde needs a private one" {
  with_server(() => {
    define_n_and_enye()
    expect send("ana", "draw g\n###\n..#\nat 0 3\nanchor top 1 -2\nsave") == "OK saved"
    expect send("ana", "define g\u{303} g tilde")
      == "ERR invalid: write one character, or its code, as in ñ or U+00F1"
    expect send("ana", "define U+E000 g tilde") == "OK saved"
    expect status(send("ana", "show \u{e000}")) == "OK built"
    expect not send("ana", "proof \u{e000}").contains("░")
    expect send("ana", "proof g\u{303}").contains("░".repeat(16))
  })
}
