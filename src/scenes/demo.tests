// The font in demo/pampa.txt, as a new designer would try it.
import server/scenarios { close }
import ../main { confirm_first, is_at, pictured, send, status, with_server }
import ./fonts { load_demo }

with scenarios

test "the demo font loads with no warnings, and its capitals use their alternates" {
  with_server(() => {
    load_demo()
    expect send("reader", "show Á").contains("A/short + acute: fits")
    expect send("reader", "show Ñ").contains("N + tilde/flat: fits")
    expect send("reader", "proof Il1 O0")
      .contains("1. 0 and O: 94% alike, 1 dot apart\n  2. I and l")
  })
}

test "loading the demo again attaches what was detached, and quit drops an edit without a word" {
  with_server(() => {
    load_demo()
    expect send("ana", "detach ñ") == "OK saved"
    close("setup")
    load_demo()
    expect send("ana", "list").lines().has("  ñ (U+00F1) = n tilde")

    expect pictured(send("ana", "mark b at 1 2")) == "b"
    expect send("ana", "define q b") == confirm_first
    expect send("ana", "quit") == "OK bye"
    expect is_at("b", "0 2")
    expect send("reader", "show q") == "ERR missing: q isn't defined"
  })
}

test "show marks only the first two pieces that touch" {
  with_server(() => {
    load_demo()
    _ = send("ana", "mark c anchor top 2 -1\ndefine ḉ c cedilla acute")
    shown = send("ana", "show ḉ")
    expect shown.lines()[1] == "  c + cedilla + acute: cedilla touches c"
    expect status(shown) == "OK unbuilt"
    picture = shown.lines()[2..]
    expect picture[9] == "  ..X..." and shown.count("X") == 1
  })
}

test "pairs with the same whole percent are ranked by how few dots differ" {
  with_server(() => {
    load_demo()
    lines = send("ana", "proof OÁIí").lines().map(line => "{line}")
    expect lines.has("  1. I and í (U+00ED): 61% alike, 5 dots apart")
    expect lines.has("  2. O and Á (U+00C1): 61% alike, 18 dots apart")
  })
}
