// The font in demo/pampa.txt, as a new designer would try it.
import server/scenarios
import ../main { send, with_server }
import ./fonts { load_demo }

with scenarios

test "the demo font loads with no warnings, and its capitals use their alternates" {
  with_server(() => {
    load_demo()
    expect send("reader", "show Á").contains("A/short + acute: fits")
    expect send("reader", "show Ñ").contains("N + tilde/flat: fits")
    expect send("reader", "proof Il1 O0")
      .contains("1. 0 and O: 94% alike, 1 dot apart\n  2. I and l")
  })
}
