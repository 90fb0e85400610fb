// Characters that keep their pixels, whatever their parts become.
import tasks
import server/scenarios { power_loss, start }
import ../main { one_change, send, status, with_server }
import ./fonts { bolder_n, define_n_and_enye, is_bolder }

with scenarios

test "a detached character keeps its pixels, through a restart, until it's attached" {
  with_server(() => {
    define_n_and_enye()
    expect send("ana", "detach ñ") == "OK saved"
    expect send("ana", bolder_n)
      .contains("  detached, so left alone: ñ (U+00F1)\nPREVIEW 1 character ")
    expect send("ana", "confirm") == "OK saved"

    power_loss()
    start([])
    expect is_bolder("n") and not is_bolder("ñ")
    expect send("later", "detach ñ") == "OK saved"
    expect status(send("later", "attach ñ")).starts_with("PREVIEW 1 character ")
    expect send("later", "confirm") == "OK saved"
    expect is_bolder("ñ")
  })
}

// ## Kept pixels that the cell doesn't hold

// Sends an edit that has to get a preview, and confirms it.
fn confirmed(connection: Str, request: Str) {
  expect status(send(connection, request)) == one_change
  expect status(send(connection, "confirm")) == "OK saved"
}

// Leaves L detached and unbuilt. Only its kept pixels have the foot, which is below the cell.
fn hide_foot_of_l() {
  requests = "cell 4 4\ndraw tall\n#.\n#.\n#.\n##\nsave\ndefine L tall\ndetach L"
  expect send("ana", requests).lines() == List.filled(4, "OK saved")
  expect send("ana", "draw tall\n#\n#\n#\n#\nsave") == "OK saved"
  confirmed("ana", "cell 4 3")
}

test "an unbuilt character's kept pixels are shown before an edit drops them" {
  foot_is_lost = "  L\n  #...   ░░░░\n  #...   ░░░░\n  #... > ░░░░\n  XX\n"
  stays_unbuilt = "{foot_is_lost}  unbuilt: L: tall leaves the cell\n{one_change}"
  with_server(() => {
    hide_foot_of_l()
    expect send("ana", "attach L") == stays_unbuilt
    expect send("ana", "cancel") == "OK nothing saved"

    // An edit that leaves them alone has only shading for its old picture.
    expect send("ana", "cell 4 4").starts_with("  L\n  ░░░░   #...\n")
    expect send("ana", "confirm") == "OK saved"
    expect send("ana", "show L").ends_with("  ##..\nOK built")
    confirmed("ana", "cell 4 3")

    // A drawing that joins the preview doesn't get it saved.
    expect send("ana", "undefine L") == "{foot_is_lost}{one_change}"
    expect send("ana", "draw dot\n#\nsave") == "{foot_is_lost}{one_change}"
    expect send("ana", "cancel") == "OK nothing saved"
    expect send("ana", "list") == "  cell 4 3\n  part tall\n  L = tall (detached)\nOK"

    expect status(send("ana", "draw dot\n#\nsave")) == "OK saved"
    expect send("ana", "define L dot")
      == "  L\n  #...   #...\n  #...   ....\n  #... > ....\n  XX\n{one_change}"
    expect send("ana", "cancel") == "OK nothing saved"
    expect send("ana", "define L tall") == stays_unbuilt
    expect send("ana", "cancel") == "OK nothing saved"

    for request in ["mark tall at 1 0", "cell 3 3", "define M tall", "undefine M"] {
      expect status(send("ana", request)) == "OK saved"
    }

    // Another client gives L different kept pixels.
    expect status(send("ana", "undefine L")) == one_change
    confirmed("other", "cell 3 4")
    confirmed("other", "attach L")
    expect send("other", "detach L") == "OK saved"
    confirmed("other", "cell 3 3")
    expect send("ana", "confirm").lines() == [
      "  L",
      "  .#.   ░░░",
      "  .#.   ░░░",
      "  .#. > ░░░",
      "   X",
      "  the font has been edited since the last preview",
      one_change,
    ]
    expect send("ana", "confirm") == "OK saved"
    expect send("ana", "list") == "  cell 3 3\n  part dot\n  part tall\nOK"
  })
}

test "kept dots to the right of the cell and below it are shown whole, beside other changes" {
  with_server(() => {
    _ = send("ana", "draw big\n#...#\n.....\n.....\n.....\n.#.#.\nsave\ndefine b big\ndetach b")
    _ = send("ana", "draw dot\n#\nsave\ndefine a dot\ndefine c dot\nmark dot at 1 0\nconfirm")
    confirmed("ana", "cell 2 2")
    expect status(send("ana", "undefine b")) == one_change
    expect send("ana", "mark dot at 1 1").lines()[..6] == [
      "  a             b             c",
      "  .#   ..       #.  X   ░░    .#   ..",
      "  .. > .#       ..      ░░    .. > .#",
      "                      >",
      "  ",
      "                 X X",
    ]
  })
}

test "a preview is repeated if another client hides or restores the kept pixels that it drops" {
  with_server(() => {
    hide_foot_of_l()
    expect status(send("ana", "undefine L")) == one_change
    confirmed("other", "cell 4 4")
    expect send("ana", "confirm").contains("  ##..   ░░░░\n")
    confirmed("other", "cell 4 3")
    expect send("ana", "confirm").contains("  XX\n")

    // They're still the pixels that she saw.
    expect status(send("other", "cell 4 2")) == "OK saved"
    expect send("ana", "confirm") == "OK saved"
  })
}

test "when I confirm as another client detaches new pixels, I drop only those that I saw" {
  with_server(() => {
    hide_foot_of_l()
    expect status(send("client-0", "undefine L")) == one_change
    requests = ["confirm", "cell 4 4\nconfirm\nattach L\nconfirm\ndetach L\ncell 4 3\nconfirm"]
    replies = simulate(only: [], () => tasks.map_index(2, i => send("client-{i}", requests[i])))
    is_removed = status(replies[0]) == "OK saved"
    expect (send("reader", "show L") == "ERR missing: L isn't defined") == is_removed
    expect replies[1].contains("ERR missing: L isn't defined") == is_removed
    if not is_removed { expect status(replies[0]) == one_change }
  })
}
