# Fixed Width Glyph Workshop

A TCP console for drawing a terminal typeface. You draw letters and accents once, and it builds ñ, ü and Á from them, falls back on your shorter shapes when space runs out, and tells you about collisions and look-alikes.

Build it with `stet build`, and then:

    tmp/main --port 7070 --data data

It listens on 127.0.0.1 and has no sign-in. Connect from a UTF-8 terminal with `nc 127.0.0.1 7070`.

## A first character
Paste this. The tilde has no room above this n, so the flat one is previewed, and then saved.

    cell 5 7
    draw n
    #.##.
    ##..#
    #...#
    #...#
    at 0 2
    anchor top 2 -2
    save
    draw tilde
    .##.#
    #..#.
    hook top 2 1
    save
    define ñ n tilde
    draw tilde/flat
    ####
    hook top 2 0
    save
    confirm
    show ñ

The last reply is:

      ñ (U+00F1) = n tilde
      n + tilde: tilde leaves the cell
      n + tilde/flat: fits
      ####.
      .....
      #.##.
      ##..#
      #...#
      #...#
      .....
    OK built

For more to play with, load the demo into a server with no data, and try `proof Ñandú pingüino Il1 O0`:

    (cat demo/pampa.txt; echo quit) | nc 127.0.0.1 7070

## Commands
| Command | What it does |
|-|-|
| `draw SHAPE` … `save` | Draws or redraws a shape, from rows of `#` and `.` and any marks. `cancel` in place of `save` drops it. The one reply comes at the end. |
| `mark SHAPE MARK` | Sets one mark without redrawing. |
| `define CHAR LETTER ACCENT...` | Makes a character from parts, as in `define n n` or `define ç c cedilla:touch`. |
| `detach CHAR`, `attach CHAR` | Keeps a character's pixels whatever its parts become, or has it follow them again. |
| `undefine CHAR`, `erase SHAPE` | Removes a character, an alternate, or a part that nothing uses. |
| `cell WIDTH HEIGHT` | Resizes the cell, which starts at 8 by 16. |
| `confirm`, `cancel` | Saves or drops all the edits that were previewed. |
| `show CHAR` | Prints a character and the shapes that were tried. If it doesn't fit, `X` marks the dots at fault. |
| `part PART` | Prints a part's shapes, ready to edit and paste back. |
| `check` | Lists the characters that are unbuilt, and those with identical pixels. |
| `proof [TEXT]` | Prints the text, or the whole font, and ranks its 20 most alike pairs. |
| `list`, `help`, `quit` | Lists the font, lists the commands, or closes the connection. |

A SHAPE is a part's main shape, such as `A`, or an alternate, such as `A/short`. A CHAR is a character, or a code such as `U+0020`. Blank lines and lines that begin with `//` are skipped.

There are three marks. X counts to the right and Y counts down, both from 0.
- `at X Y` is where a letter's top left dot goes in the cell, which is `0 0` by default.
- `anchor NAME X Y` is a point that accents can hang from. It's measured from the drawing's top left dot, and may be outside the drawing.
- `hook NAME X Y` is the point of an accent that's laid on the anchor with that name. If an earlier accent has that anchor, the two stack.

An accent may touch what it hangs from only if it's written `ACCENT:touch`. If the main shapes leave the cell or touch, alternates are tried in the order that you first drew them: the last accent's first, and the letter's last.

A reply is any number of indented lines, and then one that begins with `OK`, `PREVIEW` or `ERR`. An edit that would change any existing character's pixels gets a `PREVIEW` of each, before and after, and waits for `confirm`. Other edits are saved at once. Every edit, preview and proof also lists the font's unbuilt and identical characters.

While a preview is waiting on your connection:
- A `draw` or `mark` joins it, so you can paste several shapes and confirm once. The edits apply in the order sent, and the reply previews them all, from the saved font to the final result. If together they change no pixels, they're saved at once.
- Any other edit gets `ERR waiting`, until you confirm or cancel. A refused edit or a canceled drawing leaves the preview as it was.
- `confirm` saves all of the edits or none. `cancel`, or closing the connection, drops them all.
- `show`, `part`, `list`, `check` and `proof` answer from the saved font.

A cell or a drawing can be 32 by 64. A font can have 4,096 parts and 4,096 characters, a part 3 alternates, a shape 16 anchors, and a character 3 accents. Up to 1,000 edits can wait in one preview, and any more are refused.

## What's proved
- Rows of `#` and `.` become just those dots, a drawing is stored whole, and ink that's printed as rows has every dot of that width and height. Picking the rows and marks out of what you type is only tested.
- A built character has every dot of its chosen shapes and no others, all inside the cell. The letter is where its `at` puts it, and each accent's hook lies on the anchor of that name, in the nearest earlier part whose main shape has one.
- An accent without `:touch` touches neither its letter nor an earlier accent, even at a corner, and one with it touches only the one that it hangs from.
- A character that isn't detached is built from its parts as they are now. Editing a part doesn't detach or redefine any character, and a detached one doesn't depend on the parts at all. Detaching keeps exactly the pixels that it had, and it has those for as long as the cell holds them. No edit alters the recipe or the kept pixels of a character that it doesn't name.
- Alternates are used only if the main shapes leave the cell or touch. If any choice of shapes fits, and the main shapes have their hooks and anchors, the character is built from the first such choice, in the order given above.
- The warnings name every unbuilt character and every identical pair, and nothing else. `check` and `proof` print them all.
- Edits are made once each, in the order sent, and review refuses them only if one can't be made. They pass just when no character's pixels change, or the changes are exactly those approved. Otherwise the preview holds every change and no others.
- Only `confirm` approves anything, and it approves the changes of the last preview that the session replied with. A previewed edit isn't saved, and an edit gets `OK saved` only once the store has accepted it. Both replies have all the warnings of the resulting font.
- A previewed edit begins to wait, after those that were waiting. After any request but `cancel`, the edits that were waiting are still waiting, in order, or the store has accepted a change that made every one of them. No request makes more than one change to the store. That a crash keeps all of a change or none, is only tested.
- Every change to the saved font goes through that review. Only the lines `confirm` and `cancel` confirm or cancel a preview, and each reply is handed to the connection before the next request runs.

Every save checks that each character's parts exist. The rest is only tested, including parsing, pictures, the ranking, clients that edit at once, and that saved edits survive a crash. Building, ranking and the sessions of two designers are compared with plain models, and slow/largest.py times a font at its quotas.
