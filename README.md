# Fixed Width Glyph Workshop

A TCP console for drawing a terminal typeface. You draw letters and accents once, and it builds ñ, ü and Á from them, falls back on your shorter shapes when space runs out, and tells you about collisions and look-alikes.

Build it with `stet build`, and then:

    tmp/main --port 7070 --data data

It listens on 127.0.0.1 and has no sign-in, so anyone on your machine may edit. Connect from a UTF-8 terminal with `nc 127.0.0.1 7070`.

## A first character
Paste this. The tilde has no room above this n, so the flat one is previewed, and then saved.

    cell 5 7
    draw n
    #.##.
    ##..#
    #...#
    #...#
    at 0 2
    anchor top 2 -2
    save
    draw tilde
    .##.#
    #..#.
    hook top 2 1
    save
    define ñ n tilde
    draw tilde/flat
    ####
    hook top 2 0
    save
    confirm
    show ñ

The last reply is:

      ñ (U+00F1) = n tilde
      n + tilde: tilde leaves the cell
      n + tilde/flat: fits
      ####.
      .....
      #.##.
      ##..#
      #...#
      #...#
      .....
    OK built

For more to play with, load the demo into a server with no data, and try `proof Ñandú pingüino Il1 O0`:

    (cat demo/pampa.txt; echo quit) | nc 127.0.0.1 7070

## Commands
| Command | What it does |
|-|-|
| `draw SHAPE` … `save` | Draws or redraws a shape, from rows of `#` and `.` and any marks. `cancel` in place of `save` drops it. The one reply comes at the end. |
| `mark SHAPE MARK` | Sets one mark without redrawing. |
| `define CHAR LETTER ACCENT...` | Makes a character from parts, as in `define n n` or `define ç c cedilla:touch`. |
| `detach CHAR`, `attach CHAR` | Keeps a character's pixels whatever its parts become, or has it follow them again. |
| `undefine CHAR`, `erase SHAPE` | Removes a character, an alternate, or a part that nothing uses. |
| `cell WIDTH HEIGHT` | Resizes the cell, which starts at 8 by 16. |
| `baseline ROW` | Sets the last row of letters that have no descender, counted from 0 at the top. It must be in the cell. There's none until you set it, and resizing the cell never moves it. |
| `name WORDS` | Names the font. The words have only ASCII letters and digits, and are joined by single spaces, making 1 to 40 characters. |
| `confirm`, `cancel` | Saves or drops all the edits that were previewed. |
| `show CHAR` | Prints a character and the shapes that were tried. If it doesn't fit, `X` marks the dots at fault. |
| `part PART` | Prints a part's shapes, ready to edit and paste back. |
| `check` | Lists the characters that are unbuilt, and those with identical pixels. |
| `proof [TEXT]` | Prints the text, or the whole font, and ranks its 20 most alike pairs. |
| `export [2x\|3x\|4x] [bold] [draft]` | Prints the font, or a bold face made from it, as a BDF file. |
| `list`, `help`, `quit` | Lists the font, lists the commands, or closes the connection. |

A SHAPE is a part's main shape, such as `A`, or an alternate, such as `A/short`. A CHAR is a character, or a code such as `U+0020`. Blank lines and lines that begin with `//` are skipped.

A character is one Unicode code. One that has no code of its own, such as Guaraní's g̃, can be given a private code, as in `define U+E000 g tilde`.

Every row of a drawing must begin with exactly the same white space as its first row, which may be none, or else the whole drawing is refused. So write blanks as dots, and write an empty row as dots too, since a blank line is skipped. Other lines may be indented in any way, and white space at the end of a line is ignored.

There are three marks. X counts to the right and Y counts down, both from 0.
- `at X Y` is where a letter's top left dot goes in the cell, which is `0 0` by default.
- `anchor NAME X Y` is a point that accents can hang from. It's measured from the drawing's top left dot, and may be outside the drawing.
- `hook NAME X Y` is the point of an accent that's laid on the anchor with that name. If an earlier accent has that anchor, the two stack.

An accent may touch what it hangs from only if it's written `ACCENT:touch`. If the main shapes leave the cell or touch, alternates are tried in the order that you first drew them: the last accent's first, and the letter's last.

A reply is any number of indented lines, and then one that begins with `OK`, `PREVIEW` or `ERR`. An edit that would change any existing character's pixels gets a `PREVIEW` of each, before and after, and waits for `confirm`. Other edits are saved at once, unless they drop kept pixels as described below. Every edit, preview and proof also lists the font's unbuilt and identical characters.

If a detached character is unbuilt because the cell is too small for it, `attach`, `define` and `undefine` drop its kept pixels, so they always get a preview. Its old picture has every kept dot, with `X` for each that's outside the cell.

While a preview is waiting on your connection:
- A `draw` or `mark` joins it, so you can paste several shapes and confirm once. The edits apply in the order sent, and the reply previews them all, from the saved font to the final result. If together they need no preview, they're saved at once.
- Any other edit gets `ERR waiting`, until you confirm or cancel. A refused edit or a canceled drawing leaves the preview as it was.
- `confirm` saves all of the edits or none. `cancel`, or closing the connection, drops them all.
- `show`, `part`, `list`, `check`, `proof` and `export` answer from the saved font.

A cell or a drawing can be 32 by 64. A font can have 4,096 parts and 4,096 characters, a part 3 alternates, a shape 16 anchors, and a character 3 accents. Up to 1,000 edits can wait in one preview, and any more are refused.

## Taking the font out
Set the `baseline`, and then run this in a shell. It saves the regular face as pampa.bdf, and the bold one beside it as pampa-bold.bdf. For each, it shows the reply's last line, and replaces the file only if the whole export arrived.

    save_face() {
      bash -c 'exec 3<>/dev/tcp/127.0.0.1/7070 && printf "%s\nquit\n" "$0" >&3 && cat <&3' "$1" |
        awk -v part="$2.part" '/^  / { print substr($0, 3) > part; next }
          { last = $0; exit }
          END {
            print (last ~ /^(OK|ERR) / ? last : "the reply was cut short")
            exit (last !~ /^OK exported .* identical [0-9]+(, not thickened [0-9]+)?$/)
          }' &&
        mv "$2.part" "$2"
    }
    save_face "export" pampa.bdf &&
      save_face "export bold" pampa-bold.bdf

For another size, give both the same scale, as in `"export 2x"` and `"export bold 2x"`.

`export` prints the saved font as it stood at one moment, and changes nothing. The reply's indented lines are the file, in ASCII.
- Each character has its whole cell. If you haven't defined U+0020, the file gets a blank one. An unnamed font is called Untitled.
- `export 2x`, `3x` or `4x` makes each dot a square of that side, for dense screens.
- `export bold` inks the dot to the right of each dot too, after any scaling. It has the same family name, cell and baseline as the regular face. A character with ink in the cell's last column, such as an underscore, isn't thickened at all, and has just its regular dots at any scale.
- `export draft` leaves out the unbuilt characters. It combines with `bold` and a scale, in any order.
- Comments at the top name each character that's left out, each that isn't thickened, and each that has the same pixels as a lower one.
- The last line, such as `OK exported 4, left out 2, identical 1`, counts the characters in the file and each kind of comment. If any character isn't thickened, it ends with their count, as in `, not thickened 1`.

Thickening never cuts off a dot, or makes an accent touch where you didn't allow it. A character whose accent would touch is unbuilt in bold, though `show`, `proof` and `check` go on describing the regular face:
- If an accent is only one column from its letter or another accent, move it, or use a scale. `:touch` lets it meet what it hangs from.
- If it was detached before this program had bold, nothing says which dots are its accent, so it's unbuilt if an accent might touch. Use a scale, or `attach` it and `detach` it again.

Thickening can also make two characters identical, such as `#.#` and `###`. The bold file's comments name those too.

A refused export prints none of the file. It gets the first of these that applies:
1. `ERR invalid`, for any other word, a repeated word or two scales.
2. `ERR baseline`, if there's none, or the cell no longer has its row.
3. `ERR unbuilt`, if a character is unbuilt in that face and you didn't say `draft`.
4. `ERR busy`, if memory is short.

## Limits to know about
- Loading an edited font file again stops saving at its first preview, and `quit` drops the waiting edits with just `OK bye`. Loading an unchanged file attaches the detached characters that it defines, as any `define` does.
- `show` marks only the first two pieces that touch.
- Redrawing or erasing an unused part has no preview. A drawing replaces all of its shape's marks, even one that another client has just set.
- A first line that isn't a command closes the connection, as `HELP` or a byte order mark does. A last line with no line end isn't run.
- If bold is refused, the shell command has already replaced the regular file, and the old bold file stays.

## What's proved
These rules say what happens when a request is carried out. That a good request isn't refused, and that what you type is understood correctly, are only tested.

Building a character, in the regular face:
- Rows of `#` and `.` become just those dots, and a drawing is stored whole. Picking the rows and marks out of what you type, and refusing rows that are indented unevenly, is only tested. So is what `mark` and `erase` do to the part that they name, and that `draw` keeps its other shapes.
- A built character has every dot of its chosen shapes and no others, all inside the cell. The letter is where its `at` puts it.
- Each accent's hook lies on the anchor of that name. It hangs from the nearest earlier part that has the anchor, going by the main shapes.
- An accent without `:touch` touches neither its letter nor an earlier accent, even at a corner. With `:touch`, it touches none of them but the one that it hangs from.
- Alternates are used only if the main shapes leave the cell or touch. If the main shapes have their hooks and anchors, and any choice of shapes fits, the character is built from the first such choice, in the order given above. That alternates stay in the order that you drew them is only tested.
- A character that isn't detached is built from its parts as they are now.
- `define`, `undefine`, `attach`, `cell`, `name` and `baseline` do what they say. No edit alters a part, a definition, kept pixels or a setting that it doesn't name.
- Detaching keeps exactly the pixels that a character had. It then has those whenever the cell holds them, and none otherwise, whatever becomes of its parts.

Warnings, which are about the regular face:
- They have a line for every unbuilt character, and name every identical pair together in one line. They have no other lines, and no false pairs.
- The replies to `check`, `proof`, a saved edit and a previewed edit have all of them. An edit takes them from a cache that's empty when the server starts, and that every edit, by any client, leaves true of the whole font. The order of the lines, how a character's name is spelled, and the reason that it's unbuilt, are only tested.

Previews and saving:
- Edits are made once each, in the order sent.
- An edit that changes an existing character's pixels, or drops an unbuilt one's kept pixels, gets a preview. It isn't saved until you confirm exactly those changes. Other edits need no preview.
- A preview is drawn from a list that has every such change and no others. That the reply pictures each of them, with every dot, is only tested. So is its list of characters left alone.
- A detached character's kept pixels are lost only if the preview that you confirmed listed those very pixels, or its parts now give them.
- Only the line `confirm` approves anything, and it approves the changes in the last preview that your connection was given. Each reply is handed to the connection before the next request runs.
- A previewed edit waits behind any that were already waiting. If there's no memory for its preview, it's refused.
- Waiting edits go on waiting, in order, until they're all saved, you `cancel`, or the connection ends. Meanwhile, commands such as `show` and `export` answer from the saved font.
- Once a request has run, the server ends the connection only on `quit`, or when reading from it or writing to it fails. A line that's too long doesn't end it. That no part of such a line is run, and how long the server waits for you, are only tested.
- An edit gets `OK saved` only once the store, which keeps the font on disk, has accepted it. Edits that wait together go to the store as one change.

Exporting:
- An export is of one saved font. It has characters once each, in order of code. A regular export has every built character, and no others but the blank space.
- It's refused if the cell has no baseline. Unless it's a draft, it's also refused if any character is unbuilt. That these come before `ERR busy` is only tested.
- A character's hex rows have exactly the dots that it's built with, each a square at the scale. In bold they also have the file's dot to the right of each, unless the character has ink in the last column, and they have no others. No dot is cut off in either face.
- The rule for bold calls a character built just when it's built in the regular face, and either has ink in the last column or has no accent that would touch what it may not at that scale. That a bold export goes by this rule, at the scale that you asked for, is only tested. So are the accents of a character that was detached before this program had bold.
- That rule gives the same answer for a detached character whatever becomes of its parts, whenever it was detached.
- There's a comment for each character that's left out as unbuilt, and for each that a bold file doesn't thicken. No other character gets either.
- Of any two characters with the same dots in the file, one's comment names the other, or both name the same lowest one. There are no false pairs.
- The rest of the file's text is only tested: how each comment is written, including its codes, the header, the sizes before each character's rows, and the counts in the last line. So is that both faces have the same sizes and baseline, and so is the shell command.

The proofs are about requests that finish, and take the store's word that it keeps a change that it accepts, and none of one that fails. That this holds through a crash or a full disk is tested by simulation.

Every save checks, at run time, that each character's parts exist. The rest is only tested, including what `show` prints, other pictures, the ranking and clients that edit at once. The ranking is compared with a plain model. So are sessions of two designers, with every kind of edit and accents above and below, where the model reads each reply's pictures and warnings, and writes each export in full, in both faces. slow/largest.py times a font at its quotas, and test/paste.py times pasting one. test/small_machine.py and test/large_parts.py work on large fonts in 64 MB of memory.
