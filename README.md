# Fixed Width Glyph Workshop

This is a console for drawing a terminal typeface, in which every character fills the same small grid of dots. You draw each letter and accent once, and it builds characters such as ñ, ü and Á from them. It falls back on your shorter shapes when space runs out, and tells you about collisions and look-alikes. When you're done, it exports the font as BDF files, in a regular face and a bold one.

## From a letter to a font
Build the server and start it, from the top of this project. It keeps your font in the folder `data`.

    stet build
    tmp/main --port 7070 --data data

It listens on 127.0.0.1 and has no sign-in, so anyone on your machine may edit. In a second terminal, which has to use UTF-8, connect to it. If you have `nc`, then `nc 127.0.0.1 7070` does the same.

    workshop() { bash -c 'exec 3<>/dev/tcp/127.0.0.1/7070; cat <&3 & cat >&3; wait'; }
    workshop

Paste these lines. They draw an n and a tilde, and build ñ from them. The tilde has no room above this n, so they add a flat one, which is previewed and then confirmed.

    cell 6 7
    name Pampa
    baseline 5
    draw n
    #.##.
    ##..#
    #...#
    #...#
    at 0 2
    anchor top 2 -2
    save
    define n n
    draw tilde
    .##.#
    #..#.
    hook top 2 1
    save
    define ñ n tilde
    draw tilde/flat
    ####
    hook top 2 0
    save
    confirm
    show ñ

The last reply shows the character, and the shapes that were tried for it.

      ñ (U+00F1) = n tilde
      n + tilde: tilde leaves the cell
      n + tilde/flat: fits
      ####..
      ......
      #.##..
      ##..#.
      #...#.
      #...#.
      ......
    OK built

Type `quit` and press Ctrl-D to get back to the shell, and then run this. It saves the regular face as pampa.bdf, and the bold one beside it as pampa-bold.bdf. It replaces each file only if the whole export arrived.

    save_face() {
      bash -c 'exec 3<>/dev/tcp/127.0.0.1/7070 && printf "%s\nquit\n" "$0" >&3 && cat <&3' "$1" |
        awk -v part="$2.part" '/^  / { print substr($0, 3) > part; next }
          { last = $0; exit }
          END {
            print (last ~ /^(OK|ERR) / ? last : "the reply was cut short")
            exit (last !~ /^OK exported .* identical [0-9]+(, not thickened [0-9]+)?$/)
          }' &&
        mv "$2.part" "$2"
    }
    save_face "export" pampa.bdf &&
      save_face "export bold" pampa-bold.bdf

It shows the last line of each reply. The three characters are n, ñ and a blank space.

    OK exported 3, left out 0, identical 0
    OK exported 3, left out 0, identical 0

For more to play with, stop the server, start it again with `--data tmp/demo` so that it has an empty font, and load the demo. Then connect, and try `proof Ñandú pingüino Il1 O0`.

    (cat demo/pampa.txt; echo quit) | workshop

## Commands
| Command | What it does |
|-|-|
| `draw SHAPE` … `save` | Draws or redraws a shape, from rows of `#` and `.` and any marks. `cancel` in place of `save` drops it. The one reply comes at the end. |
| `mark SHAPE MARK` | Sets one mark without redrawing. |
| `define CHAR LETTER ACCENT...` | Makes a character from parts, as in `define n n` or `define ç c cedilla:touch`. |
| `detach CHAR`, `attach CHAR` | Keeps a character's pixels whatever its parts become, or has it follow them again. |
| `undefine CHAR`, `erase SHAPE` | Removes a character, an alternate, or a part that nothing uses. |
| `cell WIDTH HEIGHT` | Resizes the cell, which starts at 8 by 16. |
| `baseline ROW` | Sets the last row of letters that have no descender, counted from 0 at the top. It must be in the cell. There's none until you set it, and resizing the cell never moves it. |
| `name WORDS` | Names the font. The words have only ASCII letters and digits, and are joined by single spaces, making 1 to 40 characters. |
| `confirm`, `cancel` | Saves or drops all the edits that were previewed. |
| `show CHAR` | Prints a character and the shapes that were tried. If it doesn't fit, `X` marks the dots at fault. |
| `part PART` | Prints a part's shapes, ready to edit and paste back. |
| `check` | Lists the characters that are unbuilt, and those with identical pixels. |
| `proof [TEXT]` | Prints the text, or the whole font, and ranks its 20 most alike pairs. |
| `export [2x\|3x\|4x] [bold] [draft]` | Prints the font, or a bold face made from it, as a BDF file. |
| `list`, `help`, `quit` | Lists the font, lists the commands, or closes the connection. |

A SHAPE is a part's main shape, such as `A`, or an alternate, such as `A/short`. A CHAR is a character, or a code such as `U+0020`. Blank lines and lines that begin with `//` are skipped.

A character is one Unicode code. One that has no code of its own, such as Guaraní's g̃, can be given a private code, as in `define U+E000 g tilde`.

Every row of a drawing must begin with exactly the same white space as its first row, which may be none, or else the whole drawing is refused. So write blanks as dots, and write an empty row as dots too, since a blank line is skipped. Other lines may be indented in any way, and white space at the end of a line is ignored.

There are three marks. X counts to the right and Y counts down, both from 0.
- `at X Y` is where a letter's top left dot goes in the cell, which is `0 0` by default.
- `anchor NAME X Y` is a point that accents can hang from. It's measured from the drawing's top left dot, and may be outside the drawing.
- `hook NAME X Y` is the point of an accent that's laid on the anchor with that name. If an earlier accent has that anchor, the two stack.

An accent may touch what it hangs from only if it's written `ACCENT:touch`. If the main shapes leave the cell or touch, alternates are tried in the order that you first drew them: the last accent's first, and the letter's last.

A reply is any number of indented lines, and then one that begins with `OK`, `PREVIEW` or `ERR`. An edit that would change any existing character's pixels gets a `PREVIEW` of each, before and after, and waits for `confirm`. Other edits are saved at once, unless they drop kept pixels as described below. Every edit, preview and proof also lists the font's unbuilt and identical characters.

If a detached character is unbuilt because the cell is too small for it, `attach`, `define` and `undefine` drop its kept pixels, so they always get a preview. Its old picture has every kept dot, with `X` for each that's outside the cell.

While a preview is waiting on your connection:
- A `draw` or `mark` joins it, so you can paste several shapes and confirm once. The edits apply in the order sent, and the reply previews them all, from the saved font to the final result. If together they need no preview, they're saved at once.
- Any other edit gets `ERR waiting`, until you confirm or cancel. A refused edit or a canceled drawing leaves the preview as it was.
- `confirm` saves all of the edits or none. `cancel`, or closing the connection, drops them all.
- `show`, `part`, `list`, `check`, `proof` and `export` answer from the saved font.

A cell or a drawing can be 32 by 64. A font can have 4,096 parts and 4,096 characters, a part 3 alternates, a shape 16 anchors, and a character 3 accents. Up to 1,000 edits can wait in one preview, and any more are refused.

## Exports
To save another size with the shell command above, give both faces the same scale, as in `"export 2x"` and `"export bold 2x"`.

`export` prints the saved font as it stood at one moment, and changes nothing. The reply's indented lines are the file, in ASCII.
- Each character has its whole cell. If you haven't defined U+0020, the file gets a blank one. An unnamed font is called Untitled.
- `export 2x`, `3x` or `4x` makes each dot a square of that side, for dense screens.
- `export bold` inks the dot to the right of each dot too, after any scaling. It has the same family name, cell and baseline as the regular face. A character with ink in the cell's last column, such as an underscore, isn't thickened at all, and has just its regular dots at any scale.
- `export draft` leaves out the unbuilt characters. It combines with `bold` and a scale, in any order.
- Comments at the top name each character that's left out, each that isn't thickened, and each that has the same pixels as a lower one.
- The last line, such as `OK exported 4, left out 2, identical 1`, counts the characters in the file and each kind of comment. If any character isn't thickened, it ends with their count, as in `, not thickened 1`.

Thickening never cuts off a dot, or makes an accent touch where you didn't allow it. A character whose accent would touch is unbuilt in bold, though `show`, `proof` and `check` go on describing the regular face:
- If an accent is only one column from its letter or another accent, move it, or use a scale. `:touch` lets it meet what it hangs from.
- If it was detached before this program had bold, nothing says which dots are its accent, so it's unbuilt if an accent might touch. Use a scale, or `attach` it and `detach` it again.

Thickening can also make two characters identical, such as `#.#` and `###`. The bold file's comments name those too.

A refused export prints none of the file. It gets the first of these that applies:
1. `ERR invalid`, for any other word, a repeated word or two scales.
2. `ERR baseline`, if there's none, or the cell no longer has its row.
3. `ERR unbuilt`, if a character is unbuilt in that face and you didn't say `draft`.
4. `ERR busy`, if memory is short.

## Limits to know about
- Loading an edited font file again stops saving at its first preview, and `quit` drops the waiting edits with just `OK bye`. Loading an unchanged file attaches the detached characters that it defines, as any `define` does.
- `show` marks only the first two pieces that touch.
- Redrawing or erasing an unused part has no preview. A drawing replaces all of its shape's marks, even one that another client has just set.
- A first line that isn't a command closes the connection, as `HELP` or a byte order mark does. A last line with no line end isn't run.
- If bold is refused, the shell command has already replaced the regular file, and the old bold file stays.

## What's proved
Everything in this section is proved for every input, by `stet prove`. It says what happens when a request is carried out, once it has been understood.

The proofs have two limits. They take the word of the store, which keeps the font on disk, that it keeps a change that it accepts and none of one that fails, and that it starts with an empty cache of warnings. And they cover only requests that finish. When the server is nearly out of memory, a large reply can on rare occasions still reset the connection, which drops its waiting edits.

Building a character, in the regular face:
- Rows of `#` and `.` become just those dots, and a drawing is stored whole.
- A built character has every dot of its chosen shapes and no others, all inside the cell. The letter is where its `at` puts it.
- Each accent's hook lies on the anchor of that name. It hangs from the nearest earlier part that has the anchor, going by the main shapes.
- An accent without `:touch` touches neither its letter nor an earlier accent, even at a corner. With `:touch`, it touches none of them but the one that it hangs from.
- Alternates are used only if the main shapes leave the cell or touch. If the main shapes have their hooks and anchors, and any choice of shapes fits, the character is built from the first such choice. Each part's shapes are tried in the order that they're stored, the last accent's first and the letter's last.
- A character that isn't detached is built from its parts as they are now.
- `define`, `undefine`, `attach`, `cell`, `name` and `baseline` do what they say. No edit alters a part, a definition, kept pixels or a setting that it doesn't name.
- Detaching keeps exactly the pixels that a character had. It then has those whenever the cell holds them, and none otherwise, whatever becomes of its parts.

Warnings, which are about the regular face:
- They have a line for every unbuilt character, and name every identical pair together in one line. They have no other lines, and no false pairs.
- The replies to `check`, `proof`, a saved edit and a previewed edit have all of them. An edit takes them from a cache, which every edit, by any client, leaves true of the whole font.

Previews and saving:
- Edits are made once each, in the order sent.
- An edit that changes an existing character's pixels, or drops an unbuilt one's kept pixels, gets a preview. It isn't saved until you confirm exactly those changes. Other edits need no preview.
- A preview is drawn from a list that has every such change and no others.
- A detached character's kept pixels are lost only if that list had those very pixels when you confirmed, or its parts now give them.
- Only the line `confirm` approves anything, and it approves the changes in the last preview that your connection was given. Each reply is handed to the connection before the next request runs.
- A previewed edit waits behind any that were already waiting. If memory can't be set aside for its preview, it's refused.
- Waiting edits go on waiting, in order, until they're all saved, you `cancel`, or the connection ends. Meanwhile, commands such as `show` and `export` answer from the saved font.
- Once a request has run, the server chooses to end the connection only on `quit`, or when reading from it or writing to it fails. A line that's too long doesn't end it.
- An edit gets `OK saved` only once the store has accepted it. Edits that wait together go to the store as one change.

Exporting:
- An export is of one saved font. It has every character that's built in its face, once each and in order of code, and no others but the blank space.
- It's refused if the cell has no baseline. Unless it's a draft, it's also refused if any character is unbuilt in its face.
- A character's hex rows have exactly the dots that it's built with, each a square at the scale. In bold they also have the file's dot to the right of each, unless the character has ink in the last column, and they have no others. No dot is cut off in either face.
- A character is built in bold just when it's built in the regular face, and either has ink in the last column or has no accent that would touch what it may not, at the scale that you asked for. This leaves out characters that were detached before this program had bold.
- Whether a detached character is built in bold doesn't depend on what becomes of its parts, whenever it was detached.
- The comments are written from a list. It has an entry for each character that's left out as unbuilt, and for each that a bold file doesn't thicken. No other character gets either.
- Of any two characters with the same dots in the file, one's entry in that list names the other, or both name the same lowest one. There are no false pairs.

## What's only tested
Everything else is only tested, by `stet test --scripts`. That includes these things:
- A good request isn't refused, and what you type is understood correctly. The rows and marks are picked out of a drawing, uneven indents are refused, and no part of a line that's too long is run.
- `mark` and `erase` do the right thing to the part that they name, and `draw` keeps its other shapes. Alternates stay in the order that you drew them.
- The warnings are in order, spell each character's name correctly, and give the right reason that it's unbuilt.
- A preview pictures each of its changes, with every dot, and lists the characters that are left alone.
- `show`, `part`, `list` and `proof` print the right text and pictures, and look-alikes are ranked correctly.
- Saved edits survive a crash or a full disk, and clients can edit at once. These are simulated, and the built server is also killed.
- The server waits as long as it should for you, and answers `ERR busy` when memory is short. An export's other refusals come before that one.
- The rest of an export's text is right. That's the header, the sizes before each character's rows, the counts in the last line, and the order, wording and codes of the comments. Both faces have the same sizes and baseline.
- Bold keeps the accents apart in a character that was detached before this program had bold.
- The example above runs as shown, and its shell command keeps the old file if an export fails.

Every save also checks, as it runs, that each character's parts exist.

The tests compare the ranking with a plain model. They do the same with whole sessions of two designers, where the model reads each reply's pictures and warnings, and writes each export in full. test/paste.py times pasting a font at its quotas, and test/small_machine.py and test/large_parts.py work on large fonts in little memory. slow/largest.py, which is run by hand, times each kind of request on the largest font.
