# Notes

## Rules that must always hold
1. None of my ink is ever cut off. A character has every dot of its parts inside the cell, or I'm told that it doesn't fit. That includes the dots that bold adds.
2. An accent touches its letter only where I allowed it, in either face.
3. When I edit a part, every character that uses it follows, except those that I detached. Those stay as they were, and so does what an export does with them.
4. If two characters have the same pixels, I'm told. Every warning and preview is true of the font as it is then, whichever client edited it last. In an export, every identical pair can be found from the comments, even if only thickening made it identical.
5. No character's pixels change until I've seen that very change in a preview and confirmed it. Nor are a detached character's kept pixels ever lost, unless I've confirmed a preview that shows them, or its parts give those very pixels at that moment.
6. My alternate shapes are used only when the main ones don't fit.
7. What the server says that it saved is still there after a crash, and edits that wait together are saved all or none, even through one.
8. An edit that I've previewed is never dropped unless I cancel it or the connection ends.
9. In a drawing that's accepted, the dots stand to one another in each row and column as I typed them, leaving out skipped lines.
10. An export has each of my characters once, except that a draft leaves out those that are unbuilt in its face and names them all. Each has exactly the dots that `show` prints, in the same places, at the scale that I asked for.
11. At any scale, the bold face has the regular one's cell and baseline. Each character also has the file's dot just to the right of each of its own, and no others. But one with ink in the cell's last column isn't thickened at all, and the file names every such character.

## Other rules
Drawing and building:
- One bad line, or rows of different lengths, refuses the whole drawing. So does a second hook, but of two `at` lines, or two anchors with one name, the later one counts.
- Part names are case-sensitive, normalized to NFC, and up to 64 bytes. A name or a CHAR that isn't UTF-8 is refused. Coordinates run from -128 to 127.
- `:touch` is for one accent of one character. That accent may overlap the piece that it hangs from by any amount, as in ø and ł.
- If a main shape lacks a hook or an anchor, the character is unbuilt, and no alternate is tried. An alternate that lacks one is passed over. An alternate needn't be shorter than its main shape.
- A detached character still keeps its parts from being erased. An unbuilt character can't be detached.
- The font's name and its baseline can be changed, but not unset.

Previews:
- I may confirm an edit that leaves a dependent unbuilt. The character then has no pixels, and is reported until it fits again.
- If another client's edit alters what the waiting edits would change, `confirm` previews them again, unless they would now change nothing. That includes giving a character different kept pixels from those that they would drop, or a cell that makes it built or unbuilt.
- If another client's edit makes a waiting edit impossible, `confirm` is refused with that edit's error, and so is each further `draw` or `mark`. The edits go on waiting until they're canceled, or can be made again.
- While my preview waits, a malformed `name` or `baseline` gets `ERR invalid`. A baseline that just isn't in the cell gets `ERR waiting`.

Look-alikes:
- Two blank characters are identical. An unbuilt one is identical to nothing.
- How alike two characters are is the ink that they share divided by the ink of either, at the best nudge of up to one dot each way, rounded down to a whole percent. Ties go to the pair with fewer differing dots. Identical pairs are listed apart from the ranking, and pairs at 0% aren't ranked.
- A proof treats a run of spaces as one, and shades a character that's undefined or unbuilt. A letter and a mark that have no single code get a cell each. An undefined space is blank.

Exports:
- The comments go in order of code. A character's comment that it isn't thickened comes before its comment on identical pixels, which names the lowest character in the file that has them. The blank U+0020 that an export adds counts like any other, so it can be identical to a lower code.
- The ascent is the baseline plus 1, and the descent is the rest of the height. `SWIDTH` is 1000 times the width over the height, rounded down. In bold, the `FONT` line has `Bold` in place of `Medium`, and `WEIGHT_NAME "Bold"` follows `FAMILY_NAME`.
- If thickening makes an accent touch its letter or another accent, no other alternate is tried. `ERR unbuilt` counts such characters along with those that are unbuilt in both faces, and says why if the first is unbuilt only in bold. A draft's comment is the same for them all.
- In bold, a detached character's accents are judged by where they were when it was detached. An earlier version didn't record that, so one that it detached is judged by its kept pixels and its definition alone. If it's thickened without a scale, an accent "might touch" when it has an accent without `:touch` and thickening joins any separate patches of its ink, or when it has two accents with `:touch`.

Connections:
- A line over 4,096 bytes, or a drawing over 256 lines, is read to its end and refused.
- A typo after the first line only gets an error. The connection is closed if the client sends or reads nothing for 8 hours. While the server is short of memory, a client gets only seconds to go on reading a large reply.
- A request that doesn't fit in the server's memory gets `ERR busy`, which for a preview, a proof or an export can take up to a minute. An edit that runs out while it's being saved gets `ERR storage`. Edits that were waiting go on waiting.
