# Notes

## Open questions
None.

## Rules that must always hold
1. None of my ink is ever cut off. A character has every dot of its parts inside the cell, or I'm told that it doesn't fit. That includes the dots that bold adds.
2. An accent touches its letter only where I allowed it, in either face.
3. When I edit a part, every character that uses it follows, except those that I detached, which stay as they were.
4. If two characters have the same pixels, I'm told.
5. No character's pixels change until I've seen that very change in a preview and confirmed it.
6. My alternate shapes are used only when the main ones don't fit.
7. What the server says that it saved is still there after a crash.
8. An edit that I've previewed is never dropped unless I cancel it or the connection ends.
9. Edits that wait together are saved all or none, even through a crash.
10. A detached character's kept pixels are never lost unless I've confirmed a preview that shows them, or its parts give those very pixels at that moment.
11. In a drawing that's accepted, the dots stand to one another in each row and column as I typed them, leaving out skipped lines.
12. Each of my characters in an export has exactly the dots that `show` prints, in the same places, at the scale that I asked for. In bold it also has the file's dot just to the right of each, and no others. But one with ink in the cell's last column isn't thickened at all, and the file names every such character.
13. An export has each of my characters once, except that a draft leaves out those that are unbuilt in its face and names them all.
14. Every identical pair in an export can be found from its comments, even if only thickening made it identical.
15. At any scale, the two faces have the same cell and baseline.
16. Bold isn't saved in my font. It has no effect on an export without `bold`, or on `show`, `proof` and `check`.
17. Editing parts never changes what an export does with a detached character.
18. Every preview and warning is true of the font as it is then, whichever client edited it last.

## Other rules
- `:touch` is for one accent of one character. That accent may touch the piece that it hangs from, and overlap it by any amount, as in ø and ł.
- I may confirm an edit that leaves a dependent unbuilt. The character then has no pixels, and is reported until it fits again.
- Anyone on this machine may edit.
- How alike two characters are is the ink that they share divided by the ink of either, at the best nudge of up to one dot each way. Ties go to the pair with fewer differing dots. Identical pairs are listed apart from the ranking, and pairs at 0% aren't ranked.
- Two blank characters are identical. An unbuilt one is identical to nothing, and can't be detached.
- A proof treats a run of spaces as one, and shades a character that's undefined or unbuilt. A letter and a mark that have no single code get a cell each. An undefined space is blank.
- If a main shape lacks a hook or an anchor, the character is unbuilt, and no alternate is tried. An alternate that lacks one is passed over.
- The main shapes decide which piece an accent hangs from. An alternate needn't be shorter than its main shape.
- `draw` replaces a shape whole, with its marks. One bad line, or rows of different lengths, refuses the whole drawing. So does a second hook, but of two `at` lines, or two anchors with one name, the later one counts.
- If another client's edit alters what the waiting edits would change, `confirm` previews them again, unless they would now change nothing. That includes giving a character different kept pixels from those that they would drop, or a cell that makes it built or unbuilt.
- If another client's edit makes a waiting edit impossible, `confirm` is refused with that edit's error, and so is each further `draw` or `mark`. The edits go on waiting until they're canceled, or can be made again.
- Defining a detached character again attaches it. A detached character still keeps its parts from being erased.
- A detached character that no longer fits a smaller cell is unbuilt, and comes back whole when there's room.
- Part names are case-sensitive, normalized to NFC, and up to 64 bytes. A name or a CHAR that isn't UTF-8 is refused. Coordinates run from -128 to 127.
- A line over 4,096 bytes, or a drawing over 256 lines, is read to its end and refused.
- The connection is closed if its first line isn't a command, or if the client sends or reads nothing for 8 hours. A later typo only gets an error. While the server is short of memory, a client gets only seconds to go on reading a large reply.
- A request that doesn't fit in the server's memory gets `ERR busy`, which for a preview, a proof or an export can take up to a minute. An edit that runs out while it's being saved gets `ERR storage`. Edits that were waiting go on waiting.
- The name and the baseline can be changed, but not unset. A name's 40 characters are counted once its words are joined. While my preview waits, a malformed `name` or `baseline` gets `ERR invalid`, and any other gets `ERR waiting`, even for a row that isn't in the cell.
- An export's characters, and its comments, go in order of code. A character's comment that it isn't thickened comes before its comment on identical pixels. A comment on identical pixels names the lowest character in the file that has them. The blank U+0020 that an export adds counts like any other, so it can be identical to a lower code.
- In an export, the ascent is the baseline plus 1, and the descent is the rest of the height. `SWIDTH` is 1000 times the width over the height, rounded down.
- A bold export's `FONT` line has `Bold` in place of `Medium`, and `WEIGHT_NAME "Bold"` follows its `FAMILY_NAME`, which is the same as the regular one.
- A character is unbuilt in bold if it's unbuilt in the regular face, or if thickening makes an accent touch what it may not, whether that's its letter or another accent. No other alternate is tried. `ERR unbuilt` counts them all, and says why if the first is unbuilt only in bold. A draft's comment is the same for them all.
- A detached character's accents mustn't touch in bold either, going by where they were when it was detached.
- An earlier version didn't record where a detached character's accents were. One that it detached is judged by its kept pixels and its definition alone. If it's thickened without a scale, it's unbuilt whenever an accent might touch. That's when it has an accent without `:touch` and thickening joins any separate patches of its ink, or it has two accents with `:touch`.
