# Reviews

## 2027-01-09, of 6a48238
There are two bugs, both small. No request gave a panic or a wrong regular glyph, and no kill lost a saved edit.

### Bugs, worst first
**1. Bold can merge an accent into its letter, in a character that was detached before bold.** It needs old data and unusual edits. With the program built from c7d966a, send:

    cell 6 4
    baseline 3
    draw l
    #
    #
    #
    anchor r 2 0
    save
    draw caron
    #
    hook r 0 0
    save
    define ľ l caron
    detach ľ

Open that data with today's program. `export bold` rightly gets `ERR unbuilt`, with `caron touches l`. Now move the caron's dot into the letter, and export again:

    draw l
    #.#
    #..
    #..
    anchor r 2 0
    save
    draw caron
    .
    hook r 0 0
    save
    export bold

- Right answer: still `ERR unbuilt`. Editing parts doesn't affect a detached character (rule 3 of NOTES.md), and its accents "mustn't touch in bold either, going by where they were when it was detached" (and rule 2). That's the answer if today's program does the detaching.
- What it did: `OK exported 2, left out 0, identical 0`, with no comment. The rows of ľ are `F0`, `C0`, `C0` and `00`, so its caron is joined to its stem.

**2. The character � is refused as not being UTF-8.** Load the demo, and send `define � a`, where � is U+FFFD, the bytes `EF BF BD`.
- Right answer: `OK saved`. README.md says that a CHAR is a character or a code, and NOTES.md refuses only what isn't UTF-8. This is valid UTF-8, and terminal fonts commonly have it.
- What it did: `ERR invalid: that isn't UTF-8; check your terminal`, which blames a terminal that works. `define U+FFFD a` is accepted, and `list` then prints �, but `show �` gets the same error.

### For the owner to decide
I saw each of these. They follow README.md and NOTES.md, or those leave them open, but they could hurt.
1. **Should a full-width character be allowed in bold?** Add `_` as `######` to the demo. `check` has no warnings, but `export bold` is refused at 1x and 2x, and a draft has no underscore. This is NOTES.md's first open question.
2. **Should redrawing or erasing a shape be previewed when no character changes?** `draw W` over an unused part replaces its rows and marks at once, and `erase W` removes it at once. There's no undo.
3. **Should `confirm` warn that it overwrites another client's edit?** One client previews `draw n`. Another sends `mark n anchor bottom 2 6`, and gets `OK saved`. The first confirms, and the anchor is gone with no word to either.
4. **Should a character that was detached before bold drop out of bold when its letter is edited?** Detach the demo's ü with the old program. With today's it exports in bold, until `mark u anchor top 2 -3` is confirmed. That preview says that ü is left alone, but from then on `export bold` is refused, though its dieresis would touch nothing. Sending `detach ü` again beforehand doesn't prevent it.
5. **Should there be a way to list what's unbuilt in bold, and why?** Only the first character is explained. With `!` unbuilt in both faces and `_` only in bold, `export bold 2x` counts 2 and says `try check or export draft`. But `check` lists just `!`, and `export draft` is the regular face at 1x.
6. **Should README.md's shell command save both faces or neither?** After adding that `_` and `cell 6 12`, it replaces pampa.bdf and shows the error for bold. The old pampa-bold.bdf stays beside it, with a cell of 6 by 11.
7. **Should a last line with no line end get an error?** If a client sends `draw z`, `#` and `save` with no final newline, and closes its sending side, nothing is saved and there's no reply.
8. **Should the server notice that its data folder was swapped?** Rename the folder while it runs, and put a copy in its place. Edits still get `OK saved`, but a restart on the same path doesn't have them. If the folder is deleted instead, they rightly get `ERR storage`.
9. **Should it start from a journal that was cut short?** With the demo's state.1 cut in half, it starts with none of the characters, and says so only in its log. An empty, missing or corrupted state.1 stops it from starting.
10. **Should the ranking go by exact likeness?** It rounds down to a whole percent first. In the demo, `proof OÁIí` puts I and í (61.5%) above O and Á (61.9%).

### What else was tried, and was right
- 30,000 random steps by two clients, against a model written for this review, in small cells and at the corner of the largest. They had every edit but `name`, stale previews, 308 kills, and 5,686 exports in both faces at every scale, compared dot by dot and comment by comment.
- Odd text: CRLF, tabs, no-break spaces, control characters, Latin-1, combining marks, codes at Unicode's edges, a part named `save`, lines of 4,096 and 4,097 bytes, and pasting `part`'s reply back.
- Eight clients saving at once and then a restart, a second server on the same folder, directly and through a link, and the demo's data from before bold, whose regular export is unchanged.
- README.md's shell command: fontconfig reads both files, and a write that fails leaves the old file alone.
- Size: no request of slow/largest.py took over 2.1 s. Pasting a font of 4,096 characters took 15 s, and redrawing 1,000 of them in one preview took 7 s.

### What's called proved
In a scratch copy, `stet prove` passed with all five of these slips made together. The committed code has none of them, and README.md now says that these jobs are only tested.
- A bold export decides what's unbuilt as if the scale were always 2x, so that accents may touch at 1x.
- The start of a line that's too long is run as a request.
- Every export that should succeed gets `ERR busy`.
- A preview pictures only its first character.
- A comment on identical pixels names the wrong character.
