# Reviews

## 2027-01-09, of 6a48238
There are two bugs, both small. No request gave a panic or a wrong regular glyph, and no kill lost a saved edit.

### Bugs, worst first
**1. Bold can merge an accent into its letter, in a character that was detached before bold.** It needs old data and unusual edits. With the program built from c7d966a, send:

    cell 6 4
    baseline 3
    draw l
    #
    #
    #
    anchor r 2 0
    save
    draw caron
    #
    hook r 0 0
    save
    define ľ l caron
    detach ľ

Open that data with today's program. `export bold` rightly gets `ERR unbuilt`, with `caron touches l`. Now move the caron's dot into the letter, and export again:

    draw l
    #.#
    #..
    #..
    anchor r 2 0
    save
    draw caron
    .
    hook r 0 0
    save
    export bold

- Right answer: still `ERR unbuilt`. Editing parts doesn't affect a detached character (rule 3 of NOTES.md), and its accents "mustn't touch in bold either, going by where they were when it was detached" (and rule 2). That's the answer if today's program does the detaching.
- What it did: `OK exported 2, left out 0, identical 0`, with no comment. The rows of ľ are `F0`, `C0`, `C0` and `00`, so its caron is joined to its stem.

**2. The character � is refused as not being UTF-8.** Load the demo, and send `define � a`, where � is U+FFFD, the bytes `EF BF BD`.
- Right answer: `OK saved`. README.md says that a CHAR is a character or a code, and NOTES.md refuses only what isn't UTF-8. This is valid UTF-8, and terminal fonts commonly have it.
- What it did: `ERR invalid: that isn't UTF-8; check your terminal`, which blames a terminal that works. `define U+FFFD a` is accepted, and `list` then prints �, but `show �` gets the same error.

### For the owner to decide
I saw each of these. They follow README.md and NOTES.md, or those leave them open, but they could hurt.
1. **Should a full-width character be allowed in bold?** Add `_` as `######` to the demo. `check` has no warnings, but `export bold` is refused at 1x and 2x, and a draft has no underscore. This is NOTES.md's first open question.
2. **Should redrawing or erasing a shape be previewed when no character changes?** `draw W` over an unused part replaces its rows and marks at once, and `erase W` removes it at once. There's no undo.
3. **Should `confirm` warn that it overwrites another client's edit?** One client previews `draw n`. Another sends `mark n anchor bottom 2 6`, and gets `OK saved`. The first confirms, and the anchor is gone with no word to either.
4. **Should a character that was detached before bold drop out of bold when its letter is edited?** Detach the demo's ü with the old program. With today's it exports in bold, until `mark u anchor top 2 -3` is confirmed. That preview says that ü is left alone, but from then on `export bold` is refused, though its dieresis would touch nothing. Sending `detach ü` again beforehand doesn't prevent it.
5. **Should there be a way to list what's unbuilt in bold, and why?** Only the first character is explained. With `!` unbuilt in both faces and `_` only in bold, `export bold 2x` counts 2 and says `try check or export draft`. But `check` lists just `!`, and `export draft` is the regular face at 1x.
6. **Should README.md's shell command save both faces or neither?** After adding that `_` and `cell 6 12`, it replaces pampa.bdf and shows the error for bold. The old pampa-bold.bdf stays beside it, with a cell of 6 by 11.
7. **Should a last line with no line end get an error?** If a client sends `draw z`, `#` and `save` with no final newline, and closes its sending side, nothing is saved and there's no reply.
8. **Should the server notice that its data folder was swapped?** Rename the folder while it runs, and put a copy in its place. Edits still get `OK saved`, but a restart on the same path doesn't have them. If the folder is deleted instead, they rightly get `ERR storage`.
9. **Should it start from a journal that was cut short?** With the demo's state.1 cut in half, it starts with none of the characters, and says so only in its log. An empty, missing or corrupted state.1 stops it from starting.
10. **Should the ranking go by exact likeness?** It rounds down to a whole percent first. In the demo, `proof OÁIí` puts I and í (61.5%) above O and Á (61.9%).

### What else was tried, and was right
- 30,000 random steps by two clients, against a model written for this review, in small cells and at the corner of the largest. They had every edit but `name`, stale previews, 308 kills, and 5,686 exports in both faces at every scale, compared dot by dot and comment by comment.
- Odd text: CRLF, tabs, no-break spaces, control characters, Latin-1, combining marks, codes at Unicode's edges, a part named `save`, lines of 4,096 and 4,097 bytes, and pasting `part`'s reply back.
- Eight clients saving at once and then a restart, a second server on the same folder, directly and through a link, and the demo's data from before bold, whose regular export is unchanged.
- README.md's shell command: fontconfig reads both files, and a write that fails leaves the old file alone.
- Size: no request of slow/largest.py took over 2.1 s. Pasting a font of 4,096 characters took 15 s, and redrawing 1,000 of them in one preview took 7 s.

### What's called proved
In a scratch copy, `stet prove` passed with all five of these slips made together. The committed code has none of them, and README.md now says that these jobs are only tested.
- A bold export decides what's unbuilt as if the scale were always 2x, so that accents may touch at 1x.
- The start of a line that's too long is run as a request.
- Every export that should succeed gets `ERR busy`.
- A preview pictures only its first character.
- A comment on identical pixels names the wrong character.

## 2027-01-09, a second review, of bfbc74d
The code is the same as above, so that review's bugs and questions are still open. There are two more bugs, and both need a very large font. Nothing gave a wrong glyph or lost a saved edit.

### Bugs, worst first
**1. Pasting a large font takes minutes.** This Python prints a font of 131 KB, with 4,096 characters. Each is a letter and two accents, and each part has one shorter alternate. Paste it into a server with no data, as README.md does the demo.

    def dots(n, w): return f"{n:0{w}b}".replace("0", ".").replace("1", "#")
    for i in range(256):
        for shape, y in ((f"L{i}", 2), (f"L{i}/short", 4)):
            print(f"draw {shape}\n########\n{dots(i, 8)}\nat 0 {y}\nanchor top 0 -2\nsave")
    for i in range(4):
        for shape, h in ((f"a{i}", 2), (f"a{i}/flat", 1)):
            print(f"draw {shape}\n" + f"{dots(i + 1, 3)}\n" * h + f"hook top 0 {h - 1}\nanchor top 0 -2\nsave")
    for i in range(4096):
        print(f"define U+{0xE000 + i:X} L{i % 256} a{i // 256 % 4} a{i // 1024}")

- Right answer: 4,616 times `OK saved`, within seconds. The font is within README.md's limits, it has no warnings, and no edit changes an existing character. `check` builds all of it in 0.05 s.
- What it did: the right replies, in 112 s. With just the first 1,024 characters it took 7 s. Another font, of 1,000 characters with three alternates for each part, took 38 s.

**2. In 64 MB of memory, `list` can reset the connection and drop a waiting preview.** It takes far more anchors than a designer is likely to have. Start the server with `STET_MEMORY=64M`, as test/small_machine.py does, and paste what this prints. Every edit gets `OK saved`.

    anchors = "".join(f"anchor {j:064} 0 0\n" for j in range(16))
    for i in range(3000):
        for alternate in ("", "/a", "/b", "/c"):
            print(f"draw p{i}{alternate}\n#\n{anchors}save")
    print("define a p0")

Then send `mark p0 at 1 0`, which gives a preview, and `list`.
- Right answer: the list, which is only 107 KB, or at worst `ERR busy`, with the edit still waiting. README.md says that the server ends a connection only on `quit`, or when reading or writing fails, and that `list` can be used while a preview waits.
- What it did: it reset the connection with no reply, so the edit was gone. The log has `task stopped: Memory`. `list` does the same after a restart, though `check` works. It was fine with 2,500 such parts, with anchor names of 12 bytes, or in 96 MB.

### For the owner to decide
I saw each of these with the demo. They follow README.md and NOTES.md, or those leave them open, but they could hurt.
1. **Should `quit` say that it drops waiting edits?** Change a row of `b` in demo/pampa.txt, add a new letter, and load the file again with README.md's command. The later drawings join the preview, every `define` gets `ERR waiting`, and the last line is `OK bye`. Neither change is saved.
2. **Should `define` say when it attaches a detached character?** Send `detach ñ`, and load the unchanged demo again. Every reply is `OK saved`, but ñ now follows its parts, and the next edit to n takes it along.
3. **Should `show` mark every collision?** Send `mark c anchor top 2 -1` and `define ḉ c cedilla acute`. Both accents touch the c, but only the cedilla has an `X`, so the acute looks fine. README.md says that `X` "marks the dots at fault".
4. **Should a proof be able to name a character by its code?** README.md suggests U+E000 for g̃. But `proof U+E000` prints those six characters, and `list` gives only the code, so there's nothing to copy into a sample text.
5. **Should a proof join what it can of a letter with two marks?** ñ and then U+0331 is proofed with ñ. The same text as n, U+0303 and U+0331 has a bare n, and says that U+0303 is undefined.
6. **Should a mistyped `draw` be able to drop a preview?** While one waits, send `Draw z`, `#` and `cancel`. The first two get `ERR unknown`, and `cancel` drops all the waiting edits with `OK nothing saved`, just what it says for a canceled drawing.
7. **Should a file that begins with a byte order mark load?** Some editors add one. The demo then gets one `ERR unknown`, for its opening comment, and the connection is closed.

### What else was tried, and was right
- The pictures and the ranking, against a model written for this review, in 180 random fonts with cells up to 32 by 64: 2,160 proofs and 1,316 previews' pictures line by line, and 30,240 replies to `show`. They had wide characters, decomposed text and resizes.
- 480 exports, in both faces at every scale, loaded into FreeType. The dots, advance, baseline, family and style were right, for codes from U+0000 to U+10FFFF and names such as `123` and `ENDFONT`.
- Storage: 40 kills while four clients made 3.6 million saves to 3,000 large parts, each part checked after each restart. Writes that fail at a limit on file size, and then work again. A data path that's a file, or that holds someone else's state.0.
- Data from the first version (105f3cb) and from before exports (ac5a8be), with detached characters, opens unchanged. Those versions then refuse today's data, and leave it whole.
- In 64 MB: previews, proofs and exports of 4,095 characters in 18 sizes of cell were answered or got `ERR busy`. Only three clients fit, and a fourth doesn't evict one who's partway through a line or a drawing.
- Clients that send a byte at a time, close their sending side before a long reply, or never read. Also 100 clients saving at once to a full font, and SIGTERM in the middle of a drawing.

I didn't check what README.md calls proved, which the review above did.
