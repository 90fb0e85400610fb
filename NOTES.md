# Notes

## Open questions
- **What does "where the designer allows it" cover?** Here she allows it for one accent of one character, such as the cedilla of ç. That accent may then touch or overlap the piece that it hangs from, anywhere along it, and nothing else. Dots that meet at a corner count as touching.
- **What if an edit leaves a dependent with no room?** The preview says so, and she may still confirm it. The character then has no pixels, and is reported until it fits again. Keeping its old pixels would hide that it's out of date.
- **Who may edit?** SPEC.md has one designer and no accounts, so the server listens only on this machine, and anyone who connects may edit.

## Rules that must always hold
1. None of my ink is ever cut off. A character has every dot of its parts inside the cell, or I'm told that it doesn't fit.
2. An accent touches its letter only where I allowed it.
3. When I edit a part, every character that uses it follows, except those that I detached, which stay as they were.
4. If two characters have the same pixels, I'm told.
5. No character's pixels change until I've seen that very change in a preview and confirmed it.
6. My alternate shapes are used only when the main ones don't fit.
7. What the server says that it saved is still there after a crash.
