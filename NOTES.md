# Notes

## Open questions
- Does the 500 MB limit have to hold however much of the slab each moment changes? A moment takes 1 KB for each square of 16 by 16 cells whose cracks or seals are unlike every earlier moment's, so up to 4 MB. On a full slab with 200 dyes, I scratched two cracks that each wind through every square, which took 13,000 keys, and fed them all 36 pairs of minerals. That took 568 MB. To rule it out, moments would have to be limited by their size, or be stored as the keys that made them.

## Rules that must always hold
1. A particle sticks only beside existing growth that accepts its mineral.
2. A particle never crosses sealed stone, and changes layers only through a pore.
3. Every deposited cell traces back to exactly one starting speck.
4. Particles released always equal those wandering, stuck and washed out.
5. Only a new slab, or going on from an earlier moment, takes growth away. Looking at other moments loses nothing.
6. Saving a picture or a slab never replaces a file that I already have.
7. Only my tools change seals and pores. Passing time never does.
8. Going back, going forward or opening what I saved gives exactly a slab that I had, never a mix of two.
9. In every moment, and in any file that opens, each deposit traces to one speck through growth that accepts it, no particle is in sealed stone, and the counts add up.
10. Dyeing changes nothing but the mineral of cells in that branch. Shapes, cracks, seals, pores, particles, counts and luck stay as they were.
11. In a slab, nothing but `d` changes the mineral of what has grown.
12. Going back to the moment before a dye gives exactly the slab that I had.
13. If I have unsaved work, Ctrl-C never ends the game until my last moment is in a file.
14. With a crack in the cursor's character, `f` never feeds only some other crack.
15. On a split slab, an arrow scrolls whenever there's stone off the screen that way.

## Other rules that a player would notice
- A particle is washed out when it steps off the slab's edge, when it's sealed over, or by a slow drain that speeds up once no crack is open.
- "Beside" includes corners, unless both cells between are sealed, and includes the other end of a pore.
- Nothing sticks in a crack, whether it's open or choked.
- A new deposit chokes the cracks of its own family within 6 cells in its layer, even behind a seal.
- `f` looks only in the layer in view. A crack in the cursor's character comes first. Among several there, or if there's none, it feeds the one with a cell nearest to the middle of that character, in a straight line. Ties go to the upper cell, and then to the left one.
- For `f`, one crack is all crack cells that are neighbors, even across layers with no pore, or at a corner between two seals.
- In a pore through several layers, a particle tries going deeper first.
- Short cracks let in fewer particles than long ones, so they may not reach the flow dial's number.
- A scratch is unbroken, even along the slab's edge or a wall, but doesn't cut a seal or growth. Sealing covers a crack. Mending leaves pores.
- A speck is planted only in the layer that's in view, and isn't counted as a stuck particle.
- The branch that `d` dyes is all the growth in the cursor's character, in the layer in view, and all that has grown from that, in any layer, whatever `a` says. The status line counts only the cells that changed. On a split slab `d` does nothing.
- If any of the branch grew from something outside it that doesn't accept the mineral, none of it is dyed, even a speck in the same character. A fern that's dyed into another family accepts that family from then on.
- The upper half is a mirror image. If the slab doesn't fit, either half opens at the cursor's place. An arrow scrolls it by one character, or five with Shift, as far as the slab's edge, and never moves the cursor. Tab, `[` and `]` keep the same stretch of stone on the screen.
- Time stops while the slab is split or a dialog is open. Once it's closed, the slab grows on.
- At 80 by 24 and at 140 by 44, each scene but blank has 100 deposits after 4 seconds.
- With the cursor on growth, the status line traces it, and also says if nothing is seeping. What doesn't fit on that line takes the place of the key hints below it.
- `?` lists the keys that work where I am, on the workbench or a split slab, and fits 80 by 24.
- A slab's sides are 16 to 1,024 cells. Resizing the terminal doesn't change them, and a new slab has the same size, with its scene's dials.
- A moment is the whole slab and its luck, but not the dials, the cursor, the layer or the chosen mineral.
- A moment is kept at the start, just before each use of a tool that changes the slab, and after each second of running in which something stuck. The present is the last. No two in a row are alike, and the first and at least the latest 200 are kept. A new slab has only its own.
- A pen's whole stroke is one use, which begins when it first changes a cell. A tool that changes nothing keeps no moment, drops none and uses no luck.
- `u`, `r`, `U` and `R` pause and lift the pen, even at an end. Short of the last moment, the status line says which is shown, and only unpausing or a tool that changes the slab drops the later ones.
- On the largest slab, with 200 moments, a step takes under a second. With up to 800,000 cells grown, the program stays under 500 MB, pictures included.
- A picture takes the lowest free number, from pictures/fern-001.png, and so does a slab, from slabs/slab-001.stone. A slab's file has the moment shown and the dials, and no other moments.
- `q` and `n` ask first, and `S` works while they do. Short of the last moment, they say that it doesn't save the later ones. Ctrl-C doesn't ask, but if a tool has changed the slab since it was started, opened or last saved, it saves the moment shown, and then the last moment if that's another, and prints a line for each. Then it exits with 130. Saving a moment short of the last doesn't count as saving my work, and turning dials isn't work. Closing the terminal, or a signal, doesn't save.
- If one of Ctrl-C's saves fails, it tries no more, and the game stays open: paused, at the same moment, with no dialog, and still split if it was. The screen gives the reason and "Press q to quit anyway." Each further Ctrl-C starts its saves afresh, even if the first of two had worked.
- `--open` starts paused, and can't go with `--scene`, `--width`, `--height` or `--seed` (exit status 2). A file that's unreadable, cut short, damaged or against the rules gets one line on standard error, and exit status 1.
