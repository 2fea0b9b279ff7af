# Notes

## Rules that must always hold
The first four hold in every moment, and in any file that opens.

1. A particle sticks only beside existing growth that accepts its mineral.
2. A particle is never in sealed stone and never crosses it, and changes layers only through a pore.
3. Every deposited cell traces back to exactly one starting speck, through growth that accepts it.
4. Particles released always equal those wandering, stuck and washed out.
5. Only a new slab, or going on from an earlier moment, takes growth away. Looking at other moments loses nothing.
6. Saving a picture or a slab never replaces a file that I already have.
7. Only my tools change seals and pores. Passing time never does.
8. Going back, going forward or opening what I saved gives exactly a slab that I had, with its minerals as they were, and never a mix of two.
9. In a slab, only `d` changes the mineral of what has grown, and it changes nothing but the mineral of the cells in its branch.
10. If I have unsaved work, Ctrl-C never ends the game until my last moment is in a file.
11. With a crack in the cursor's character, `f` never feeds only some other crack.
12. On a split slab, an arrow scrolls whenever there's stone off the screen that way.

## Other rules that a player would notice
**Growth**
- A particle is washed out when it steps off the slab's edge, when it's sealed over, or by a slow drain that speeds up once no crack is open.
- "Beside" includes corners, unless both cells between are sealed, and includes the other end of a pore.
- In a pore through several layers, a particle tries going deeper first.
- Short cracks let in fewer particles than long ones, so they may not reach the flow dial's number.
- Time stops while the slab is split or a dialog is open. Once it's closed, the slab grows on.
- At 80 by 24 and at 140 by 44, each scene but blank has 100 deposits after 4 seconds.
- A slab's sides are 16 to 1,024 cells, and resizing the terminal doesn't change them. A new slab has the same size, its scene's dials and only its own moments.

**Tools**
- A scratch is unbroken, even along the slab's edge or a wall, but doesn't cut a seal or growth. Sealing covers a crack. Mending doesn't close pores.
- A speck is planted only in the layer that's in view, and isn't counted as a stuck particle.
- `f` looks only in the layer in view. Among several cracks in the cursor's character, or if there's none there, it feeds the one with a cell nearest to the middle of that character, in a straight line. Ties go to the upper cell, and then to the left one.
- For `f`, one crack is all crack cells that are neighbors, even across layers with no pore, or at a corner between two seals.
- `d` ignores `a`, and the status line counts only the cells that it changed. A fern that's dyed into another family accepts that family from then on.

**The screen**
- With the cursor on growth, the status line also says if nothing is seeping. What doesn't fit on that line takes the place of the key hints below it.
- `?` lists the keys that work where I am, on the workbench or a split slab, and fits 80 by 24.
- The upper half of a split slab is a mirror image. If the slab doesn't fit, either half opens at the cursor's place. An arrow scrolls it by one character, or five with Shift, and Tab, `[` and `]` keep the same stretch of stone on the screen.

**Moments**
- The first moment is the slab as it was started or opened, and the last is the present. A second in which nothing stuck keeps no moment.
- A pen's stroke begins when it first changes a cell.
- `u`, `r`, `U` and `R` pause and lift the pen even at an end. Short of the last moment, the status line says which is shown.
- On the largest slab, with 200 moments, a step between them takes under a second.

**Saving and quitting**
- A picture takes the lowest free number, from pictures/fern-001.png, and so does a slab, from slabs/slab-001.stone. A slab's file has no moment but the one shown.
- `q` and `n` ask first, and `S` works while they do. Short of the last moment, they say that it doesn't save the later ones.
- Ctrl-C prints a line for each file that it saves, and exits with 130. Turning dials isn't unsaved work.
- If one of Ctrl-C's saves fails, it tries no more, and a split slab stays split. The screen gives the reason and "Press q to quit anyway.", which goes above a reason that's too long to share a line. Each further Ctrl-C starts its saves afresh, even if the first of two had worked.
- Closing the terminal, a signal or the end of input ends the game without saving.
- `--open` starts paused, and can't go with `--scene`, `--width`, `--height` or `--seed` (exit status 2). A file that's unreadable, cut short, damaged or against the rules gets one line on standard error, and exit status 1.
