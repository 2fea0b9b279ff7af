# Reviews

## 2027-01-07, after dyeing was added
I found one bug, a small one. I saw no panic, no wrong count and no damaged slab.

### Bug: a full slab with many dyes takes over 500 MB while it saves a picture
**Input,** at 80 by 24, where `L×103` is `L` 103 times:
1. Start `--scene blank --width 1024 --height 1024 --seed 1`, pause, and type `H×52 K×26`.
2. Type `c L×103 c JJ HH (p H×10)×10 HH JJ` 12 times. That makes 12 cracks and 120 specks.
3. Set texture to 7, current to 0, and flow, pores and speed to 9. Unpause, and press `F` every 3 seconds. About 716,000 cells had stuck after 13 minutes, and 750,005 after 25. Save with `S`.
4. Open that slab. Dye each of the 120 ferns rust from its speck, and then each of them ochre. Type `uR`, Enter and `s`.

**The right answer** is under 500 MB. NOTES.md says "On the largest slab, with 200 moments, a step takes under a second and the program under 500 MB."

**What it did:** it peaked at 609 MB (VmHWM 594,972 kB) while it painted, and saved the picture. With only 100 dyes it peaked at 521 MB. With no dyes it stayed under, at 468 MB, and a step always took under 0.3 s.

### For the owner to decide
These are all known or deliberate, but could hurt a player.
1. **`d` refuses most of the minerals on a frond.** On the finished ferns, `J4d`, `J5d` and `J6d` change nothing, and say "This grew from another family." The ticket makes no such exception. It's the open question in NOTES.md. A new speck is refused too if it shares its character with part of a fern, as in `J5pd`.
2. **The way around that is hard to find.** A whole fern takes any mineral from its speck, but the status line often doesn't name a speck that's under the cursor. On finished moss (`--seed 1`, at full speed), the speck in the middle of layer 3 reads "Erythrite, 8 cells from its speck", though `4d` there dyes the whole fern.
3. **Quitting from an earlier moment loses the later work, and says only "Saved".** On blank stone, `pu` and Ctrl-C prints "Saved slabs/slab-001.stone", and that file has no speck. `puqSy` loses it too. The ticket chose to save the moment shown, but the printed line could say that it wasn't the last.
4. **Closing the terminal loses unsaved work,** as the ticket chose. After `p`, neither SIGHUP nor SIGTERM leaves a file.
5. **In a picture, a dyed branch shades in from its parent's color** over its first few cells, as at the base of `J3d`'s frond. So a twig of a cell or two won't get its full color.

### What I tried
All of it was in the built program, through a terminal.
- The dyes of the ticket's cases 1 to 5, dyeing twice, dyeing back, dyeing an earlier moment, and dyeing from most specks of the three scenes. After `u` or `r`, pictures and saved slabs were the same, byte for byte.
- 26 orders of tools, `S`, `u`, `R` and dialogs before Ctrl-C, comparing the files that each left.
- Growing each scene again from its first moment, which gave the same file.
- Saving where slabs/ and pictures/ are links, dangling links or plain files, and past a dangling link with a slab's name.
- `--open` on a link, a slow pipe, a folder, odd names, and files that are empty, cut short or doubled. Options at and past their limits.
- Terminals from 0 by 0 to 600 by 300.
- The largest slab, grown five ways for 7 to 25 minutes each, with over 200 moments.

## 2027-01-07, a second look, mostly at the older tools
I found two small bugs. I saw no panic, no wrong count and no damaged slab. The program is as it was for the review above. All inputs are at 80 by 24.

### Bug 1: `f` can feed another crack than the one under the cursor
**Input:** on `--scene blank --seed 2`, press Space and type `4cLcjH5cLc`. That makes a crack of malachite and, in the row below, a separate one of azurite. The cursor is on the azurite one. Type `6f`.

**The right answer** is that the azurite crack becomes erythrite. README.md says that `f` feeds "the nearest crack", and this one is in the cursor's own character.

**What it did:** it said "The nearest crack now carries erythrite.", but fed the malachite crack in the row above. The one under the cursor stayed azurite. Of seeds 1 to 10, five kept the two cracks separate, and four of those fed the wrong one from somewhere along the lower crack.

It also happens between cracks. On `--scene blank --seed 3`, Space and `4cLcjjjH5cLck6f` feeds the crack two rows above the cursor, and not the one in the row just below it.

### Bug 2: on a split slab, an arrow can do nothing for 39 presses
**Input:** on `--width 400 --height 300 --seed 1`, press Space, Enter, and `L` 20 times, which scrolls to the right edge. Then press the left arrow.

**The right answer** is that the face scrolls back, since most of it is off the screen to the left. NOTES.md says "the arrows scroll it", and so does `?`.

**What it did:** nothing on the screen changed until the 40th press, and a split slab shows no cursor to say why. From the bottom edge, the up arrow took 11 presses.

### For the owner to decide
1. **If Ctrl-C can't save, it quits anyway, and the work is lost.** With the current folder removed, or a limit on file size, `p` and Ctrl-C prints "Not saved: …" and exits with 130, as NOTES.md says. It could stay open, as it does when `S` fails.
2. **Turning dials isn't unsaved work.** On `--seed 1`, I turned up the current and the speed, grew 2,668 cells, and pressed Ctrl-C. Nothing was saved. A slab that's shaped by its dials alone is hard to grow again.
3. **The arrows move the hidden cursor while the slab is split,** even if it fits. On blank stone, `p`, Enter, `LL` and Enter leaves the cursor 10 characters from the speck.
4. **The speed dial does nothing on the smallest slab.** At 16 by 16, speeds 0 and 9 each released 741 particles in 5 seconds. At 32 by 32 it works.
5. **`o` says "Drilled a pore." when the pore was there already.** So after `oo`, one `u` removes the only pore.

### What I tried
All but the last were in the built program, through a terminal.
- 30 games of 250 random keys on grown slabs with odd and narrow sizes. The file saved after each key agreed with a plain list of moments. Each game then took 1,500 more keys, with splitting, dials and unpausing, and its file opened and saved again byte for byte.
- Slabs of each scene that were saved by the release before dyeing. They gave the same file and the same picture.
- Four games saving into one folder at once, which left 84 different files for 84 saves. Saves that failed for their size left no partial file.
- Holding a key on the largest slab, which lagged by half a second at most. Arrows queued behind a slow save, pasted text, function and control keys, Ctrl-C three times, and Ctrl-Z and `fg`.
- Terminals with 256 colors, 16 and none, both halves of a picture by eye, and README.md's first fern at two sizes.
- 100 deposits within 100 frames (4 seconds), in each scene, for 400 seeds at 80 by 24 and 150 at 140 by 44, through a caller that I didn't commit. All got there.
