# Reviews

## 2027-01-07, after dyeing was added
I found one bug, a small one. I saw no panic, no wrong count and no damaged slab.

### Bug: a full slab with many dyes takes over 500 MB while it saves a picture
**Input,** at 80 by 24, where `L×103` is `L` 103 times:
1. Start `--scene blank --width 1024 --height 1024 --seed 1`, pause, and type `H×52 K×26`.
2. Type `c L×103 c JJ HH (p H×10)×10 HH JJ` 12 times. That makes 12 cracks and 120 specks.
3. Set texture to 7, current to 0, and flow, pores and speed to 9. Unpause, and press `F` every 3 seconds. About 716,000 cells had stuck after 13 minutes, and 750,005 after 25. Save with `S`.
4. Open that slab. Dye each of the 120 ferns rust from its speck, and then each of them ochre. Type `uR`, Enter and `s`.

**The right answer** is under 500 MB. NOTES.md says "On the largest slab, with 200 moments, a step takes under a second and the program under 500 MB."

**What it did:** it peaked at 609 MB (VmHWM 594,972 kB) while it painted, and saved the picture. With only 100 dyes it peaked at 521 MB. With no dyes it stayed under, at 468 MB, and a step always took under 0.3 s.

### For the owner to decide
These are all known or deliberate, but could hurt a player.
1. **`d` refuses most of the minerals on a frond.** On the finished ferns, `J4d`, `J5d` and `J6d` change nothing, and say "This grew from another family." The ticket makes no such exception. It's the open question in NOTES.md. A new speck is refused too if it shares its character with part of a fern, as in `J5pd`.
2. **The way around that is hard to find.** A whole fern takes any mineral from its speck, but the status line often doesn't name a speck that's under the cursor. On finished moss (`--seed 1`, at full speed), the speck in the middle of layer 3 reads "Erythrite, 8 cells from its speck", though `4d` there dyes the whole fern.
3. **Quitting from an earlier moment loses the later work, and says only "Saved".** On blank stone, `pu` and Ctrl-C prints "Saved slabs/slab-001.stone", and that file has no speck. `puqSy` loses it too. The ticket chose to save the moment shown, but the printed line could say that it wasn't the last.
4. **Closing the terminal loses unsaved work,** as the ticket chose. After `p`, neither SIGHUP nor SIGTERM leaves a file.
5. **In a picture, a dyed branch shades in from its parent's color** over its first few cells, as at the base of `J3d`'s frond. So a twig of a cell or two won't get its full color.

### What I tried
All of it was in the built program, through a terminal.
- The dyes of the ticket's cases 1 to 5, dyeing twice, dyeing back, dyeing an earlier moment, and dyeing from most specks of the three scenes. After `u` or `r`, pictures and saved slabs were the same, byte for byte.
- 26 orders of tools, `S`, `u`, `R` and dialogs before Ctrl-C, comparing the files that each left.
- Growing each scene again from its first moment, which gave the same file.
- Saving where slabs/ and pictures/ are links, dangling links or plain files, and past a dangling link with a slab's name.
- `--open` on a link, a slow pipe, a folder, odd names, and files that are empty, cut short or doubled. Options at and past their limits.
- Terminals from 0 by 0 to 600 by 300.
- The largest slab, grown five ways for 7 to 25 minutes each, with over 200 moments.
