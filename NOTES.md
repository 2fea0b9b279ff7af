# Notes

## Open questions
- The spec doesn't say which growth accepts which mineral. Here minerals come in families, and growth accepts its own family, so that one fern can have bands of color.
- It doesn't say whether splitting ends a slab. Here it doesn't: the slab can be closed again, and grows on.
- What is one crack, for `f`? Here it's all crack cells that are neighbors, whatever is between them. So `f` also feeds a separate crack that crosses this one in the next layer, with no pore there, or that meets it at a corner between two seals. Joining layers only at pores would stop the first, but then a crack through all layers would need feeding in each.
- Should Ctrl-C ask, as `q` does? Here it ends the game at once, as closing the terminal or a panic would, and the slab is lost. Only saving slabs would cover all three.
- Should a wall protect a crack from choking? Here growth chokes it even from behind a seal, though no particle can get across.
- Should a pore through several layers favor a direction? Here a particle tries going deeper first. At the pores dial's highest, 54% go deeper and 25% shallower.

## Rules that must always hold
1. A particle sticks only beside existing growth that accepts its mineral.
2. A particle never crosses sealed stone, and changes layers only through a pore.
3. Every deposited cell traces back to exactly one starting speck.
4. Particles released always equal those wandering, stuck and washed out.
5. Nothing that I do to a slab damages what has grown in it.
6. Saving a picture never replaces a file that I already have.
7. Only my tools change seals and pores. Passing time never does.

## Other rules that a player would notice
- A particle is washed out when it steps off the slab's edge, when it's sealed over, or by a slow drain that speeds up once no crack is open.
- "Beside" includes corners, unless both cells between are sealed, and includes the other end of a pore.
- Nothing sticks in a crack, whether it's open or choked.
- A new deposit chokes the cracks of its own family within 6 cells in its layer, even behind a seal.
- Short cracks let in fewer particles than long ones, so they may not reach the flow dial's number.
- A scratch is unbroken, even along the slab's edge or a wall, but doesn't cut a seal or growth. Sealing covers a crack. Mending leaves pores.
- A speck is planted only in the layer that's in view, and isn't counted as a stuck particle.
- The upper half is a mirror image. If the slab doesn't fit, either half opens at the cursor's place, and the arrows scroll it.
- Time stops while the slab is split or a dialog is open.
- A slab's sides are 16 to 1,024 cells. Resizing the terminal doesn't change them, and a new slab has the same size, with its scene's dials.
- A picture takes the lowest free number, from pictures/fern-001.png. The slab itself isn't saved, so `q` and `n` ask first, though Ctrl-C doesn't.
