# Notes

## Open questions
- The spec doesn't say which growth accepts which mineral. Here minerals come in families, and growth accepts its own family, so that one fern can have bands of color.
- It doesn't say whether splitting ends a slab. Here it doesn't: the slab can be closed again, and grows on.

## Rules that must always hold
1. A particle sticks only beside existing growth that accepts its mineral.
2. A particle never crosses sealed stone, and changes layers only through a pore.
3. Every deposited cell traces back to exactly one starting speck.
4. Particles released always equal those wandering, stuck and washed out.
5. Nothing that I do to a slab damages what has grown in it.
6. Saving a picture never replaces a file that I already have.
