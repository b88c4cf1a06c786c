# Notes

## Open questions
- SPEC.md doesn't ask for a saved game, so there is none, and the program touches no file. The same
  seed and the same commands replay a game.
- SPEC.md doesn't say that the player can lose. Birds don't age and the years have no limit, so the
  measure of a game is the year of its first champion.
- Real pigeons have genes that a hen gets only from her sire. SPEC.md gives every chick a copy of
  each gene from each parent, so the game has no such genes.

## Rules that must always hold
1. Every chick gets exactly one copy of each gene from each parent.
2. The studbook uses only what I have observed.
3. The studbook never calls something certain unless it's true.
4. Selling a bird never erases its ancestry.
5. My loft never holds more than twelve birds, and no bird leaves it unless I sell it.
6. Neighboring genes usually travel together, but a crossover can always part them.
7. The show scores only what's visible, and no bird with a flaw is ever champion.
