# Notes

## Open questions
- SPEC.md doesn't ask for a saved game, so there is none, and the program touches no file. The same
  seed and the same commands replay a game.
- SPEC.md doesn't say that the player can lose. Birds don't age and the years have no limit, so the
  measure of a game is the year of its first champion.
- Real pigeons have genes that a hen gets only from her sire. SPEC.md gives every chick a copy of
  each gene from each parent, so the game has no such genes.
- Rule 7 says that no bird with a flaw is ever champion, but SPEC.md has the show score only what's
  visible. So a flaw there is one that shows, and a champion may carry a hidden one. Should such
  a bird be barred? The judge would then have to use more than looks.
- Should the studbook count cards? The first six birds hold just four copies of each fancy gene, so
  with `--seed 4`, where two show a crest, the rest can't carry one. The game never tells the player
  of that deal, so the studbook says `?`, and the lab charges for `test Alfie crest`.

## Rules that must always hold
1. Every chick gets exactly one copy of each gene from each parent.
2. The studbook uses only what I have observed.
3. The studbook never calls something certain unless it's true.
4. Selling a bird never erases its ancestry.
5. My loft never holds more than twelve birds, and no bird leaves it unless I sell it.
6. Neighboring genes usually travel together, but a crossover can always part them.
7. The show scores only what's visible, and no bird with a flaw is ever champion.
8. A lab result that I paid for is never lost.
9. A bird gets a star whenever the records make it sure to have a clean strand.
10. Each pair raises just the number of chicks that I asked of it.

## Other rules
- What's observed is each bird's sex, parents and looks, and the results of lab tests. The studbook
  also knows what the introduction says: in ordinary stock, which is the first six birds and the
  market's, a feather and its flaw are always on the same strand.
- The first birds are three cocks and three hens. Each fancy gene is on a third of their strands,
  and on three of the eight strands in each year's market, so no gene is ever lost for good.
- A pair is a cock and a hen, however closely related, and lasts one spring. It can be asked for 1 to
  6 chicks, and raises 4 if no number was given. They can breed next year.
- A pair is refused if the paired birds and their chicks alone would need more than twelve perches.
- A paired bird can't be sold. A sale of several birds is refused whole if any one is refused.
- Selling, buying and lab tests are allowed in either season. Hatching with no pairs skips a summer.
- The show takes the best-looking bird, or the youngest of several, and it wins a tie with a rival.
  Rivals improve over the years, but never breed a champion. Play goes on after the player does.
- The player starts with 25 coins, and gets 4 each spring. Prizes are 25 for a champion, and 10, 6
  and 3 for places. A bird sells for 1 coin, and 1 more for each 25 points. The market asks 10 more.
- A lab test costs 12 coins, and counts a perched bird's copies of one gene, without saying which
  strand they're on. It's refused, at no cost, if the studbook already knows the count.
- Names are never reused, and may be typed in any case. After 78 birds they gain a number.
- The end of the input ends the game, as `quit` does.
