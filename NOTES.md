# Notes

## Open questions
There are none.

## Rules that must always hold
1. Every chick gets exactly one copy of each gene from each parent.
2. Neighboring genes usually travel together, but a crossover can always part them.
3. Each pair raises just the number of chicks that the player asked of it.
4. The loft never holds more than twelve birds, and no bird leaves it unless the player sells it.
5. The studbook, the odds and the forecasts use only what the player has observed.
6. None of them calls something certain unless it's true. What's called `sure` is always so, and
   what's called `never` never is, of the real bird and of any chick that the pair could raise.
7. A bird gets a star whenever the records make it sure to have a clean strand.
8. No record is ever lost. A lab result is kept for good, and selling a bird neither erases its
   ancestry nor changes any of the chances.
9. The show scores only what's visible, and no bird that shows a flaw is ever champion. A champion
   may carry a hidden one.
10. Asking for odds or a forecast changes nothing, not even the player's later luck.
11. In the chart of odds, every perched bird has one row, and the chances in that row are its own.
12. Replies to `odds`, `forecast` and an accepted `sell` fit 80 columns, and come within a second in
    a game of 50 years and 400 birds.

## Other rules

### The birds
- What's observed is each bird's sex, parents and looks, and the results of lab tests. The studbook
  also knows what the introduction says: in ordinary stock, which is the first six birds and the
  market's, a feather and its flaw are always on the same strand.
- The first birds are three cocks and three hens. Each fancy gene is on a third of their strands,
  and on three of the eight strands in each year's market, so no gene is ever lost for good. Like
  the odds, the studbook doesn't count those cards.
- No gene is sex-linked.
- Names are never reused, and may be typed in any case. After 78 birds they gain a number.

### The year
- The player can't lose. Birds don't age, and the years have no limit.
- A pair is a cock and a hen, however closely related, and lasts one spring. Its chicks can breed
  next year.
- A pair is refused if the paired birds and their chicks alone would need more than twelve perches.
- A paired bird can't be sold. A sale of several birds is refused whole if any one is refused.
- Selling, buying and lab tests are allowed in either season. Hatching with no pairs skips a summer.
- The show takes the best-looking bird, or the youngest of several, and it wins a tie with a rival.
  Rivals improve over the years, but never breed a champion. Play goes on after the player does.
- The player starts with 25 coins, and gets 4 each spring. Prizes are 25 for a champion, and 10, 6
  and 3 for places. A bird sells for 1 coin, and 1 more for each 25 points. The market asks 10 more.
- The lab tests only a perched bird, and doesn't say which strand a copy is on. A test is refused, at
  no cost, if the studbook already knows the count.
- The end of the input ends the game, as `quit` does.

### The rule for the odds
For each chromosome, the odds weigh every makeup that a bird might have. A makeup is a pair of
strands, one from its sire and one from its dam. There are two rounds. Each does steps 1 to 3 for
every bird, oldest first, and then step 4. `odds` and `forecast` use the second round's final odds.
1. In ordinary stock, each strand independently has the feather with its flaw one time in three,
   and, independently, any color one time in three.
2. A bred bird's strands come independently from its sire and its dam, by their odds as parents and
   the map's crossovers.
3. Each makeup that the bird's studbook page now rules out is struck out, and the rest are scaled to
   total one. These are its pedigree odds.
4. Each mate that it has had gives a clue. For each makeup, that's the chance that all their chicks
   would fit their studbook pages as they now stand, given that makeup and the mate's odds as a
   parent. A chick fits if step 3 wouldn't strike out its makeup. The pedigree odds are multiplied
   by every clue, and scaled again. These are its final odds.

The rounds differ only in a bird's odds as a parent. In the first, they're its pedigree odds. In the
second, they're its second-round pedigree odds, multiplied by its first-round clue from each of its
mates but the one in the pair at hand, and scaled to total one.

In a forecast, the whole brood comes from the same parents' strands, whichever those are.

### Printing the odds
- `odds NAME` takes a sold bird too. `forecast` refuses what `pair` does, in the same words, but
  ignores the season, pairs and room.
- `odds NAME` and `forecast` round a chance to a whole percent, and the chart of odds rounds it just
  once, to tens. A half goes up, and so may a chance that's short of a half by less than a millionth
  of a percent.
- A count is `never` just when the bird's page rules it out, and its clean strand is `sure` just when
  it has the star.
- The chart of odds has none of the hints or pairs that `loft` prints. With no birds, it says only
  that the loft is empty.
- In every chart, each column is as wide as its widest cell.
