# Reviews

## 2027-01-07, at 92384fd
**No bug found.**

What I tried, all through the built program:
- 95 games of 1 to 12 years, with purchases, lab tests, sales and inbreeding, against a model written
  for this review. It searches for every set of genes that fits the printed records, and follows the
  odds rule in NOTES.md. Every studbook finding, star and chart cell agreed, as did each perched
  bird's `odds` and one forecast in each game.
- The given cases. All match, with the changed case in place of old case 7.
- Speed and width, in 165 games of 400 birds bred in eleven ways. The slowest reply took 0.3 s, and
  none passed 80 columns. In 18 games of 1,800 birds the slowest took 2.2 s.
- Odd input: CRLF, no last newline, control characters, signed and huge numbers, a bird named twice,
  sold and paired birds, a 5 MB line, extreme seeds, a folder as input, and the game's own output.

### For the owner to decide
These follow the rule in NOTES.md, and README.md names each gap. But they could mislead a player who
sells birds by the chart of odds. The worst is first.

1. **In an inbred loft, the low percentages are far too high.** In 1,205 games I bred the two
   best-scoring pairs for 4 to 16 years, typed `odds`, and had the lab test random cells. Birds in
   one loft are related, so the counts overstate how exact this is.

   | The chart said | 10%   | 20%   | 30%   | 40%   | 50%   | 60%   | 70%   |
   |----------------|-------|-------|-------|-------|-------|-------|-------|
   | Had a copy     | 1%    | 3%    | 13%   | 26%   | 41%   | 54%   | 66%   |
   | Cells tested   | 2,909 | 8,831 | 5,549 | 3,981 | 2,610 | 2,124 | 1,748 |

   So a player may sell a sound bird, or keep one for a color that it almost surely lacks. Should the
   estimate count more of the pedigree, or README.md say how far off it can be?
2. **A test mating clears a bird, but not its later chicks.** With `--seed 4`, type `test Flora crest`,
   `pair Alfie Bess 6`, `hatch`, `show`, `pair Alfie Flora 4`, `sell Lottie Kitty June Ivor`, `hatch`,
   `show` and `odds`. For wry, Alfie has `<5%` (1% in `odds Alfie`) and Flora has `-`, yet each of
   their four chicks has `30%`. A chick could only get it from Alfie, so its chance is under 1%.
   Should a parent's test matings count for its chicks?
3. **The first birds' odds ignore the deal.** With `--seed 4`, Bess and Edgar show crest, so they hold
   all four of the copies that were dealt. `odds` gives the other four birds `50%`, though none can
   have it, and `test Alfie crest` takes 12 of the 25 coins to say so. Two of the first birds show
   the same recessive color or crest in 9 of the seeds from 1 to 200. Should the odds count the deal?

The question in NOTES.md is still open too: the chart prints `<5%` and `>90%` where the ticket's
rounding would give `-` and `must`. That seems right to me, since SPEC.md forbids a false certainty.

## 2027-01-07, at b783b51
**No bug found.**

I looked where the review above didn't:
- 1,000 games of 6 to 16 years, pairing birds by their forecasts. A throwaway copy of the program,
  changed only to print the real genes, let me check 33,000 studbook pages (parents, broods and the
  Evidence column), each lucky crossover, lab news, the hints of a lost feather, market lots, prices,
  11,000 shows (427 with a tie) and the farewell. All were right.
- Luck, over those games' 88,000 chicks. Each crossover rate is within 0.2 points of the map, the
  chromosomes are independent, and both sexes and both copies of a gene are equally likely.
- Forecasts against the chicks that then hatched. No `never` or `sure` was wrong. In each band of ten
  percent, the chance of a champion, a clean strand or a flaw was within 7 points of what happened.
- The built program on a terminal: Ctrl-D in the middle of a line, Ctrl-C, stop and resume, arrow
  keys, bad UTF-8, and `hatch` or `show` twice. Also closed input, a full disk and 50,000 idle years.
- Speed, with three or four old cocks that take new mates each year. The slowest reply took 0.2 s
  with 400 birds, and 2.6 s with 1,800.

### For the owner to decide
This follows the rule in NOTES.md, and README.md names the gap. Questions 1 to 3 above are about
chances that are too high. This one is too low, so a player may keep a bird that carries a flaw.

4. **A bird that almost surely carries a flaw can show `40%`.** With `--seed 23`, type
   `pair Cedric Flora 6`, `hatch`, `show`, `pair Cedric Dot 6`, `sell Edgar Greta Ivy June Kit Lottie`,
   `hatch`, `show`, `pair Hugo Dot 2`, `sell Quill Rosa`, `hatch` and `odds`. Hugo has `must` for
   crest, so one of his parents carries it, and with it wry, since both are ordinary stock. Yet for
   both genes his sire Cedric has `<5%`, and his dam Flora only `40%`. Her real chance is about 99%,
   and `test Flora wry` finds a copy.

   It's common. When a bird has `must`, its parents' chances in `odds NAME` should total at least
   100%. They fell short at some point in 275 of 300 games, and totaled under 50% in 75. Should a
   chick's `must` count for its parents, as its lab result does, and a mate's other broods too?
