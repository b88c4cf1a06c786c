# The Fancy Pigeon Loft

This is a breeding game for the terminal. You have twelve perches and six ordinary pigeons, and you
want a show champion: a bird with lace wings, muffs and a crest, that shows no flaw. A careful
breeder needs about eight years. The game isn't saved.

    stet build
    tmp/main             # a new game
    tmp/main --seed 3    # the same birds and the same luck each time

## Why it's hard
A bird's genes lie along three chromosomes. It has two **strands** of each, one from its sire
(father) and one from its dam (mother), so it can have no copy of a gene, one copy or two. Some
genes show only with two copies, so a bird can carry them unseen.

In ordinary birds, each feather that you want shares its strand with a flaw: lace with a squint,
muffs with webbed toes, and the crest with a wry tail. A chick usually gets a parent's strand whole,
flaw and all. But now and then a **crossover** splices the parent's two strands, and the chick gets
a **clean strand**, which has the feather without the flaw. Your job is to spot those chicks, and
breed from them. Red and pearl are colors. They earn a few points, but a champion needs neither.

The **studbook** helps by deducing what each bird carries, from its looks and its relatives. It
prints a chart with a row for each bird, the judge's points under `Pts`, and a cell for each gene:

| Cell    | What it means                                              |
|---------|------------------------------------------------------------|
| `SHOWS` | You can see the gene in full.                              |
| `HALF`  | The bird has one copy of muffs, which shows half-way.      |
| `must`  | The bird is sure to carry the gene unseen.                 |
| `?`     | The bird might carry it.                                   |
| `-`     | The bird has no copy.                                      |
| `*`     | The bird is sure to have a clean strand with this feather. |

## Playing a year
Start with `tmp/main --seed 3`. After its introduction, the game charts your loft. The line in
brackets follows every reply, and suggests what to do next.

    Name   Sex  Pts | lace  squint red   | muffs webbed pearl | crest wry
    Alfie  cock  45 | -     -      ?     | -     -      ?     | ?     ?
    Bess   hen   56 | SHOWS SHOWS  SHOWS | -     -      ?     | SHOWS SHOWS
    Cedric cock  49 | -     -      ?     | HALF  must   ?     | ?     ?
    Dot    hen   51 | SHOWS SHOWS  ?     | SHOWS SHOWS  ?     | ?     ?
    Edgar  cock  52 | SHOWS SHOWS  ?     | HALF  must   ?     | ?     ?
    Flora  hen   45 | -     -      ?     | -     -      ?     | ?     ?
    SHOWS, HALF: you can see it   must: carries it unseen   ?: might   -: can't
    *: sure to have a clean strand, with the feather but not its flaw

    [year 1, spring | 6 of 12 perches | 25 coins | next: pair]

Type one command on each line. Here `>` marks what you type, and isn't part of it. In spring, you
pair cocks with hens. Each pair raises four chicks, unless you add a number from 1 to 6. The chicks
will need perches, so you sell other birds to make room.

    > pair Alfie Bess
    Alfie and Bess are paired, for 4 chicks.

    [year 1, spring | 6 of 12 perches | 25 coins | next: hatch 4]
    > pair Cedric Dot
    Cedric and Dot are paired, for 4 chicks.

    [year 1, spring | 6 of 12 perches | 25 coins | next: sell 2]
    > sell Edgar Flora
    You sell Edgar, Flora for 5 coins.

    [year 1, spring | 4 of 12 perches | 30 coins | next: hatch 8]

Then you hatch the eggs, which brings the autumn.

    > hatch
    The eggs hatch, and by summer's end the chicks are in full feather.
      Alfie and Bess raised Gus, Hugo, Ivor, Jasper.
      Cedric and Dot raised Kitty, Lionel, Mabel, Ned.

    Name   Sex  Pts | lace  squint red  | muffs webbed pearl | crest  wry
    Gus    cock  51 | SHOWS SHOWS  must | -     -      ?     | SHOWS  SHOWS
    Hugo   cock  63 | SHOWS SHOWS  must | -     -      ?     | SHOWS* must
    Ivor   cock  48 | SHOWS SHOWS  must | -     -      ?     | must   must
    Jasper cock  51 | SHOWS SHOWS  must | -     -      ?     | SHOWS  SHOWS
    Kitty  hen   48 | -     -      ?    | SHOWS SHOWS  ?     | ?      ?
    Lionel cock  51 | SHOWS SHOWS  ?    | SHOWS SHOWS  ?     | ?      ?
    Mabel  hen   52 | SHOWS SHOWS  ?    | HALF  must   ?     | ?      ?
    Ned    cock  52 | SHOWS SHOWS  ?    | HALF  must   ?     | ?      ?
    A lucky crossover shows up! Hugo has a strand with crest but not wry.

    [year 1, autumn | 12 of 12 perches | 30 coins | next: show]

Hugo is the lucky one, as his star says, so he's the bird to breed from next year. The year ends
with the show. This is only the top of that reply, which goes on to chart your loft again.

    > show
    The autumn show of year 1:
       63  your Hugo
       56  Colonel Pouter's bird
       49  Mrs. Tumbler's bird
       44  Young Squab's bird
    Hugo comes first, and wins 10 coins.

    Spring comes round, with 4 coins of pocket money.

`loft` prints the chart again, and `book Hugo` opens his page in the studbook. `genes` prints the
chromosome map and the judge's points. `test NAME GENE` settles a `?`, by paying the lab 12 coins to
count a bird's copies. `market` and `buy` bring in fresh blood, and `help` lists every command.

A sale's reply counts the birds if their names would pass 80 columns. No other list is shortened, so
after some 700 birds, when the names have grown longer, a line of `hatch` can pass 80 columns.

## Odds and forecasts
These commands are free, work in either season, and change nothing:

    odds                  # the loft's chart, with a chance in place of each ?
    odds Alfie            # any bird's chance of 0, 1 or 2 copies, and of each clean strand
    forecast Hugo Bess 6  # what each chick might be, and at least one of 6 (usually 4)
    forecast Hugo         # clean strands and champions, with each possible mate

After the year above, `odds` prints this:

    Your loft, as estimated from the studbook:
    Name   Sex  Pts | lace  squint red   | muffs webbed pearl | crest  wry
    Alfie  cock  45 | -     -      10%   | -     -      40%   | must   must
    Bess   hen   56 | SHOWS SHOWS  SHOWS | -     -      40%   | SHOWS  SHOWS
    Cedric cock  49 | -     -      40%   | HALF  must   40%   | 40%    40%
    Dot    hen   51 | SHOWS SHOWS  40%   | SHOWS SHOWS  40%   | 40%    40%
    Gus    cock  51 | SHOWS SHOWS  must  | -     -      40%   | SHOWS  SHOWS
    Hugo   cock  63 | SHOWS SHOWS  must  | -     -      40%   | SHOWS* must
    Ivor   cock  48 | SHOWS SHOWS  must  | -     -      40%   | must   must
    Jasper cock  51 | SHOWS SHOWS  must  | -     -      40%   | SHOWS  SHOWS
    Kitty  hen   48 | -     -      40%   | SHOWS SHOWS  40%   | 40%    40%
    Lionel cock  51 | SHOWS SHOWS  40%   | SHOWS SHOWS  40%   | 40%    40%
    Mabel  hen   52 | SHOWS SHOWS  40%   | HALF  must   40%   | 40%    40%
    Ned    cock  52 | SHOWS SHOWS  40%   | HALF  must   40%   | 40%    40%
    SHOWS, HALF: you can see it   must: carries it unseen   %: might   -: can't
    *: sure to have a clean strand, with the feather but not its flaw

Each percentage is the chance of at least one copy, to the nearest ten. `-` and `must` are still
certain, so a chance that only rounds to 0% or 100% is `<5%` or `>90%`.

`forecast Hugo` then prints this:

    Each chick of Hugo, as estimated from the studbook:
    Mate   Clean lace  Clean muffs  Clean crest  Champion
    Bess   5%          never        50%          never
    Dot    8%          never        51%          never
    Kitty  4%          never        52%          never
    Mabel  8%          5%           52%          never

`sure` and `never` mean just that, and anything short of them is at most `>99%` or at least `<1%`.

### The limits of the odds
**The percentages are estimates.** They come from the studbook pages of a bird, its ancestors and its
chicks, and from the other broods of its mates and its ancestors, by the rule in NOTES.md.

**They run high in an inbred loft.** After 4 to 16 years of breeding the two best pairs, only about 7%
of the chart's `20%` cells are carriers, and about 17% of its `30%` cells.

The estimate leaves out four things:
- It ignores inbreeding. A sire and a dam are weighed as if unrelated, though they may share an
  ancestor's strand.
- A bird's full brothers and sisters, and its grandchicks, count for it only when they settle
  something on a studbook page. So a chick's chance can be higher than its parents' together.
- News from distant relatives doesn't arrive, since the odds are weighed just twice. So the parents
  of a `must` bird can total under 100%, though that's rare.
- It doesn't know that the first birds and the market's are dealt a fixed number of each gene, since
  a player is never told.

The odds come within a second in a game of 400 birds. With 1,800 birds they can take five.

## What's proved
These hold for every line that gets a reply. They're about what happens in the game and what it
works out, and not about how that's printed.
- Every chick gets one copy of each gene from each parent, and a bird's genes never change. On the
  map, the chance of a crossover between neighbors is above 0 and below a half.
- A bird has one mate at a time. A pair is the cock and hen that you named, and unless you part them,
  they hatch just the number of chicks that you asked for. There are no other chicks.
- The loft never holds more than twelve birds, and a bird leaves only when you name it in a sale.
- The records hold real looks and parents, and just the lab results that you ordered, at 12 coins
  each. None of that is ever lost or changed, and a sale changes no record.
- The studbook's pages, the loft's chart, the odds and the forecasts depend on nothing hidden.
- Whatever the studbook deduces is true. So is whatever the odds or a forecast find certain or
  impossible, of the real bird and of any chick that the pair could raise.
- The studbook finds a clean strand whenever the bird's page leaves no doubt of one.
- The show enters your best-looking bird. It's champion just when it shows all three feathers in
  full and no flaw.
- A refused command changes nothing. Nor does `odds` or `forecast`, not even your later luck.

## What's only tested
- Good lines are accepted and bad ones refused. (A game that refused them all would pass the proofs.)
  The seasons, the market, prices and prizes follow the rules.
- Each reply prints what was worked out, about the right birds, and no two birds share a name.
- The replies that the proofs don't cover give away no hidden gene either.
- The studbook leaves something open only when the records really do.
- The percentages follow the rule in NOTES.md, and match the true chances in small, simple families.
  The chart of odds has one row for each perched bird, and a sale changes none of its chances.
- Chicks get crossovers as often as the map says, and new birds are dealt the genes that they should.
- The tables that the proofs rely on are right: when a gene shows, which flaw lies beside which
  feather, and the judge's points.
- Odds, forecasts and sales fit 80 columns, and the odds come within a second with 400 birds.
- The game can be won by care but not by blind pairing, and it doesn't crash or hang in 300 years.

## What's checked as it runs
The program stops, rather than go on with a wrong answer, if the studbook or the odds find that no
genes fit a bird's records, or if an index or a sum is out of range. No test has made that happen in
play.

## The code
In src/, `genes` is inheritance, and `loft` holds the birds and keeps their genomes private. `game`
adds the seasons and coins. `commands` reads a line and `session` answers it, while `typed` says what
a line orders, for the claims alone. `records` is what the player has observed, which is all that the
`studbook`, the odds and the `show` are given.

The odds weigh the `strands` that a bird might have. `steps` has the four steps in NOTES.md, `rounds`
takes every bird through them twice, and `odds` reads chances off the result. `forecast` combines two
birds' odds, `broods` weighs a brood for both it and step 4, and `chance` does the arithmetic.

The replies are worded in src/screens/, where they share `chart`, `portrait` and `phrases`:

| Module      | What it words                           |
|-------------|-----------------------------------------|
| `perches`   | `loft`, `pair` and `unpair`             |
| `hatching`  | `hatch`                                 |
| `show_day`  | `show`, and the coming of spring        |
| `market`    | `market`, `buy` and `sell`              |
| `lab`       | `test`                                  |
| `book`      | `book`                                  |
| `estimates` | `odds` and `forecast`                   |
| `guide`     | the introduction, `genes` and `help`    |
| `status`    | the line in brackets, and the farewell  |
| `refusals`  | every refusal                           |

A module's tests are beside it, and shared helpers are in src/helpers/. The owner's examples are in
src/examples/ and src/transcripts/. Random games are compared with the birds' real genes in
play.tests, replies.tests and certainties.tests, and with plain models in model.tests and
percentages.tests, which uses odds_model.tests. Never merge a model or a spec function with the code
that it checks, since one slip would then change both.
