# The Fancy Pigeon Loft

A breeding game for the terminal. You have twelve perches and six ordinary pigeons, and you want a
show champion: lace wings, muffs and a crest, with no flaw. But each of those feathers lies on its
chromosome right beside a flaw, and only a lucky crossover can part them. A careful breeder needs
about eight years.

    stet build
    tmp/main             # a new game
    tmp/main --seed 3    # the same birds and the same luck each time

Type one command on each line. Here is a first year with `--seed 3`:

    pair Alfie Bess
    pair Cedric Dot
    sell Edgar Flora
    hatch
    book Hugo
    show

Hugo is the lucky one. The star says that he has a strand with the crest, but not the wry tail:

    Name   Sex  Pts | lace  squint red  | muffs webbed pearl | crest  wry
    Gus    cock  51 | SHOWS SHOWS  must | -     -      ?     | SHOWS  SHOWS
    Hugo   cock  63 | SHOWS SHOWS  must | -     -      ?     | SHOWS* must

`genes` prints the chromosome map and the judge's points. `test` pays the lab to settle a `?`, and
`market` and `buy` bring in fresh blood. `help` lists every command. The game isn't saved.

## Odds and forecasts
These are free, work in either season, and change nothing:

    odds                  # the loft's chart, with a chance in place of each ?
    odds Alfie            # any bird's chance of 0, 1 or 2 copies, and of each clean strand
    forecast Hugo Bess 6  # what each chick might be, and at least one of 6 (usually 4)
    forecast Hugo         # clean strands and champions, with each possible mate

After the year above, `odds` prints:

    Your loft, as estimated from the studbook:
    Name   Sex  Pts | lace  squint red   | muffs webbed pearl | crest  wry
    Alfie  cock  45 | -     -      10%   | -     -      40%   | must   must
    Bess   hen   56 | SHOWS SHOWS  SHOWS | -     -      40%   | SHOWS  SHOWS
    Cedric cock  49 | -     -      40%   | HALF  must   40%   | 40%    40%
    Dot    hen   51 | SHOWS SHOWS  40%   | SHOWS SHOWS  40%   | 40%    40%
    Gus    cock  51 | SHOWS SHOWS  must  | -     -      40%   | SHOWS  SHOWS
    Hugo   cock  63 | SHOWS SHOWS  must  | -     -      40%   | SHOWS* must
    Ivor   cock  48 | SHOWS SHOWS  must  | -     -      40%   | must   must
    Jasper cock  51 | SHOWS SHOWS  must  | -     -      40%   | SHOWS  SHOWS
    Kitty  hen   48 | -     -      40%   | SHOWS SHOWS  40%   | 40%    40%
    Lionel cock  51 | SHOWS SHOWS  40%   | SHOWS SHOWS  40%   | 40%    40%
    Mabel  hen   52 | SHOWS SHOWS  40%   | HALF  must   40%   | 40%    40%
    Ned    cock  52 | SHOWS SHOWS  40%   | HALF  must   40%   | 40%    40%
    SHOWS, HALF: you can see it   must: carries it unseen   %: might   -: can't
    *: sure to have a clean strand, with the feather but not its flaw

Each percentage is the chance of at least one copy, to the nearest ten. `-` and `must` are still
certain, so a chance that only rounds to 0% or 100% is `<5%` or `>90%`.

And `forecast Hugo` prints:

    Each chick of Hugo, as estimated from the studbook:
    Mate   Clean lace  Clean muffs  Clean crest  Champion
    Bess   5%          never        50%          never
    Dot    8%          never        51%          never
    Kitty  4%          never        52%          never
    Mabel  8%          5%           52%          never

`sure` and `never` mean just that, and anything short of them is at most `>99%` or at least `<1%`.
**The percentages are estimates.** They come from the studbook pages of a bird, its ancestors and its
chicks, and from the other broods of its mates and its ancestors, by the rule in NOTES.md.

**They run high in an inbred loft.** After 4 to 16 years of breeding the two best pairs, only about 7%
of the chart's `20%` cells are carriers, and about 17% of its `30%` cells.

The estimate still leaves out:
- Inbreeding. A sire and a dam are weighed as if unrelated, though they may share an ancestor's strand.
- What a bird's full brothers and sisters make likelier, and what its grandchicks do. Those count for
  it only when they settle something on a studbook page. So a chick's chance can still be higher than
  its parents' together.
- News from distant relatives, since there are only two rounds. So the parents of a `must` bird can
  still total under 100%, though that's rare.
- That the first birds and the market's are dealt a fixed number of each gene, which a player is
  never told.

## What's proved
These hold for every line that gets a reply. They're about what happens in the game and what the
studbook works out, not how it's printed. That a reply has the right words, and is about the birds
that you named, is only tested. So are all the percentages.
- Every chick gets one copy of each gene from its sire and one from its dam, and a bird's genes
  never change.
- A pair is the cock and the hen that your `pair` line names, and a bird has one mate at a time.
  The pair lasts until an `unpair` names one of them, or you hatch. It then raises exactly the
  number of chicks that you asked of it, and there are no other chicks.
- The records hold each bird's real looks, and no lab result but those that you ordered. A `test`
  line that's accepted costs 12 coins, and records the true count for just that bird and gene. No
  result is ever lost or changed.
- The studbook's pages, the loft's chart, odds and forecasts depend on nothing hidden: two lofts
  with the same records, perches and pairs print the same ones. That the other replies give nothing
  away is only tested.
- Whatever the studbook deduces (a number of copies, the parent that a copy came from, a clean
  strand, a chart's `must` or `-`, a lost feather) is true of the bird, and of any other hidden
  genes that would fit the records.
- A bird gets its star whenever its studbook page leaves no doubt of a clean strand, and the loft's
  chart has a `?` only where the page leaves the count open. That the page itself misses nothing is
  only tested.
- What odds and forecasts call `sure` is always so, and what they call `never` never is, of the real
  bird and of any chick that the pair could raise.
- In the chart of odds, each `must` or `-` is true of the bird that it was worked out for. That the
  chart lists every perched bird just once is only tested.
- An `odds` or `forecast` line changes nothing, not even your later luck.
- No command removes a bird from the studbook or changes its parents, and a sale changes no record.
  So a sale changes no chance in `odds NAME`, or in a pair's forecast. That it changes none in the
  chart of odds, or in the list of a bird's mates, isn't proved. The chart is tested for it.
- The loft never holds more than twelve birds, and none has two perches. No bird leaves unless your
  line is `sell`, with its name after it, and a sale that's accepted takes every bird that it names.
  That no two birds share a name is only tested.
- The show enters your best-looking bird, or the youngest of several, and scores it by its looks
  alone. It's champion if it shows all three feathers in full and no flaw, and never otherwise.
  It may still carry a flaw that doesn't show.
- On the map, the chance of a crossover between neighbors is above 0 and below a half. That chicks
  follow the map is only tested.
- A refused command changes nothing.

## What's only tested
- That a good line is accepted, and a bad one refused: a game that refused every line would pass
  the proofs. Random play is compared with a plain model of the seasons, sales, pairs, prices and
  prizes.
- That `buy` gets you the bird that was listed, that `show` holds the show and nothing else, and
  every price and prize but the lab's fee.
- That the studbook says "might", or withholds a star, only when the records really leave it open.
  It's compared with a search of every possibility, on random pedigrees of seven birds.
- That odds and forecasts follow the rule in NOTES.md, and are rounded as it says. In random games
  they're compared with a plain model, and each `never` and `sure` with the studbook. The chart of
  odds is also compared with the loft's, from which it may differ only at a `?`.
- That a bird's family counts for it. In small families with no inbreeding, the odds of a pair and its
  only chick are compared with their true chances. In random games, a count that the studbook has
  deduced has to weigh just as much as a lab result.
- That odds and forecasts fit 80 columns, and come within a second in games of 400 birds. With 1,800
  birds they can take five.
- That a sale's reply fits 80 columns, and names the birds whenever there's room.
- That no reply or price depends on a gene that you haven't seen. Each line of a random game is
  also given to a twin, whose birds have other genes that fit the same records.
- The words and pictures. Printed charts, pages, lab results and news are read back and compared
  with the birds' real genes, and printed parents, prices and prizes with what really happened.
- How often crossovers happen, that either copy of a gene is as likely to be passed on, how many
  copies it takes for a gene to show, which flaw lies beside which feather, and the judge's points.
  The proofs take the last three from the game's own tables.
- Birds' names, the genes that the first birds and the market's are dealt, and that `main` passes
  each line to the game and prints its reply.
- That the game can be won by care, and isn't won by pairing birds blindly.
- That the program doesn't crash or hang, in random play and in a game of 300 years.

## What's checked as it runs
The program stops, rather than go on with a wrong answer, if the studbook or the odds find that no
genes fit a bird's records, or if an index or a sum is out of range. No test has made that happen in
play.

## The code
In src/, `genes` is inheritance, and `loft` holds the birds and keeps their genomes private.
`records` is what the player has observed, which is all that `studbook`, `odds` and `show` are given.
`odds` weighs the `strands` that a bird might have, `forecast` combines two birds' odds, and `chance`
does their arithmetic. `game` adds the seasons and coins, `session` answers one line, and the rest
read commands or draw screens. `typed` says what a line orders, for the claims alone. play.tests,
model.tests, replies.tests, odds_model.tests and certainties.tests play random games, and
families.tests breeds random families.
