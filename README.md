# The Fancy Pigeon Loft

A breeding game for the terminal. You have twelve perches and six ordinary pigeons, and you want a
show champion: lace wings, muffs and a crest, with no flaw. But each of those feathers lies on its
chromosome right beside a flaw, and only a lucky crossover can part them. A careful breeder needs
about eight years.

    stet build
    tmp/main             # a new game
    tmp/main --seed 3    # the same birds and the same luck each time

Type one command on each line. Here is a first year with `--seed 3`:

    pair Alfie Bess
    pair Cedric Dot
    sell Edgar Flora
    hatch
    book Hugo
    show

Hugo is the lucky one. The star says that he has a strand with the crest, but not the wry tail:

    Name   Sex  Pts | lace  squint red  | muffs webbed pearl | crest  wry
    Gus    cock  51 | SHOWS SHOWS  must | -     -      ?     | SHOWS  SHOWS
    Hugo   cock  63 | SHOWS SHOWS  must | -     -      ?     | SHOWS* must

`genes` prints the chromosome map and the judge's points. `test` pays the lab to settle a `?`, and
`market` and `buy` bring in fresh blood. `help` lists every command. The game isn't saved.

## What's proved
These hold for every command that finishes.
- Every chick gets one copy of each gene from its sire and one from its dam, and those are two
  birds that you paired.
- Whatever the studbook deduces (a number of copies, the parent that a copy came from, a clean
  strand, a chart's `must` or `-`) is true of the bird. It's also true of any other hidden genes
  that would fit what you've observed, so it can't rest on anything that you haven't seen.
- No command removes a bird from the studbook or changes its parents, and a sale changes no record.
- The loft never holds more than twelve birds. The chicks hatch if they fit, and no bird leaves
  unless a `sell` command names it.
- The show scores your entry by its looks alone. It's champion if it shows all three feathers in
  full and no flaw, and never otherwise.
- A refused command changes nothing.

## What's only tested
- That the studbook says "might" only when the records really leave it open. It's compared with a
  search of every possibility, on random pedigrees of seven birds.
- How often crossovers happen, that either copy of a gene is as likely to be passed on, and how many
  copies it takes for a gene to show.
- Reading commands and names, and putting the findings into words and pictures, including the
  evidence on a bird's page.
- The seasons, prices and placings, and that a bird has one mate at a time.
- That the game can be won by care, and isn't won by pairing birds blindly.
- That the program doesn't crash or hang, in random play and in a game of 300 years.

## The code
In src/, `genes` is inheritance, and `loft` holds the birds and keeps their genomes private.
`records` is what the player has observed, which is all that `studbook` and `show` are given. `game`
adds the seasons and coins, `session` answers one line, and the rest read commands or draw screens.
