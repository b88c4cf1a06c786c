THE FANCY PIGEON LOFT (game 3)

You have 12 perches, six ordinary pigeons and a dream: a show champion,
with lace wings, muffs on its feet and a crest on its head.

But in ordinary birds each of those feathers lies on its chromosome right
beside a flaw, and the two are inherited together. Only a lucky crossover can
part them. Spot the chick that it happens in, and build your line on that bird.

Each spring, pair some birds and sell enough others to make room. Then hatch
the chicks, and go to the show. Try "pair Alfie Bess", "genes" or "help".

Name   Sex  Pts | lace  squint red   | muffs webbed pearl | crest wry
Alfie  cock  45 | -     -      ?     | -     -      ?     | ?     ?
Bess   hen   56 | SHOWS SHOWS  SHOWS | -     -      ?     | SHOWS SHOWS
Cedric cock  49 | -     -      ?     | HALF  must   ?     | ?     ?
Dot    hen   51 | SHOWS SHOWS  ?     | SHOWS SHOWS  ?     | ?     ?
Edgar  cock  52 | SHOWS SHOWS  ?     | HALF  must   ?     | ?     ?
Flora  hen   45 | -     -      ?     | -     -      ?     | ?     ?
SHOWS, HALF: you can see it   must: carries it unseen   ?: might   -: can't
*: sure to have a clean strand, with the feather but not its flaw

[year 1, spring | 6 of 12 perches | 25 coins | next: pair]
> genes
Chromosome 1
  o lace   +15  lacy wing feathers     shows with one copy or two
  |  8% cross over
  o squint -12  a half-shut eye        shows with one copy or two
  |  30% cross over
  o red     +5  red plumage, not blue  shows with two copies
Chromosome 2
  o muffs  +15  feathered feet         shows with two, and half (+4) with one
  |  10% cross over
  o webbed -12  webbed toes            shows with two copies
  |  25% cross over
  o pearl   +5  a pearl-white eye      shows with two copies
Chromosome 3
  o crest  +15  a crest on the head    shows with two copies
  |  12% cross over
  o wry    -12  a crooked tail         shows with two copies

A bird has two strands of each chromosome, and gives each chick one. At a
crossover, that strand is spliced from both, with the chances shown above.
So to part a feather from its flaw, breed from a bird that has them on just
one strand. A bird with the flaw on both can only pass it on.

A plain bird scores 45. A champion needs 90: all three feathers, and no flaw
that shows. The judge can't see a hidden one.

[year 1, spring | 6 of 12 perches | 25 coins | next: pair]
> pair Alfie Bess
Alfie and Bess are paired, for 4 chicks.

[year 1, spring | 6 of 12 perches | 25 coins | next: hatch 4]
> pair Cedric Dot
Cedric and Dot are paired, for 4 chicks.

[year 1, spring | 6 of 12 perches | 25 coins | next: sell 2]
> sell Edgar Flora
You sell Edgar, Flora for 5 coins.

[year 1, spring | 4 of 12 perches | 30 coins | next: hatch 8]
> hatch
The eggs hatch, and by summer's end the chicks are in full feather.
  Alfie and Bess raised Gus, Hugo, Ivor, Jasper.
  Cedric and Dot raised Kitty, Lionel, Mabel, Ned.

Name   Sex  Pts | lace  squint red  | muffs webbed pearl | crest  wry
Gus    cock  51 | SHOWS SHOWS  must | -     -      ?     | SHOWS  SHOWS
Hugo   cock  63 | SHOWS SHOWS  must | -     -      ?     | SHOWS* must
Ivor   cock  48 | SHOWS SHOWS  must | -     -      ?     | must   must
Jasper cock  51 | SHOWS SHOWS  must | -     -      ?     | SHOWS  SHOWS
Kitty  hen   48 | -     -      ?    | SHOWS SHOWS  ?     | ?      ?
Lionel cock  51 | SHOWS SHOWS  ?    | SHOWS SHOWS  ?     | ?      ?
Mabel  hen   52 | SHOWS SHOWS  ?    | HALF  must   ?     | ?      ?
Ned    cock  52 | SHOWS SHOWS  ?    | HALF  must   ?     | ?      ?
A lucky crossover shows up! Hugo has a strand with crest but not wry.

[year 1, autumn | 12 of 12 perches | 30 coins | next: show]
> sell Alfie
You sell Alfie for 2 coins.

[year 1, autumn | 11 of 12 perches | 32 coins | next: show]
> book
Name    Sex   Year  Parents
Alfie   cock  1     unknown         sold
Bess    hen   1     unknown
Cedric  cock  1     unknown
Dot     hen   1     unknown
Edgar   cock  1     unknown         sold
Flora   hen   1     unknown         sold
Gus     cock  1     Alfie and Bess
Hugo    cock  1     Alfie and Bess
Ivor    cock  1     Alfie and Bess
Jasper  cock  1     Alfie and Bess
Kitty   hen   1     Cedric and Dot
Lionel  cock  1     Cedric and Dot
Mabel   hen   1     Cedric and Dot
Ned     cock  1     Cedric and Dot
Type book NAME for one bird's page.

[year 1, autumn | 11 of 12 perches | 32 coins | next: show]
> book hugo
     \\|/
    .--.
  <( -  )
    )   '-.___
   /    .-----'-.
  (    ( %&%&%&% >====
   \    '------'/
    '-.______.-'
       |   |
      /|\ /|\
Hugo, a cock hatched in year 1
Looks: lace, squint, crest (63 points)
Sire: Alfie, of ordinary stock
Dam: Bess, of ordinary stock

              Gene    From sire  From dam  Copies  Evidence
Chromosome 1  lace    no         yes       1       its relatives
              squint  no         yes       1       its relatives
              red     no         yes       1       its parent Bess shows it
Chromosome 2  muffs   no         no        0       its looks
              webbed  no         no        0       its relatives
              pearl   ?          ?         0 or 1
Chromosome 3  crest   yes        yes       2       its looks
              wry     no         yes       1       its parent Bess shows it
* Sure to have a clean strand, with crest but not wry.

[year 1, autumn | 11 of 12 perches | 32 coins | next: show]
> book Alfie
    .--.
  <( o  )
    )   '-.___
   /    .-----'-.
  (    (   )  )  >====
   \    '------'/
    '-.______.-'
       |   |
      /|\ /|\
Alfie, a cock of ordinary stock, acquired in year 1 and since sold
Looks: plain (45 points)
Year 1, with Bess: Gus, Hugo, Ivor, Jasper

              Gene    From sire  From dam  Copies  Evidence
Chromosome 1  lace    no         no        0       its looks
              squint  no         no        0       its looks
              red     ?          ?         0 or 1
Chromosome 2  muffs   no         no        0       its looks
              webbed  no         no        0       it goes with muffs
              pearl   ?          ?         0 or 1
Chromosome 3  crest   ?          ?         1       its chick Gus shows it
              wry     ?          ?         1       its chick Gus shows it

[year 1, autumn | 11 of 12 perches | 32 coins | next: show]
You close the loft in year 1, with no champion yet.
