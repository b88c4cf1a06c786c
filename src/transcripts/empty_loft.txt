THE FANCY PIGEON LOFT (game 3)

You have 12 perches, six ordinary pigeons and a dream: a show champion,
with lace wings, muffs on its feet and a crest on its head.

But in ordinary birds each of those feathers lies on its chromosome right
beside a flaw, and the two are inherited together. Only a lucky crossover can
part them. Spot the chick that it happens in, and build your line on that bird.

Each spring, pair some birds and sell enough others to make room. Then hatch
the chicks, and go to the show. Try "pair Alfie Bess", "genes" or "help".

Name   Sex  Pts | lace  squint red   | muffs webbed pearl | crest wry
Alfie  cock  45 | -     -      ?     | -     -      ?     | ?     ?
Bess   hen   56 | SHOWS SHOWS  SHOWS | -     -      ?     | SHOWS SHOWS
Cedric cock  49 | -     -      ?     | HALF  must   ?     | ?     ?
Dot    hen   51 | SHOWS SHOWS  ?     | SHOWS SHOWS  ?     | ?     ?
Edgar  cock  52 | SHOWS SHOWS  ?     | HALF  must   ?     | ?     ?
Flora  hen   45 | -     -      ?     | -     -      ?     | ?     ?
SHOWS, HALF: you can see it   must: carries it unseen   ?: might   -: can't
*: sure to have a clean strand, with the feather but not its flaw

[year 1, spring | 6 of 12 perches | 25 coins | next: pair]
> sell Alfie Cedric Edgar Flora Dot
You sell Alfie, Cedric, Edgar, Flora, Dot for 12 coins.

[year 1, spring | 1 of 12 perches | 37 coins | next: market, or hatch]
> loft
Name Sex Pts | lace  squint red   | muffs webbed pearl | crest wry
Bess hen  56 | SHOWS SHOWS  SHOWS | -     -      ?     | SHOWS SHOWS
SHOWS, HALF: you can see it   must: carries it unseen   ?: might   -: can't
*: sure to have a clean strand, with the feather but not its flaw
All of your birds show squint. A bird from the market may be free of it.
None of your birds carries muffs. Look for it at the market.
All of your birds show wry. A bird from the market may be free of it.

[year 1, spring | 1 of 12 perches | 37 coins | next: market, or hatch]
> sell Bess
You sell Bess for 3 coins.

[year 1, spring | 0 of 12 perches | 40 coins | next: market, or hatch]
> loft
The loft is empty.

[year 1, spring | 0 of 12 perches | 40 coins | next: market, or hatch]
> hatch
No birds were paired, so the summer passes quietly.

[year 1, autumn | 0 of 12 perches | 40 coins | next: show]
> show
The autumn show of year 1:
   57  Colonel Pouter's bird
   50  Mrs. Tumbler's bird
   37  Young Squab's bird
You had no bird to enter.

Spring comes round, with 4 coins of pocket money.
The loft is empty.

[year 2, spring | 0 of 12 perches | 44 coins | next: market, or hatch]
You close the loft in year 2, with no champion yet.
