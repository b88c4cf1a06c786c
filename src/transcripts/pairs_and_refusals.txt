THE FANCY PIGEON LOFT (game 3)

You have 12 perches, six ordinary pigeons and a dream: a show champion,
with lace wings, muffs on its feet and a crest on its head.

But in ordinary birds each of those feathers lies on its chromosome right
beside a flaw, and the two are inherited together. Only a lucky crossover can
part them. Spot the chick that it happens in, and build your line on that bird.

Each spring, pair some birds and sell enough others to make room. Then hatch
the chicks, and go to the show. Try "pair Alfie Bess", "genes" or "help".

Name   Sex  Pts | lace  squint red   | muffs webbed pearl | crest wry
Alfie  cock  45 | -     -      ?     | -     -      ?     | ?     ?
Bess   hen   56 | SHOWS SHOWS  SHOWS | -     -      ?     | SHOWS SHOWS
Cedric cock  49 | -     -      ?     | HALF  must   ?     | ?     ?
Dot    hen   51 | SHOWS SHOWS  ?     | SHOWS SHOWS  ?     | ?     ?
Edgar  cock  52 | SHOWS SHOWS  ?     | HALF  must   ?     | ?     ?
Flora  hen   45 | -     -      ?     | -     -      ?     | ?     ?
SHOWS, HALF: you can see it   must: carries it unseen   ?: might   -: can't
*: sure to have a clean strand, with the feather but not its flaw

[year 1, spring | 6 of 12 perches | 25 coins | next: pair]
> pair Bess Alfie 6
Alfie and Bess are paired, for 6 chicks.

[year 1, spring | 6 of 12 perches | 25 coins | next: hatch 6]
> pair Cedric Dot 3
The pairs and their chicks would need more than 12 perches. Try fewer chicks.

[year 1, spring | 6 of 12 perches | 25 coins | next: hatch 6]
> pair Cedric Dot 2
Cedric and Dot are paired, for 2 chicks.

[year 1, spring | 6 of 12 perches | 25 coins | next: sell 2]
> sell Edgar Bess
Bess is paired. You can unpair first.

[year 1, spring | 6 of 12 perches | 25 coins | next: sell 2]
> hatch
There's no room. Sell 2 birds first.

[year 1, spring | 6 of 12 perches | 25 coins | next: sell 2]
> unpair Edgar
Edgar isn't paired.

[year 1, spring | 6 of 12 perches | 25 coins | next: sell 2]
> unpair DOT
Cedric and Dot are no longer paired.

[year 1, spring | 6 of 12 perches | 25 coins | next: hatch 6]
>
[year 1, spring | 6 of 12 perches | 25 coins | next: hatch 6]
> loft
Name   Sex  Pts | lace  squint red   | muffs webbed pearl | crest wry
Alfie  cock  45 | -     -      ?     | -     -      ?     | ?     ?
Bess   hen   56 | SHOWS SHOWS  SHOWS | -     -      ?     | SHOWS SHOWS
Cedric cock  49 | -     -      ?     | HALF  must   ?     | ?     ?
Dot    hen   51 | SHOWS SHOWS  ?     | SHOWS SHOWS  ?     | ?     ?
Edgar  cock  52 | SHOWS SHOWS  ?     | HALF  must   ?     | ?     ?
Flora  hen   45 | -     -      ?     | -     -      ?     | ?     ?
SHOWS, HALF: you can see it   must: carries it unseen   ?: might   -: can't
*: sure to have a clean strand, with the feather but not its flaw
Alfie and Bess are paired, for 6 chicks.

[year 1, spring | 6 of 12 perches | 25 coins | next: hatch 6]
> show
The show is in autumn, after you hatch this year's chicks.

[year 1, spring | 6 of 12 perches | 25 coins | next: hatch 6]
> coo
There's no command "coo". Type help for the list.

[year 1, spring | 6 of 12 perches | 25 coins | next: hatch 6]
> hatch
The eggs hatch, and by summer's end the chicks are in full feather.
  Alfie and Bess raised Gus, Hugo, Ivor, Jasper, Kitty, Lionel.

Name   Sex  Pts | lace  squint red  | muffs webbed pearl | crest  wry
Gus    cock  51 | SHOWS SHOWS  must | -     -      ?     | SHOWS  SHOWS
Hugo   cock  63 | SHOWS SHOWS  must | -     -      ?     | SHOWS* must
Ivor   cock  48 | SHOWS SHOWS  must | -     -      ?     | must   must
Jasper cock  51 | SHOWS SHOWS  must | -     -      ?     | SHOWS  SHOWS
Kitty  hen   51 | SHOWS SHOWS  must | -     -      ?     | SHOWS  SHOWS
Lionel cock  36 | SHOWS SHOWS  must | -     -      ?     | must   SHOWS
A lucky crossover shows up! Hugo has a strand with crest but not wry.

[year 1, autumn | 12 of 12 perches | 25 coins | next: show]
> pair Cedric Dot
That has to wait for spring. The show comes first.

[year 1, autumn | 12 of 12 perches | 25 coins | next: show]
> buy 1
There's no room. Sell 1 bird first.

[year 1, autumn | 12 of 12 perches | 25 coins | next: show]
> quit
You close the loft in year 1, with no champion yet.
> loft
