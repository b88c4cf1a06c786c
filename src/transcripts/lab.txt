THE FANCY PIGEON LOFT (game 3)

You have 12 perches, six ordinary pigeons and a dream: a show champion,
with lace wings, muffs on its feet and a crest on its head.

But in ordinary birds each of those feathers lies on its chromosome right
beside a flaw, and the two are inherited together. Only a lucky crossover can
part them. Spot the chick that it happens in, and build your line on that bird.

Each spring, pair some birds and sell enough others to make room. Then hatch
the chicks, and go to the show. Try "pair Alfie Bess", "genes" or "help".

Name   Sex  Pts | lace  squint red   | muffs webbed pearl | crest wry
Alfie  cock  45 | -     -      ?     | -     -      ?     | ?     ?
Bess   hen   56 | SHOWS SHOWS  SHOWS | -     -      ?     | SHOWS SHOWS
Cedric cock  49 | -     -      ?     | HALF  must   ?     | ?     ?
Dot    hen   51 | SHOWS SHOWS  ?     | SHOWS SHOWS  ?     | ?     ?
Edgar  cock  52 | SHOWS SHOWS  ?     | HALF  must   ?     | ?     ?
Flora  hen   45 | -     -      ?     | -     -      ?     | ?     ?
SHOWS, HALF: you can see it   must: carries it unseen   ?: might   -: can't
*: sure to have a clean strand, with the feather but not its flaw

[year 1, spring | 6 of 12 perches | 25 coins | next: pair]
> test Alfie lace
No need: the studbook says that Alfie has no copy of lace.

[year 1, spring | 6 of 12 perches | 25 coins | next: pair]
> test Alfie beak
There's no gene "beak". Type genes for the map.

[year 1, spring | 6 of 12 perches | 25 coins | next: pair]
> test Dot crest
The lab finds that Dot has no copy of crest. The studbook now has:
Name Sex Pts | lace  squint red | muffs webbed pearl | crest wry
Dot  hen  51 | SHOWS SHOWS  ?   | SHOWS SHOWS  ?     | -     -

[year 1, spring | 6 of 12 perches | 13 coins | next: pair]
> test Dot wry
No need: the studbook says that Dot has no copy of wry.

[year 1, spring | 6 of 12 perches | 13 coins | next: pair]
> test Cedric red
The lab finds that Cedric has no copy of red. The studbook now has:
Name   Sex  Pts | lace squint red | muffs webbed pearl | crest wry
Cedric cock  49 | -    -      -   | HALF  must   ?     | ?     ?

[year 1, spring | 6 of 12 perches | 1 coin | next: pair]
> test Edgar red
That costs 12 coins, and you have 1.

[year 1, spring | 6 of 12 perches | 1 coin | next: pair]
> book Dot
    .--.
  <( -  )
    )   '-.___
   /    .-----'-.
  (    ( %&%&%&% >====
   \    '------'/
    '-.______.-'
      ### ###
      /_\ /_\
Dot, a hen of ordinary stock, acquired in year 1
Looks: lace, squint, muffs, webbed (51 points)

              Gene    From sire  From dam  Copies  Evidence
Chromosome 1  lace    ?          ?         1 or 2
              squint  ?          ?         1 or 2
              red     ?          ?         0 or 1
Chromosome 2  muffs   yes        yes       2       its looks
              webbed  yes        yes       2       its looks
              pearl   ?          ?         0 or 1
Chromosome 3  crest   no         no        0       a lab test
              wry     no         no        0       it goes with crest

[year 1, spring | 6 of 12 perches | 1 coin | next: pair]
You close the loft in year 1, with no champion yet.
