THE FANCY PIGEON LOFT (game 3)

You have 12 perches, six ordinary pigeons and a dream: a show champion,
with lace wings, muffs on its feet and a crest on its head.

But in ordinary birds each of those feathers lies on its chromosome right
beside a flaw, and the two are inherited together. Only a lucky crossover can
part them. Spot the chick that it happens in, and build your line on that bird.

Each spring, pair some birds and sell enough others to make room. Then hatch
the chicks, and go to the show. Try "pair Alfie Bess", "genes" or "help".

Name   Sex  Pts | lace  squint red   | muffs webbed pearl | crest wry
Alfie  cock  45 | -     -      ?     | -     -      ?     | ?     ?
Bess   hen   56 | SHOWS SHOWS  SHOWS | -     -      ?     | SHOWS SHOWS
Cedric cock  49 | -     -      ?     | HALF  must   ?     | ?     ?
Dot    hen   51 | SHOWS SHOWS  ?     | SHOWS SHOWS  ?     | ?     ?
Edgar  cock  52 | SHOWS SHOWS  ?     | HALF  must   ?     | ?     ?
Flora  hen   45 | -     -      ?     | -     -      ?     | ?     ?
SHOWS, HALF: you can see it   must: carries it unseen   ?: might   -: can't
*: sure to have a clean strand, with the feather but not its flaw

[year 1, spring | 6 of 12 perches | 25 coins | next: pair]
> market
The dealer has these ordinary birds:
Lot  Sex   Coins  Pts  Looks
1    cock  13     60   lace, squint, red, half muffs, crest, wry
2    hen   12     45   plain
3    cock  13     52   lace, squint, half muffs
4    hen   12     49   half muffs

[year 1, spring | 6 of 12 perches | 25 coins | next: pair]
> buy 2
You pay 12 coins, and name the bird Greta.
Name  Sex Pts | lace squint red | muffs webbed pearl | crest wry
Greta hen  45 | -    -      ?   | -     -      ?     | ?     ?

[year 1, spring | 7 of 12 perches | 13 coins | next: pair]
> market
The dealer has these ordinary birds:
Lot  Sex   Coins  Pts  Looks
1    cock  13     60   lace, squint, red, half muffs, crest, wry
3    cock  13     52   lace, squint, half muffs
4    hen   12     49   half muffs

[year 1, spring | 7 of 12 perches | 13 coins | next: pair]
> buy 2
That bird isn't for sale. Type market for the list.

[year 1, spring | 7 of 12 perches | 13 coins | next: pair]
> buy 5
That bird isn't for sale. Type market for the list.

[year 1, spring | 7 of 12 perches | 13 coins | next: pair]
> buy one
Type it like this: buy NUMBER

[year 1, spring | 7 of 12 perches | 13 coins | next: pair]
> buy 1
You pay 13 coins, and name the bird Hugo.
Name Sex  Pts | lace  squint red   | muffs webbed pearl | crest wry
Hugo cock  60 | SHOWS SHOWS  SHOWS | HALF  must   ?     | SHOWS SHOWS

[year 1, spring | 8 of 12 perches | 0 coins | next: pair]
> buy 3
That costs 13 coins, and you have 0.

[year 1, spring | 8 of 12 perches | 0 coins | next: pair]
> book Gus
No bird is called "Gus".

[year 1, spring | 8 of 12 perches | 0 coins | next: pair]
> book Greta
    .--.
  <( o  )
    )   '-.___
   /    .-----'-.
  (    (   )  )  >====
   \    '------'/
    '-.______.-'
       |   |
      /|\ /|\
Greta, a hen of ordinary stock, acquired in year 1
Looks: plain (45 points)

              Gene    From sire  From dam  Copies  Evidence
Chromosome 1  lace    no         no        0       its looks
              squint  no         no        0       its looks
              red     ?          ?         0 or 1
Chromosome 2  muffs   no         no        0       its looks
              webbed  no         no        0       it goes with muffs
              pearl   ?          ?         0 or 1
Chromosome 3  crest   ?          ?         0 or 1
              wry     ?          ?         0 or 1

[year 1, spring | 8 of 12 perches | 0 coins | next: pair]
> hatch
No birds were paired, so the summer passes quietly.

[year 1, autumn | 8 of 12 perches | 0 coins | next: show]
> show
The autumn show of year 1:
   60  your Hugo
   57  Colonel Pouter's bird
   50  Mrs. Tumbler's bird
   37  Young Squab's bird
Hugo comes first, and wins 10 coins.

Spring comes round, with 4 coins of pocket money.
Name   Sex  Pts | lace  squint red   | muffs webbed pearl | crest wry
Alfie  cock  45 | -     -      ?     | -     -      ?     | ?     ?
Bess   hen   56 | SHOWS SHOWS  SHOWS | -     -      ?     | SHOWS SHOWS
Cedric cock  49 | -     -      ?     | HALF  must   ?     | ?     ?
Dot    hen   51 | SHOWS SHOWS  ?     | SHOWS SHOWS  ?     | ?     ?
Edgar  cock  52 | SHOWS SHOWS  ?     | HALF  must   ?     | ?     ?
Flora  hen   45 | -     -      ?     | -     -      ?     | ?     ?
Greta  hen   45 | -     -      ?     | -     -      ?     | ?     ?
Hugo   cock  60 | SHOWS SHOWS  SHOWS | HALF  must   ?     | SHOWS SHOWS
SHOWS, HALF: you can see it   must: carries it unseen   ?: might   -: can't
*: sure to have a clean strand, with the feather but not its flaw

[year 2, spring | 8 of 12 perches | 14 coins | next: pair]
> market
The dealer has these ordinary birds:
Lot  Sex   Coins  Pts  Looks
1    cock  12     45   plain
2    hen   13     52   half muffs, crest, wry
3    cock  13     52   lace, squint, half muffs
4    hen   13     57   lace, squint, red, half muffs

[year 2, spring | 8 of 12 perches | 14 coins | next: pair]
You close the loft in year 2, with no champion yet.
