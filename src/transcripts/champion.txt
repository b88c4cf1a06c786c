THE FANCY PIGEON LOFT (game 148)

You have 12 perches, six ordinary pigeons and a dream: a show champion,
with lace wings, muffs on its feet and a crest on its head.

But in ordinary birds each of those feathers lies on its chromosome right
beside a flaw, and the two are inherited together. Only a lucky crossover can
part them. Spot the chick that it happens in, and build your line on that bird.

Each spring, pair some birds and sell enough others to make room. Then hatch
the chicks, and go to the show. Try "pair Alfie Bess", "genes" or "help".

Name   Sex  Pts | lace  squint red   | muffs webbed pearl | crest wry
Alfie  cock  48 | -     -      ?     | SHOWS SHOWS  ?     | ?     ?
Bess   hen   45 | -     -      ?     | -     -      ?     | ?     ?
Cedric cock  45 | -     -      ?     | -     -      ?     | ?     ?
Dot    hen   48 | SHOWS SHOWS  ?     | -     -      ?     | ?     ?
Edgar  cock  57 | SHOWS SHOWS  ?     | HALF  must   SHOWS | ?     ?
Flora  hen   57 | SHOWS SHOWS  SHOWS | HALF  must   ?     | ?     ?
SHOWS, HALF: you can see it   must: carries it unseen   ?: might   -: can't
*: sure to have a clean strand, with the feather but not its flaw

[year 1, spring | 6 of 12 perches | 25 coins | next: pair]
> pair Edgar Flora 4
Edgar and Flora are paired, for 4 chicks.

[year 1, spring | 6 of 12 perches | 25 coins | next: hatch 4]
> pair Cedric Dot 4
Cedric and Dot are paired, for 4 chicks.

[year 1, spring | 6 of 12 perches | 25 coins | next: sell 2]
> sell Alfie Bess
You sell Alfie, Bess for 4 coins.

[year 1, spring | 4 of 12 perches | 29 coins | next: hatch 8]
> hatch
The eggs hatch, and by summer's end the chicks are in full feather.
  Edgar and Flora raised Greta, Hattie, Ivor, June.
  Cedric and Dot raised Kitty, Lottie, Monty, Nell.

Name   Sex  Pts | lace  squint red  | muffs webbed pearl | crest wry
Greta  hen   48 | SHOWS SHOWS  must | -     ?      must  | ?     ?
Hattie hen   45 | -     -      must | -     ?      must  | ?     ?
Ivor   cock  37 | -     -      must | HALF  SHOWS  must  | ?     ?
June   hen   52 | SHOWS SHOWS  must | HALF  ?      must  | ?     ?
Kitty  hen   51 | SHOWS SHOWS  ?    | -     -      ?     | SHOWS SHOWS
Lottie hen   51 | SHOWS SHOWS  ?    | -     -      ?     | SHOWS SHOWS
Monty  cock  48 | SHOWS SHOWS  ?    | -     -      ?     | ?     ?
Nell   hen   48 | SHOWS SHOWS  ?    | -     -      ?     | ?     ?

[year 1, autumn | 12 of 12 perches | 29 coins | next: show]
> show
The autumn show of year 1:
   57  your Flora
   54  Colonel Pouter's bird
   53  Mrs. Tumbler's bird
   38  Young Squab's bird
Flora comes first, and wins 10 coins.

Spring comes round, with 4 coins of pocket money.
Name   Sex  Pts | lace  squint red   | muffs webbed pearl | crest wry
Cedric cock  45 | -     -      ?     | -     -      ?     | must  must
Dot    hen   48 | SHOWS SHOWS  ?     | -     -      ?     | must  must
Edgar  cock  57 | SHOWS SHOWS  ?     | HALF  must   SHOWS | ?     ?
Flora  hen   57 | SHOWS SHOWS  SHOWS | HALF  must   ?     | ?     ?
Greta  hen   48 | SHOWS SHOWS  must  | -     ?      must  | ?     ?
Hattie hen   45 | -     -      must  | -     ?      must  | ?     ?
Ivor   cock  37 | -     -      must  | HALF  SHOWS  must  | ?     ?
June   hen   52 | SHOWS SHOWS  must  | HALF  ?      must  | ?     ?
Kitty  hen   51 | SHOWS SHOWS  ?     | -     -      ?     | SHOWS SHOWS
Lottie hen   51 | SHOWS SHOWS  ?     | -     -      ?     | SHOWS SHOWS
Monty  cock  48 | SHOWS SHOWS  ?     | -     -      ?     | ?     ?
Nell   hen   48 | SHOWS SHOWS  ?     | -     -      ?     | ?     ?
SHOWS, HALF: you can see it   must: carries it unseen   ?: might   -: can't
*: sure to have a clean strand, with the feather but not its flaw

[year 2, spring | 12 of 12 perches | 43 coins | next: pair]
> pair Edgar Dot 4
Edgar and Dot are paired, for 4 chicks.

[year 2, spring | 12 of 12 perches | 43 coins | next: sell 4]
> pair Cedric June 4
Cedric and June are paired, for 4 chicks.

[year 2, spring | 12 of 12 perches | 43 coins | next: sell 8]
> sell Hattie Ivor Kitty Lottie Greta Monty Nell Flora
You sell Hattie, Ivor, Kitty, Lottie, Greta, Monty, Nell, Flora for 19 coins.

[year 2, spring | 4 of 12 perches | 62 coins | next: hatch 8]
> hatch
The eggs hatch, and by summer's end the chicks are in full feather.
  Edgar and Dot raised Olive, Polly, Queeny, Rufus.
  Cedric and June raised Sadie, Tilly, Ulric, Victor.

Name   Sex  Pts | lace   squint red   | muffs webbed pearl | crest  wry
Olive  hen   56 | SHOWS  SHOWS  ?     | -     ?      SHOWS | SHOWS  SHOWS
Polly  hen   51 | SHOWS  SHOWS  ?     | -     ?      must  | SHOWS  SHOWS
Queeny hen   60 | SHOWS  SHOWS  ?     | HALF  ?      SHOWS | SHOWS  SHOWS
Rufus  cock  55 | SHOWS  SHOWS  ?     | HALF  ?      must  | SHOWS  SHOWS
Sadie  hen   69 | SHOWS* -      SHOWS | HALF  ?      ?     | ?      ?
Tilly  hen   45 | -      -      ?     | -     ?      ?     | ?      ?
Ulric  cock  48 | SHOWS  SHOWS  ?     | -     ?      ?     | ?      ?
Victor cock  64 | -      -      ?     | HALF  ?      ?     | SHOWS* ?
A lucky crossover shows up! Sadie has a strand with lace but not squint.
A lucky crossover shows up! Victor has a strand with crest but not wry.

[year 2, autumn | 12 of 12 perches | 62 coins | next: show]
> show
The autumn show of year 2:
   69  your Sadie
   63  Colonel Pouter's bird
   53  Mrs. Tumbler's bird
   46  Young Squab's bird
Sadie comes first, and wins 10 coins.

Spring comes round, with 4 coins of pocket money.
Name   Sex  Pts | lace   squint red   | muffs webbed pearl | crest  wry
Cedric cock  45 | -      -      must  | -     -      ?     | must   must
Dot    hen   48 | SHOWS  SHOWS  ?     | -     -      must  | must   must
Edgar  cock  57 | SHOWS  SHOWS  ?     | HALF  must   SHOWS | must   must
June   hen   52 | SHOWS  SHOWS  must  | HALF  ?      must  | must   ?
Olive  hen   56 | SHOWS  SHOWS  ?     | -     ?      SHOWS | SHOWS  SHOWS
Polly  hen   51 | SHOWS  SHOWS  ?     | -     ?      must  | SHOWS  SHOWS
Queeny hen   60 | SHOWS  SHOWS  ?     | HALF  ?      SHOWS | SHOWS  SHOWS
Rufus  cock  55 | SHOWS  SHOWS  ?     | HALF  ?      must  | SHOWS  SHOWS
Sadie  hen   69 | SHOWS* -      SHOWS | HALF  ?      ?     | ?      ?
Tilly  hen   45 | -      -      ?     | -     ?      ?     | ?      ?
Ulric  cock  48 | SHOWS  SHOWS  ?     | -     ?      ?     | ?      ?
Victor cock  64 | -      -      ?     | HALF  ?      ?     | SHOWS* ?
SHOWS, HALF: you can see it   must: carries it unseen   ?: might   -: can't
*: sure to have a clean strand, with the feather but not its flaw

[year 3, spring | 12 of 12 perches | 76 coins | next: pair]
> pair Victor Sadie 4
Victor and Sadie are paired, for 4 chicks.

[year 3, spring | 12 of 12 perches | 76 coins | next: sell 4]
> pair Edgar June 4
Edgar and June are paired, for 4 chicks.

[year 3, spring | 12 of 12 perches | 76 coins | next: sell 8]
> sell Tilly Olive Polly Ulric Cedric Queeny Rufus Dot
You sell Tilly, Olive, Polly, Ulric, Cedric, Queeny, Rufus, Dot for 20 coins.

[year 3, spring | 4 of 12 perches | 96 coins | next: hatch 8]
> hatch
The eggs hatch, and by summer's end the chicks are in full feather.
  Victor and Sadie raised Winnie, Xavier, Yvette, Zeke.
  Edgar and June raised Amos, Bruno, Cora, Daisy.

Name   Sex  Pts | lace   squint red  | muffs  webbed pearl | crest  wry
Winnie hen   52 | -      -      must | HALF   ?      ?     | SHOWS  SHOWS
Xavier cock  90 | SHOWS* -      must | SHOWS* ?      ?     | SHOWS* ?
Yvette hen   64 | SHOWS* -      must | HALF   ?      ?     | must   ?
Zeke   cock  64 | SHOWS* -      must | HALF   ?      ?     | must   ?
Amos   cock  60 | SHOWS  SHOWS  ?    | HALF   ?      SHOWS | SHOWS  SHOWS
Bruno  cock  24 | -      SHOWS  ?    | SHOWS  SHOWS  must  | ?      SHOWS
Cora   hen   51 | SHOWS  SHOWS  ?    | SHOWS  SHOWS  must  | ?      ?
Daisy  hen   56 | SHOWS  SHOWS  ?    | SHOWS  SHOWS  SHOWS | ?      ?
A lucky crossover shows up! Xavier has a strand with muffs but not webbed.

[year 3, autumn | 12 of 12 perches | 96 coins | next: show]
> show
The autumn show of year 3:
   90  your Xavier
   57  Colonel Pouter's bird
   57  Mrs. Tumbler's bird
   42  Young Squab's bird

     \\|/
    .--.
  <( o  )
    )   '-.___
   /    .-----'-.
  (    ( %&%&%&% >====
   \    '------'/
    '-.______.-'
      ### ###
      /|\ /|\

*** Xavier is SHOW CHAMPION, and wins 25 coins! ***
Breed in red and pearl for a perfect 100, or quit while you're ahead.

Spring comes round, with 4 coins of pocket money.
Name   Sex  Pts | lace   squint red   | muffs  webbed pearl | crest  wry
Edgar  cock  57 | SHOWS  SHOWS  ?     | HALF   must   SHOWS | must   must
June   hen   52 | SHOWS  SHOWS  must  | HALF   must   must  | must   must
Sadie  hen   69 | SHOWS* -      SHOWS | HALF   ?      ?     | must   must
Victor cock  64 | -      -      ?     | HALF   ?      ?     | SHOWS* must
Winnie hen   52 | -      -      must  | HALF   ?      ?     | SHOWS  SHOWS
Xavier cock  90 | SHOWS* -      must  | SHOWS* ?      ?     | SHOWS* ?
Yvette hen   64 | SHOWS* -      must  | HALF   ?      ?     | must   ?
Zeke   cock  64 | SHOWS* -      must  | HALF   ?      ?     | must   ?
Amos   cock  60 | SHOWS  SHOWS  ?     | HALF   ?      SHOWS | SHOWS  SHOWS
Bruno  cock  24 | -      SHOWS  ?     | SHOWS  SHOWS  must  | ?      SHOWS
Cora   hen   51 | SHOWS  SHOWS  ?     | SHOWS  SHOWS  must  | ?      ?
Daisy  hen   56 | SHOWS  SHOWS  ?     | SHOWS  SHOWS  SHOWS | ?      ?
SHOWS, HALF: you can see it   must: carries it unseen   ?: might   -: can't
*: sure to have a clean strand, with the feather but not its flaw

[year 4, spring | 12 of 12 perches | 125 coins | next: pair]
> quit
You close the loft. Your first champion was Xavier, in year 3.
