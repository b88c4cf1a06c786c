// The owner's examples of `odds` with no name, which charts the loft.
import ../game { Game }
import ../helpers/games { after, ask }
import ../helpers/lofts {
  first_autumn, inbred_loft, parents_cleared_first, parents_cleared_later, sire_cleared, two_pairs,
}
import ../helpers/printed { charted }

test "the odds of the first loft" {
  expect ask(Game.new(3), "odds") == """
    Your loft, as estimated from the studbook:
    Name   Sex  Pts | lace  squint red   | muffs webbed pearl | crest wry
    Alfie  cock  45 | -     -      50%   | -     -      50%   | 50%   50%
    Bess   hen   56 | SHOWS SHOWS  SHOWS | -     -      50%   | SHOWS SHOWS
    Cedric cock  49 | -     -      50%   | HALF  must   50%   | 50%   50%
    Dot    hen   51 | SHOWS SHOWS  50%   | SHOWS SHOWS  50%   | 50%   50%
    Edgar  cock  52 | SHOWS SHOWS  50%   | HALF  must   50%   | 50%   50%
    Flora  hen   45 | -     -      50%   | -     -      50%   | 50%   50%
    SHOWS, HALF: you can see it   must: carries it unseen   %: might   -: can't
    *: sure to have a clean strand, with the feather but not its flaw
    """
}

test "the odds of an empty loft, and of one bird with no hints" {
  empty = after(Game.new(3), ["sell Alfie Bess Cedric Dot Edgar Flora"])
  expect ask(empty, "odds") == "The loft is empty."
  expect ask(after(empty, ["buy 1"]), "odds") == """
    Your loft, as estimated from the studbook:
    Name Sex  Pts | lace  squint red   | muffs webbed pearl | crest wry
    Gus  cock  60 | SHOWS SHOWS  SHOWS | HALF  must   50%   | SHOWS SHOWS
    SHOWS, HALF: you can see it   must: carries it unseen   %: might   -: can't
    *: sure to have a clean strand, with the feather but not its flaw
    """
}

test "the loft's odds leave out the pairs" {
  expect ask(after(two_pairs(), ["sell Edgar Flora"]), "ODDS") == """
    Your loft, as estimated from the studbook:
    Name   Sex  Pts | lace  squint red   | muffs webbed pearl | crest wry
    Alfie  cock  45 | -     -      50%   | -     -      50%   | 50%   50%
    Bess   hen   56 | SHOWS SHOWS  SHOWS | -     -      50%   | SHOWS SHOWS
    Cedric cock  49 | -     -      50%   | HALF  must   50%   | 50%   50%
    Dot    hen   51 | SHOWS SHOWS  50%   | SHOWS SHOWS  50%   | 50%   50%
    SHOWS, HALF: you can see it   must: carries it unseen   %: might   -: can't
    *: sure to have a clean strand, with the feather but not its flaw
    """
}

test "the loft's odds work in autumn, and leave the loft's chart as it was" {
  game = first_autumn()
  expect ask(game, "odds") == """
    Your loft, as estimated from the studbook:
    Name   Sex  Pts | lace  squint red   | muffs webbed pearl | crest  wry
    Alfie  cock  45 | -     -      10%   | -     -      40%   | must   must
    Bess   hen   56 | SHOWS SHOWS  SHOWS | -     -      40%   | SHOWS  SHOWS
    Cedric cock  49 | -     -      40%   | HALF  must   40%   | 40%    40%
    Dot    hen   51 | SHOWS SHOWS  40%   | SHOWS SHOWS  40%   | 40%    40%
    Gus    cock  51 | SHOWS SHOWS  must  | -     -      40%   | SHOWS  SHOWS
    Hugo   cock  63 | SHOWS SHOWS  must  | -     -      40%   | SHOWS* must
    Ivor   cock  48 | SHOWS SHOWS  must  | -     -      40%   | must   must
    Jasper cock  51 | SHOWS SHOWS  must  | -     -      40%   | SHOWS  SHOWS
    Kitty  hen   48 | -     -      40%   | SHOWS SHOWS  40%   | 40%    40%
    Lionel cock  51 | SHOWS SHOWS  40%   | SHOWS SHOWS  40%   | 40%    40%
    Mabel  hen   52 | SHOWS SHOWS  40%   | HALF  must   40%   | 40%    40%
    Ned    cock  52 | SHOWS SHOWS  40%   | HALF  must   40%   | 40%    40%
    SHOWS, HALF: you can see it   must: carries it unseen   %: might   -: can't
    *: sure to have a clean strand, with the feather but not its flaw
    """
  expect ask(game, "loft") == """
    Name   Sex  Pts | lace  squint red   | muffs webbed pearl | crest  wry
    Alfie  cock  45 | -     -      ?     | -     -      ?     | must   must
    Bess   hen   56 | SHOWS SHOWS  SHOWS | -     -      ?     | SHOWS  SHOWS
    Cedric cock  49 | -     -      ?     | HALF  must   ?     | ?      ?
    Dot    hen   51 | SHOWS SHOWS  ?     | SHOWS SHOWS  ?     | ?      ?
    Gus    cock  51 | SHOWS SHOWS  must  | -     -      ?     | SHOWS  SHOWS
    Hugo   cock  63 | SHOWS SHOWS  must  | -     -      ?     | SHOWS* must
    Ivor   cock  48 | SHOWS SHOWS  must  | -     -      ?     | must   must
    Jasper cock  51 | SHOWS SHOWS  must  | -     -      ?     | SHOWS  SHOWS
    Kitty  hen   48 | -     -      ?     | SHOWS SHOWS  ?     | ?      ?
    Lionel cock  51 | SHOWS SHOWS  ?     | SHOWS SHOWS  ?     | ?      ?
    Mabel  hen   52 | SHOWS SHOWS  ?     | HALF  must   ?     | ?      ?
    Ned    cock  52 | SHOWS SHOWS  ?     | HALF  must   ?     | ?      ?
    SHOWS, HALF: you can see it   must: carries it unseen   ?: might   -: can't
    *: sure to have a clean strand, with the feather but not its flaw
    """
}

test "a lab test changes the loft's odds, and a sale only takes rows away" {
  tested = after(first_autumn(), ["test Dot crest"])
  expect ask(tested, "odds") == """
    Your loft, as estimated from the studbook:
    Name   Sex  Pts | lace  squint red   | muffs webbed pearl | crest  wry
    Alfie  cock  45 | -     -      10%   | -     -      40%   | must   must
    Bess   hen   56 | SHOWS SHOWS  SHOWS | -     -      40%   | SHOWS  SHOWS
    Cedric cock  49 | -     -      40%   | HALF  must   40%   | 50%    50%
    Dot    hen   51 | SHOWS SHOWS  40%   | SHOWS SHOWS  40%   | -      -
    Gus    cock  51 | SHOWS SHOWS  must  | -     -      40%   | SHOWS  SHOWS
    Hugo   cock  63 | SHOWS SHOWS  must  | -     -      40%   | SHOWS* must
    Ivor   cock  48 | SHOWS SHOWS  must  | -     -      40%   | must   must
    Jasper cock  51 | SHOWS SHOWS  must  | -     -      40%   | SHOWS  SHOWS
    Kitty  hen   48 | -     -      40%   | SHOWS SHOWS  40%   | 30%    30%
    Lionel cock  51 | SHOWS SHOWS  40%   | SHOWS SHOWS  40%   | 30%    30%
    Mabel  hen   52 | SHOWS SHOWS  40%   | HALF  must   40%   | 30%    30%
    Ned    cock  52 | SHOWS SHOWS  40%   | HALF  must   40%   | 30%    30%
    SHOWS, HALF: you can see it   must: carries it unseen   %: might   -: can't
    *: sure to have a clean strand, with the feather but not its flaw
    """
  expect ask(after(tested, ["sell Dot Cedric Gus Ivor"]), "odds") == """
    Your loft, as estimated from the studbook:
    Name   Sex  Pts | lace  squint red   | muffs webbed pearl | crest  wry
    Alfie  cock  45 | -     -      10%   | -     -      40%   | must   must
    Bess   hen   56 | SHOWS SHOWS  SHOWS | -     -      40%   | SHOWS  SHOWS
    Hugo   cock  63 | SHOWS SHOWS  must  | -     -      40%   | SHOWS* must
    Jasper cock  51 | SHOWS SHOWS  must  | -     -      40%   | SHOWS  SHOWS
    Kitty  hen   48 | -     -      40%   | SHOWS SHOWS  40%   | 30%    30%
    Lionel cock  51 | SHOWS SHOWS  40%   | SHOWS SHOWS  40%   | 30%    30%
    Mabel  hen   52 | SHOWS SHOWS  40%   | HALF  must   40%   | 30%    30%
    Ned    cock  52 | SHOWS SHOWS  40%   | HALF  must   40%   | 30%    30%
    SHOWS, HALF: you can see it   must: carries it unseen   %: might   -: can't
    *: sure to have a clean strand, with the feather but not its flaw
    """
}

test "exactly 25% is charted as 30%" {
  game = after(Game.new(4), ["test Alfie crest", "pair Alfie Flora 2", "hatch"])
  expect ask(game, "odds") == """
    Your loft, as estimated from the studbook:
    Name   Sex  Pts | lace  squint red   | muffs webbed pearl | crest wry
    Alfie  cock  50 | -     -      SHOWS | -     -      40%   | -     -
    Bess   hen   51 | SHOWS SHOWS  50%   | -     -      50%   | SHOWS SHOWS
    Cedric cock  49 | -     -      50%   | HALF  must   50%   | 50%   50%
    Dot    hen   52 | SHOWS SHOWS  50%   | HALF  must   50%   | 50%   50%
    Edgar  cock  48 | -     -      50%   | -     -      50%   | SHOWS SHOWS
    Flora  hen   51 | SHOWS SHOWS  20%   | SHOWS SHOWS  40%   | 50%   50%
    Gus    cock  49 | -     -      must  | HALF  must   40%   | 30%   30%
    Hugo   cock  52 | SHOWS SHOWS  must  | HALF  must   40%   | 30%   30%
    SHOWS, HALF: you can see it   must: carries it unseen   %: might   -: can't
    *: sure to have a clean strand, with the feather but not its flaw
    """
}

test "Lottie's wry is rounded just once, to 20%, though her own odds say 25%" {
  var game = after(Game.new(13), ["pair Edgar Flora 3", "pair Cedric Dot 3", "hatch", "show"])
  game = after(game, ["pair Jasper Lottie 3", "pair Ivor Kitty 3"])
  game = after(game, ["sell Alfie Bess Cedric Dot Edgar Flora", "hatch"])
  expect ask(game, "odds") == """
    Your loft, as estimated from the studbook:
    Name   Sex  Pts | lace  squint red   | muffs  webbed pearl | crest  wry
    Gus    cock  48 | SHOWS SHOWS  40%   | -      10%    40%   | 40%    40%
    Hugo   cock  45 | -     -      40%   | -      10%    40%   | 40%    40%
    Ivor   cock  49 | -     -      30%   | HALF   must   20%   | 10%    10%
    Jasper cock  64 | -     -      must  | HALF   10%    must  | SHOWS* 90%
    Kitty  hen   51 | -     -      60%   | SHOWS  SHOWS  must  | SHOWS  SHOWS
    Lottie hen   41 | -     SHOWS  SHOWS | SHOWS  SHOWS  must  | 20%    20%
    Mabel  hen   53 | -     SHOWS  must  | SHOWS* must   SHOWS | must   50%
    Nell   hen   53 | -     SHOWS  SHOWS | SHOWS* must   70%   | must   50%
    Olive  hen   70 | -     -      SHOWS | SHOWS* must   SHOWS | must   50%
    Percy  cock  48 | -     -      40%   | SHOWS  SHOWS  60%   | must   must
    Quill  cock  48 | -     -      40%   | SHOWS  SHOWS  60%   | must   must
    Rufus  cock  48 | -     -      40%   | SHOWS  SHOWS  60%   | must   must
    SHOWS, HALF: you can see it   must: carries it unseen   %: might   -: can't
    *: sure to have a clean strand, with the feather but not its flaw
    """
  expect ask(game, "odds Lottie") == """
    The genes of Lottie, as estimated from the studbook:
    Gene    No copy  One copy  Two copies
    lace    sure     never     never
    squint  never    sure      never
    red     never    never     sure
    muffs   never    never     sure
    webbed  never    never     sure
    pearl   never    sure      never
    crest   82%      18%       never
    wry     75%      25%       never
    Clean strand: lace never, muffs never, crest 3%
    """
}

test "a hen is charted as a likely carrier, once her chick's sire has been cleared" {
  expect ask(sire_cleared(), "odds") == """
    Your loft, as estimated from the studbook:
    Name   Sex  Pts | lace  squint red   | muffs webbed pearl | crest  wry
    Alfie  cock  52 | SHOWS SHOWS  50%   | HALF  must   50%   | 50%    50%
    Bess   hen   48 | SHOWS SHOWS  50%   | -     -      50%   | 50%    50%
    Cedric cock  49 | -     -      <5%   | HALF  must   must  | <5%    <5%
    Dot    hen   57 | -     -      SHOWS | HALF  must   must  | SHOWS  SHOWS
    Flora  hen   45 | -     -      50%   | -     -      10%   | >90%   >90%
    Hugo   cock  49 | -     -      10%   | HALF  must   40%   | must   40%
    Mabel  hen   49 | -     -      must  | HALF  90%    70%   | must   must
    Ned    cock  48 | -     -      must  | SHOWS SHOWS  70%   | must   must
    Olive  hen   48 | -     -      must  | SHOWS SHOWS  70%   | must   must
    Polly  hen   48 | -     -      must  | SHOWS SHOWS  70%   | must   must
    Sadie  hen   64 | -     -      must  | HALF  90%    60%   | SHOWS* must
    Tilly  hen   48 | -     -      must  | SHOWS SHOWS  50%   | must   must
    SHOWS, HALF: you can see it   must: carries it unseen   %: might   -: can't
    *: sure to have a clean strand, with the feather but not its flaw
    """
}

test "the chicks of two cleared parents are cleared" {
  expect ask(parents_cleared_first(), "odds") == """
    Your loft, as estimated from the studbook:
    Name   Sex  Pts | lace  squint red   | muffs webbed pearl | crest wry
    Alfie  cock  50 | -     -      SHOWS | -     -      30%   | <5%   <5%
    Bess   hen   51 | SHOWS SHOWS  must  | -     -      40%   | SHOWS SHOWS
    Cedric cock  49 | -     -      50%   | HALF  must   50%   | 50%   50%
    Dot    hen   52 | SHOWS SHOWS  50%   | HALF  must   50%   | 50%   50%
    Edgar  cock  48 | -     -      50%   | -     -      50%   | SHOWS SHOWS
    Flora  hen   51 | SHOWS SHOWS  10%   | SHOWS SHOWS  40%   | -     -
    Gus    cock  53 | SHOWS SHOWS  SHOWS | -     -      40%   | must  must
    Hugo   cock  53 | SHOWS SHOWS  SHOWS | -     -      40%   | must  must
    Monty  cock  52 | SHOWS SHOWS  must  | HALF  must   40%   | <5%   <5%
    Ned    cock  37 | -     SHOWS  must  | HALF  must   40%   | <5%   <5%
    Otto   cock  49 | -     -      must  | HALF  must   40%   | <5%   <5%
    Percy  cock  52 | SHOWS SHOWS  must  | HALF  must   40%   | <5%   <5%
    SHOWS, HALF: you can see it   must: carries it unseen   %: might   -: can't
    *: sure to have a clean strand, with the feather but not its flaw
    """
}

test "a later test mating clears the chicks too, even once that pair is sold" {
  game = parents_cleared_later()
  chart = ask(game, "odds")
  expect ["Alfie", "Flora", "Gus", "Hugo"].map(bird => charted(chart, bird, :wry))
    == ["<5%", "-", "<5%", "<5%"]
  expect ask(after(game, ["sell Alfie Bess"]), "odds") == """
    Your loft, as estimated from the studbook:
    Name   Sex  Pts | lace  squint red   | muffs webbed pearl | crest wry
    Edgar  cock  48 | -     -      50%   | -     -      50%   | SHOWS SHOWS
    Flora  hen   51 | SHOWS SHOWS  20%   | SHOWS SHOWS  50%   | -     -
    Gus    cock  49 | -     -      must  | HALF  must   40%   | <5%   <5%
    Hugo   cock  52 | SHOWS SHOWS  must  | HALF  must   40%   | <5%   <5%
    Ivor   cock  48 | SHOWS SHOWS  must  | -     -      40%   | must  must
    Jasper cock  53 | SHOWS SHOWS  SHOWS | -     -      40%   | must  must
    Kit    cock  48 | SHOWS SHOWS  must  | -     -      40%   | must  must
    Lottie hen   48 | SHOWS SHOWS  must  | -     -      40%   | must  must
    Monty  cock  53 | SHOWS SHOWS  SHOWS | -     -      40%   | must  must
    Ned    cock  48 | SHOWS SHOWS  must  | -     -      40%   | must  must
    SHOWS, HALF: you can see it   must: carries it unseen   %: might   -: can't
    *: sure to have a clean strand, with the feather but not its flaw
    """
}

test "the odds of an inbred loft, before and after a lab test" {
  game = inbred_loft()
  expect ask(game, "odds") == """
    Your loft, as estimated from the studbook:
    Name   Sex  Pts | lace   squint red   | muffs  webbed pearl | crest wry
    Tilly  hen   57 | SHOWS  SHOWS  SHOWS | HALF   must   20%   | 20%   20%
    Xavier cock  69 | SHOWS* -      SHOWS | HALF   must   50%   | 20%   20%
    Zeke   cock  75 | SHOWS* -      must  | SHOWS* must   must  | 20%   20%
    Bonnie hen   62 | SHOWS  SHOWS  SHOWS | HALF   must   SHOWS | 20%   20%
    Ernie  cock  68 | SHOWS* -      must  | SHOWS  SHOWS  SHOWS | 20%   20%
    Fern   hen   53 | -      -      SHOWS | SHOWS  SHOWS  must  | 20%   20%
    Giles  cock  80 | SHOWS* -      must  | SHOWS* 90%    SHOWS | 20%   20%
    Horace cock  63 | SHOWS  SHOWS  must  | SHOWS* 90%    must  | 20%   20%
    Igor   cock  69 | SHOWS* -      SHOWS | HALF   90%    40%   | 20%   20%
    Jonah  cock  57 | SHOWS  SHOWS  SHOWS | HALF   90%    40%   | 20%   20%
    Kay    hen   54 | -      -      SHOWS | HALF   90%    40%   | 20%   20%
    Lulu   hen   65 | -      -      SHOWS | SHOWS* 90%    40%   | 20%   20%
    SHOWS, HALF: you can see it   must: carries it unseen   %: might   -: can't
    *: sure to have a clean strand, with the feather but not its flaw
    """
  expect ask(after(game, ["test Lulu pearl"]), "odds") == """
    Your loft, as estimated from the studbook:
    Name   Sex  Pts | lace   squint red   | muffs  webbed pearl | crest wry
    Tilly  hen   57 | SHOWS  SHOWS  SHOWS | HALF   must   40%   | 20%   20%
    Xavier cock  69 | SHOWS* -      SHOWS | HALF   must   80%   | 20%   20%
    Zeke   cock  75 | SHOWS* -      must  | SHOWS* must   must  | 20%   20%
    Bonnie hen   62 | SHOWS  SHOWS  SHOWS | HALF   must   SHOWS | 20%   20%
    Ernie  cock  68 | SHOWS* -      must  | SHOWS  SHOWS  SHOWS | 20%   20%
    Fern   hen   53 | -      -      SHOWS | SHOWS  SHOWS  must  | 20%   20%
    Giles  cock  80 | SHOWS* -      must  | SHOWS* 90%    SHOWS | 20%   20%
    Horace cock  63 | SHOWS  SHOWS  must  | SHOWS* 90%    must  | 20%   20%
    Igor   cock  69 | SHOWS* -      SHOWS | HALF   90%    40%   | 20%   20%
    Jonah  cock  57 | SHOWS  SHOWS  SHOWS | HALF   90%    40%   | 20%   20%
    Kay    hen   54 | -      -      SHOWS | HALF   90%    40%   | 20%   20%
    Lulu   hen   65 | -      -      SHOWS | SHOWS* >90%   must  | 20%   20%
    SHOWS, HALF: you can see it   must: carries it unseen   %: might   -: can't
    *: sure to have a clean strand, with the feather but not its flaw
    """
}
