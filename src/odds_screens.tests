// The owner's examples of odds.
import ./game { Game }
import ./helpers/games { after, ask }
import ./helpers/lofts {
  dam_cleared, first_autumn, fourth_spring, inbred_loft, parents_cleared_first,
  parents_cleared_later, sire_cleared, two_pairs,
}
import ./helpers/printed { charted }
import ./session { respond }

test "the odds of ordinary stock" {
  var game = Game.new(3)
  expect ask(game, "odds Alfie") == """
    The genes of Alfie, as estimated from the studbook:
    Gene    No copy  One copy  Two copies
    lace    sure     never     never
    squint  sure     never     never
    red     50%      50%       never
    muffs   sure     never     never
    webbed  sure     never     never
    pearl   50%      50%       never
    crest   50%      50%       never
    wry     50%      50%       never
    Clean strand: lace never, muffs never, crest never
    """
  expect ask(game, "odds BESS") == """
    The genes of Bess, as estimated from the studbook:
    Gene    No copy  One copy  Two copies
    lace    never    80%       20%
    squint  never    80%       20%
    red     never    never     sure
    muffs   sure     never     never
    webbed  sure     never     never
    pearl   50%      50%       never
    crest   never    never     sure
    wry     never    never     sure
    Clean strand: lace never, muffs never, crest never
    """
}

test "a lab test changes a chick's odds, and a sale doesn't" {
  var game = first_autumn()
  expect ask(game, "odds Mabel") == """
    The genes of Mabel, as estimated from the studbook:
    Gene    No copy  One copy  Two copies
    lace    never    sure      never
    squint  never    sure      never
    red     60%      40%       never
    muffs   never    sure      never
    webbed  never    sure      never
    pearl   60%      40%       never
    crest   61%      39%       never
    wry     61%      39%       never
    Clean strand: lace never, muffs never, crest 5%
    """
  game = after(game, ["test Dot crest"])
  after_test = """
    The genes of Mabel, as estimated from the studbook:
    Gene    No copy  One copy  Two copies
    lace    never    sure      never
    squint  never    sure      never
    red     60%      40%       never
    muffs   never    sure      never
    webbed  never    sure      never
    pearl   60%      40%       never
    crest   75%      25%       never
    wry     75%      25%       never
    Clean strand: lace never, muffs never, crest 3%
    """
  expect ask(game, "odds Mabel") == after_test
  game = after(game, ["sell Dot Cedric Gus Ivor"])
  expect ask(game, "odds Mabel") == after_test
  expect ask(game, "odds Alfie") == """
    The genes of Alfie, as estimated from the studbook:
    Gene    No copy  One copy  Two copies
    lace    sure     never     never
    squint  sure     never     never
    red     94%      6%        never
    muffs   sure     never     never
    webbed  sure     never     never
    pearl   60%      40%       never
    crest   never    sure      never
    wry     never    sure      never
    Clean strand: lace never, muffs never, crest never
    """
}

test "chicks change their parents' odds" {
  game = first_autumn()
  expect ask(game, "odds Alfie") == """
    The genes of Alfie, as estimated from the studbook:
    Gene    No copy  One copy  Two copies
    lace    sure     never     never
    squint  sure     never     never
    red     94%      6%        never
    muffs   sure     never     never
    webbed  sure     never     never
    pearl   60%      40%       never
    crest   never    sure      never
    wry     never    sure      never
    Clean strand: lace never, muffs never, crest never
    """
  expect ask(game, "odds Hugo") == """
    The genes of Hugo, as estimated from the studbook:
    Gene    No copy  One copy  Two copies
    lace    never    sure      never
    squint  never    sure      never
    red     never    sure      never
    muffs   sure     never     never
    webbed  sure     never     never
    pearl   60%      40%       never
    crest   never    never     sure
    wry     never    sure      never
    Clean strand: lace never, muffs never, crest sure
    """
  expect ask(game, "odds Flora") == """
    The genes of Flora, as estimated from the studbook:
    Gene    No copy  One copy  Two copies
    lace    sure     never     never
    squint  sure     never     never
    red     50%      50%       never
    muffs   sure     never     never
    webbed  sure     never     never
    pearl   50%      50%       never
    crest   50%      50%       never
    wry     50%      50%       never
    Clean strand: lace never, muffs never, crest never
    """
}

test "the odds of a bird in the fourth year" {
  game = fourth_spring()
  expect ask(game, "odds Yorick") == """
    The genes of Yorick, as estimated from the studbook:
    Gene    No copy  One copy  Two copies
    lace    never    64%       36%
    squint  never    68%       32%
    red     never    never     sure
    muffs   never    sure      never
    webbed  46%      54%       never
    pearl   never    sure      never
    crest   never    never     sure
    wry     9%       91%       never
    Clean strand: lace 10%, muffs 52%, crest sure
    """
}

test "the odds of the first loft" {
  game = Game.new(3)
  expect ask(game, "odds") == """
    Your loft, as estimated from the studbook:
    Name   Sex  Pts | lace  squint red   | muffs webbed pearl | crest wry
    Alfie  cock  45 | -     -      50%   | -     -      50%   | 50%   50%
    Bess   hen   56 | SHOWS SHOWS  SHOWS | -     -      50%   | SHOWS SHOWS
    Cedric cock  49 | -     -      50%   | HALF  must   50%   | 50%   50%
    Dot    hen   51 | SHOWS SHOWS  50%   | SHOWS SHOWS  50%   | 50%   50%
    Edgar  cock  52 | SHOWS SHOWS  50%   | HALF  must   50%   | 50%   50%
    Flora  hen   45 | -     -      50%   | -     -      50%   | 50%   50%
    SHOWS, HALF: you can see it   must: carries it unseen   %: might   -: can't
    *: sure to have a clean strand, with the feather but not its flaw
    """
}

test "the loft's odds leave out the pairs, work in autumn, and leave the loft's chart as it was" {
  var game = after(two_pairs(), ["sell Edgar Flora"])
  expect ask(game, "ODDS") == """
    Your loft, as estimated from the studbook:
    Name   Sex  Pts | lace  squint red   | muffs webbed pearl | crest wry
    Alfie  cock  45 | -     -      50%   | -     -      50%   | 50%   50%
    Bess   hen   56 | SHOWS SHOWS  SHOWS | -     -      50%   | SHOWS SHOWS
    Cedric cock  49 | -     -      50%   | HALF  must   50%   | 50%   50%
    Dot    hen   51 | SHOWS SHOWS  50%   | SHOWS SHOWS  50%   | 50%   50%
    SHOWS, HALF: you can see it   must: carries it unseen   %: might   -: can't
    *: sure to have a clean strand, with the feather but not its flaw
    """
  game = after(game, ["hatch"])
  expect ask(game, "odds") == """
    Your loft, as estimated from the studbook:
    Name   Sex  Pts | lace  squint red   | muffs webbed pearl | crest  wry
    Alfie  cock  45 | -     -      10%   | -     -      40%   | must   must
    Bess   hen   56 | SHOWS SHOWS  SHOWS | -     -      40%   | SHOWS  SHOWS
    Cedric cock  49 | -     -      40%   | HALF  must   40%   | 40%    40%
    Dot    hen   51 | SHOWS SHOWS  40%   | SHOWS SHOWS  40%   | 40%    40%
    Gus    cock  51 | SHOWS SHOWS  must  | -     -      40%   | SHOWS  SHOWS
    Hugo   cock  63 | SHOWS SHOWS  must  | -     -      40%   | SHOWS* must
    Ivor   cock  48 | SHOWS SHOWS  must  | -     -      40%   | must   must
    Jasper cock  51 | SHOWS SHOWS  must  | -     -      40%   | SHOWS  SHOWS
    Kitty  hen   48 | -     -      40%   | SHOWS SHOWS  40%   | 40%    40%
    Lionel cock  51 | SHOWS SHOWS  40%   | SHOWS SHOWS  40%   | 40%    40%
    Mabel  hen   52 | SHOWS SHOWS  40%   | HALF  must   40%   | 40%    40%
    Ned    cock  52 | SHOWS SHOWS  40%   | HALF  must   40%   | 40%    40%
    SHOWS, HALF: you can see it   must: carries it unseen   %: might   -: can't
    *: sure to have a clean strand, with the feather but not its flaw
    """
  expect ask(game, "loft") == """
    Name   Sex  Pts | lace  squint red   | muffs webbed pearl | crest  wry
    Alfie  cock  45 | -     -      ?     | -     -      ?     | must   must
    Bess   hen   56 | SHOWS SHOWS  SHOWS | -     -      ?     | SHOWS  SHOWS
    Cedric cock  49 | -     -      ?     | HALF  must   ?     | ?      ?
    Dot    hen   51 | SHOWS SHOWS  ?     | SHOWS SHOWS  ?     | ?      ?
    Gus    cock  51 | SHOWS SHOWS  must  | -     -      ?     | SHOWS  SHOWS
    Hugo   cock  63 | SHOWS SHOWS  must  | -     -      ?     | SHOWS* must
    Ivor   cock  48 | SHOWS SHOWS  must  | -     -      ?     | must   must
    Jasper cock  51 | SHOWS SHOWS  must  | -     -      ?     | SHOWS  SHOWS
    Kitty  hen   48 | -     -      ?     | SHOWS SHOWS  ?     | ?      ?
    Lionel cock  51 | SHOWS SHOWS  ?     | SHOWS SHOWS  ?     | ?      ?
    Mabel  hen   52 | SHOWS SHOWS  ?     | HALF  must   ?     | ?      ?
    Ned    cock  52 | SHOWS SHOWS  ?     | HALF  must   ?     | ?      ?
    SHOWS, HALF: you can see it   must: carries it unseen   ?: might   -: can't
    *: sure to have a clean strand, with the feather but not its flaw
    """
}

test "a lab test changes the loft's odds, and a sale only takes rows away" {
  var game = after(first_autumn(), ["test Dot crest"])
  expect ask(game, "odds") == """
    Your loft, as estimated from the studbook:
    Name   Sex  Pts | lace  squint red   | muffs webbed pearl | crest  wry
    Alfie  cock  45 | -     -      10%   | -     -      40%   | must   must
    Bess   hen   56 | SHOWS SHOWS  SHOWS | -     -      40%   | SHOWS  SHOWS
    Cedric cock  49 | -     -      40%   | HALF  must   40%   | 50%    50%
    Dot    hen   51 | SHOWS SHOWS  40%   | SHOWS SHOWS  40%   | -      -
    Gus    cock  51 | SHOWS SHOWS  must  | -     -      40%   | SHOWS  SHOWS
    Hugo   cock  63 | SHOWS SHOWS  must  | -     -      40%   | SHOWS* must
    Ivor   cock  48 | SHOWS SHOWS  must  | -     -      40%   | must   must
    Jasper cock  51 | SHOWS SHOWS  must  | -     -      40%   | SHOWS  SHOWS
    Kitty  hen   48 | -     -      40%   | SHOWS SHOWS  40%   | 30%    30%
    Lionel cock  51 | SHOWS SHOWS  40%   | SHOWS SHOWS  40%   | 30%    30%
    Mabel  hen   52 | SHOWS SHOWS  40%   | HALF  must   40%   | 30%    30%
    Ned    cock  52 | SHOWS SHOWS  40%   | HALF  must   40%   | 30%    30%
    SHOWS, HALF: you can see it   must: carries it unseen   %: might   -: can't
    *: sure to have a clean strand, with the feather but not its flaw
    """
  game = after(game, ["sell Dot Cedric Gus Ivor"])
  expect ask(game, "odds") == """
    Your loft, as estimated from the studbook:
    Name   Sex  Pts | lace  squint red   | muffs webbed pearl | crest  wry
    Alfie  cock  45 | -     -      10%   | -     -      40%   | must   must
    Bess   hen   56 | SHOWS SHOWS  SHOWS | -     -      40%   | SHOWS  SHOWS
    Hugo   cock  63 | SHOWS SHOWS  must  | -     -      40%   | SHOWS* must
    Jasper cock  51 | SHOWS SHOWS  must  | -     -      40%   | SHOWS  SHOWS
    Kitty  hen   48 | -     -      40%   | SHOWS SHOWS  40%   | 30%    30%
    Lionel cock  51 | SHOWS SHOWS  40%   | SHOWS SHOWS  40%   | 30%    30%
    Mabel  hen   52 | SHOWS SHOWS  40%   | HALF  must   40%   | 30%    30%
    Ned    cock  52 | SHOWS SHOWS  40%   | HALF  must   40%   | 30%    30%
    SHOWS, HALF: you can see it   must: carries it unseen   %: might   -: can't
    *: sure to have a clean strand, with the feather but not its flaw
    """
}

test "exactly 25% is charted as 30%" {
  var game = Game.new(4)
  game = after(game, ["test Alfie crest", "pair Alfie Flora 2", "hatch"])
  expect ask(game, "odds") == """
    Your loft, as estimated from the studbook:
    Name   Sex  Pts | lace  squint red   | muffs webbed pearl | crest wry
    Alfie  cock  50 | -     -      SHOWS | -     -      40%   | -     -
    Bess   hen   51 | SHOWS SHOWS  50%   | -     -      50%   | SHOWS SHOWS
    Cedric cock  49 | -     -      50%   | HALF  must   50%   | 50%   50%
    Dot    hen   52 | SHOWS SHOWS  50%   | HALF  must   50%   | 50%   50%
    Edgar  cock  48 | -     -      50%   | -     -      50%   | SHOWS SHOWS
    Flora  hen   51 | SHOWS SHOWS  20%   | SHOWS SHOWS  40%   | 50%   50%
    Gus    cock  49 | -     -      must  | HALF  must   40%   | 30%   30%
    Hugo   cock  52 | SHOWS SHOWS  must  | HALF  must   40%   | 30%   30%
    SHOWS, HALF: you can see it   must: carries it unseen   %: might   -: can't
    *: sure to have a clean strand, with the feather but not its flaw
    """
}

test "Lottie's wry is rounded just once, to 20%, though her own odds say 25%" {
  var game = Game.new(13)
  game = after(game, ["pair Edgar Flora 3", "pair Cedric Dot 3", "hatch", "show"])
  game = after(game, ["pair Jasper Lottie 3", "pair Ivor Kitty 3"])
  game = after(game, ["sell Alfie Bess Cedric Dot Edgar Flora", "hatch"])
  expect ask(game, "odds") == """
    Your loft, as estimated from the studbook:
    Name   Sex  Pts | lace  squint red   | muffs  webbed pearl | crest  wry
    Gus    cock  48 | SHOWS SHOWS  40%   | -      10%    40%   | 40%    40%
    Hugo   cock  45 | -     -      40%   | -      10%    40%   | 40%    40%
    Ivor   cock  49 | -     -      30%   | HALF   must   20%   | 10%    10%
    Jasper cock  64 | -     -      must  | HALF   10%    must  | SHOWS* 90%
    Kitty  hen   51 | -     -      60%   | SHOWS  SHOWS  must  | SHOWS  SHOWS
    Lottie hen   41 | -     SHOWS  SHOWS | SHOWS  SHOWS  must  | 20%    20%
    Mabel  hen   53 | -     SHOWS  must  | SHOWS* must   SHOWS | must   50%
    Nell   hen   53 | -     SHOWS  SHOWS | SHOWS* must   70%   | must   50%
    Olive  hen   70 | -     -      SHOWS | SHOWS* must   SHOWS | must   50%
    Percy  cock  48 | -     -      40%   | SHOWS  SHOWS  60%   | must   must
    Quill  cock  48 | -     -      40%   | SHOWS  SHOWS  60%   | must   must
    Rufus  cock  48 | -     -      40%   | SHOWS  SHOWS  60%   | must   must
    SHOWS, HALF: you can see it   must: carries it unseen   %: might   -: can't
    *: sure to have a clean strand, with the feather but not its flaw
    """
  expect ask(game, "odds Lottie") == """
    The genes of Lottie, as estimated from the studbook:
    Gene    No copy  One copy  Two copies
    lace    sure     never     never
    squint  never    sure      never
    red     never    never     sure
    muffs   never    never     sure
    webbed  never    never     sure
    pearl   never    sure      never
    crest   82%      18%       never
    wry     75%      25%       never
    Clean strand: lace never, muffs never, crest 3%
    """
}

test "the odds of an empty loft, and of one bird with no hints" {
  var game = Game.new(3)
  game = after(game, ["sell Alfie Bess Cedric Dot Edgar Flora"])
  expect ask(game, "odds") == "The loft is empty."
  game = after(game, ["buy 1"])
  expect ask(game, "odds") == """
    Your loft, as estimated from the studbook:
    Name Sex  Pts | lace  squint red   | muffs webbed pearl | crest wry
    Gus  cock  60 | SHOWS SHOWS  SHOWS | HALF  must   50%   | SHOWS SHOWS
    SHOWS, HALF: you can see it   must: carries it unseen   %: might   -: can't
    *: sure to have a clean strand, with the feather but not its flaw
    """
}

test "the odds of a hen whose chick must carry wry" {
  game = sire_cleared()
  expect ask(game, "odds") == """
    Your loft, as estimated from the studbook:
    Name   Sex  Pts | lace  squint red   | muffs webbed pearl | crest  wry
    Alfie  cock  52 | SHOWS SHOWS  50%   | HALF  must   50%   | 50%    50%
    Bess   hen   48 | SHOWS SHOWS  50%   | -     -      50%   | 50%    50%
    Cedric cock  49 | -     -      <5%   | HALF  must   must  | <5%    <5%
    Dot    hen   57 | -     -      SHOWS | HALF  must   must  | SHOWS  SHOWS
    Flora  hen   45 | -     -      50%   | -     -      10%   | >90%   >90%
    Hugo   cock  49 | -     -      10%   | HALF  must   40%   | must   40%
    Mabel  hen   49 | -     -      must  | HALF  90%    70%   | must   must
    Ned    cock  48 | -     -      must  | SHOWS SHOWS  70%   | must   must
    Olive  hen   48 | -     -      must  | SHOWS SHOWS  70%   | must   must
    Polly  hen   48 | -     -      must  | SHOWS SHOWS  70%   | must   must
    Sadie  hen   64 | -     -      must  | HALF  90%    60%   | SHOWS* must
    Tilly  hen   48 | -     -      must  | SHOWS SHOWS  50%   | must   must
    SHOWS, HALF: you can see it   must: carries it unseen   %: might   -: can't
    *: sure to have a clean strand, with the feather but not its flaw
    """
  expect ask(game, "odds Flora") == """
    The genes of Flora, as estimated from the studbook:
    Gene    No copy  One copy  Two copies
    lace    sure     never     never
    squint  sure     never     never
    red     50%      50%       never
    muffs   sure     never     never
    webbed  sure     never     never
    pearl   85%      15%       never
    crest   1%       99%       never
    wry     1%       99%       never
    Clean strand: lace never, muffs never, crest never
    """
  expect ask(game, "odds Cedric") == """
    The genes of Cedric, as estimated from the studbook:
    Gene    No copy  One copy  Two copies
    lace    sure     never     never
    squint  sure     never     never
    red     99%      1%        never
    muffs   never    sure      never
    webbed  never    sure      never
    pearl   never    sure      never
    crest   99%      1%        never
    wry     99%      1%        never
    Clean strand: lace never, muffs never, crest never
    """
}

test "the odds of a chick of two cleared parents" {
  game = parents_cleared_first()
  expect ask(game, "odds") == """
    Your loft, as estimated from the studbook:
    Name   Sex  Pts | lace  squint red   | muffs webbed pearl | crest wry
    Alfie  cock  50 | -     -      SHOWS | -     -      30%   | <5%   <5%
    Bess   hen   51 | SHOWS SHOWS  must  | -     -      40%   | SHOWS SHOWS
    Cedric cock  49 | -     -      50%   | HALF  must   50%   | 50%   50%
    Dot    hen   52 | SHOWS SHOWS  50%   | HALF  must   50%   | 50%   50%
    Edgar  cock  48 | -     -      50%   | -     -      50%   | SHOWS SHOWS
    Flora  hen   51 | SHOWS SHOWS  10%   | SHOWS SHOWS  40%   | -     -
    Gus    cock  53 | SHOWS SHOWS  SHOWS | -     -      40%   | must  must
    Hugo   cock  53 | SHOWS SHOWS  SHOWS | -     -      40%   | must  must
    Monty  cock  52 | SHOWS SHOWS  must  | HALF  must   40%   | <5%   <5%
    Ned    cock  37 | -     SHOWS  must  | HALF  must   40%   | <5%   <5%
    Otto   cock  49 | -     -      must  | HALF  must   40%   | <5%   <5%
    Percy  cock  52 | SHOWS SHOWS  must  | HALF  must   40%   | <5%   <5%
    SHOWS, HALF: you can see it   must: carries it unseen   %: might   -: can't
    *: sure to have a clean strand, with the feather but not its flaw
    """
  expect ask(game, "odds Monty") == """
    The genes of Monty, as estimated from the studbook:
    Gene    No copy  One copy  Two copies
    lace    never    sure      never
    squint  never    sure      never
    red     never    sure      never
    muffs   never    sure      never
    webbed  never    sure      never
    pearl   64%      36%       never
    crest   >99%     <1%       never
    wry     >99%     <1%       never
    Clean strand: lace never, muffs never, crest <1%
    """
}

test "a later test mating clears a chick, and selling that pair changes nothing" {
  var game = dam_cleared()
  expect ask(game, "odds Gus") == """
    The genes of Gus, as estimated from the studbook:
    Gene    No copy  One copy  Two copies
    lace    sure     never     never
    squint  sure     never     never
    red     never    sure      never
    muffs   never    sure      never
    webbed  never    sure      never
    pearl   60%      40%       never
    crest   75%      25%       never
    wry     75%      25%       never
    Clean strand: lace never, muffs never, crest 3%
    """
  game = parents_cleared_later()
  chart = ask(game, "odds")
  expect ["Alfie", "Flora", "Gus", "Hugo"].map(bird => charted(chart, bird, :wry))
    == ["<5%", "-", "<5%", "<5%"]
  cleared = """
    The genes of Gus, as estimated from the studbook:
    Gene    No copy  One copy  Two copies
    lace    sure     never     never
    squint  sure     never     never
    red     never    sure      never
    muffs   never    sure      never
    webbed  never    sure      never
    pearl   64%      36%       never
    crest   >99%     <1%       never
    wry     >99%     <1%       never
    Clean strand: lace never, muffs never, crest <1%
    """
  expect ask(game, "odds Gus") == cleared
  game = after(game, ["sell Alfie Bess"])
  expect ask(game, "odds Gus") == cleared
  expect ask(game, "odds") == """
    Your loft, as estimated from the studbook:
    Name   Sex  Pts | lace  squint red   | muffs webbed pearl | crest wry
    Edgar  cock  48 | -     -      50%   | -     -      50%   | SHOWS SHOWS
    Flora  hen   51 | SHOWS SHOWS  20%   | SHOWS SHOWS  50%   | -     -
    Gus    cock  49 | -     -      must  | HALF  must   40%   | <5%   <5%
    Hugo   cock  52 | SHOWS SHOWS  must  | HALF  must   40%   | <5%   <5%
    Ivor   cock  48 | SHOWS SHOWS  must  | -     -      40%   | must  must
    Jasper cock  53 | SHOWS SHOWS  SHOWS | -     -      40%   | must  must
    Kit    cock  48 | SHOWS SHOWS  must  | -     -      40%   | must  must
    Lottie hen   48 | SHOWS SHOWS  must  | -     -      40%   | must  must
    Monty  cock  53 | SHOWS SHOWS  SHOWS | -     -      40%   | must  must
    Ned    cock  48 | SHOWS SHOWS  must  | -     -      40%   | must  must
    SHOWS, HALF: you can see it   must: carries it unseen   %: might   -: can't
    *: sure to have a clean strand, with the feather but not its flaw
    """
}

test "the odds of an inbred loft, before and after a lab test" {
  var game = inbred_loft()
  expect ask(game, "odds") == """
    Your loft, as estimated from the studbook:
    Name   Sex  Pts | lace   squint red   | muffs  webbed pearl | crest wry
    Tilly  hen   57 | SHOWS  SHOWS  SHOWS | HALF   must   20%   | 20%   20%
    Xavier cock  69 | SHOWS* -      SHOWS | HALF   must   50%   | 20%   20%
    Zeke   cock  75 | SHOWS* -      must  | SHOWS* must   must  | 20%   20%
    Bonnie hen   62 | SHOWS  SHOWS  SHOWS | HALF   must   SHOWS | 20%   20%
    Ernie  cock  68 | SHOWS* -      must  | SHOWS  SHOWS  SHOWS | 20%   20%
    Fern   hen   53 | -      -      SHOWS | SHOWS  SHOWS  must  | 20%   20%
    Giles  cock  80 | SHOWS* -      must  | SHOWS* 90%    SHOWS | 20%   20%
    Horace cock  63 | SHOWS  SHOWS  must  | SHOWS* 90%    must  | 20%   20%
    Igor   cock  69 | SHOWS* -      SHOWS | HALF   90%    40%   | 20%   20%
    Jonah  cock  57 | SHOWS  SHOWS  SHOWS | HALF   90%    40%   | 20%   20%
    Kay    hen   54 | -      -      SHOWS | HALF   90%    40%   | 20%   20%
    Lulu   hen   65 | -      -      SHOWS | SHOWS* 90%    40%   | 20%   20%
    SHOWS, HALF: you can see it   must: carries it unseen   %: might   -: can't
    *: sure to have a clean strand, with the feather but not its flaw
    """
  game = after(game, ["test Lulu pearl"])
  expect ask(game, "odds") == """
    Your loft, as estimated from the studbook:
    Name   Sex  Pts | lace   squint red   | muffs  webbed pearl | crest wry
    Tilly  hen   57 | SHOWS  SHOWS  SHOWS | HALF   must   40%   | 20%   20%
    Xavier cock  69 | SHOWS* -      SHOWS | HALF   must   80%   | 20%   20%
    Zeke   cock  75 | SHOWS* -      must  | SHOWS* must   must  | 20%   20%
    Bonnie hen   62 | SHOWS  SHOWS  SHOWS | HALF   must   SHOWS | 20%   20%
    Ernie  cock  68 | SHOWS* -      must  | SHOWS  SHOWS  SHOWS | 20%   20%
    Fern   hen   53 | -      -      SHOWS | SHOWS  SHOWS  must  | 20%   20%
    Giles  cock  80 | SHOWS* -      must  | SHOWS* 90%    SHOWS | 20%   20%
    Horace cock  63 | SHOWS  SHOWS  must  | SHOWS* 90%    must  | 20%   20%
    Igor   cock  69 | SHOWS* -      SHOWS | HALF   90%    40%   | 20%   20%
    Jonah  cock  57 | SHOWS  SHOWS  SHOWS | HALF   90%    40%   | 20%   20%
    Kay    hen   54 | -      -      SHOWS | HALF   90%    40%   | 20%   20%
    Lulu   hen   65 | -      -      SHOWS | SHOWS* >90%   must  | 20%   20%
    SHOWS, HALF: you can see it   must: carries it unseen   %: might   -: can't
    *: sure to have a clean strand, with the feather but not its flaw
    """
  expect ask(game, "odds Cedric") == """
    The genes of Cedric, as estimated from the studbook:
    Gene    No copy  One copy  Two copies
    lace    sure     never     never
    squint  sure     never     never
    red     never    sure      never
    muffs   never    sure      never
    webbed  never    sure      never
    pearl   never    never     sure
    crest   73%      27%       never
    wry     73%      27%       never
    Clean strand: lace never, muffs never, crest never
    """
}

test "odds takes one bird, which has to be in the studbook" {
  var game = Game.new(3)
  expect respond(edit game, "odds Alfie Bess") == :refusal("Type it like this: odds [NAME]")
  expect respond(edit game, "odds Zed") == :refusal("No bird is called \"Zed\".")
}
