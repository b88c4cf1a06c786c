// The owner's examples of `forecast`.
import ../game { Game }
import ../helpers/games { after, ask }
import ../helpers/lofts {
  first_autumn, fourth_spring, inbred_loft, parents_cleared_first, sire_cleared, two_pairs,
}
import ../session { respond }

test "a pair is forecast in either order, for any brood" {
  game = Game.new(3)
  expect ask(game, "forecast Alfie Bess") == """
    The chicks of Alfie and Bess, as estimated from the studbook:
    Outcome      Each chick  At least one of 4
    lace         60%         95%
    squint       60%         95%
    red          25%         47%
    muffs        never       never
    half muffs   never       never
    webbed       never       never
    pearl        6%          17%
    crest        25%         47%
    wry          25%         47%
    clean lace   3%          12%
    clean muffs  never       never
    clean crest  3%          11%
    champion     never       never
    """
  expect ask(game, "forecast dot edgar 6") == """
    The chicks of Edgar and Dot, as estimated from the studbook:
    Outcome      Each chick  At least one of 6
    lace         84%         >99%
    squint       84%         >99%
    red          6%          21%
    muffs        50%         98%
    half muffs   50%         98%
    webbed       50%         98%
    pearl        6%          21%
    crest        6%          21%
    wry          6%          21%
    clean lace   6%          32%
    clean muffs  5%          26%
    clean crest  6%          29%
    champion     <1%         <1%
    """
  expect ask(game, "forecast Cedric Flora 1") == """
    The chicks of Cedric and Flora, as estimated from the studbook:
    Outcome      Each chick  At least one of 1
    lace         never       never
    squint       never       never
    red          6%          6%
    muffs        never       never
    half muffs   50%         50%
    webbed       never       never
    pearl        6%          6%
    crest        6%          6%
    wry          6%          6%
    clean lace   never       never
    clean muffs  5%          5%
    clean crest  6%          6%
    champion     never       never
    """
}

test "a forecast ignores pairs and room" {
  game = two_pairs()
  expect ask(game, "forecast Alfie Dot") == """
    The chicks of Alfie and Dot, as estimated from the studbook:
    Outcome      Each chick  At least one of 4
    lace         60%         95%
    squint       60%         95%
    red          6%          17%
    muffs        never       never
    half muffs   sure        sure
    webbed       never       never
    pearl        6%          17%
    crest        6%          17%
    wry          6%          17%
    clean lace   3%          12%
    clean muffs  never       never
    clean crest  6%          21%
    champion     never       never
    """
  expect ask(game, "forecast Bess") == """
    Each chick of Bess, as estimated from the studbook:
    Mate    Clean lace  Clean muffs  Clean crest  Champion
    Alfie   3%          never        3%           never
    Cedric  3%          5%           3%           never
    Edgar   6%          5%           3%           never
    """
}

test "a chick is forecast in autumn" {
  game = first_autumn()
  expect ask(game, "forecast Hugo") == """
    Each chick of Hugo, as estimated from the studbook:
    Mate   Clean lace  Clean muffs  Clean crest  Champion
    Bess   5%          never        50%          never
    Dot    8%          never        51%          never
    Kitty  4%          never        52%          never
    Mabel  8%          5%           52%          never
    """
  expect ask(game, "forecast Hugo Bess 6") == """
    The chicks of Hugo and Bess, as estimated from the studbook:
    Outcome      Each chick  At least one of 6
    lace         96%         >99%
    squint       96%         >99%
    red          50%         98%
    muffs        never       never
    half muffs   never       never
    webbed       never       never
    pearl        4%          13%
    crest        sure        sure
    wry          50%         98%
    clean lace   5%          24%
    clean muffs  never       never
    clean crest  50%         98%
    champion     never       never
    """
}

test "the forecast of a champion, in the fourth year" {
  game = fourth_spring()
  expect ask(game, "forecast Yorick") == """
    Each chick of Yorick, as estimated from the studbook:
    Mate    Clean lace  Clean muffs  Clean crest  Champion
    Winnie  56%         48%          59%          1%
    Xenia   14%         48%          59%          <1%
    """
  expect ask(game, "forecast Yorick Winnie") == """
    The chicks of Yorick and Winnie, as estimated from the studbook:
    Outcome      Each chick  At least one of 4
    lace         85%         >99%
    squint       66%         96%
    red          50%         94%
    muffs        25%         68%
    half muffs   50%         94%
    webbed       7%          20%
    pearl        25%         68%
    crest        32%         61%
    wry          14%         38%
    clean lace   56%         95%
    clean muffs  48%         82%
    clean crest  59%         96%
    champion     1%          4%
    """
}

test "the forecast of a hen whose chick must carry what its sire doesn't" {
  expect ask(sire_cleared(), "forecast Alfie Flora") == """
    The chicks of Alfie and Flora, as estimated from the studbook:
    Outcome      Each chick  At least one of 4
    lace         60%         95%
    squint       60%         95%
    red          6%          17%
    muffs        never       never
    half muffs   50%         94%
    webbed       never       never
    pearl        2%          5%
    crest        12%         34%
    wry          12%         34%
    clean lace   3%          12%
    clean muffs  5%          19%
    clean crest  9%          30%
    champion     never       never
    """
}

test "the forecast of a chick of two cleared parents" {
  expect ask(parents_cleared_first(), "forecast Monty Bess") == """
    The chicks of Monty and Bess, as estimated from the studbook:
    Outcome      Each chick  At least one of 4
    lace         99%         >99%
    squint       99%         >99%
    red          25%         68%
    muffs        never       never
    half muffs   50%         94%
    webbed       never       never
    pearl        4%          10%
    crest        <1%         <1%
    wry          <1%         <1%
    clean lace   4%          15%
    clean muffs  5%          19%
    clean crest  <1%         <1%
    champion     never       never
    """
}

test "the forecasts of an inbred loft" {
  game = after(inbred_loft(), ["test Lulu pearl"])
  expect ask(game, "forecast Jonah") == """
    Each chick of Jonah, as estimated from the studbook:
    Mate    Clean lace  Clean muffs  Clean crest  Champion
    Tilly   31%         14%          8%           <1%
    Bonnie  31%         14%          8%           <1%
    Fern    28%         10%          10%          <1%
    Kay     28%         19%          9%           <1%
    Lulu    28%         57%          9%           <1%
    """
  expect ask(game, "forecast Jonah Lulu 6") == """
    The chicks of Jonah and Lulu, as estimated from the studbook:
    Outcome      Each chick  At least one of 6
    lace         74%         99%
    squint       50%         98%
    red          sure        sure
    muffs        50%         98%
    half muffs   50%         98%
    webbed       21%         71%
    pearl        9%          31%
    crest        1%          4%
    wry          1%          4%
    clean lace   28%         62%
    clean muffs  57%         99%
    clean crest  9%          23%
    champion     <1%         <1%
    """
}

test "a forecast is refused in the words that a pair is" {
  var game = Game.new(3)
  expect respond(edit game, "forecast")
    == :refusal("Type it like this: forecast NAME [NAME [CHICKS]]")
  expect respond(edit game, "forecast Alfie Bess 4 4")
    == :refusal("Type it like this: forecast NAME [NAME [CHICKS]]")
  expect respond(edit game, "forecast Alfie Alfie")
    == :refusal("A pair needs a hen as well as a cock.")
  expect respond(edit game, "forecast Bess Dot")
    == :refusal("A pair needs a cock as well as a hen.")
  expect respond(edit game, "forecast Alfie Bess 7")
    == :refusal("A pair can raise from 1 to 6 chicks.")
  game = after(game, ["sell Bess Dot Flora"])
  expect respond(edit game, "forecast Alfie Bess") == :refusal("Bess has been sold.")
  expect respond(edit game, "forecast Bess") == :refusal("Bess has been sold.")
  expect ask(game, "forecast Alfie") == "There's no hen in the loft for Alfie."
}
