// The owner's examples of `odds NAME`.
import ../game { Game }
import ../helpers/games { after, ask }
import ../helpers/lofts {
  dam_cleared, first_autumn, fourth_spring, inbred_loft, parents_cleared_first,
  parents_cleared_later, sire_cleared,
}
import ../session { respond }

test "the odds of ordinary stock" {
  game = Game.new(3)
  expect ask(game, "odds Alfie") == """
    The genes of Alfie, as estimated from the studbook:
    Gene    No copy  One copy  Two copies
    lace    sure     never     never
    squint  sure     never     never
    red     50%      50%       never
    muffs   sure     never     never
    webbed  sure     never     never
    pearl   50%      50%       never
    crest   50%      50%       never
    wry     50%      50%       never
    Clean strand: lace never, muffs never, crest never
    """
  expect ask(game, "odds BESS") == """
    The genes of Bess, as estimated from the studbook:
    Gene    No copy  One copy  Two copies
    lace    never    80%       20%
    squint  never    80%       20%
    red     never    never     sure
    muffs   sure     never     never
    webbed  sure     never     never
    pearl   50%      50%       never
    crest   never    never     sure
    wry     never    never     sure
    Clean strand: lace never, muffs never, crest never
    """
}

test "the odds of a chick with a star, and of a bird that was sold unpaired" {
  game = first_autumn()
  expect ask(game, "odds Hugo") == """
    The genes of Hugo, as estimated from the studbook:
    Gene    No copy  One copy  Two copies
    lace    never    sure      never
    squint  never    sure      never
    red     never    sure      never
    muffs   sure     never     never
    webbed  sure     never     never
    pearl   60%      40%       never
    crest   never    never     sure
    wry     never    sure      never
    Clean strand: lace never, muffs never, crest sure
    """
  expect ask(game, "odds Flora") == """
    The genes of Flora, as estimated from the studbook:
    Gene    No copy  One copy  Two copies
    lace    sure     never     never
    squint  sure     never     never
    red     50%      50%       never
    muffs   sure     never     never
    webbed  sure     never     never
    pearl   50%      50%       never
    crest   50%      50%       never
    wry     50%      50%       never
    Clean strand: lace never, muffs never, crest never
    """
}

test "chicks change their sire's odds, and selling them doesn't" {
  later = after(first_autumn(), ["test Dot crest", "sell Dot Cedric Gus Ivor"])
  expect ask(each(first_autumn(), later), "odds Alfie") == """
    The genes of Alfie, as estimated from the studbook:
    Gene    No copy  One copy  Two copies
    lace    sure     never     never
    squint  sure     never     never
    red     94%      6%        never
    muffs   sure     never     never
    webbed  sure     never     never
    pearl   60%      40%       never
    crest   never    sure      never
    wry     never    sure      never
    Clean strand: lace never, muffs never, crest never
    """
}

test "a lab test changes a chick's odds, and a sale doesn't" {
  expect ask(first_autumn(), "odds Mabel") == """
    The genes of Mabel, as estimated from the studbook:
    Gene    No copy  One copy  Two copies
    lace    never    sure      never
    squint  never    sure      never
    red     60%      40%       never
    muffs   never    sure      never
    webbed  never    sure      never
    pearl   60%      40%       never
    crest   61%      39%       never
    wry     61%      39%       never
    Clean strand: lace never, muffs never, crest 5%
    """
  tested = after(first_autumn(), ["test Dot crest"])
  sold = after(tested, ["sell Dot Cedric Gus Ivor"])
  expect ask(each(tested, sold), "odds Mabel") == """
    The genes of Mabel, as estimated from the studbook:
    Gene    No copy  One copy  Two copies
    lace    never    sure      never
    squint  never    sure      never
    red     60%      40%       never
    muffs   never    sure      never
    webbed  never    sure      never
    pearl   60%      40%       never
    crest   75%      25%       never
    wry     75%      25%       never
    Clean strand: lace never, muffs never, crest 3%
    """
}

test "the odds of a bird in the fourth year" {
  expect ask(fourth_spring(), "odds Yorick") == """
    The genes of Yorick, as estimated from the studbook:
    Gene    No copy  One copy  Two copies
    lace    never    64%       36%
    squint  never    68%       32%
    red     never    never     sure
    muffs   never    sure      never
    webbed  46%      54%       never
    pearl   never    sure      never
    crest   never    never     sure
    wry     9%       91%       never
    Clean strand: lace 10%, muffs 52%, crest sure
    """
}

test "a hen almost surely carries what her chick must, once its sire has been cleared" {
  game = sire_cleared()
  expect ask(game, "odds Flora") == """
    The genes of Flora, as estimated from the studbook:
    Gene    No copy  One copy  Two copies
    lace    sure     never     never
    squint  sure     never     never
    red     50%      50%       never
    muffs   sure     never     never
    webbed  sure     never     never
    pearl   85%      15%       never
    crest   1%       99%       never
    wry     1%       99%       never
    Clean strand: lace never, muffs never, crest never
    """
  expect ask(game, "odds Cedric") == """
    The genes of Cedric, as estimated from the studbook:
    Gene    No copy  One copy  Two copies
    lace    sure     never     never
    squint  sure     never     never
    red     99%      1%        never
    muffs   never    sure      never
    webbed  never    sure      never
    pearl   never    sure      never
    crest   99%      1%        never
    wry     99%      1%        never
    Clean strand: lace never, muffs never, crest never
    """
}

test "a chick of two cleared parents is cleared" {
  expect ask(parents_cleared_first(), "odds Monty") == """
    The genes of Monty, as estimated from the studbook:
    Gene    No copy  One copy  Two copies
    lace    never    sure      never
    squint  never    sure      never
    red     never    sure      never
    muffs   never    sure      never
    webbed  never    sure      never
    pearl   64%      36%       never
    crest   >99%     <1%       never
    wry     >99%     <1%       never
    Clean strand: lace never, muffs never, crest <1%
    """
}

test "a later test mating clears a chick, and selling that pair changes nothing" {
  expect ask(dam_cleared(), "odds Gus") == """
    The genes of Gus, as estimated from the studbook:
    Gene    No copy  One copy  Two copies
    lace    sure     never     never
    squint  sure     never     never
    red     never    sure      never
    muffs   never    sure      never
    webbed  never    sure      never
    pearl   60%      40%       never
    crest   75%      25%       never
    wry     75%      25%       never
    Clean strand: lace never, muffs never, crest 3%
    """
  cleared = parents_cleared_later()
  sold = after(cleared, ["sell Alfie Bess"])
  expect ask(each(cleared, sold), "odds Gus") == """
    The genes of Gus, as estimated from the studbook:
    Gene    No copy  One copy  Two copies
    lace    sure     never     never
    squint  sure     never     never
    red     never    sure      never
    muffs   never    sure      never
    webbed  never    sure      never
    pearl   64%      36%       never
    crest   >99%     <1%       never
    wry     >99%     <1%       never
    Clean strand: lace never, muffs never, crest <1%
    """
}

test "the odds of an inbred loft's sold forefather" {
  expect ask(after(inbred_loft(), ["test Lulu pearl"]), "odds Cedric") == """
    The genes of Cedric, as estimated from the studbook:
    Gene    No copy  One copy  Two copies
    lace    sure     never     never
    squint  sure     never     never
    red     never    sure      never
    muffs   never    sure      never
    webbed  never    sure      never
    pearl   never    never     sure
    crest   73%      27%       never
    wry     73%      27%       never
    Clean strand: lace never, muffs never, crest never
    """
}

test "odds takes one bird, which has to be in the studbook" {
  var game = Game.new(3)
  expect respond(edit game, "odds Alfie Bess") == :refusal("Type it like this: odds [NAME]")
  expect respond(edit game, "odds Zed") == :refusal("No bird is called \"Zed\".")
}
