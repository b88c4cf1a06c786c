// The owner's examples of odds and forecasts.
import ./game { Game }
import ./session { respond }

fn play(edit game: Game, lines: [Str]) {
  for line in lines { expect respond(edit game, line) is :answer(_) }
}

pub fn ask(game: Game, line: Str) -> Text {
  var asked = copy game
  match respond(edit asked, line) {
    :answer(text) | :refusal(text) => text
    else => panic("a question gets a reply")
  }
}

test "the odds of ordinary stock" {
  var game = Game.new(3)
  expect ask(game, "odds Alfie") == """
    The genes of Alfie, as estimated from the studbook:
    Gene    No copy  One copy  Two copies
    lace    sure     never     never
    squint  sure     never     never
    red     50%      50%       never
    muffs   sure     never     never
    webbed  sure     never     never
    pearl   50%      50%       never
    crest   50%      50%       never
    wry     50%      50%       never
    Clean strand: lace never, muffs never, crest never
    """
  expect ask(game, "odds BESS") == """
    The genes of Bess, as estimated from the studbook:
    Gene    No copy  One copy  Two copies
    lace    never    80%       20%
    squint  never    80%       20%
    red     never    never     sure
    muffs   sure     never     never
    webbed  sure     never     never
    pearl   50%      50%       never
    crest   never    never     sure
    wry     never    never     sure
    Clean strand: lace never, muffs never, crest never
    """
}

test "a lab test changes a chick's odds, and a sale doesn't" {
  var game = Game.new(3)
  play(edit game, ["pair Alfie Bess", "pair Cedric Dot", "sell Edgar Flora", "hatch"])
  expect ask(game, "odds Mabel") == """
    The genes of Mabel, as estimated from the studbook:
    Gene    No copy  One copy  Two copies
    lace    never    sure      never
    squint  never    sure      never
    red     60%      40%       never
    muffs   never    sure      never
    webbed  never    sure      never
    pearl   60%      40%       never
    crest   61%      39%       never
    wry     61%      39%       never
    Clean strand: lace never, muffs never, crest 5%
    """
  play(edit game, ["test Dot crest"])
  after_test = """
    The genes of Mabel, as estimated from the studbook:
    Gene    No copy  One copy  Two copies
    lace    never    sure      never
    squint  never    sure      never
    red     60%      40%       never
    muffs   never    sure      never
    webbed  never    sure      never
    pearl   60%      40%       never
    crest   75%      25%       never
    wry     75%      25%       never
    Clean strand: lace never, muffs never, crest 3%
    """
  expect ask(game, "odds Mabel") == after_test
  play(edit game, ["sell Dot Cedric Gus Ivor"])
  expect ask(game, "odds Mabel") == after_test
  expect ask(game, "odds Alfie") == """
    The genes of Alfie, as estimated from the studbook:
    Gene    No copy  One copy  Two copies
    lace    sure     never     never
    squint  sure     never     never
    red     94%      6%        never
    muffs   sure     never     never
    webbed  sure     never     never
    pearl   60%      40%       never
    crest   never    sure      never
    wry     never    sure      never
    Clean strand: lace never, muffs never, crest never
    """
}

test "a pair is forecast in either order, for any brood" {
  var game = Game.new(3)
  expect ask(game, "forecast Alfie Bess") == """
    The chicks of Alfie and Bess, as estimated from the studbook:
    Outcome      Each chick  At least one of 4
    lace         60%         95%
    squint       60%         95%
    red          25%         47%
    muffs        never       never
    half muffs   never       never
    webbed       never       never
    pearl        6%          17%
    crest        25%         47%
    wry          25%         47%
    clean lace   3%          12%
    clean muffs  never       never
    clean crest  3%          11%
    champion     never       never
    """
  expect ask(game, "forecast dot edgar 6") == """
    The chicks of Edgar and Dot, as estimated from the studbook:
    Outcome      Each chick  At least one of 6
    lace         84%         >99%
    squint       84%         >99%
    red          6%          21%
    muffs        50%         98%
    half muffs   50%         98%
    webbed       50%         98%
    pearl        6%          21%
    crest        6%          21%
    wry          6%          21%
    clean lace   6%          32%
    clean muffs  5%          26%
    clean crest  6%          29%
    champion     <1%         <1%
    """
  expect ask(game, "forecast Cedric Flora 1") == """
    The chicks of Cedric and Flora, as estimated from the studbook:
    Outcome      Each chick  At least one of 1
    lace         never       never
    squint       never       never
    red          6%          6%
    muffs        never       never
    half muffs   50%         50%
    webbed       never       never
    pearl        6%          6%
    crest        6%          6%
    wry          6%          6%
    clean lace   never       never
    clean muffs  5%          5%
    clean crest  6%          6%
    champion     never       never
    """
}

test "a forecast ignores pairs and room, and chicks change their parents' odds" {
  var game = Game.new(3)
  play(edit game, ["pair Alfie Bess", "pair Cedric Dot"])
  expect ask(game, "forecast Alfie Dot") == """
    The chicks of Alfie and Dot, as estimated from the studbook:
    Outcome      Each chick  At least one of 4
    lace         60%         95%
    squint       60%         95%
    red          6%          17%
    muffs        never       never
    half muffs   sure        sure
    webbed       never       never
    pearl        6%          17%
    crest        6%          17%
    wry          6%          17%
    clean lace   3%          12%
    clean muffs  never       never
    clean crest  6%          21%
    champion     never       never
    """
  expect ask(game, "forecast Bess") == """
    Each chick of Bess, as estimated from the studbook:
    Mate    Clean lace  Clean muffs  Clean crest  Champion
    Alfie   3%          never        3%           never
    Cedric  3%          5%           3%           never
    Edgar   6%          5%           3%           never
    """
  play(edit game, ["sell Edgar Flora", "hatch"])
  expect ask(game, "odds Alfie") == """
    The genes of Alfie, as estimated from the studbook:
    Gene    No copy  One copy  Two copies
    lace    sure     never     never
    squint  sure     never     never
    red     94%      6%        never
    muffs   sure     never     never
    webbed  sure     never     never
    pearl   60%      40%       never
    crest   never    sure      never
    wry     never    sure      never
    Clean strand: lace never, muffs never, crest never
    """
  expect ask(game, "odds Hugo") == """
    The genes of Hugo, as estimated from the studbook:
    Gene    No copy  One copy  Two copies
    lace    never    sure      never
    squint  never    sure      never
    red     never    sure      never
    muffs   sure     never     never
    webbed  sure     never     never
    pearl   60%      40%       never
    crest   never    never     sure
    wry     never    sure      never
    Clean strand: lace never, muffs never, crest sure
    """
  expect ask(game, "odds Flora") == """
    The genes of Flora, as estimated from the studbook:
    Gene    No copy  One copy  Two copies
    lace    sure     never     never
    squint  sure     never     never
    red     50%      50%       never
    muffs   sure     never     never
    webbed  sure     never     never
    pearl   50%      50%       never
    crest   50%      50%       never
    wry     50%      50%       never
    Clean strand: lace never, muffs never, crest never
    """
}

test "a chick is forecast in autumn" {
  var game = Game.new(3)
  play(edit game, ["pair Alfie Bess", "pair Cedric Dot", "sell Edgar Flora", "hatch"])
  expect ask(game, "forecast Hugo") == """
    Each chick of Hugo, as estimated from the studbook:
    Mate   Clean lace  Clean muffs  Clean crest  Champion
    Bess   5%          never        50%          never
    Dot    8%          never        51%          never
    Kitty  4%          never        52%          never
    Mabel  8%          5%           52%          never
    """
  expect ask(game, "forecast Hugo Bess 6") == """
    The chicks of Hugo and Bess, as estimated from the studbook:
    Outcome      Each chick  At least one of 6
    lace         96%         >99%
    squint       96%         >99%
    red          50%         98%
    muffs        never       never
    half muffs   never       never
    webbed       never       never
    pearl        4%          13%
    crest        sure        sure
    wry          50%         98%
    clean lace   5%          24%
    clean muffs  never       never
    clean crest  50%         98%
    champion     never       never
    """
}

test "the forecast of a champion, in the fourth year" {
  var game = Game.new(23)
  play(edit game, [
    "pair Edgar Bess 4",
    "pair Alfie Dot 4",
    "sell Flora Cedric",
    "hatch",
    "show",
    "pair Monty Lottie 4",
    "pair Alfie June 4",
    "sell Ned Kit Dot Bess Hugo Ivy Edgar Greta",
    "hatch",
    "show",
    "pair Monty Una 4",
    "pair Victor Polly 4",
    "sell Rosa Toby Quill June Alfie Lottie Sid Olive",
    "hatch",
    "show",
    "pair Yorick Winnie 4",
    "pair Clive Xenia 4",
    "sell Amos Zelda Victor Una Bonnie Polly Duke Monty",
  ])
  expect ask(game, "odds Yorick") == """
    The genes of Yorick, as estimated from the studbook:
    Gene    No copy  One copy  Two copies
    lace    never    64%       36%
    squint  never    68%       32%
    red     never    never     sure
    muffs   never    sure      never
    webbed  47%      53%       never
    pearl   never    sure      never
    crest   never    never     sure
    wry     9%       91%       never
    Clean strand: lace 10%, muffs 53%, crest sure
    """
  expect ask(game, "forecast Yorick") == """
    Each chick of Yorick, as estimated from the studbook:
    Mate    Clean lace  Clean muffs  Clean crest  Champion
    Winnie  56%         49%          59%          1%
    Xenia   14%         49%          59%          <1%
    """
  expect ask(game, "forecast Yorick Winnie") == """
    The chicks of Yorick and Winnie, as estimated from the studbook:
    Outcome      Each chick  At least one of 4
    lace         85%         >99%
    squint       66%         96%
    red          50%         94%
    muffs        25%         68%
    half muffs   50%         94%
    webbed       7%          19%
    pearl        25%         68%
    crest        32%         61%
    wry          14%         38%
    clean lace   56%         95%
    clean muffs  49%         82%
    clean crest  59%         96%
    champion     1%          4%
    """
}

test "a forecast is refused in the words that a pair is" {
  var game = Game.new(3)
  expect ask(game, "odds") == "Type it like this: odds NAME"
  expect ask(game, "odds Zed") == "No bird is called \"Zed\"."
  expect ask(game, "forecast") == "Type it like this: forecast NAME [NAME [CHICKS]]"
  expect ask(game, "forecast Alfie Bess 4 4") == "Type it like this: forecast NAME [NAME [CHICKS]]"
  expect ask(game, "forecast Alfie Alfie") == "A pair needs a hen as well as a cock."
  expect ask(game, "forecast Bess Dot") == "A pair needs a cock as well as a hen."
  expect ask(game, "forecast Alfie Bess 7") == "A pair can raise from 1 to 6 chicks."
  play(edit game, ["sell Bess Dot Flora"])
  expect ask(game, "forecast Alfie Bess") == "Bess has been sold."
  expect ask(game, "forecast Bess") == "Bess has been sold."
  expect ask(game, "forecast Alfie") == "There's no hen in the loft for Alfie."
}
