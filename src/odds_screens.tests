// The owner's examples of odds and forecasts.
import ./game { Game }
import ./session { respond }

fn play(edit game: Game, lines: [Str]) {
  for line in lines { expect respond(edit game, line) is :answer(_) }
}

pub fn ask(game: Game, line: Str) -> Text {
  var asked = copy game
  match respond(edit asked, line) {
    :answer(text) | :refusal(text) => text
    else => panic("a question gets a reply")
  }
}

test "the odds of ordinary stock" {
  var game = Game.new(3)
  expect ask(game, "odds Alfie") == """
    The genes of Alfie, as estimated from the studbook:
    Gene    No copy  One copy  Two copies
    lace    sure     never     never
    squint  sure     never     never
    red     50%      50%       never
    muffs   sure     never     never
    webbed  sure     never     never
    pearl   50%      50%       never
    crest   50%      50%       never
    wry     50%      50%       never
    Clean strand: lace never, muffs never, crest never
    """
  expect ask(game, "odds BESS") == """
    The genes of Bess, as estimated from the studbook:
    Gene    No copy  One copy  Two copies
    lace    never    80%       20%
    squint  never    80%       20%
    red     never    never     sure
    muffs   sure     never     never
    webbed  sure     never     never
    pearl   50%      50%       never
    crest   never    never     sure
    wry     never    never     sure
    Clean strand: lace never, muffs never, crest never
    """
}

test "a lab test changes a chick's odds, and a sale doesn't" {
  var game = Game.new(3)
  play(edit game, ["pair Alfie Bess", "pair Cedric Dot", "sell Edgar Flora", "hatch"])
  expect ask(game, "odds Mabel") == """
    The genes of Mabel, as estimated from the studbook:
    Gene    No copy  One copy  Two copies
    lace    never    sure      never
    squint  never    sure      never
    red     60%      40%       never
    muffs   never    sure      never
    webbed  never    sure      never
    pearl   60%      40%       never
    crest   61%      39%       never
    wry     61%      39%       never
    Clean strand: lace never, muffs never, crest 5%
    """
  play(edit game, ["test Dot crest"])
  after_test = """
    The genes of Mabel, as estimated from the studbook:
    Gene    No copy  One copy  Two copies
    lace    never    sure      never
    squint  never    sure      never
    red     60%      40%       never
    muffs   never    sure      never
    webbed  never    sure      never
    pearl   60%      40%       never
    crest   75%      25%       never
    wry     75%      25%       never
    Clean strand: lace never, muffs never, crest 3%
    """
  expect ask(game, "odds Mabel") == after_test
  play(edit game, ["sell Dot Cedric Gus Ivor"])
  expect ask(game, "odds Mabel") == after_test
  expect ask(game, "odds Alfie") == """
    The genes of Alfie, as estimated from the studbook:
    Gene    No copy  One copy  Two copies
    lace    sure     never     never
    squint  sure     never     never
    red     94%      6%        never
    muffs   sure     never     never
    webbed  sure     never     never
    pearl   60%      40%       never
    crest   never    sure      never
    wry     never    sure      never
    Clean strand: lace never, muffs never, crest never
    """
}
