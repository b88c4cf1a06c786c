// The games that the owner's examples are about.
import ../game { Game }
import ./games { after }

pub fn two_pairs() -> Game { after(Game.new(3), ["pair Alfie Bess", "pair Cedric Dot"]) }

// The autumn of the year that README.md plays.
pub fn first_autumn() -> Game { after(two_pairs(), ["sell Edgar Flora", "hatch"]) }

// Yorick and Winnie are paired, and could raise a champion.
pub fn fourth_spring() -> Game {
  var game = Game.new(23)
  game = after(game, ["pair Edgar Bess 4", "pair Alfie Dot 4"])
  game = after(game, ["sell Flora Cedric", "hatch", "show"])
  game = after(game, ["pair Monty Lottie 4", "pair Alfie June 4"])
  game = after(game, ["sell Ned Kit Dot Bess Hugo Ivy Edgar Greta", "hatch", "show"])
  game = after(game, ["pair Monty Una 4", "pair Victor Polly 4"])
  game = after(game, ["sell Rosa Toby Quill June Alfie Lottie Sid Olive", "hatch", "show"])
  game = after(game, ["pair Yorick Winnie 4", "pair Clive Xenia 4"])
  after(game, ["sell Amos Zelda Victor Una Bonnie Polly Duke Monty"])
}

// Hugo must carry crest. His sire Cedric is cleared by a test mating, which leaves his dam Flora.
pub fn sire_cleared() -> Game {
  var game = after(Game.new(23), ["pair Cedric Flora 6", "hatch", "show"])
  game = after(game, ["pair Cedric Dot 6", "sell Edgar Greta Ivy June Kit Lottie", "hatch", "show"])
  after(game, ["pair Hugo Dot 2", "sell Quill Rosa", "hatch"])
}

// The lab clears Flora of crest, and a test mating clears Alfie. Then they raise Monty to Percy.
pub fn parents_cleared_first() -> Game {
  game = after(Game.new(4), ["test Flora crest", "pair Alfie Bess 6", "hatch", "show"])
  after(game, ["pair Alfie Flora 4", "sell Lottie Kitty June Ivor", "hatch"])
}

// The same parents raise Gus and Hugo, when only Flora has been cleared.
pub fn dam_cleared() -> Game {
  after(Game.new(4), ["test Flora crest", "pair Alfie Flora 2", "hatch"])
}

// Alfie's test mating comes a year after those chicks.
pub fn parents_cleared_later() -> Game {
  after(dam_cleared(), ["show", "sell Cedric Dot", "pair Alfie Bess 6", "hatch"])
}

pub fn inbred_loft() -> Game {
  var game = Game.new(8)
  game = after(game, ["pair Cedric Flora", "pair Alfie Bess", "sell Dot Edgar", "hatch", "show"])
  game = after(game, ["pair Cedric Flora", "pair Hugo Lottie"])
  game = after(game, ["sell Alfie Bess Gus Ivor Jasper Kit Mabel Ned", "hatch", "show"])
  game = after(game, ["pair Rufus Tilly", "pair Cedric Una"])
  game = after(game, ["sell Flora Hugo Lottie Otto Polly Queeny Sadie Victor", "hatch", "show"])
  game = after(game, ["pair Zeke Bonnie", "pair Xavier Tilly"])
  after(game, ["sell Cedric Rufus Una Walter Yvette Amos Cora Duke", "hatch", "show"])
}
