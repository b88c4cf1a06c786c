// Plays games at random, through the lines that a player types.
import random { Rng }
import ../commands { Verb }
import ../game { Game }
import ../genes { Gene }
import ../names { name }
import ../session { Reply, respond }

// A command that's usually well formed, and usually about birds that are still in the loft.
pub fn random_line(game: Game, edit rng: Rng) -> Text {
  records = game.loft.records
  var birds = rng.sample(game.loft.perches, 2)
  while birds.size < 2 { birds.push(rng.below(records.size)) }
  if rng.below(8) == 0 { birds[0] = rng.below(records.size) }
  (one, other) = (name(records, birds[0]), name(records, birds[1]))

  verb = if rng.below(3) == 0 { Verb.pair } else { Verb.all[rng.below(Verb.all.size)] }
  verb.name + match verb {
    :pair => " {one} {other} {rng.below(8)}"
    :forecast => if rng.below(3) == 0 { " {one}" } else { " {one} {other} {rng.below(8)}" }
    :sell => " {one} {other}"
    :odds => if birds[1] % 2 == 0 { "" } else { " {one}" }
    :unpair | :book => " {one}"
    :test => " {one} {Gene.all[rng.below(Gene.all.size)].name}"
    :buy => " {rng.below(6)}"
    :loft | :hatch | :show | :market | :genes | :help | :quit => ""
  }
}

// Half of the lines move the year along, so that a short game has many generations.
fn next_line(game: Game, edit rng: Rng) -> Text {
  loft = game.loft
  if rng.below(2) == 0 { return random_line(game, edit rng) }
  if game.season is :autumn { return "show" }
  free = rng.sample(loft.perches.filter(id => not loft.is_paired(id)), 12)
  if loft.missing_perches() > 0 { return "sell {name(loft.records, free[0])}" }
  if loft.pairs.size > rng.below(3) { return "hatch" }
  cock = free.first_where(id => loft.records[id].sex is :cock) else return "hatch"
  hen = free.first_where(id => loft.records[id].sex is :hen) else return "hatch"
  "pair {name(loft.records, hen)} {name(loft.records, cock)} {1 + rng.below(4)}"
}

// A line and its reply, with the game as it was before them and after.
pub data Turn { before: Game, line: Text, reply: Reply, after: Game }

pub fn random_turn(edit game: Game, edit rng: Rng) -> Turn {
  (before, line) = (copy game, next_line(game, edit rng))
  reply = respond(edit game, line)
  Turn { before, line, reply, after: game }
}

// Plays so many whole years, and checks each turn. The check may draw on the same random numbers.
pub fn play_years(seed: Int, years: Int, edit rng: Rng, check: fn(Turn, edit Rng)) -> Game {
  var game = Game.new(seed)
  while game.year <= years {
    turn = random_turn(edit game, edit rng)
    check(turn, edit rng)
  }

  game
}

// A game after so many years, or else after anything from none to eight.
pub fn random_game(seed: Int, edit rng: Rng, years: Int? = none) -> Game {
  played = years else rng.below(9)
  play_years(seed, played, edit rng, (_, edit _) => {})
}
