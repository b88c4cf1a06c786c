// Games of many years, played at random through the lines that a player types.
import random { Rng }
import ./game { Game, twin_of }
import ./names { name }
import ./records { Id }
import ./screens
import ./session { random_line, respond }

// Half of the lines move the year along, so that a short game has many generations.
fn next_line(game: Game, edit rng: Rng) -> Text {
  loft = game.loft
  if rng.below(2) == 0 { return random_line(game, edit rng) }
  if game.season is :autumn { return "show" }
  free = rng.sample(loft.perches.filter(id => not loft.is_paired(id)), 12)
  if loft.missing_perches() > 0 { return "sell {name(loft.records, free[0])}" }
  if loft.pairs.size > rng.below(3) { return "hatch" }
  cock = free.first_where(id => loft.records[id].sex is :cock) else return "hatch"
  hen = free.first_where(id => loft.records[id].sex is :hen) else return "hatch"
  "pair {name(loft.records, hen)} {name(loft.records, cock)} {1 + rng.below(4)}"
}

// The birds whose genes the line can bring to light.
fn revealed_by(line: Str, game: Game) -> List<Id> {
  match line.words().list() {
    ["hatch"] => game.loft.perches.filter(id => game.loft.is_paired(id))
    ["test", bird, _] => game.loft.perches.filter(id => name(game.loft.records, id) == bird)
    else => []
  }
}

test "no reply, record or price depends on a gene that the player hasn't seen" (seed: u32) {
  var game = Game.new(seed), rng = random.new(seed)
  while game.year <= 8 {
    line = next_line(game, edit rng)
    var twin = twin_of(game, revealed_by(line, game), edit rng)
    expect respond(edit game, line) == respond(edit twin, line)
    expect game.loft.records == twin.loft.records and game.loft.perches == twin.loft.perches
    expect screens.status(game) == screens.status(twin)
    expect screens.farewell(game) == screens.farewell(twin)
  }
}
