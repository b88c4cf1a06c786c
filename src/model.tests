// A plain model of the rules in NOTES.md, which says which lines are accepted and what they do. It
// takes from the real game only luck (looks, sexes and rivals), names, and what the studbook knows.
import random
import ./game { Game }
import ./genes { Gene, Looks }
import ./helpers/random_play { random_turn }
import ./names
import ./records { Id }
import ./session { Reply }
import ./studbook

data Couple { sire: Id, dam: Id, chicks: Int }

data Model {
  perches: List<Id> = [0, 1, 2, 3, 4, 5],
  parents: List<(Id, Id)?> = List.filled(6, none),  // of every bird there has been
  couples: List<Couple> = [],
  lots: List<Int> = [1, 2, 3, 4],
  coins: Int = 25,
  year: Int = 1,
  is_spring: Bool = true,
}

fn points(looks: Looks) -> Int {
  shown = Gene.all.filter(gene => looks.at(gene) == :full)
  45
    + 15 * [Gene.lace, :muffs, :crest].count(gene => shown.has(gene))
    + 5 * [Gene.red, :pearl].count(gene => shown.has(gene))
    - 12 * [Gene.squint, :webbed, :wry].count(gene => shown.has(gene))
    + if looks.at(:muffs) == :half { 4 } else { 0 }
}

fn Model.is_free(self, id: Id) -> Bool {
  @perches.has(id) and @couples.all(couple => couple.sire != id and couple.dam != id)
}

fn Model.chicks_due(self) -> Int { @couples.sum(couple => couple.chicks) }

fn Model.add_bird(edit self, parents: (Id, Id)?) {
  @perches.push(@parents.size)
  @parents.push(parents)
}

// Returns whether the line is accepted. `game` is the real game, before the line.
fn Model.obey(edit self, line: Str, game: Game, reply: Reply) -> Bool {
  records = game.loft.records
  words = line.words().list()
  birds = words.filter_map(word => names.find(records, word))
  number = words[words.size - 1].to_int() else 0
  match words[0] {
    "pair" => {
      sire = birds.first_where(id => records[id].sex == :cock) else return false
      dam = birds.first_where(id => records[id].sex == :hen) else return false
      if not (@is_spring and @is_free(sire) and @is_free(dam) and 1 <= number <= 6) { return false }
      if @couples.sum(couple => 2 + couple.chicks) + 2 + number > 12 { return false }
      @couples.push(Couple { sire, dam, chicks: number })
    }
    "forecast" => {
      if not birds.all(id => @perches.has(id)) { return false }
      if birds is [one, other] {
        return records[one].sex != records[other].sex and 1 <= number <= 6
      }
    }
    "unpair" => {
      at = @couples.find_where(couple => [couple.sire, couple.dam].has(birds[0])) else return false
      _ = @couples.remove(at)
    }
    "sell" => {
      if not birds.all(id => @is_free(id)) { return false }
      @coins += @perches.filter(id => birds.has(id)).sum(id => 1 + points(records[id].looks) / 25)
      @perches.retain(id => not birds.has(id))
    }
    "buy" => {
      if not @lots.has(number) { return false }
      bird = game.market[number - 1] else panic("the lot isn't sold")
      price = 11 + points(bird.looks()) / 25
      if price > @coins or @perches.size == 12 { return false }
      @coins -= price
      @lots.retain(lot => lot != number)
      @add_bird(none)
    }
    "test" => {
      known =
        studbook.deduce(records, birds[0], Gene.from_name(words[2]) else panic("a gene")).copies
      if not @perches.has(birds[0]) or known.least == known.most or @coins < 12 { return false }
      @coins -= 12
    }
    "hatch" => {
      if not @is_spring or @perches.size + @chicks_due() > 12 { return false }
      for couple in replace(edit @couples, []) {
        for _ in 0..couple.chicks { @add_bird((couple.sire, couple.dam)) }
      }

      @is_spring = false
    }
    "show" => {
      if @is_spring { return false }
      if @perches.map(id => points(records[id].looks)).max() is some(best) {
        @coins += prize(best, reply)
      }

      @coins += 4
      @year += 1
      @lots = [1, 2, 3, 4]
      @is_spring = true
    }
    else => {}
  }

  true
}

// Reads the rivals' scores from the printed standings.
fn prize(score: Int, reply: Reply) -> Int {
  :answer(text) = reply else panic("the show is held")
  rivals = text.lines().filter(line => line.ends_with("'s bird"))
  expect rivals.size == 3
  ahead = rivals.count(line => (line.words().first()?.to_int() else panic("a score")) > score)
  if score >= 90 { 25 } else { [10, 6, 3, 0][ahead] }
}

test "the game accepts just the lines that the model does, and they do the same" (seed: u32) {
  var game = Game.new(seed), model = Model {}, rng = random.new(seed)
  for _ in 0..150 {
    turn = random_turn(edit game, edit rng)
    expect (turn.reply is not :refusal(_)) == model.obey(turn.line, turn.before, turn.reply)

    expect game.loft.perches == model.perches
    expect game.loft.records.map(record => record.parents.map(of => (of.sire, of.dam)))
      == model.parents
    expect game.loft.pairs.map(pair => Couple {
      sire: pair.parents.sire,
      dam: pair.parents.dam,
      chicks: pair.chicks,
    }) == model.couples

    expect (game.coins, game.year, game.season == :spring)
      == (model.coins, model.year, model.is_spring)
    for record in game.loft.records[turn.before.loft.records.size..] {
      expect record.year == model.year
    }
  }
}
