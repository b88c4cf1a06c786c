// Reads back what the replies say in random games, and compares it with what really happened.
import random
import ./game { Game, game_with_champions }
import ./genes { Gene }
import ./helpers/birds { is_really_clean }
import ./helpers/games { ask }
import ./helpers/random_play { Turn, play_years, random_game }
import ./loft { true_genome }
import ./names
import ./records { Id, Parents }
import ./screens/phrases { appearance, coins }
import ./screens/status
import ./session { respond }
import ./show

// The seeds are fixed, so that a test can insist on meeting every kind of sentence that it reads.
fn for_each_reply(check: fn(Turn, Str)) {
  for seed in 0..30 {
    var rng = random.new(seed)
    _ = play_years(seed, 8, edit rng, (turn, edit _) => {
      if turn.reply is :answer(text) | :refusal(text) { check(turn, text) }
    })
  }
}

const between_words = ascii_set(" ,.:!*")

fn words_in(line: Str) -> List<Str> { line.split_in(between_words).filter(word => word != "") }

fn bird_named(game: Game, name: Str) -> Id {
  names.find(game.loft.records, name) else panic("no such bird")
}

fn gene_named(name: Str) -> Gene { Gene.from_name(name) else panic("no such gene") }

fn real_copies(game: Game, id: Id, gene: Str) -> Int {
  true_genome(game.loft, id).at(gene_named(gene)).copies()
}

test "whatever a reply says of the birds' genes is true" {
  amounts = ["no", "one", "two"]
  var met = Set<Text>()
  for_each_reply((turn, text) => {
    game = turn.after
    for line in text.lines() {
      match words_in(line) {
        ["The", "lab", "finds", "that", bird, "has", amount, _, "of", gene, ..] => {
          id = bird_named(game, bird)
          expect amount == amounts[real_copies(game, id, gene)]
          expect turn.before.loft.records[id].tested(gene_named(gene)) is none
          expect game.loft.records[id].tested(gene_named(gene)) is not none
          met.add("lab {amount}")
        }
        ["No", "need", "the", "studbook", "says", "that", bird, "has", amount, _, "of", gene] => {
          expect amount == amounts[real_copies(game, bird_named(game, bird), gene)]
          met.add("known {amount}")
        }
        ["None", "of", "your", "birds", "carries", gene, ..] => {
          expect game.loft.perches.all(id => real_copies(game, id, gene) == 0)
          met.add("lost")
        }
        ["All", "of", "your", "birds", "show", gene, ..] => {
          expect game.loft.perches.all(
            id => game.loft.records[id].looks.at(gene_named(gene)) == :full
          )
          met.add("stuck")
        }
        ["A", "lucky", "crossover", _, _, bird, "has", "a", "strand", "with", feather, ..] => {
          genome = true_genome(game.loft, bird_named(game, bird))
          expect is_really_clean(genome, gene_named(feather))
          met.add("crossover")
        }
        else => {}
      }
    }
  })

  expect amounts.all(amount => met.has("lab {amount}") and met.has("known {amount}"))
  expect met.has("lost") and met.has("stuck") and met.has("crossover")
}

fn are_parents(game: Game, chick: Str, sire: Str, dam: Str) -> Bool {
  game.loft.records[bird_named(game, chick)].parents
    == Parents { sire: bird_named(game, sire), dam: bird_named(game, dam) }
}

test "each chick is announced once, with its real parents" {
  var most_nests = 0
  for_each_reply((turn, text) => {
    var announced = List<Id>(), nests = 0
    for line in text.lines() {
      words = words_in(line)
      [sire, "and", dam, "raised", ..] = words else continue
      nests += 1
      for chick in words[4..] {
        expect are_parents(turn.after, chick, sire, dam)
        announced.push(bird_named(turn.after, chick))
      }
    }

    expect announced == turn.after.loft.perches.filter(
      id => id >= turn.before.loft.records.size and turn.after.loft.records[id].parents is not none
    )
    most_nests = max(most_nests, nests)
  })

  expect most_nests >= 2
}

test "the index gives every bird its real parents, whoever has been sold" (seed: u32) {
  var rng = random.new(seed)
  game = random_game(seed, edit rng, years: 8)
  rows = ask(game, "book").lines().map(line => words_in(line))
  expect rows.size == game.loft.records.size + 2  // with the heading and the closing hint
  for id, record in game.loft.records {
    row = rows[id + 1]
    expect bird_named(game, row[0]) == id
    expect row[1] == record.sex.name and row[2] == "{record.year}"
    expect row.has("sold") == not game.loft.perches.has(id)
    expect match row[3..] {
      ["unknown", ..] => record.parents is none
      [sire, "and", dam, ..] => are_parents(game, row[0], sire, dam)
      else => false
    }
  }
}

test "the coins that a reply names are the ones that changed hands" {
  var met = Set<Text>()
  for_each_reply((turn, text) => {
    var gained = 0
    for line in text.lines() {
      words = words_in(line)
      at = words.find_where(word => word == "coin" or word == "coins") else continue
      amount = words[at - 1].to_int() else continue
      sign = match words {
        ["You", "sell", ..] | ["Spring", ..] => 1
        [_, "comes", _, "and", "wins", ..] | [_, "is", "SHOW", "CHAMPION", ..] => 1
        ["You", "pay", ..] => -1
        else => continue
      }

      gained += sign * amount
      met.add(words[1])
    }

    // The lab's fee is in the help, and not in its reply.
    if text.starts_with("The lab finds") { gained -= 12 }
    expect turn.after.coins == turn.before.coins + gained
  })

  expect ["sell", "pay", "comes"].all(verb => met.has(verb))
}

test "each lot that the market lists is bought by that number, at that price" (seed: u32) {
  var game = Game.new(seed), rng = random.new(seed)
  for id in 0..6 { _ = game.sell(id) }

  // The second purchase is from a list with a gap in it.
  for listed in [4, 3] {
    market = ask(game, "market")
    rows = market.lines().map(line => words_in(line))
    expect rows.size == 2 + listed
    row = rows[2 + rng.below(listed)]
    purse = game.coins
    expect respond(edit game, "buy {row[0]}") is :answer(_)

    bird = game.loft.records.last() else panic("a bird was bought")
    expect row[1] == bird.sex.name and row[2] == "{purse - game.coins}"
    expect row[3] == "{show.score(bird.looks)}"
    expect row[4..] == words_in(appearance(bird.looks))
  }
}

test "only a champion is hailed as one, and the farewell names the first" {
  var game = game_with_champions()
  for (bird, verdict) in [
    ("Edith", "*** Edith is SHOW CHAMPION, and wins 25 coins! ***"),
    ("Dot", "*** Dot is SHOW CHAMPION, and wins 25 coins! ***"),
    ("Clara", "Clara comes first, and wins 10 coins."),
  ] {
    _ = respond(edit game, "hatch")
    expect respond(edit game, "show") is :answer(text) and text.lines().has(verdict)
    _ = respond(edit game, "sell {bird}")
  }

  expect status.farewell(game) == "You close the loft. Your first champion was Edith, in year 1."
}

test "a sale of any size fits the screen, and names its birds whenever they'd fit" (seed: u32) {
  var rng = random.new(seed)
  _ = play_years(seed, 20, edit rng, (turn, edit luck) => {
    game = turn.after
    free = game.loft.perches.filter(id => not game.loft.is_paired(id))
    sold = luck.sample(free, 1 + luck.below(12)).map(id => names.name(game.loft.records, id))
    if sold.is_empty() { return }

    var after = copy game
    :answer(reply) = respond(edit after, "sell {sold.join(" ")}") else panic("the birds are free")
    expect reply.size <= 80

    price = coins(after.coins - game.coins)
    in_full = "You sell {sold.join(", ")} for {price}."
    expect reply
      == if in_full.size <= 80 { in_full } else { "You sell {sold.size} birds for {price}." }
  })
}
