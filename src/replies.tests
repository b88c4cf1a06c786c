// Reads back what the replies say in random games, and compares it with what really happened.
import random
import ./game { Game }
import ./genes { Gene }
import ./loft { true_genome }
import ./names
import ./play { is_really_clean, next_line }
import ./records { Id }
import ./session { respond }

// A reply, with the game as it was before the line and after it.
data Turn { before: Game, after: Game, reply: Text }

// The seeds are fixed, so that a test can insist on meeting every kind of sentence that it reads.
fn for_each_turn(check: fn(Turn)) {
  for seed in 0..30 {
    var game = Game.new(seed), rng = random.new(seed)
    while game.year <= 8 {
      before = copy game
      if respond(edit game, next_line(game, edit rng)) is :answer(reply) | :refusal(reply) {
        check(Turn { before, after: game, reply })
      }
    }
  }
}

const between_words = ascii_set(" ,.:!*")

fn words_in(line: Str) -> List<Str> { line.split_in(between_words).filter(word => word != "") }

fn bird_named(game: Game, name: Str) -> Id {
  names.find(game.loft.records, name) else panic("no such bird")
}

fn gene_named(name: Str) -> Gene { Gene.from_name(name) else panic("no such gene") }

fn real_copies(game: Game, id: Id, gene: Str) -> Int {
  true_genome(game.loft, id).at(gene_named(gene)).copies()
}

test "whatever a reply says of the birds' genes is true" {
  amounts = ["no", "one", "two"]
  var met = Set<Text>()
  for_each_turn(turn => {
    game = turn.after
    for line in turn.reply.lines() {
      match words_in(line) {
        ["The", "lab", "finds", "that", bird, "has", amount, _, "of", gene, ..] => {
          id = bird_named(game, bird)
          expect amount == amounts[real_copies(game, id, gene)]
          expect turn.before.loft.records[id].tested(gene_named(gene)) is none
          expect game.loft.records[id].tested(gene_named(gene)) is not none
          met.add("lab {amount}")
        }
        ["No", "need", "the", "studbook", "says", "that", bird, "has", amount, _, "of", gene] => {
          expect amount == amounts[real_copies(game, bird_named(game, bird), gene)]
          met.add("known {amount}")
        }
        ["None", "of", "your", "birds", "carries", gene, ..] => {
          expect game.loft.perches.all(id => real_copies(game, id, gene) == 0)
          met.add("lost")
        }
        ["All", "of", "your", "birds", "show", gene, ..] => {
          expect game.loft.perches.all(
            id => game.loft.records[id].looks.at(gene_named(gene)) == :full
          )
          met.add("stuck")
        }
        ["A", "lucky", "crossover", _, _, bird, "has", "a", "strand", "with", feather, ..] => {
          genome = true_genome(game.loft, bird_named(game, bird))
          expect is_really_clean(genome, gene_named(feather))
          met.add("crossover")
        }
        else => {}
      }
    }
  })

  expect amounts.all(amount => met.has("lab {amount}") and met.has("known {amount}"))
  expect met.has("lost") and met.has("stuck") and met.has("crossover")
}
