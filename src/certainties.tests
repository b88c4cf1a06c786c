// Compares each printed `sure` and `never` with the birds' real genes, and with the studbook.
import random
import ./genes { Gene, Genome, neighbor }
import ./helpers/birds { genome, is_really_clean }
import ./helpers/games { ask }
import ./helpers/printed { chart_cells, clean_strands, rows_of }
import ./helpers/random_play { random_game }
import ./loft { true_genome }
import ./names { name }
import ./screens/chart
import ./session { respond }
import ./studbook { deduce, must_have_clean_strand }

const feathers: List<Gene> = [:lace, :muffs, :crest]

test "a bird's certainties are true, and are just the studbook's" (seed: u32) {
  var rng = random.new(seed)
  game = random_game(seed, edit rng)
  records = game.loft.records
  for id in 0..records.size {
    (reply, real) = (ask(game, "odds {name(records, id)}"), true_genome(game.loft, id))
    for gene in Gene.all {
      page = deduce(records, id, gene).copies
      for copies, cell in rows_of(reply)[Int(gene)][1..] {
        expect cell != if real.at(gene).copies() == copies { "never" } else { "sure" }
        expect (cell == "never") == (copies < page.least or copies > page.most)
        expect (cell == "sure") == (copies == page.least and copies == page.most)
      }
    }

    for at, cell in clean_strands(reply) {
      expect cell != if is_really_clean(real, feathers[at]) { "never" } else { "sure" }
      expect (cell == "sure") == must_have_clean_strand(records, id, feathers[at])
    }
  }
}

// play.tests compares the loft's chart with the real genes.
test "the loft's odds are its chart, with a chance for each question mark and no other change" (
  seed: u32,
) {
  var rng = random.new(seed)
  game = random_game(seed, edit rng)
  if game.loft.perches.is_empty() { return }
  (chart, odds) = (ask(game, "loft"), ask(game, "odds"))
  for at in 0..=game.loft.perches.size {
    cells = chart_cells(odds.lines()[at + 1])
    expect cells.map(cell => if cell.ends_with("%") { "?" } else { cell })
      == chart_cells(chart.lines()[at])
  }

  // Every other chance fits under the shortest heading, so the spacing is the same.
  if not odds.contains(">90%") { expect odds.lines()[1] == chart.lines()[0] }
}

// Every way that a chick could get this gene and its neighbor. Its other genes are left plain.
fn possible_chicks(sire: Genome, dam: Genome, gene: Gene) -> List<Genome> {
  var chicks = List.filled(16, genome([], []))
  for choice, edit chick in chicks {
    for (at, sides) in [(Int(gene), choice % 4), (Int(neighbor(gene) else gene), choice / 4)] {
      chick.from_sire[at] = [sire.from_sire, sire.from_dam][sides % 2][at]
      chick.from_dam[at] = [dam.from_sire, dam.from_dam][sides / 2][at]
    }
  }

  chicks
}

// Whether some chick of these parents could have the row's outcome, and whether all must.
fn could_and_must(sire: Genome, dam: Genome, row: Str) -> (Bool, Bool) {
  genes = if row == "champion" {
    feathers
  } else {
    Gene.all.filter(gene => row.ends_with(gene.name))
  }

  by_gene = genes.map(gene => possible_chicks(sire, dam, gene).map(chick => match row.cut(' ').0 {
    "champion" =>
      chick.looks().at(gene) == :full and chick.looks().at(neighbor(gene) else gene) == :plain
    "clean" => is_really_clean(chick, gene)
    "half" => chick.looks().at(gene) == :half
    else => chick.looks().at(gene) == :full
  }))

  (by_gene.all(chicks => chicks.has(true)), by_gene.all(chicks => not chicks.has(false)))
}

test "a forecast's certainties are true of any chick that the pair could raise" (seed: u32) {
  var rng = random.new(seed)
  game = random_game(seed, edit rng)
  (records, birds) = (game.loft.records, rng.sample(game.loft.perches, 5))
  for cock in birds.filter(id => records[id].sex is :cock) {
    for hen in birds.filter(id => records[id].sex is :hen) {
      (sire, dam) = (true_genome(game.loft, cock), true_genome(game.loft, hen))
      for row in rows_of(ask(game, "forecast {name(records, cock)} {name(records, hen)}")) {
        (could, must) = could_and_must(sire, dam, row[0])
        if row.has("never") { expect not could }
        if row.has("sure") { expect must }
      }
    }
  }
}

test "selling the other birds changes no chance" (seed: u32) {
  var rng = random.new(seed)
  var game = random_game(seed, edit rng)
  (records, birds) = (copy game.loft.records, rng.sample(game.loft.perches, 12))
  cock = birds.first_where(id => records[id].sex is :cock) else return
  hen = birds.first_where(id => records[id].sex is :hen) else return
  questions = [
    "odds {name(records, birds[birds.size - 1])}",
    "forecast {name(records, cock)} {name(records, hen)}",
  ]
  before = questions.map(line => ask(game, line))
  for id in birds.filter(id => id != cock and id != hen) {
    expect respond(edit game, "sell {name(records, id)}") is :answer(_)
  }

  expect questions.map(line => ask(game, line)) == before
}

test "a count that the studbook has deduced weighs as much as a lab result, for every bird" (
  seed: u32,
) {
  var rng = random.new(seed)
  game = random_game(seed, edit rng)
  records = game.loft.records
  var confirmed = copy records
  for id, edit record in confirmed {
    for gene in Gene.all {
      page = deduce(records, id, gene).copies
      if page.least == page.most { record.tests[Int(gene)] = page.least }
    }
  }

  birds = List.filled_by(records.size, id => Size(id))
  expect chart.draw(confirmed, birds, :odds) == chart.draw(records, birds, :odds)
}
