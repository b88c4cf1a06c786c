// Compares the percentages that random games print with the plain model in odds_model.tests.
import random
import ./helpers/birds { is_really_clean }
import ./helpers/games { ask }
import ./helpers/printed { chart_cells, charted, clean_strands, rows_of }
import ./helpers/random_play { random_game }
import ./names { name }
import ./odds_model { chromosomes, forecast, share, weigh_all }

// Floats can't tell `sure` from `>99%`, so this checks only the rounding.
fn is_rounded(printed: Str, chance: F64) -> Bool {
  percent = match printed {
    "never" | "<1%" => 0
    "sure" | ">99%" => 100
    else => printed.trim_suffix("%").to_int() else return false
  }

  (F64(percent) - 100.0 * chance).abs() <= 0.5 + 1e-9
}

test "the printed odds are the model's" (seed: u32) {
  var rng = random.new(seed)
  game = random_game(seed, edit rng)
  records = game.loft.records
  model = weigh_all(records)
  for id in rng.sample(List.filled_by(records.size, at => at), 4) {
    reply = ask(game, "odds {name(records, id)}")
    for at, genes in chromosomes {
      spread = model[at][id]
      expect is_rounded(
        clean_strands(reply)[at],
        share(spread, bird => is_really_clean(bird, genes[0])),
      )
      for gene in genes {
        for copies, cell in rows_of(reply)[Int(gene)][1..] {
          expect is_rounded(cell, share(spread, bird => bird.at(gene).copies() == copies))
        }
      }
    }
  }
}

fn is_rounded_to_tens(printed: Str, chance: F64) -> Bool {
  percent = match printed {
    "-" | "<5%" => 0
    "must" | ">90%" => 100
    else => printed.trim_suffix("0%").to_int().map(tens => 10 * tens) else return false
  }

  (F64(percent) - 100.0 * chance).abs() <= 5.0 + 1e-9
}

test "each perched bird has one row of the loft's odds, with the model's chances for that bird" (
  seed: u32,
) {
  var rng = random.new(seed)
  game = random_game(seed, edit rng)
  (records, birds) = (game.loft.records, game.loft.perches)
  if birds.is_empty() { return }
  reply = ask(game, "odds")
  lines = reply.lines()
  expect lines.size == birds.size + 4  // with the title, the headings and the legend
  model = weigh_all(records)
  for at, id in birds {
    bird = name(records, id)
    expect chart_cells(lines[2 + at])[0] == bird
    for chromosome, genes in chromosomes {
      spread = model[chromosome][id]
      for gene in genes.filter(gene => records[id].looks.at(gene) is :plain) {
        chance = share(spread, genome => genome.at(gene).copies() > 0)
        expect is_rounded_to_tens(charted(reply, bird, gene).trim_suffix("*"), chance)
      }
    }
  }
}

test "the printed forecasts are the model's" (seed: u32) {
  var rng = random.new(seed)
  game = random_game(seed, edit rng)
  (records, birds) = (game.loft.records, rng.sample(game.loft.perches, 12))
  cock = birds.first_where(id => records[id].sex is :cock) else return
  hen = birds.first_where(id => records[id].sex is :hen) else return
  brood = 1 + rng.below(6)
  model = weigh_all(records)
  rows = rows_of(ask(game, "forecast {name(records, hen)} {name(records, cock)} {brood}"))
  expect rows.size == 13
  for row in rows {
    (each_chick, at_least_one) = forecast(model, cock, hen, row[0], brood)
    expect is_rounded(row[1], each_chick)
    expect is_rounded(row[2], at_least_one)
  }

  // Each bird's list of mates has the same chances for the other.
  for (id, mate) in [(cock, hen), (hen, cock)] {
    listed = rows_of(ask(game, "forecast {name(records, id)}"))
    others = game.loft.perches.filter(other => records[other].sex == records[mate].sex)
    expect listed.map(row => row[0]) == others.map(other => name(records, other))
    expect listed.has([name(records, mate)] + rows[9..].map(row => row[1]))
  }
}
