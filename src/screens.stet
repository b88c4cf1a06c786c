// What the game says. It can read the records, but no bird's genome.
import ./game { Entry, Game, Results }
import ./genes { Gene, Genome }
import ./loft { Loft, Pair, look_alike }
import ./names
import ./records { Id, Record, explains }
import ./screens/chart { deduced_row }
import ./screens/phrases { coins, couple, empty_loft }
import ./screens/portrait
import ./studbook { deduce }

// Neither the loft's chart nor the news after a lab test depends on a hidden gene.
pub proof fn charts_use_only_observations(one: Game, other: Game, earlier: [Record]) {
  require look_alike(one.loft, other.loft)

  claim perches(one) == perches(other)
  claim studbook_news(earlier, one.loft) == studbook_news(earlier, other.loft)
}

// Points out a line that has lost a feather, or seems to be stuck with a flaw.
fn dead_end(records: [Record], birds: [Id], gene: Gene) -> Text? {
  require every id in birds { id < records.size }

  // A feather is called lost only if none of the birds has a copy.
  claim every truth: List<Genome> {
    if explains(truth, records) and gene.kind is :feather and result is not none {
      every id in birds { truth[id].at(gene).copies() == 0 }
    }
  }

  if gene.kind is :feather and birds.all(id => deduce(records, id, gene).copies.most == 0) {
    "None of your birds carries {gene.name}. Look for it at the market."
  } else if gene.kind is :flaw and birds.all(id => records[id].looks.at(gene) is :full) {
    "All of your birds show {gene.name}. A bird from the market may be free of it."
  } else {
    none
  }
}

pub fn perches(game: Game) -> Text {
  records = game.loft.records
  if game.loft.perches.is_empty() { return empty_loft }
  var lines: List<Text> = [chart.draw_with_legend(records, game.loft.perches, :deductions)]
  lines.append(Gene.all.filter_map(gene => dead_end(records, game.loft.perches, gene)))
  for pair in game.loft.pairs { lines.push(paired(records, pair)) }
  lines.join("\n")
}

pub fn paired(records: [Record], pair: Pair) -> Text {
  "{couple(records, pair.parents)} are paired, for {Int(pair.chicks).with_noun("chick", "chicks")}."
}

// Charts the perched birds whose rows are different from what the earlier records gave.
pub fn studbook_news(earlier: [Record], loft: Loft) -> Text {
  changed = loft.perches.filter(id => deduced_row(earlier, id) != deduced_row(loft.records, id))
  if changed.is_empty() {
    ""
  } else {
    " The studbook now has:\n{chart.draw(loft.records, changed)}"
  }
}

pub fn results(game: Game, results: Results) -> Text {
  var standings = results.rivals.map(showing => (showing.score, "{showing.rival.title}'s bird"))
  var verdict = "You had no bird to enter."
  if results.entry is some(entry) {
    name = names.name(game.loft.records, entry.bird)
    standings.insert(0, (entry.score, "your {name}"))
    verdict = match entry.award {
      :champion => celebration(game, entry)
      :first | :second | :third =>
        "{name} comes {entry.award.name}, and wins {coins(entry.award.prize)}."
      :unplaced => "The judge walks past {name} without slowing down."
    }
  }

  standings.sort_by(((score, _)) => -score)
  var lines: List<Text> = ["The autumn show of year {results.year}:"]
  for (score, bird) in standings { lines.push("{"{score}".pad_start(5)}  {bird}") }
  lines.push(verdict)
  lines.join("\n")
}

fn celebration(game: Game, entry: Entry) -> Text {
  name = names.name(game.loft.records, entry.bird)
  challenge = if entry.score == 100 {
    "A perfect bird. The judge takes off his hat."
  } else {
    "Breed in red and pearl for a perfect 100, or quit while you're ahead."
  }

  """

    {portrait.draw(game.loft.records[entry.bird].looks)}

    *** {name} is SHOW CHAMPION, and wins {coins(entry.award.prize)}! ***
    {challenge}
    """
}
