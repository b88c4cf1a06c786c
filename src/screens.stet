// What the game says. It can read the records, but no bird's genome.
import unicode
import ./game { Entry, Game, Results, asking_price }
import ./genes { Gene, Genome, neighbor }
import ./loft { Loft, Pair, look_alike }
import ./names
import ./records { Id, Record, explains }
import ./screens/chart { deduced_row }
import ./screens/phrases { appearance, coins, couple, empty_loft, name_list }
import ./screens/portrait
import ./show
import ./studbook { deduce, must_have_clean_strand, is_clean }

// Neither the loft's chart nor the news after a lab test depends on a hidden gene.
pub proof fn charts_use_only_observations(one: Game, other: Game, earlier: [Record]) {
  require look_alike(one.loft, other.loft)

  claim perches(one) == perches(other)
  claim studbook_news(earlier, one.loft) == studbook_news(earlier, other.loft)
}

// Points out a line that has lost a feather, or seems to be stuck with a flaw.
fn dead_end(records: [Record], birds: [Id], gene: Gene) -> Text? {
  require every id in birds { id < records.size }

  // A feather is called lost only if none of the birds has a copy.
  claim every truth: List<Genome> {
    if explains(truth, records) and gene.kind is :feather and result is not none {
      every id in birds { truth[id].at(gene).copies() == 0 }
    }
  }

  if gene.kind is :feather and birds.all(id => deduce(records, id, gene).copies.most == 0) {
    "None of your birds carries {gene.name}. Look for it at the market."
  } else if gene.kind is :flaw and birds.all(id => records[id].looks.at(gene) is :full) {
    "All of your birds show {gene.name}. A bird from the market may be free of it."
  } else {
    none
  }
}

pub fn perches(game: Game) -> Text {
  records = game.loft.records
  if game.loft.perches.is_empty() { return empty_loft }
  var lines: List<Text> = [chart.draw_with_legend(records, game.loft.perches, :deductions)]
  lines.append(Gene.all.filter_map(gene => dead_end(records, game.loft.perches, gene)))
  for pair in game.loft.pairs { lines.push(paired(records, pair)) }
  lines.join("\n")
}

pub fn paired(records: [Record], pair: Pair) -> Text {
  "{couple(records, pair.parents)} are paired, for {Int(pair.chicks).with_noun("chick", "chicks")}."
}

// Charts the perched birds whose rows are different from what the earlier records gave.
pub fn studbook_news(earlier: [Record], loft: Loft) -> Text {
  changed = loft.perches.filter(id => deduced_row(earlier, id) != deduced_row(loft.records, id))
  if changed.is_empty() {
    ""
  } else {
    " The studbook now has:\n{chart.draw(loft.records, changed)}"
  }
}

pub fn hatched(records: [Record], chicks: [Id]) -> Text {
  if chicks.is_empty() { return "No birds were paired, so the summer passes quietly." }
  var lines: List<Text> = ["The eggs hatch, and by summer's end the chicks are in full feather."]
  for nest in chicks.chunks_by(id => records[id].parents) {
    parents = records[nest[0]].parents else panic("a chick has parents")
    lines.push("  {couple(records, parents)} raised {name_list(records, nest)}.")
  }

  lines.push("\n" + chart.draw(records, chicks))
  for id in chicks {
    for feather in Gene.all {
      if is_breakthrough(records, id, feather) and neighbor(feather) is some(flaw) {
        name = names.name(records, id)
        lines.push(
          "A lucky crossover shows up! {name} has a strand with {feather.name} but not {flaw.name}."
        )
      }
    }
  }

  lines.join("\n")
}

// Ordinary stock has no clean strand, so there was a crossover in this chick or in an ancestor.
fn is_breakthrough(records: [Record], id: Id, feather: Gene) -> Bool {
  require id < records.size

  claim every truth: List<Genome> {
    if explains(truth, records) and result { is_clean(truth[id], feather) }
  }

  parents = records[id].parents else return false
  must_have_clean_strand(records, id, feather)
    and not must_have_clean_strand(records, parents.sire, feather)
    and not must_have_clean_strand(records, parents.dam, feather)
}

pub fn results(game: Game, results: Results) -> Text {
  var standings = results.rivals.map(showing => (showing.score, "{showing.rival.title}'s bird"))
  var verdict = "You had no bird to enter."
  if results.entry is some(entry) {
    name = names.name(game.loft.records, entry.bird)
    standings.insert(0, (entry.score, "your {name}"))
    verdict = match entry.award {
      :champion => celebration(game, entry)
      :first | :second | :third =>
        "{name} comes {entry.award.name}, and wins {coins(entry.award.prize)}."
      :unplaced => "The judge walks past {name} without slowing down."
    }
  }

  standings.sort_by(((score, _)) => -score)
  var lines: List<Text> = ["The autumn show of year {results.year}:"]
  for (score, bird) in standings { lines.push("{"{score}".pad_start(5)}  {bird}") }
  lines.push(verdict)
  lines.join("\n")
}

fn celebration(game: Game, entry: Entry) -> Text {
  name = names.name(game.loft.records, entry.bird)
  challenge = if entry.score == 100 {
    "A perfect bird. The judge takes off his hat."
  } else {
    "Breed in red and pearl for a perfect 100, or quit while you're ahead."
  }

  """

    {portrait.draw(game.loft.records[entry.bird].looks)}

    *** {name} is SHOW CHAMPION, and wins {coins(entry.award.prize)}! ***
    {challenge}
    """
}

pub fn market(game: Game) -> Text {
  if game.market.all(lot => lot is none) { return "The dealer is sold out until next spring." }
  var rows: List<List<Text>> = [["Lot", "Sex", "Coins", "Pts", "Looks"]]
  for at, lot in game.market {
    bird = lot else continue
    looks = bird.looks()
    rows.push([
      "{at + 1}",
      bird.sex.name,
      "{asking_price(looks)}",
      "{show.score(looks)}",
      appearance(looks),
    ])
  }

  "The dealer has these ordinary birds:\n{unicode.format_table(rows, []).trim_end()}"
}

pub fn bought(records: [Record], id: Id) -> Text {
  price = coins(asking_price(records[id].looks))
  "You pay {price}, and name the bird {names.name(records, id)}.\n{chart.draw(records, [id])}"
}

const screen_width = 80

pub fn sold(records: [Record], birds: [Id], earned: Int) -> Text {
  in_full = "You sell {name_list(records, birds)} for {coins(earned)}."
  if in_full.size <= screen_width { return in_full }
  "You sell {birds.size} birds for {coins(earned)}."
}
