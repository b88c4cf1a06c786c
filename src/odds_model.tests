// A plain model of the rule for odds in NOTES.md, in floats, which is compared with what the game
// prints. It shares only the map and the studbook with the game.
import random
import ./genes { Gene, Genome, Strand }
import ./helpers/birds { is_really_clean, strand }
import ./helpers/games { ask }
import ./helpers/printed { chart_cells, charted, clean_strands, rows_of }
import ./helpers/random_play { random_game }
import ./names { name }
import ./records { Id, Record }
import ./studbook { Certainty, Finding, deduce }

const chromosomes: List<List<Gene>> = [
  [:lace, :squint, :red],
  [:muffs, :webbed, :pearl],
  [:crest, :wry],
]

// The possible pairs of strands on one chromosome, with their chances. Other genes are left plain.
type Spread = List<(Genome, F64)>

fn scaled(spread: Spread) -> Spread {
  sum = spread.sum(entry => entry.1)
  spread.filter(entry => entry.1 > 0.0).map(entry => (entry.0, entry.1 / sum))
}

fn stock_strands(genes: [Gene]) -> Map<Strand, F64> {
  var strands = Map<Strand, F64>()
  for feather in 0..3 {
    for color in 0..3 {
      fancy = genes.filter(gene => if gene.kind is :color { color == 0 } else { feather == 0 })
      strands.get_or_insert(strand(fancy), 0.0) += 1.0 / 9.0
    }
  }

  strands
}

fn given_strands(genes: [Gene], parent: Spread) -> Map<Strand, F64> {
  var strands = Map<Strand, F64>()
  for (genome, weight) in parent {
    for sides in 0..(1 << genes.size) {
      var given = strand([]), chance = weight / 2.0
      for at, gene in genes {
        side = (sides >> at) & 1
        given[Int(gene)] = [genome.from_sire, genome.from_dam][side][Int(gene)]
        gap = gene.gap else continue
        chance *= F64(if side == ((sides >> (at - 1)) & 1) { 100 - gap } else { gap }) / 100.0
      }

      strands.get_or_insert(given, 0.0) += chance
    }
  }

  strands
}

fn paired(sires: Map<Strand, F64>, dams: Map<Strand, F64>) -> Spread {
  var spread: Spread = []
  for from_sire, one in sires {
    for from_dam, other in dams { spread.push((Genome { from_sire, from_dam }, one * other)) }
  }

  spread
}

fn chicks_of(genes: [Gene], sire: Spread, dam: Spread) -> Spread {
  paired(given_strands(genes, sire), given_strands(genes, dam))
}

type Page = List<(Gene, Finding)>

fn page_of(records: [Record], genes: [Gene], id: Id) -> Page {
  genes.map(gene => (gene, deduce(records, id, gene)))
}

fn fits(genome: Genome, page: Page) -> Bool {
  page.all(
    ((gene, found)) => found.copies.least <= genome.at(gene).copies() <= found.copies.most
      and found.from_sire != [Certainty.must, :cannot][genome.at(gene).from_sire]
      and found.from_dam != [Certainty.must, :cannot][genome.at(gene).from_dam]
  )
}

// Step 4's chance, for a bird, its mate and each pair of strands that the bird might have.
type Broods = Map<(Id, Id), Map<Genome, F64>>

// Multiplies a bird's odds by the chance for each of its mates, but for the one that's left out.
fn with_broods(take spread: Spread, broods: Broods, id: Id, left_out: Id?) -> Spread {
  for (bird, mate), chances in broods {
    if bird != id or mate == left_out { continue }
    for edit entry in spread { entry.1 *= chances.get(entry.0) else panic("it was weighed") }
  }

  scaled(spread)
}

fn pedigree_odds(records: [Record], genes: [Gene], earlier: Broods) -> List<Spread> {
  var all = List<Spread>()
  for id, record in records {
    var spread = match record.parents {
      some(parents) => chicks_of(
        genes,
        with_broods(all[parents.sire], earlier, parents.sire, parents.dam),
        with_broods(all[parents.dam], earlier, parents.dam, parents.sire),
      )
      none => paired(stock_strands(genes), stock_strands(genes))
    }

    page = page_of(records, genes, id)
    spread.retain(((genome, _)) => fits(genome, page))
    all.push(scaled(spread))
  }

  all
}

fn share(spread: Spread, is_so: fn(Genome) -> Bool) -> F64 {
  spread.sum(((genome, weight)) => if is_so(genome) { weight } else { 0.0 })
}

fn all_fit(genes: [Gene], sire: Genome, dam: Genome, pages: [Page]) -> F64 {
  chicks = chicks_of(genes, [(sire, 1.0)], [(dam, 1.0)])
  var chance = 1.0
  for page in pages { chance *= share(chicks, chick => fits(chick, page)) }
  chance
}

fn weigh_broods(records: [Record], genes: [Gene], pedigree: [Spread], earlier: Broods) -> Broods {
  var broods: Broods = Map()
  for parents in Set.of(records.filter_map(record => record.parents)) {
    brood =
      List.filled_by(records.size, id => Size(id)).filter(id => records[id].parents == parents)
    pages = brood.map(id => page_of(records, genes, id))
    for (id, mate) in [(parents.sire, parents.dam), (parents.dam, parents.sire)] {
      others = with_broods(pedigree[mate], earlier, mate, id)
      var chances = Map<Genome, F64>()
      for (own, _) in pedigree[id] {
        chances[own] = others.sum(((other, weight)) => {
          (sire, dam) = if id == parents.sire { (own, other) } else { (other, own) }
          weight * all_fit(genes, sire, dam, pages)
        })
      }

      broods[(id, mate)] = chances
    }
  }

  broods
}

// Every bird's final odds, from the second round.
fn final_odds(records: [Record], genes: [Gene]) -> List<Spread> {
  first = weigh_broods(records, genes, pedigree_odds(records, genes, Map()), Map())
  pedigree = pedigree_odds(records, genes, first)
  second = weigh_broods(records, genes, pedigree, first)
  List.filled_by(records.size, id => with_broods(pedigree[id], second, id, none))
}

// Whether a chick has what a row of the forecast asks of one chromosome.
fn suits(chick: Genome, genes: [Gene], row: Str) -> Bool {
  if row == "champion" {
    return chick.looks().at(genes[0]) == :full and chick.looks().at(genes[1]) == :plain
  }

  gene = genes.first_where(each_gene => row.ends_with(each_gene.name)) else return true
  if row.starts_with("clean") { return is_really_clean(chick, gene) }
  chick.looks().at(gene) == if row.starts_with("half") { :half } else { :full }
}

// Lists each chance that a chick might have, in millionths of a millionth, with the chance that the
// parents' strands on this chromosome make it so.
fn chances(genes: [Gene], sire: Spread, dam: Spread, row: Str) -> Map<Int, F64> {
  var found = Map<Int, F64>()
  for (cock, one) in sire {
    for (hen, other) in dam {
      chance =
        share(chicks_of(genes, [(cock, 1.0)], [(hen, 1.0)]), chick => suits(chick, genes, row))
      found.get_or_insert((chance * 1e12).round().to_int() else panic("a chance"), 0.0) += one
        * other
    }
  }

  found
}

// Floats can't tell `sure` from `>99%`, so this checks only the rounding.
fn is_rounded(printed: Str, chance: F64) -> Bool {
  percent = match printed {
    "never" | "<1%" => 0
    "sure" | ">99%" => 100
    else => printed.trim_suffix("%").to_int() else return false
  }

  (F64(percent) - 100.0 * chance).abs() <= 0.5 + 1e-9
}

test "the printed odds are the model's" (seed: u32) {
  var rng = random.new(seed)
  game = random_game(seed, edit rng)
  records = game.loft.records
  model = chromosomes.map(genes => final_odds(records, genes))
  for id in rng.sample(List.filled_by(records.size, at => at), 4) {
    reply = ask(game, "odds {name(records, id)}")
    for at, genes in chromosomes {
      spread = model[at][id]
      expect is_rounded(
        clean_strands(reply)[at],
        share(spread, bird => is_really_clean(bird, genes[0])),
      )
      for gene in genes {
        for copies, cell in rows_of(reply)[Int(gene)][1..] {
          expect is_rounded(cell, share(spread, bird => bird.at(gene).copies() == copies))
        }
      }
    }
  }
}

fn is_rounded_to_tens(printed: Str, chance: F64) -> Bool {
  percent = match printed {
    "-" | "<5%" => 0
    "must" | ">90%" => 100
    else => printed.trim_suffix("0%").to_int().map(tens => 10 * tens) else return false
  }

  (F64(percent) - 100.0 * chance).abs() <= 5.0 + 1e-9
}

test "each perched bird has one row of the loft's odds, with the model's chances for that bird" (
  seed: u32,
) {
  var rng = random.new(seed)
  game = random_game(seed, edit rng)
  (records, birds) = (game.loft.records, game.loft.perches)
  if birds.is_empty() { return }
  reply = ask(game, "odds")
  lines = reply.lines()
  expect lines.size == birds.size + 4  // with the title, the headings and the legend
  model = chromosomes.map(genes => final_odds(records, genes))
  for at, id in birds {
    bird = name(records, id)
    expect chart_cells(lines[2 + at])[0] == bird
    for on, genes in chromosomes {
      spread = model[on][id]
      for gene in genes.filter(gene => records[id].looks.at(gene) is :plain) {
        chance = share(spread, genome => genome.at(gene).copies() > 0)
        expect is_rounded_to_tens(charted(reply, bird, gene).trim_suffix("*"), chance)
      }
    }
  }
}

test "the printed forecasts are the model's" (seed: u32) {
  var rng = random.new(seed)
  game = random_game(seed, edit rng)
  (records, birds) = (game.loft.records, rng.sample(game.loft.perches, 12))
  cock = birds.first_where(id => records[id].sex is :cock) else return
  hen = birds.first_where(id => records[id].sex is :hen) else return
  brood = 1 + rng.below(6)
  model = chromosomes.map(genes => final_odds(records, genes))
  rows = rows_of(ask(game, "forecast {name(records, hen)} {name(records, cock)} {brood}"))
  expect rows.size == 13
  for row in rows {
    var cases: List<(F64, F64)> = [(1.0, 1.0)]
    for at, genes in chromosomes {
      if row[0] != "champion" and not genes.any(gene => row[0].ends_with(gene.name)) { continue }
      here = chances(genes, model[at][cock], model[at][hen], row[0])
      cases = cases.flat_map(
        ((chance, weight)) => here.map((more, by) => (chance * F64(more) / 1e12, weight * by))
      )
    }

    expect is_rounded(row[1], cases.sum(((chance, weight)) => weight * chance))
    expect is_rounded(
      row[2],
      cases.sum(((chance, weight)) => weight * (1.0 - (1.0 - chance).powi(brood))),
    )
  }

  // Each bird's list of mates has the same chances for the other.
  for (id, mate) in [(cock, hen), (hen, cock)] {
    listed = rows_of(ask(game, "forecast {name(records, id)}"))
    others = game.loft.perches.filter(other => records[other].sex == records[mate].sex)
    expect listed.map(row => row[0]) == others.map(other => name(records, other))
    expect listed.has([name(records, mate)] + rows[9..].map(row => row[1]))
  }
}
