// A plain model of the rule for the odds in NOTES.md, in floats. It shares only the map and the
// studbook with the game. percentages.tests compares it with what the game prints.
import ./genes { Gene, Genome, Strand }
import ./helpers/birds { is_really_clean, strand }
import ./records { Id, Record }
import ./studbook { Certainty, Finding, deduce }

pub const chromosomes: List<List<Gene>> = [
  [:lace, :squint, :red],
  [:muffs, :webbed, :pearl],
  [:crest, :wry],
]

// The possible pairs of strands on one chromosome, with their chances. Other genes are left plain.
pub type Spread = List<(Genome, F64)>

fn scaled(spread: Spread) -> Spread {
  sum = spread.sum(entry => entry.1)
  spread.filter(entry => entry.1 > 0.0).map(entry => (entry.0, entry.1 / sum))
}

fn stock_strands(genes: [Gene]) -> Map<Strand, F64> {
  var strands = Map<Strand, F64>()
  for feather in 0..3 {
    for color in 0..3 {
      fancy = genes.filter(gene => if gene.kind is :color { color == 0 } else { feather == 0 })
      strands.get_or_insert(strand(fancy), 0.0) += 1.0 / 9.0
    }
  }

  strands
}

fn given_strands(genes: [Gene], parent: Spread) -> Map<Strand, F64> {
  var strands = Map<Strand, F64>()
  for (genome, weight) in parent {
    for sides in 0..(1 << genes.size) {
      var given = strand([]), chance = weight / 2.0
      for at, gene in genes {
        side = (sides >> at) & 1
        given[Int(gene)] = [genome.from_sire, genome.from_dam][side][Int(gene)]
        gap = gene.gap else continue
        chance *= F64(if side == ((sides >> (at - 1)) & 1) { 100 - gap } else { gap }) / 100.0
      }

      strands.get_or_insert(given, 0.0) += chance
    }
  }

  strands
}

fn paired(sires: Map<Strand, F64>, dams: Map<Strand, F64>) -> Spread {
  var spread: Spread = []
  for from_sire, one in sires {
    for from_dam, other in dams { spread.push((Genome { from_sire, from_dam }, one * other)) }
  }

  spread
}

fn chicks_of(genes: [Gene], sire: Spread, dam: Spread) -> Spread {
  paired(given_strands(genes, sire), given_strands(genes, dam))
}

type Page = List<(Gene, Finding)>

fn page_of(records: [Record], genes: [Gene], id: Id) -> Page {
  genes.map(gene => (gene, deduce(records, id, gene)))
}

fn fits(genome: Genome, page: Page) -> Bool {
  page.all(
    ((gene, found)) => found.copies.least <= genome.at(gene).copies() <= found.copies.most
      and found.from_sire != [Certainty.must, :cannot][genome.at(gene).from_sire]
      and found.from_dam != [Certainty.must, :cannot][genome.at(gene).from_dam]
  )
}

// Step 4's chance, for a bird, its mate and each pair of strands that the bird might have.
type Broods = Map<(Id, Id), Map<Genome, F64>>

// Multiplies a bird's odds by the chance for each of its mates, but for the one that's left out.
fn with_broods(take spread: Spread, broods: Broods, id: Id, left_out: Id?) -> Spread {
  for (bird, mate), chances in broods {
    if bird != id or mate == left_out { continue }
    for edit entry in spread { entry.1 *= chances.get(entry.0) else panic("it was weighed") }
  }

  scaled(spread)
}

fn pedigree_odds(records: [Record], genes: [Gene], earlier: Broods) -> List<Spread> {
  var all = List<Spread>()
  for id, record in records {
    var spread = match record.parents {
      some(parents) => chicks_of(
        genes,
        with_broods(all[parents.sire], earlier, parents.sire, parents.dam),
        with_broods(all[parents.dam], earlier, parents.dam, parents.sire),
      )
      none => paired(stock_strands(genes), stock_strands(genes))
    }

    page = page_of(records, genes, id)
    spread.retain(((genome, _)) => fits(genome, page))
    all.push(scaled(spread))
  }

  all
}

pub fn share(spread: Spread, is_so: fn(Genome) -> Bool) -> F64 {
  spread.sum(((genome, weight)) => if is_so(genome) { weight } else { 0.0 })
}

fn all_fit(genes: [Gene], sire: Genome, dam: Genome, pages: [Page]) -> F64 {
  chicks = chicks_of(genes, [(sire, 1.0)], [(dam, 1.0)])
  var chance = 1.0
  for page in pages { chance *= share(chicks, chick => fits(chick, page)) }
  chance
}

fn weigh_broods(records: [Record], genes: [Gene], pedigree: [Spread], earlier: Broods) -> Broods {
  var broods: Broods = Map()
  for parents in Set.of(records.filter_map(record => record.parents)) {
    brood =
      List.filled_by(records.size, id => Size(id)).filter(id => records[id].parents == parents)
    pages = brood.map(id => page_of(records, genes, id))
    for (id, mate) in [(parents.sire, parents.dam), (parents.dam, parents.sire)] {
      others = with_broods(pedigree[mate], earlier, mate, id)
      var chances = Map<Genome, F64>()
      for (own, _) in pedigree[id] {
        chances[own] = others.sum(((other, weight)) => {
          (sire, dam) = if id == parents.sire { (own, other) } else { (other, own) }
          weight * all_fit(genes, sire, dam, pages)
        })
      }

      broods[(id, mate)] = chances
    }
  }

  broods
}

// Every bird's final odds, from the second round.
fn final_odds(records: [Record], genes: [Gene]) -> List<Spread> {
  first = weigh_broods(records, genes, pedigree_odds(records, genes, Map()), Map())
  pedigree = pedigree_odds(records, genes, first)
  second = weigh_broods(records, genes, pedigree, first)
  List.filled_by(records.size, id => with_broods(pedigree[id], second, id, none))
}

// The final odds by chromosome, and then by bird.
pub fn weigh_all(records: [Record]) -> List<List<Spread>> {
  chromosomes.map(genes => final_odds(records, genes))
}

// Whether a chick has what a row of the forecast asks of one chromosome.
fn suits(chick: Genome, genes: [Gene], row: Str) -> Bool {
  if row == "champion" {
    return chick.looks().at(genes[0]) == :full and chick.looks().at(genes[1]) == :plain
  }

  gene = genes.first_where(each_gene => row.ends_with(each_gene.name)) else return true
  if row.starts_with("clean") { return is_really_clean(chick, gene) }
  chick.looks().at(gene) == if row.starts_with("half") { :half } else { :full }
}

// Lists each chance that a chick might have, in millionths of a millionth, with the chance that the
// parents' strands on this chromosome make it so.
fn chances(genes: [Gene], sire: Spread, dam: Spread, row: Str) -> Map<Int, F64> {
  var found = Map<Int, F64>()
  for (cock, one) in sire {
    for (hen, other) in dam {
      chance =
        share(chicks_of(genes, [(cock, 1.0)], [(hen, 1.0)]), chick => suits(chick, genes, row))
      found.get_or_insert((chance * 1e12).round().to_int() else panic("a chance"), 0.0) += one
        * other
    }
  }

  found
}

// The chance of a forecast's row, for each chick and for at least one of the brood.
pub fn forecast(model: [List<Spread>], cock: Id, hen: Id, row: Str, brood: Int) -> (F64, F64) {
  var cases: List<(F64, F64)> = [(1.0, 1.0)]
  for at, genes in chromosomes {
    if row != "champion" and not genes.any(gene => row.ends_with(gene.name)) { continue }
    here = chances(genes, model[at][cock], model[at][hen], row)
    cases = cases.flat_map(
      ((chance, weight)) => here.map((more, by) => (chance * F64(more) / 1e12, weight * by))
    )
  }

  each_chick = cases.sum(((chance, weight)) => weight * chance)
  at_least_one = cases.sum(((chance, weight)) => weight * (1.0 - (1.0 - chance).powi(brood)))
  (each_chick, at_least_one)
}
