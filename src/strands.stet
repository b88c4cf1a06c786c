// Numbers the pairs of strands that a bird might have on one chromosome, and says how often two
// parents give a chick each of them.
import ./genes {
  Allele, Gene, Genome, Genotype, Kind, Look, Strand, inherits, is_ordinary, look, neighbor,
}
import ./studbook

pub table Chromosome | number: Int | feather: Gene | flaw: Gene | color: Gene? {
  first              | 1           | :lace         | :squint    | :red
  second             | 2           | :muffs        | :webbed    | :pearl
  third              | 3           | :crest        | :wry       | none
}

// This table agrees with the map.
claim every chromosome: Chromosome, gene: Gene {
  neighbor(chromosome.feather) == chromosome.flaw
    and chromosome.has(gene) == match gene.kind {
      :feather => chromosome.feather == gene
      :flaw => chromosome.flaw == gene
      :color => chromosome.color == gene
    }
}

pub fn Chromosome.of_gene(gene: Gene) -> Chromosome {
  claim result.has(gene)

  Chromosome.all[gene.chromosome - 1]
}

pub fn Chromosome.has(self, gene: Gene) -> Bool { gene.chromosome == @number }

// One strand of one chromosome: 1 for the feather, plus 2 for the flaw, plus 4 for the color.
pub const haplotype_count = 8
pub type Haplotype = Int where 0 <= it < haplotype_count

// A bird's two strands of one chromosome: eight times the one from its sire, plus the other.
pub const makeup_count = 64
pub type Makeup = Int where 0 <= it < makeup_count

pub fn from_sire(makeup: Makeup) -> Haplotype { makeup / haplotype_count }
pub fn from_dam(makeup: Makeup) -> Haplotype { makeup % haplotype_count }

fn allele(strand: Haplotype, kind: Kind) -> Allele {
  match kind {
    :feather => strand % 2
    :flaw => strand / 2 % 2
    :color => strand / 4
  }
}

// Here and below, the makeup is of the gene's own chromosome.
pub fn genotype(makeup: Makeup, gene: Gene) -> Genotype {
  Genotype {
    from_sire: allele(from_sire(makeup), gene.kind),
    from_dam: allele(from_dam(makeup), gene.kind),
  }
}

pub fn look_of(makeup: Makeup, gene: Gene) -> Look {
  look(gene.dominance, genotype(makeup, gene).copies())
}

pub fn has_clean_strand(makeup: Makeup) -> Bool {
  is_clean(from_sire(makeup)) or is_clean(from_dam(makeup))
}

fn is_clean(strand: Haplotype) -> Bool { allele(strand, :feather) > allele(strand, :flaw) }

pub fn makeups_where(is_wanted: fn(Makeup) -> Bool) -> List<Makeup> {
  claim every makeup: Makeup { result.has(makeup) == is_wanted(makeup) }

  var makeups = List<Makeup>()
  for makeup in 0..makeup_count {
    if is_wanted(makeup) { makeups.push(makeup) }
  }

  makeups
}

// How common a strand is in ordinary stock, where each plain form is twice as common as the fancy.
pub fn in_stock(chromosome: Chromosome, strand: Haplotype) -> u64 {
  claim every genome: Genome {
    if is_ordinary(genome)
        and (strand == from_sire(makeup_of(genome, chromosome))
          or strand == from_dam(makeup_of(genome, chromosome))) {
      result > 0
    }
  }

  if allele(strand, :feather) != allele(strand, :flaw) { return 0 }
  if allele(strand, :color) == 1 and chromosome.color is none { return 0 }
  u64((2 - allele(strand, :feather)) * (2 - allele(strand, :color)))
}

// How many of 20,000 chicks get this strand from such a parent.
pub fn passed_on(chromosome: Chromosome, parent: Makeup, strand: Haplotype) -> u64 {
  claim (result > 0) == can_pass(parent, strand)

  spliced(chromosome, strand, from_sire(parent), from_dam(parent))
    + spliced(chromosome, strand, from_dam(parent), from_sire(parent))
}

// The same, of the 10,000 whose copy of the flaw's gene comes from `source`. That gene is in the
// middle, so each of the others comes from `source` too, unless there's a crossover on its side.
fn spliced(chromosome: Chromosome, strand: Haplotype, source: Haplotype, other: Haplotype) -> u64 {
  if allele(strand, :flaw) != allele(source, :flaw) { return 0 }
  feather = linked(:feather, gap_above(chromosome.flaw), strand, source, other)

  // With no color, every strand is plain there, so any gap gives the same answer.
  color_gap = if chromosome.color is some(color) { gap_above(color) } else { 50 }
  u64(feather * linked(:color, color_gap, strand, source, other))
}

fn gap_above(gene: Gene) -> Int { gene.gap else panic("only a feather begins a chromosome") }

// The chance, in percent, of the strand's copy of a gene that's `gap` away from the flaw.
fn linked(kind: Kind, gap: Int, strand: Haplotype, source: Haplotype, other: Haplotype) -> Int {
  stayed = if allele(strand, kind) == allele(source, kind) { 100 - gap } else { 0 }
  crossed = if allele(strand, kind) == allele(other, kind) { gap } else { 0 }
  stayed + crossed
}

pub const all_chicks = 20_000 * 20_000

// How many of `all_chicks` get one of these makeups from such parents.
pub fn raised(chromosome: Chromosome, sire: Makeup, dam: Makeup, makeups: [Makeup]) -> u64 {
  claim every chick in makeups {
    if can_raise(sire, dam, chick) { result > 0 }
  }

  sperm = List.filled_by(haplotype_count, strand => passed_on(chromosome, sire, strand))
  eggs = List.filled_by(haplotype_count, strand => passed_on(chromosome, dam, strand))
  makeups.sum(makeup => sperm[from_sire(makeup)] * eggs[from_dam(makeup)])
}

spec fn haplotype_of(strand: Strand, chromosome: Chromosome) -> Haplotype {
  color = if chromosome.color is some(gene) { strand[Int(gene)] } else { 0 }
  strand[Int(chromosome.feather)] + 2 * strand[Int(chromosome.flaw)] + 4 * color
}

pub spec fn makeup_of(genome: Genome, chromosome: Chromosome) -> Makeup {
  8 * haplotype_of(genome.from_sire, chromosome) + haplotype_of(genome.from_dam, chromosome)
}

pub spec fn can_pass(parent: Makeup, strand: Haplotype) -> Bool {
  every kind: Kind {
    allele(strand, kind) == allele(from_sire(parent), kind)
      or allele(strand, kind) == allele(from_dam(parent), kind)
  }
}

pub spec fn can_raise(sire: Makeup, dam: Makeup, chick: Makeup) -> Bool {
  can_pass(sire, from_sire(chick)) and can_pass(dam, from_dam(chick))
}

pub proof fn makeup_is_faithful(genome: Genome, chromosome: Chromosome) {
  claim every gene: Gene {
    if chromosome.has(gene) {
      genotype(makeup_of(genome, chromosome), gene) == genome.at(gene)
    }
  }

  claim has_clean_strand(makeup_of(genome, chromosome))
    == studbook.is_clean(genome, chromosome.feather)
}

pub proof fn chick_can_be_raised(chick: Genome, sire: Genome, dam: Genome, chromosome: Chromosome) {
  claim if inherits(chick, sire, dam) {
    can_raise(makeup_of(sire, chromosome), makeup_of(dam, chromosome), makeup_of(chick, chromosome))
  }
}
