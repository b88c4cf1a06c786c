// The genes, where they lie on the chromosomes, and how a chick inherits them.
import random { Rng }

// How many copies it takes for a gene to show. A partial gene shows half-way with one copy.
pub type Dominance = recessive | partial | dominant
pub type Kind = feather | flaw | color

// The genes are in their order along the chromosomes. `gap` is the chance, in percent, of a
// crossover between a gene and the one above it. It's none for the first gene of a chromosome.
pub table Gene | chromosome: Int | gap: Int? | kind: Kind | dominance: Dominance {
  lace         | 1               | none      | :feather   | :dominant
  squint       | 1               | 8         | :flaw      | :dominant
  red          | 1               | 30        | :color     | :recessive
  muffs        | 2               | none      | :feather   | :partial
  webbed       | 2               | 10        | :flaw      | :recessive
  pearl        | 2               | 25        | :color     | :recessive
  crest        | 3               | none      | :feather   | :recessive
  wry          | 3               | 12        | :flaw      | :recessive
}

pub const gene_count = 8

// Neighbors usually travel together, but a crossover can always part them.
claim every gene: Gene {
  if gene.gap is some(gap) { 0 < gap < 50 }
}

// Returns the flaw that lies beside a feather, or the feather beside a flaw.
pub table neighbor(gene: Gene) -> Gene? {
  :lace          => :squint
  :squint        => :lace
  :muffs         => :webbed
  :webbed        => :muffs
  :crest         => :wry
  :wry           => :crest
  :red or :pearl => none
}

// A copy of a gene is either the fancy form, which the gene is named for, or the plain one. These
// count the fancy copies that come from one parent, and that a bird has in all.
pub type Allele = Int where 0 <= it <= 1
pub type Copies = Int where 0 <= it <= 2

// One copy of every gene, as an egg or a sperm carries.
pub type Strand = [Allele; gene_count]

pub data Genome { from_sire: Strand, from_dam: Strand }

// A bird's two copies of one gene.
pub data Genotype { from_sire: Allele, from_dam: Allele }

pub fn Genome.at(self, gene: Gene) -> Genotype {
  Genotype { from_sire: @from_sire[Int(gene)], from_dam: @from_dam[Int(gene)] }
}

pub fn Genotype.copies(self) -> Copies { @from_sire + @from_dam }

pub spec fn has_allele(genotype: Genotype, allele: Int) -> Bool {
  allele == genotype.from_sire or allele == genotype.from_dam
}

// Mendel's rule: of the chick's two copies of each gene, one is its sire's and one is its dam's.
pub spec fn inherits(chick: Genome, sire: Genome, dam: Genome) -> Bool {
  every gene: Gene {
    has_allele(sire.at(gene), chick.at(gene).from_sire)
      and has_allele(dam.at(gene), chick.at(gene).from_dam)
  }
}

// Copies along one of the parent's strands, and changes to the other at each crossover.
fn gamete(parent: Genome, edit rng: Rng) -> Strand {
  claim every gene: Gene { has_allele(parent.at(gene), result[Int(gene)]) }

  var strand = parent.from_sire, is_on_dam_side = false
  for gene in Gene.all {
    // Chromosomes are independent, so each starts on either side with an even chance.
    if rng.below(100) < (gene.gap else 50) { is_on_dam_side = not is_on_dam_side }
    if is_on_dam_side { strand[Int(gene)] = parent.from_dam[Int(gene)] }
  }

  strand
}

pub fn conceive(sire: Genome, dam: Genome, edit rng: Rng) -> Genome {
  claim inherits(result, sire, dam)

  Genome { from_sire: gamete(sire, edit rng), from_dam: gamete(dam, edit rng) }
}

// What anyone can see of a gene, and of a whole bird.
pub type Look = plain | half | full
pub data Looks { by_gene: [Look; gene_count] }

pub fn Looks.at(self, gene: Gene) -> Look { @by_gene[Int(gene)] }

pub table look(dominance: Dominance, copies: Copies) -> Look {
  _          | 0 => :plain
  :recessive | 1 => :plain
  :partial   | 1 => :half
  _          | _ => :full
}

pub fn Genome.looks(self) -> Looks {
  claim every gene: Gene { result.at(gene) == look(gene.dominance, @at(gene).copies()) }

  var by_gene: [Look; gene_count] = [:plain; gene_count]
  for gene in Gene.all {
    by_gene[Int(gene)] = look(gene.dominance, @at(gene).copies())
  }

  Looks { by_gene }
}

// In ordinary stock, which is every bird that wasn't bred in the loft, a feather and its flaw are
// always on the same strand.
pub spec fn is_ordinary(genome: Genome) -> Bool {
  every gene: Gene {
    if neighbor(gene) is some(beside) { genome.at(gene) == genome.at(beside) }
  }
}

// Makes birds of ordinary stock. Each fancy gene is dealt to a third of their strands, like a card,
// so that no loft starts without one.
pub fn deal_ordinary(count: Size, edit rng: Rng) -> List<Genome> {
  claim result.size == count
  claim every genome in result { is_ordinary(genome) }

  var strands = List<Strand>.filled(2 * count, [0; gene_count])
  for gene in Gene.all {
    if gene.kind is :flaw { continue }
    rng.shuffle(edit strands)
    for at in 0..strands.size.ceil_div(3) { strands[at][Int(gene)] = 1 }
  }

  rng.shuffle(edit strands)
  List.filled_by(count, at => Genome {
    from_sire: with_flaws(strands[2 * at]),
    from_dam: with_flaws(strands[2 * at + 1]),
  })
}

fn with_flaws(strand: Strand) -> Strand {
  var flawed = strand
  for gene in Gene.all {
    if gene.kind is :feather and neighbor(gene) is some(flaw) {
      flawed[Int(flaw)] = strand[Int(gene)]
    }
  }

  flawed
}
