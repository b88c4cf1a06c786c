// Makes birds for tests, and looks at their real genes.
import ../genes { Gene, Genome, Strand, gene_count, neighbor }
import ../records { Id, Parents, Record }

pub fn strand(fancy: [Gene]) -> Strand {
  var made: Strand = [0; gene_count]
  for gene in fancy { made[Int(gene)] = 1 }
  made
}

// Makes a genome from the fancy genes on each of its strands.
pub fn genome(from_sire: [Gene], from_dam: [Gene]) -> Genome {
  Genome { from_sire: strand(from_sire), from_dam: strand(from_dam) }
}

// The record of a bird that shows these genes in full, and no others.
pub fn stock(shown: [Gene]) -> Record {
  Record { sex: :cock, year: 1, parents: none, looks: genome(shown, shown).looks() }
}

pub fn chick(sire: Id, dam: Id, shown: [Gene]) -> Record {
  Record { ..stock(shown), parents: Parents { sire, dam } }
}

pub fn is_really_clean(genome: Genome, feather: Gene) -> Bool {
  flaw = neighbor(feather) else return false
  feather.kind is :feather
    and [genome.from_sire, genome.from_dam].any(
      strand => strand[Int(feather)] == 1 and strand[Int(flaw)] == 0
    )
}
