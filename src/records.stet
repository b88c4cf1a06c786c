// What the player has observed of each bird. Nothing here holds a hidden gene.
import ./genes { Copies, Gene, Genome, Looks, gene_count, inherits, is_ordinary, look }

// A bird's position in the list of records. Records are never removed, so it's good for ever.
pub type Id = Size
pub type Sex = cock | hen
pub data Parents { sire: Id, dam: Id }

pub fn Parents.has(self, id: Id) -> Bool { @sire == id or @dam == id }

pub fn Parents.mate_of(self, id: Id) -> Id {
  require @has(id)

  if @sire == id { @dam } else { @sire }
}

pub data Record {
  sex: Sex,
  year: Int,          // when it hatched, or came to the loft
  parents: Parents?,  // none for ordinary stock
  looks: Looks,
  tests: [Copies?; gene_count] = [none; gene_count],  // the lab's results, by gene
}

pub fn Record.tested(self, gene: Gene) -> Copies? { @tests[Int(gene)] }

// Whether birds with these genomes could have left these records.
pub spec fn explains(genomes: [Genome], records: [Record]) -> Bool {
  genomes.size == records.size and every id in 0..records.size {
    agrees_with(genomes[id], records[id]) and match records[id].parents {
      some(parents) => parents.sire < id
        and parents.dam < id
        and inherits(genomes[id], genomes[parents.sire], genomes[parents.dam])
      none => is_ordinary(genomes[id])
    }
  }
}

pub spec fn agrees_with(genome: Genome, record: Record) -> Bool {
  every gene: Gene {
    record.looks.at(gene) == look(gene.dominance, genome.at(gene).copies())
      and if record.tested(gene) is some(copies) { copies == genome.at(gene).copies() }
  }
}

// Whether every bird of the earlier records is still in the later ones, with the same parents.
pub spec fn keeps_ancestry(earlier: [Record], later: [Record]) -> Bool {
  earlier.size <= later.size and every id in 0..earlier.size {
    later[id].parents == earlier[id].parents
      and later[id].sex == earlier[id].sex
      and later[id].year == earlier[id].year
      and later[id].looks == earlier[id].looks
  }
}

// Whether the later records are the earlier ones, untouched, followed by birds that have only been
// looked at.
pub spec fn only_adds_birds(earlier: [Record], later: [Record]) -> Bool {
  earlier.size <= later.size and every id in 0..later.size {
    if id < earlier.size { later[id] == earlier[id] } else { is_untested(later[id]) }
  }
}

pub spec fn is_untested(record: Record) -> Bool {
  every gene: Gene { record.tested(gene) is none }
}

// Whether the later records have a lab result for this gene of this bird, and no other difference.
pub spec fn only_adds_result(earlier: [Record], later: [Record], bird: Id, gene: Gene) -> Bool {
  earlier.size == later.size
    and keeps_ancestry(earlier, later)
    and bird < later.size
    and later[bird].tested(gene) is not none
    and every id in 0..later.size, other: Gene {
      (id == bird and other == gene) or later[id].tested(other) == earlier[id].tested(other)
    }
}

// Whether every lab result of the earlier records is still in the later ones.
pub spec fn keeps_results(earlier: [Record], later: [Record]) -> Bool {
  earlier.size <= later.size and every id in 0..earlier.size, gene: Gene {
    earlier[id].tested(gene) is none or later[id].tested(gene) == earlier[id].tested(gene)
  }
}
