// Deduces what a bird must or might carry. It's given the records, and never a genome.
//
// To learn whether a bird could have some genotype, the studbook supposes that it does, and follows
// the consequences through the whole pedigree until they settle or contradict an observation.
import ./genes { Allele, Copies, Dominance, Gene, Genome, Genotype, Look, neighbor }
import ./records { Id, Parents, Record, explains }

pub type Certainty = must | might | cannot

// How many fancy copies a bird may have. It's a contradiction if `least` is above `most`.
pub data Bounds { least: Copies, most: Copies }

// What the studbook knows of one gene in one bird, and whether each parent gave a fancy copy.
pub data Finding { copies: Bounds, from_sire: Certainty, from_dam: Certainty }

pub spec fn is_right(certainty: Certainty, fact: Bool) -> Bool {
  match certainty {
    :must => fact
    :might => true
    :cannot => not fact
  }
}

pub spec fn allows(bounds: Bounds, genotype: Genotype) -> Bool {
  bounds.least <= genotype.from_sire + genotype.from_dam <= bounds.most
}

pub spec fn is_true_of(finding: Finding, genotype: Genotype) -> Bool {
  allows(finding.copies, genotype)
    and is_right(finding.from_sire, genotype.from_sire == 1)
    and is_right(finding.from_dam, genotype.from_dam == 1)
}

pub fn deduce(records: [Record], id: Id, gene: Gene) -> Finding uses nothing {
  require id < records.size

  // The finding is true however the hidden genes lie, so long as they fit the observations.
  claim every truth: List<Genome> {
    if explains(truth, records) { is_true_of(result, truth[id].at(gene)) }
  }

  finding(records, settled(records, gene), id)
}

// Returns every bird's finding, much sooner than asking for each in turn.
pub fn deduce_all(records: [Record], gene: Gene) -> List<Finding> uses nothing {
  claim result.size == records.size and every id in 0..records.size, truth: List<Genome> {
    if explains(truth, records) { is_true_of(result[id], truth[id].at(gene)) }
  }

  known = settled(records, gene)
  List.filled_by(records.size, id => finding(records, known, id))
}

fn finding(records: [Record], known: Sheets, id: Id) -> Finding {
  require id < records.size

  claim every truth: List<Genome>, gene: Gene {
    if explains(truth, records) and both_allow(known, truth, gene) {
      is_true_of(result, truth[id].at(gene))
    }
  }

  neither = could_be(records, known, id, Genotype { from_sire: 0, from_dam: 0 })
  sire_only = could_be(records, known, id, Genotype { from_sire: 1, from_dam: 0 })
  dam_only = could_be(records, known, id, Genotype { from_sire: 0, from_dam: 1 })
  both = could_be(records, known, id, Genotype { from_sire: 1, from_dam: 1 })
  one = sire_only or dam_only
  if not (neither or one or both) { panic("the records are of real birds") }

  Finding {
    copies: Bounds {
      least: if neither { 0 } else if one { 1 } else { 2 },
      most: if both { 2 } else if one { 1 } else { 0 },
    },
    from_sire: certainty(may_hold: sire_only or both, may_fail: dam_only or neither),
    from_dam: certainty(may_hold: dam_only or both, may_fail: sire_only or neither),
  }
}

// A clean strand has this feather, but not its flaw. A bird that must have one gets a star.
pub fn must_have_clean_strand(records: [Record], id: Id, feather: Gene) -> Bool uses nothing {
  require id < records.size

  claim every truth: List<Genome> {
    if explains(truth, records) and result { is_clean(truth[id], feather) }
  }

  // It says no only if the findings for the feather and its flaw allow a bird with no clean strand.
  claim if not result and feather.kind is :feather and neighbor(feather) is some(flaw) {
    any own: Genotype, beside: Genotype {
      is_true_of(deduce(records, id, feather), own)
        and is_true_of(deduce(records, id, flaw), beside)
        and own.from_sire <= beside.from_sire
        and own.from_dam <= beside.from_dam
    }
  }

  if feather.kind is not :feather { return false }
  flaw = neighbor(feather) else panic("every feather has a flaw")
  wanted = deduce(records, id, feather)
  unwanted = deduce(records, id, flaw)
  wanted.copies.least > unwanted.copies.most
    or (wanted.from_sire is :must and unwanted.from_sire is :cannot)
    or (wanted.from_dam is :must and unwanted.from_dam is :cannot)
}

pub spec fn is_clean(genome: Genome, feather: Gene) -> Bool {
  feather.kind is :feather
    and neighbor(feather) is some(flaw)
    and (genome.at(feather).from_sire > genome.at(flaw).from_sire
      or genome.at(feather).from_dam > genome.at(flaw).from_dam)
}

fn certainty(may_hold: Bool, may_fail: Bool) -> Certainty {
  if not may_hold { :cannot } else if may_fail { :might } else { :must }
}

spec fn allows_all(sheet: [Bounds], truth: [Genome], gene: Gene) -> Bool {
  sheet.size == truth.size and every id in 0..sheet.size { allows(sheet[id], truth[id].at(gene)) }
}

// Every bird's bounds for a gene, and for the gene beside it. Ordinary stock ties a feather to its
// flaw, so the two are worked out together.
data Sheets { own: List<Bounds>, beside: List<Bounds> }

spec fn both_allow(sheets: Sheets, truth: [Genome], gene: Gene) -> Bool {
  allows_all(sheets.own, truth, gene) and allows_all(sheets.beside, truth, neighbor(gene) else gene)
}

// What follows from the records, with nothing supposed.
fn settled(records: [Record], gene: Gene) -> Sheets {
  claim every truth: List<Genome> {
    if explains(truth, records) { both_allow(result, truth, gene) }
  }

  var sheets = Sheets {
    own: observed(records, gene),
    beside: observed(records, neighbor(gene) else gene),
  }

  if not settle(edit sheets, records) { panic("the records are of real birds") }
  sheets
}

// When the bounds settle without a contradiction, the genotype really is possible: give one copy to
// every bird whose bounds allow it, and each family obeys Mendel's rule.
fn could_be(records: [Record], known: Sheets, id: Id, genotype: Genotype) -> Bool {
  require id < records.size

  claim every truth: List<Genome>, gene: Gene {
    if explains(truth, records)
        and both_allow(known, truth, gene)
        and truth[id].at(gene) == genotype {
      result
    }
  }

  if not known.own[id].least <= genotype.copies() <= known.own[id].most { return false }
  var sheets = copy known
  sheets.own[id].narrow(Bounds { least: genotype.copies(), most: genotype.copies() })
  if records[id].parents is some(parents) {
    sheets.own[parents.sire].narrow(able_to_give(genotype.from_sire, genotype.from_sire))
    sheets.own[parents.dam].narrow(able_to_give(genotype.from_dam, genotype.from_dam))
  }

  // What's known has settled already.
  sheets.own == known.own or settle(edit sheets, records)
}

// Follows the consequences until there are no more. Returns false if they contradict each other.
fn settle(edit sheets: Sheets, records: [Record]) -> Bool {
  claim every truth: List<Genome>, gene: Gene {
    if explains(truth, records) and both_allow(old sheets, truth, gene) {
      result and both_allow(sheets, truth, gene)
    }
  }

  loop {
    invariant every truth: List<Genome>, gene: Gene {
      if explains(truth, records) and both_allow(old sheets, truth, gene) {
        both_allow(sheets, truth, gene)
      }
    }

    if has_contradiction(sheets.own) or has_contradiction(sheets.beside) { return false }
    before = copy sheets
    narrow_families(edit sheets.own, records)
    narrow_families(edit sheets.beside, records)
    tie_ordinary_stock(edit sheets.own, edit sheets.beside, records)
    if sheets == before { return true }
  }
}

fn has_contradiction(sheet: [Bounds]) -> Bool { sheet.any(bounds => bounds.least > bounds.most) }

// Returns what each bird's own record says about the gene.
fn observed(records: [Record], gene: Gene) -> List<Bounds> {
  claim every truth: List<Genome> {
    if explains(truth, records) { allows_all(result, truth, gene) }
  }

  records.map(record => match record.tested(gene) {
    some(copies) => Bounds { least: copies, most: copies }
    none => seen_as(gene.dominance, record.looks.at(gene))
  })
}

pub table seen_as(dominance: Dominance, look: Look) -> Bounds {
  :recessive | :plain => Bounds { least: 0, most: 1 }
  _          | :plain => Bounds { least: 0, most: 0 }
  _          | :half  => Bounds { least: 1, most: 1 }
  :dominant  | :full  => Bounds { least: 1, most: 2 }
  _          | :full  => Bounds { least: 2, most: 2 }
}

// Goes down the pedigree and back up, so that a fact crosses many generations in one call.
fn narrow_families(edit sheet: List<Bounds>, records: [Record]) {
  claim every truth: List<Genome>, gene: Gene {
    if explains(truth, records) and allows_all(old sheet, truth, gene) {
      allows_all(sheet, truth, gene)
    }
  }

  for id, record in records {
    parents = record.parents else continue
    sheet[id].narrow(offspring(sheet[parents.sire], sheet[parents.dam]))
  }

  for id, record in reverse records {
    parents = record.parents else continue
    sheet[parents.sire].narrow(parent_of(sheet[id], mate: sheet[parents.dam]))
    sheet[parents.dam].narrow(parent_of(sheet[id], mate: sheet[parents.sire]))
  }
}

fn tie_ordinary_stock(
  edit sheet: List<Bounds>,
  edit sheet_beside: List<Bounds>,
  records: [Record],
) {
  claim every truth: List<Genome>, gene: Gene {
    spec beside = neighbor(gene) else gene
    if explains(truth, records)
        and allows_all(old sheet, truth, gene)
        and allows_all(old sheet_beside, truth, beside) {
      allows_all(sheet, truth, gene) and allows_all(sheet_beside, truth, beside)
    }
  }

  for id, record in records {
    if record.parents is none {
      sheet[id].narrow(sheet_beside[id])
      sheet_beside[id] = sheet[id]
    }
  }
}

fn Bounds.narrow(edit self, other: Bounds) {
  @least = max(@least, other.least)
  @most = min(@most, other.most)
}

// The fewest and the most fancy copies that such a bird can pass to one chick.
fn Bounds.least_given(self) -> Allele {
  if @least == 2 { 1 } else { 0 }
}

fn Bounds.most_given(self) -> Allele {
  if @most == 0 { 0 } else { 1 }
}

fn offspring(sire: Bounds, dam: Bounds) -> Bounds {
  Bounds {
    least: sire.least_given() + dam.least_given(),
    most: sire.most_given() + dam.most_given(),
  }
}

// A parent gave the chick whatever the mate can't account for.
fn parent_of(chick: Bounds, mate: Bounds) -> Bounds {
  able_to_give(chick.least - mate.most_given(), chick.most - mate.least_given())
}

// The bounds of a bird that passed on from `least` to `most` fancy copies.
fn able_to_give(least: Int, most: Int) -> Bounds {
  Bounds { least: if least >= 1 { 1 } else { 0 }, most: if most <= 0 { 1 } else { 2 } }
}
