// The replies to `book`: a page for each bird, perched or sold, and an index of them all.
import unicode
import ../genes { Gene, neighbor }
import ../loft { Loft, look_alike }
import ../names { name }
import ../records { Id, Record }
import ../show
import ../studbook { Bounds, Certainty, deduce, must_have_clean_strand }
import ./phrases { appearance, couple, name_list }
import ./portrait

// No page of the studbook depends on a hidden gene.
pub proof fn pages_use_only_observations(one: Loft, other: Loft, id: Id) {
  require look_alike(one, other), id < one.records.size

  claim index(one) == index(other)
  claim page(one, id) == page(other, id)
}

pub fn index(loft: Loft) -> Text {
  var rows: List<List<Text>> = [["Name", "Sex", "Year", "Parents"]]
  for id, record in loft.records {
    sold = if loft.perches.has(id) { "" } else { "sold" }
    parents = if record.parents is some(known) { couple(loft.records, known) } else { "unknown" }
    rows.push([name(loft.records, id), record.sex.name, "{record.year}", parents, sold])
  }

  unicode.format_table(rows, []) + "Type book NAME for one bird's page."
}

pub fn page(loft: Loft, id: Id) -> Text {
  records = loft.records
  record = records[id]
  origin = if record.parents is none { "of ordinary stock, acquired" } else { "hatched" }
  sold = if loft.perches.has(id) { "" } else { " and since sold" }
  var lines: List<Text> = [
    portrait.draw(record.looks),
    "{name(records, id)}, a {record.sex.name} {origin} in year {record.year}{sold}",
    "Looks: {appearance(record.looks)} ({show.score(record.looks)} points)",
  ]

  lines.append(family(records, id))
  lines.push("\n{findings(records, id).trim_end()}")
  for feather in Gene.all {
    if must_have_clean_strand(records, id, feather) and neighbor(feather) is some(flaw) {
      lines.push("* Sure to have a clean strand, with {feather.name} but not {flaw.name}.")
    }
  }

  lines.join("\n")
}

fn family(records: [Record], id: Id) -> List<Text> {
  var lines = List<Text>()
  if records[id].parents is some(parents) {
    lines.push("Sire: {with_parents(records, parents.sire)}")
    lines.push("Dam: {with_parents(records, parents.dam)}")
  }

  for nest in chicks_of(records, id).chunks_by(chick => records[chick].year) {
    parents = records[nest[0]].parents else panic("a chick has parents")
    mate = parents.mate_of(id)
    lines.push(
      "Year {records[nest[0]].year}, with {name(records, mate)}: {name_list(records, nest)}"
    )
  }

  lines
}

fn with_parents(records: [Record], id: Id) -> Text {
  origin = if records[id].parents is some(parents) {
    couple(records, parents)
  } else {
    "ordinary stock"
  }

  "{name(records, id)}, of {origin}"
}

fn chicks_of(records: [Record], id: Id) -> List<Id> {
  var chicks = List<Id>()
  for other, record in records {
    if record.parents is some(parents) and parents.has(id) { chicks.push(other) }
  }

  chicks
}

// The two middle columns are the bird's two strands, read downward.
fn findings(records: [Record], id: Id) -> Text {
  var rows: List<List<Text>> = [["", "Gene", "From sire", "From dam", "Copies", "Evidence"]]
  for gene in Gene.all {
    finding = deduce(records, id, gene)
    rows.push([
      if gene.gap is none { "Chromosome {gene.chromosome}" } else { "" },
      gene.name,
      answer(finding.from_sire),
      answer(finding.from_dam),
      count(finding.copies),
      evidence(records, id, gene, finding.copies),
    ])
  }

  unicode.format_table(rows, [])
}

table answer(certainty: Certainty) -> Str {
  :must   => "yes"
  :might  => "?"
  :cannot => "no"
}

fn count(copies: Bounds) -> Text {
  if copies.least == copies.most { "{copies.least}" } else { "{copies.least} or {copies.most}" }
}

// Names the simplest grounds for a count that's certain.
fn evidence(records: [Record], id: Id, gene: Gene, copies: Bounds) -> Text {
  if copies.least != copies.most { return "" }
  if direct_evidence(records, id, gene, copies) is some(grounds) { return grounds }
  if records[id].parents is none
      and neighbor(gene) is some(beside)
      and direct_evidence(records, id, beside, copies) is not none {
    return "it goes with {beside.name}"
  }

  "its relatives"
}

fn direct_evidence(records: [Record], id: Id, gene: Gene, copies: Bounds) -> Text? {
  record = records[id]
  if studbook.seen_as(gene.dominance, record.looks.at(gene)) == copies { return "its looks" }
  if record.tested(gene) is not none { return "a lab test" }
  if gene.dominance is not :recessive or copies.least != 1 { return none }

  var kin = chicks_of(records, id)
  if record.parents is some(parents) { kin += [parents.sire, parents.dam] }
  witness = try kin.first_where(other => records[other].looks.at(gene) is :full)
  relation = if witness < id { "parent" } else { "chick" }
  "its {relation} {name(records, witness)} shows it"
}
