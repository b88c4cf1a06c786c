// The replies to `loft`, `pair` and `unpair`.
import ../genes { Gene, Genome }
import ../loft { Loft, Pair, look_alike }
import ../records { Id, Record, explains }
import ../studbook { deduce }
import ./chart
import ./phrases { couple, empty_loft }

// The loft's chart doesn't depend on a hidden gene.
pub proof fn chart_uses_only_observations(one: Loft, other: Loft) {
  require look_alike(one, other)

  claim overview(one) == overview(other)
}

pub fn overview(loft: Loft) -> Text {
  records = loft.records
  if loft.perches.is_empty() { return empty_loft }
  var lines: List<Text> = [chart.draw_with_legend(records, loft.perches, :deductions)]
  lines.append(Gene.all.filter_map(gene => dead_end(records, loft.perches, gene)))
  for pair in loft.pairs { lines.push(paired(records, pair)) }
  lines.join("\n")
}

// Points out a line that has lost a feather, or seems to be stuck with a flaw.
fn dead_end(records: [Record], birds: [Id], gene: Gene) -> Text? {
  require every id in birds { id < records.size }

  // A feather is called lost only if none of the birds has a copy.
  claim every truth: List<Genome> {
    if explains(truth, records) and gene.kind is :feather and result is not none {
      every id in birds { truth[id].at(gene).copies() == 0 }
    }
  }

  if gene.kind is :feather and birds.all(id => deduce(records, id, gene).copies.most == 0) {
    "None of your birds carries {gene.name}. Look for it at the market."
  } else if gene.kind is :flaw and birds.all(id => records[id].looks.at(gene) is :full) {
    "All of your birds show {gene.name}. A bird from the market may be free of it."
  } else {
    none
  }
}

pub fn paired(records: [Record], pair: Pair) -> Text {
  "{couple(records, pair.parents)} are paired, for {Int(pair.chicks).with_noun("chick", "chicks")}."
}

pub fn unpaired(records: [Record], pair: Pair) -> Text {
  "{couple(records, pair.parents)} are no longer paired."
}
