// The reply to `hatch`.
import ../genes { Gene, Genome, neighbor }
import ../names
import ../records { Id, Record, explains }
import ../studbook { is_clean, must_have_clean_strand }
import ./chart
import ./phrases { couple, name_list }

pub fn hatched(records: [Record], chicks: [Id]) -> Text {
  if chicks.is_empty() { return "No birds were paired, so the summer passes quietly." }
  var lines: List<Text> = ["The eggs hatch, and by summer's end the chicks are in full feather."]
  for nest in chicks.chunks_by(id => records[id].parents) {
    parents = records[nest[0]].parents else panic("a chick has parents")
    lines.push("  {couple(records, parents)} raised {name_list(records, nest)}.")
  }

  lines.push("\n" + chart.draw(records, chicks))
  for id in chicks {
    for feather in Gene.all {
      if is_breakthrough(records, id, feather) and neighbor(feather) is some(flaw) {
        name = names.name(records, id)
        lines.push(
          "A lucky crossover shows up! {name} has a strand with {feather.name} but not {flaw.name}."
        )
      }
    }
  }

  lines.join("\n")
}

// Ordinary stock has no clean strand, so there was a crossover in this chick or in an ancestor.
fn is_breakthrough(records: [Record], id: Id, feather: Gene) -> Bool {
  require id < records.size

  claim every truth: List<Genome> {
    if explains(truth, records) and result { is_clean(truth[id], feather) }
  }

  parents = records[id].parents else return false
  must_have_clean_strand(records, id, feather)
    and not must_have_clean_strand(records, parents.sire, feather)
    and not must_have_clean_strand(records, parents.dam, feather)
}
