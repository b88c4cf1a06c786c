// Puts odds and forecasts into words.
import unicode
import ./genes { Gene }
import ./names { name }
import ./odds { estimate }
import ./records { Id, Record }
import ./strands { Chromosome }

pub fn bird(records: [Record], id: Id) -> Text {
  [own] = estimate(records, [id]) else panic("each bird has its odds")
  var rows: List<List<Text>> = [["Gene", "No copy", "One copy", "Two copies"]]
  for gene in Gene.all {
    rows.push(["{gene.name}"] + List.filled_by(3, copies => own.of_copies(gene, copies).words()))
  }

  clean = Chromosome.all.map(on => "{on.feather.name} {own.of_clean_strand(on).words()}")
  titled("The genes of {name(records, id)}", rows) + "\nClean strand: {clean.join(", ")}"
}

fn titled(subject: Str, rows: [List<Text>]) -> Text {
  "{subject}, as estimated from the studbook:\n{unicode.format_table(rows, []).trim_end()}"
}
