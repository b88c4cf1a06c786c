// Reads the charts and tables that the game prints.
import ../genes { Gene }

// A bird's name, sex and points, and then a cell for each gene.
pub fn chart_cells(line: Str) -> List<Str> { line.words().filter(word => word != "|") }

// What a chart says of one gene in one bird, with any star.
pub fn charted(chart: Str, bird: Str, gene: Gene) -> Text {
  row = chart.lines().first_where(line => line.starts_with("{bird} ")) else panic("no row")
  "{chart_cells(row)[3 + Int(gene)]}"
}

// The cells of a reply's rows, below its title and its headings.
pub fn rows_of(reply: Str) -> List<List<Text>> {
  reply.lines()[2..].map(
    line => line.split_text("  ").filter(cell => not cell.is_blank()).map(cell => "{cell.trim()}")
  )
}

// The three chances on the last line of `odds NAME`.
pub fn clean_strands(odds: Str) -> List<Text> {
  words = odds.lines()[10].words().list()
  [3, 5, 7].map(at => "{words[at].trim_suffix(",")}")
}
