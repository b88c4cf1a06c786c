// The chart of birds and genes, which sets what each bird shows beside what the studbook deduces.
import ../chance { Percent }
import ../genes { Gene, Genome, Look, gene_count, look }
import ../names
import ../odds { Odds, allow_for }
import ../records { Id, Record, agrees_with, explains }
import ../rounds { estimate }
import ../show
import ../studbook

// What a chart goes by, for the genes that don't show. `might` is its mark for one that's in doubt.
pub table Basis | might: Str {
  deductions    | "?"
  odds          | "%"
}

// All that a chart says of one bird's genes. It has a cell for each gene, in their order.
pub type Row { bird: Id, cells: List<Cell>, stars: List<Gene> }

type Cell = shows | half | must | might | about(Percent) | cannot

// A chance that only rounds to 0% or 100% isn't certain, so it never gets `-` or `must`.
fn Cell.text(self) -> Text {
  claim (result == "must") == (self is :must)
  claim (result == "-") == (self is :cannot)

  match self {
    :shows => "SHOWS"
    :half => "HALF"
    :must => "must"
    :might => "?"
    :about(0) => "<5%"
    :about(100) => ">90%"
    :about(percent) => "{percent}%"
    :cannot => "-"
  }
}

spec fn is_true_of(said: Cell, genome: Genome, gene: Gene) -> Bool {
  spec copies = genome.at(gene).copies()
  match said {
    :shows => look(gene.dominance, copies) == :full
    :half | :must => copies == 1
    :might | :about(_) => true
    :cannot => copies == 0
  }
}

// Returns none for a gene that can't be seen, which is the only place where the charts differ.
table visible_cell(seen: Look) -> Cell? {
  :full  => :shows
  :half  => :half
  :plain => none
}

fn deduced_cell(records: [Record], id: Id, gene: Gene) -> Cell {
  require id < records.size

  claim every truth: List<Genome> {
    if explains(truth, records) { is_true_of(result, truth[id], gene) }
  }

  // What's visible is shown, and a question mark is only for what the studbook can't settle.
  claim (result == :shows) == (records[id].looks.at(gene) == :full)
  claim (result == :half) == (records[id].looks.at(gene) == :half)
  claim result is not :about(_)
  claim if result is :might {
    studbook.deduce(records, id, gene).copies.least < studbook.deduce(records, id, gene).copies.most
  }

  if visible_cell(records[id].looks.at(gene)) is some(cell) { return cell }
  copies = studbook.deduce(records, id, gene).copies
  if copies.least > 0 { :must } else if copies.most > 0 { :might } else { :cannot }
}

fn estimated_cell(record: Record, own: Odds, gene: Gene) -> Cell {
  claim every genome: Genome {
    if agrees_with(genome, record) and allow_for(own, genome) { is_true_of(result, genome, gene) }
  }

  claim (result == :shows) == (record.looks.at(gene) == :full)
  claim (result == :half) == (record.looks.at(gene) == :half)

  if visible_cell(record.looks.at(gene)) is some(cell) { return cell }
  match own.of_carrying(gene, :tens) {
    :certain => :must
    :about(percent) => :about(percent)
    :impossible => :cannot
  }
}

fn Row.new(records: [Record], bird: Id, take cells: List<Cell>) -> Row {
  stars = Gene.all.filter(gene => studbook.must_have_clean_strand(records, bird, gene))
  Row { bird, cells, stars }
}

pub fn deduced_row(records: [Record], id: Id) -> Row {
  Row(records, id, Gene.all.map(gene => deduced_cell(records, id, gene)))
}

// The birds are estimated together, which saves weighing their relatives again.
fn estimated_rows(records: [Record], birds: [Id]) -> List<Row> {
  // Each bird has one row, and whatever that row calls certain is true of that very bird.
  claim result.size == birds.size
  claim every at in 0..birds.size, gene: Gene, truth: List<Genome> {
    if explains(truth, records) {
      birds[at] < truth.size
        and result[at].bird == birds[at]
        and result[at].cells.size == gene_count
        and is_true_of(result[at].cells[Int(gene)], truth[birds[at]], gene)
    }
  }

  estimates = estimate(records, birds)
  List.filled_by(birds.size, at => {
    id = birds[at]
    Row(records, id, Gene.all.map(gene => estimated_cell(records[id], estimates[at], gene)))
  })
}

pub fn draw(records: [Record], birds: [Id], basis: Basis = :deductions) -> Text {
  rows = match basis {
    :deductions => birds.map(id => deduced_row(records, id))
    :odds => estimated_rows(records, birds)
  }

  headings = columns(["Name", "Sex", "Pts"], gene => gene.name)
  line_up([headings] + rows.map(row => row.texts(records)))
}

pub fn draw_with_legend(records: [Record], birds: [Id], basis: Basis) -> Text {
  """
    {draw(records, birds, basis)}
    SHOWS, HALF: you can see it   must: carries it unseen   {basis.might}: might   -: can't
    *: sure to have a clean strand, with the feather but not its flaw
    """
}

fn Row.texts(self, records: [Record]) -> List<Text> {
  record = records[@bird]
  score = "{show.score(record.looks)}".pad_start(3)
  columns([names.name(records, @bird), record.sex.name, score], gene => {
    star = if @stars.has(gene) { "*" } else { "" }
    "{@cells[Int(gene)].text()}{star}"
  })
}

// A bar goes before each chromosome.
fn columns(start: [Text], text_for: fn(Gene) -> Text) -> List<Text> {
  var cells = copy start
  for gene in Gene.all {
    if gene.gap is none { cells.push("|") }
    cells.push(text_for(gene))
  }

  cells
}

// Columns are one space apart, which keeps the chart within 80 characters.
fn line_up(rows: [List<Text>]) -> Text {
  var widths = List.filled(rows[0].size, 0)
  for cells in rows {
    for at, text in cells { widths[at] = max(widths[at], text.size) }
  }

  rows
    .map(cells => {
      line = List.filled_by(cells.size, at => cells[at].pad_end(widths[at])).join(" ")
      "{line.trim_end()}"
    })
    .join("\n")
}
