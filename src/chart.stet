// The chart of birds and genes, which sets what each bird shows beside what the studbook deduces.
import ./chance { Percent }
import ./genes { Gene, Genome, gene_count, look }
import ./names
import ./odds { Odds, allow_for }
import ./records { Id, Record, agrees_with, explains }
import ./rounds { estimate }
import ./show
import ./studbook

type Cell = shows | half | must | might | about(Percent) | cannot

// A chance that only rounds to 0% or 100% isn't certain, so it never gets `-` or `must`.
fn Cell.text(self) -> Text {
  claim (result == "must") == (self is :must)
  claim (result == "-") == (self is :cannot)

  match self {
    :shows => "SHOWS"
    :half => "HALF"
    :must => "must"
    :might => "?"
    :about(0) => "<5%"
    :about(100) => ">90%"
    :about(percent) => "{percent}%"
    :cannot => "-"
  }
}

pub fn legend(might: Str) -> Text {
  """
    SHOWS, HALF: you can see it   must: carries it unseen   {might}: might   -: can't
    *: sure to have a clean strand, with the feather but not its flaw
    """
}

spec fn is_true_of(said: Cell, genome: Genome, gene: Gene) -> Bool {
  spec copies = genome.at(gene).copies()
  match said {
    :shows => look(gene.dominance, copies) == :full
    :half | :must => copies == 1
    :might | :about(_) => true
    :cannot => copies == 0
  }
}

fn cell(records: [Record], id: Id, gene: Gene) -> Cell {
  require id < records.size

  claim every truth: List<Genome> {
    if explains(truth, records) { is_true_of(result, truth[id], gene) }
  }

  // What's visible is shown, and a question mark is only for what the studbook can't settle.
  claim (result == :shows) == (records[id].looks.at(gene) == :full)
  claim (result == :half) == (records[id].looks.at(gene) == :half)
  claim result is not :about(_)
  claim if result is :might {
    studbook.deduce(records, id, gene).copies.least < studbook.deduce(records, id, gene).copies.most
  }

  match records[id].looks.at(gene) {
    :full => :shows
    :half => :half
    :plain => {
      copies = studbook.deduce(records, id, gene).copies
      if copies.least > 0 { :must } else if copies.most > 0 { :might } else { :cannot }
    }
  }
}

fn estimated_cell(record: Record, own: Odds, gene: Gene) -> Cell {
  claim every genome: Genome {
    if agrees_with(genome, record) and allow_for(own, genome) { is_true_of(result, genome, gene) }
  }

  claim (result == :shows) == (record.looks.at(gene) == :full)
  claim (result == :half) == (record.looks.at(gene) == :half)

  match record.looks.at(gene) {
    :full => :shows
    :half => :half
    :plain => match own.of_carrying(gene, :tens) {
      :certain => :must
      :about(percent) => :about(percent)
      :impossible => :cannot
    }
  }
}

fn estimated_rows(records: [Record], birds: [Id]) -> List<List<Cell>> {
  // Each bird has one row, and whatever that row calls certain is true of that very bird.
  claim result.size == birds.size
  claim every at in 0..birds.size, gene: Gene, truth: List<Genome> {
    if explains(truth, records) {
      birds[at] < truth.size
        and result[at].size == gene_count
        and is_true_of(result[at][Int(gene)], truth[birds[at]], gene)
    }
  }

  estimates = estimate(records, birds)
  List.filled_by(birds.size, at => {
    Gene.all.map(gene => estimated_cell(records[birds[at]], estimates[at], gene))
  })
}

pub fn draw(records: [Record], birds: [Id]) -> Text {
  draw_cells(records, birds, (at, gene) => cell(records, birds[at], gene))
}

// The same chart, with a chance in place of each question mark.
pub fn draw_odds(records: [Record], birds: [Id]) -> Text {
  rows = estimated_rows(records, birds)
  draw_cells(records, birds, (at, gene) => rows[at][Int(gene)])
}

// `cell_for` is given a position in `birds`.
fn draw_cells(records: [Record], birds: [Id], cell_for: fn(Size, Gene) -> Cell) -> Text {
  var rows: List<List<Text>> = [row(["Name", "Sex", "Pts"], gene => gene.name)]
  for at, id in birds {
    record = records[id]
    score = "{show.score(record.looks)}".pad_start(3)
    rows.push(row([names.name(records, id), record.sex.name, score], gene => {
      star = if studbook.must_have_clean_strand(records, id, gene) { "*" } else { "" }
      "{cell_for(at, gene).text()}{star}"
    }))
  }

  line_up(rows)
}

// A bar goes before each chromosome.
fn row(start: [Text], text_for: fn(Gene) -> Text) -> List<Text> {
  var cells = copy start
  for gene in Gene.all {
    if gene.gap is none { cells.push("|") }
    cells.push(text_for(gene))
  }

  cells
}

// Columns are one space apart, which keeps the chart within 80 characters.
fn line_up(rows: [List<Text>]) -> Text {
  var widths = List.filled(rows[0].size, 0)
  for cells in rows {
    for at, text in cells { widths[at] = max(widths[at], text.size) }
  }

  rows
    .map(cells => {
      line = List.filled_by(cells.size, at => cells[at].pad_end(widths[at])).join(" ")
      "{line.trim_end()}"
    })
    .join("\n")
}
