// Games of many years, played at random through the lines that a player types.
import random
import ./game { Game, twin_of }
import ./genes { Gene, neighbor }
import ./helpers/birds { is_really_clean }
import ./helpers/games { ask }
import ./helpers/printed { charted }
import ./helpers/random_play { play_years, random_game }
import ./loft { true_genome }
import ./names { name }
import ./records { Id, Record }
import ./screens/status
import ./session { respond }
import ./studbook { must_have_clean_strand }

// The birds whose genes the line can bring to light.
fn revealed_by(line: Str, game: Game) -> List<Id> {
  match line.words().list() {
    ["hatch"] => game.loft.perches.filter(id => game.loft.is_paired(id))
    ["test", bird, _] => game.loft.perches.filter(id => name(game.loft.records, id) == bird)
    else => []
  }
}

test "no reply, record or price depends on a gene that the player hasn't seen" (seed: u32) {
  var rng = random.new(seed)
  _ = play_years(seed, 8, edit rng, (turn, edit luck) => {
    var twin = twin_of(turn.before, revealed_by(turn.line, turn.before), edit luck)
    expect turn.reply == respond(edit twin, turn.line)

    game = turn.after
    expect game.loft.records == twin.loft.records and game.loft.perches == twin.loft.perches
    expect status.line(game) == status.line(twin)
    expect status.farewell(game) == status.farewell(twin)
  })
}

// Reads a bird's row of the printed chart, and compares it with the bird's real genes.
fn check_row(game: Game, id: Id, chart: Str) {
  (records, genome) = (game.loft.records, true_genome(game.loft, id))
  for at, gene in Gene.all {
    cell = charted(chart, name(records, id), gene)
    copies = genome.from_sire[at] + genome.from_dam[at]
    expect cell.ends_with("*") == must_have_clean_strand(records, id, gene)
    if cell.ends_with("*") { expect is_really_clean(genome, gene) }
    expect match cell.trim_suffix("*") {
      "SHOWS" => copies == 2 or (copies == 1 and (gene == :lace or gene == :squint))
      "HALF" => copies == 1 and gene == :muffs
      "must" => copies == 1
      "?" => copies < 2
      "-" => copies == 0
      else => false
    }
  }
}

// Does the same for the bird's page.
fn check_page(game: Game, id: Id) {
  (records, genome) = (game.loft.records, true_genome(game.loft, id))
  page = ask(game, "book {name(records, id)}")
  rows = page.lines().split_where(line => line.ends_with("Evidence"))[1]
  for at, gene in Gene.all {
    // Columns are at least two spaces apart, and the first is a heading or is blank.
    cells = rows[at].split_text("  ")
      .map(cell => cell.trim())
      .filter(cell => cell != "" and not cell.starts_with("Chromosome"))
    (from_sire, from_dam) = (genome.from_sire[at], genome.from_dam[at])
    expect cells[0] == gene.name
    expect cells[1] == "?" or cells[1] == ["no", "yes"][from_sire]
    expect cells[2] == "?" or cells[2] == ["no", "yes"][from_dam]
    expect cells[3].split_text(" or ").has("{from_sire + from_dam}")
    expect (cells.size == 4) == cells[3].contains(" or ")
    if cells.get(4) is some(evidence) { expect is_real_evidence(evidence, records, id, gene) }
    expect page.contains("clean strand, with {gene.name} ")
      == must_have_clean_strand(records, id, gene)
  }
}

fn is_real_evidence(evidence: Str, records: [Record], id: Id, gene: Gene) -> Bool {
  match evidence.words().list() {
    ["a", "lab", "test"] => records[id].tested(gene) is not none
    ["its", "looks"] => match gene.dominance {
      :recessive => records[id].looks.at(gene) == :full
      :partial => true
      :dominant => records[id].looks.at(gene) == :plain
    }
    ["it", "goes", "with", beside] => records[id].parents is none and neighbor(gene)?.name == beside
    ["its", relation, relative, "shows", "it"] => {
      witness = names.find(records, relative) else return false
      (parent, chick) = if relation == "parent" { (witness, id) } else { (id, witness) }
      records[witness].looks.at(gene) == :full
        and records[chick].parents is some(parents)
        and (parents.sire == parent or parents.dam == parent)
    }
    else => evidence == "its relatives"
  }
}

test "whatever the chart and the pages print as certain is true of the birds" (seed: u32) {
  var rng = random.new(seed)
  game = random_game(seed, edit rng, years: 8)
  chart = ask(game, "loft")
  for id in game.loft.perches { check_row(game, id, chart) }
  for id in 0..game.loft.records.size { check_page(game, id) }
}
