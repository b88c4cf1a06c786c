// The replies to `odds` and `forecast`.
import unicode
import ../forecast { Outcome, at_least_one, each_chick }
import ../genes { Gene }
import ../loft { Brood, Loft, look_alike }
import ../names { name }
import ../records { Id, Parents, Record }
import ../rounds { estimate }
import ../strands { Chromosome }
import ./chart
import ./phrases { couple, empty_loft }

// No odds or forecast depends on a hidden gene.
pub proof fn odds_use_only_observations(one: Loft, other: Loft, id: Id, mate: Id, chicks: Brood) {
  require look_alike(one, other), id < one.records.size

  claim perches(one.records, one.perches) == perches(other.records, other.perches)
  claim bird(one.records, id) == bird(other.records, id)
  claim if one.as_parents(id, mate) returns parents {
    other.as_parents(id, mate) returns same
      and brood(one.records, parents, chicks) == brood(other.records, same, chicks)
  }

  claim if one.possible_mates(id) returns candidates {
    other.possible_mates(id) returns same
      and mates(one.records, id, candidates) == mates(other.records, id, same)
  }
}

pub fn perches(records: [Record], birds: [Id]) -> Text {
  if birds.is_empty() { return empty_loft }
  "{title("Your loft")}\n{chart.draw_with_legend(records, birds, :odds)}"
}

pub fn bird(records: [Record], id: Id) -> Text {
  [own] = estimate(records, [id]) else panic("each bird has its odds")
  var rows: List<List<Text>> = [["Gene", "No copy", "One copy", "Two copies"]]
  for gene in Gene.all {
    rows.push(["{gene.name}"] + List.filled_by(3, copies => own.of_copies(gene, copies).words()))
  }

  clean = Chromosome.all.map(
    chromosome => "{chromosome.feather.name} {own.of_clean_strand(chromosome).words()}"
  )
  titled("The genes of {name(records, id)}", rows) + "\nClean strand: {clean.join(", ")}"
}

pub fn brood(records: [Record], parents: Parents, chicks: Brood) -> Text {
  [sire, dam] = estimate(records, [parents.sire, parents.dam]) else panic("each bird has its odds")
  var rows: List<List<Text>> = [["Outcome", "Each chick", "At least one of {chicks}"]]
  for outcome in outcomes() {
    rows.push([
      label(outcome),
      each_chick(sire, dam, outcome).words(),
      at_least_one(sire, dam, outcome, chicks).words(),
    ])
  }

  titled("The chicks of {couple(records, parents)}", rows)
}

pub fn mates(records: [Record], id: Id, candidates: [Id]) -> Text {
  is_cock = records[id].sex is :cock
  if candidates.is_empty() {
    return "There's no {if is_cock { "hen" } else { "cock" }} in the loft for {name(records, id)}."
  }

  estimates = estimate(records, [id] + candidates)
  var rows: List<List<Text>> = [["Mate"] + goals().map(goal => capitalized(label(goal)))]
  for at, mate in candidates {
    (sire, dam) = if is_cock { (0, at + 1) } else { (at + 1, 0) }
    chances = goals().map(goal => each_chick(estimates[sire], estimates[dam], goal).words())
    rows.push([name(records, mate)] + chances)
  }

  titled("Each chick of {name(records, id)}", rows)
}

fn outcomes() -> List<Outcome> {
  var looks = List<Outcome>()
  for gene in Gene.all {
    looks.push(:shows(gene, :full))
    if gene.dominance is :partial { looks.push(:shows(gene, :half)) }
  }

  looks + goals()
}

fn goals() -> List<Outcome> {
  Chromosome.all.map(chromosome => Outcome.clean(chromosome)) + [:champion]
}

fn label(outcome: Outcome) -> Text {
  match outcome {
    :shows(gene, :half) => "half {gene.name}"
    :shows(gene, _) => gene.name
    :clean(chromosome) => "clean {chromosome.feather.name}"
    :champion => "champion"
  }
}

fn capitalized(text: Str) -> Text { text[..1].upper_ascii() + text[1..] }

fn title(subject: Str) -> Text { "{subject}, as estimated from the studbook:" }

fn titled(subject: Str, rows: [List<Text>]) -> Text {
  "{title(subject)}\n{unicode.format_table(rows, []).trim_end()}"
}
