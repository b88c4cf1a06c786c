// The phrases that several replies share.
import ../genes { Copies, Gene, Looks }
import ../names { name }
import ../records { Id, Parents, Record }

pub const empty_loft = "The loft is empty."

pub fn coins(count: Int) -> Text { count.with_noun("coin", "coins") }

pub fn name_list(records: [Record], birds: [Id]) -> Text {
  birds.map(id => name(records, id)).join(", ")
}

pub fn couple(records: [Record], parents: Parents) -> Text {
  "{name(records, parents.sire)} and {name(records, parents.dam)}"
}

pub fn has_copies(records: [Record], id: Id, gene: Gene, copies: Copies) -> Text {
  amount = ["no copy", "one copy", "two copies"][copies]
  "{name(records, id)} has {amount} of {gene.name}"
}

pub fn appearance(looks: Looks) -> Text {
  shown = Gene.all.filter_map(gene => match looks.at(gene) {
    :plain => none
    :half => "half {gene.name}"
    :full => "{gene.name}"
  })

  if shown.is_empty() { "plain" } else { shown.join(", ") }
}
