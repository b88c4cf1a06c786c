// The pages that teach the game: the introduction, `genes` and `help`.
import ../commands { Verb }
import ../genes { Dominance, Gene }
import ../loft { perch_count }
import ../show { champion_score, plain_score, points }

pub fn title(seed: Int) -> Text { "THE FANCY PIGEON LOFT (game {seed})" }

pub const introduction = """
  You have {perch_count} perches, six ordinary pigeons and a dream: a show champion,
  with lace wings, muffs on its feet and a crest on its head.

  But in ordinary birds each of those feathers lies on its chromosome right
  beside a flaw, and the two are inherited together. Only a lucky crossover can
  part them. Spot the chick that it happens in, and build your line on that bird.

  Each spring, pair some birds and sell enough others to make room. Then hatch
  the chicks, and go to the show. Try "pair Alfie Bess", "genes" or "help".
  """

table description(gene: Gene) -> Str {
  :lace   => "lacy wing feathers"
  :squint => "a half-shut eye"
  :red    => "red plumage, not blue"
  :muffs  => "feathered feet"
  :webbed => "webbed toes"
  :pearl  => "a pearl-white eye"
  :crest  => "a crest on the head"
  :wry    => "a crooked tail"
}

table when_shown(dominance: Dominance) -> Text {
  :recessive => "with two copies"
  :partial   => "with two, and half (+{points(:feather, :half)}) with one"
  :dominant  => "with one copy or two"
}

pub fn gene_map() -> Text {
  var lines = List<Text>()
  for gene in Gene.all {
    lines.push(
      if gene.gap is some(gap) { "  |  {gap}% cross over" } else { "Chromosome {gene.chromosome}" }
    )

    worth = points(gene.kind, :full)
    signed = if worth > 0 { "+{worth}" } else { "{worth}" }
    lines.push(
      "  o {gene.name.pad_end(7)}{signed.pad_start(3)}  {description(gene).pad_end(23)}"
        + "shows {when_shown(gene.dominance)}"
    )
  }

  """
    {lines.join("\n")}

    A bird has two strands of each chromosome, and gives each chick one. At a
    crossover, that strand is spliced from both, with the chances shown above.
    So to part a feather from its flaw, breed from a bird that has them on just
    one strand. A bird with the flaw on both can only pass it on.

    A plain bird scores {plain_score}. A champion needs {champion_score}: all three feathers, and no flaw
    that shows. The judge can't see a hidden one.
    """
}

pub fn help() -> Text { Verb.all.map(help_entry).join("\n") }

const usage_width = 24

fn help_entry(verb: Verb) -> Text {
  if verb.usage.size < usage_width { return "  {verb.usage.pad_end(usage_width)}{verb.purpose}" }
  "  {verb.usage}\n  {" ".repeat(usage_width)}{verb.purpose}"
}
