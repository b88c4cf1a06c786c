// What a typed line says, for claims. The parser in `commands` mustn't use any of this, or one slip
// would change both it and its claims.
import ./genes { Gene }

const between_words = ascii_set(" \t,")

pub spec fn words_of(line: Str) -> List<Str> {
  line.split_in(between_words).filter(word => word.size > 0)
}

pub spec fn has_verb(line: Str, verb: Str) -> Bool {
  words_of(line).size > 0 and words_of(line)[0].lower_ascii() == verb
}

pub spec fn has_name_at(line: Str, at: Int, name: Str) -> Bool {
  0 <= at < words_of(line).size and name.equals_no_case_ascii(words_of(line)[at])
}

// Whether the line is "sell", with this name among those after it.
pub spec fn orders_sale(line: Str, name: Str) -> Bool {
  has_verb(line, "sell") and any at in 1..words_of(line).size { has_name_at(line, at, name) }
}

// Whether the line is "test", this name and this gene.
pub spec fn orders_test(line: Str, name: Str, gene: Gene) -> Bool {
  has_verb(line, "test")
    and words_of(line).size == 3
    and has_name_at(line, 1, name)
    and words_of(line)[2].lower_ascii() == gene.name
}

// Whether the line is "pair", these two names in either order, and this number of chicks, which may
// be left out if it's four.
pub spec fn orders_pair(line: Str, one: Str, other: Str, chicks: Int) -> Bool {
  has_verb(line, "pair")
    and ((has_name_at(line, 1, one) and has_name_at(line, 2, other))
      or (has_name_at(line, 1, other) and has_name_at(line, 2, one)))
    and if words_of(line).size == 3 {
      chicks == 4
    } else {
      words_of(line).size == 4 and parsed_int(words_of(line)[3]) == chicks
    }
}
