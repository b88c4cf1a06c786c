// What a typed line says, for claims. The parser in `commands` mustn't use any of this, or one slip
// would change both it and its claims.

const between_words = ascii_set(" \t,")

pub spec fn words_of(line: Str) -> List<Str> {
  line.split_in(between_words).filter(word => word.size > 0)
}

spec fn has_verb(line: Str, verb: Str) -> Bool {
  words_of(line).size > 0 and words_of(line)[0].lower_ascii() == verb
}

spec fn has_name_at(line: Str, at: Int, name: Str) -> Bool {
  0 <= at < words_of(line).size and name.equals_no_case_ascii(words_of(line)[at])
}

// Whether the line is "sell", with this name among those after it.
pub spec fn orders_sale(line: Str, name: Str) -> Bool {
  has_verb(line, "sell") and any at in 1..words_of(line).size { has_name_at(line, at, name) }
}
