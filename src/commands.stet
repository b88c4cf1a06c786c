// Turns a line that the player typed into a command.
import ./game { lab_fee }
import ./genes { Gene }
import ./loft { Brood }
import ./names
import ./records { Id, Record }
import ./typed { has_name_at, has_verb, orders_pair, orders_sale, orders_test, words_of }

pub const usual_brood = 4

pub table Verb | usage: Str                      | purpose: Text {
  loft         | "loft"                          | "list your birds, and what each might carry"
  pair         | "pair NAME NAME [CHICKS]"       | "pair a cock and a hen, for 1 to 6 chicks (usually 4)"
  unpair       | "unpair NAME"                   | "change your mind about a pair"
  sell         | "sell NAME..."                  | "sell birds, to make room for the chicks"
  hatch        | "hatch"                         | "end the spring, and meet the chicks"
  show         | "show"                          | "end the autumn, with your best bird at the show"
  book         | "book [NAME]"                   | "open the studbook, at its index or at one bird"
  odds         | "odds [NAME]"                   | "estimate what one bird carries, or the whole loft"
  forecast     | "forecast NAME [NAME [CHICKS]]" | "estimate a pair's chicks, or compare a bird's mates"
  test         | "test NAME GENE"                | "have the lab count a bird's copies, for {lab_fee} coins"
  market       | "market"                        | "see the ordinary birds for sale this year"
  buy          | "buy NUMBER"                    | "buy one of them"
  genes        | "genes"                         | "see the chromosome map, and what the judge wants"
  help         | "help"                          | "print this list"
  quit         | "quit"                          | "leave the game, which isn't saved"
}

pub type Command =
  | loft
  | pair(one: Id, other: Id, chicks: Brood)
  | unpair(Id)
  | sell(List<Id>)
  | hatch
  | show
  | index
  | page(Id)
  | loft_odds
  | odds(Id)
  | forecast(one: Id, other: Id, chicks: Brood)
  | mates(Id)
  | test(Id, Gene)
  | market
  | buy(lot: Int)
  | genes
  | help
  | quit

pub type Mistake =
  | unknown_verb(Text)
  | usage(Verb)
  | unknown_bird(Text)
  | unknown_gene(Text)
  | bad_brood

// Returns none for a blank line.
pub fn parse(line: Str, records: [Record]) -> Command? {
  claim if succeeds and result is some(:sell(ids)) {
    every id in ids {
      id < records.size and orders_sale(line, names.name(records, id))
    }
  }

  claim if succeeds and result is some(:sell(ids)) {
    every at in 1..words_of(line).size {
      any id in ids {
        id < records.size and has_name_at(line, at, names.name(records, id))
      }
    }
  }

  claim if succeeds and result is some(:test(id, tested)) {
    id < records.size and orders_test(line, names.name(records, id), tested)
  }

  claim if succeeds and result is some(:pair(one, other, chicks)) {
    one < records.size
      and other < records.size
      and orders_pair(line, names.name(records, one), names.name(records, other), chicks)
  }

  claim if succeeds and result is some(:unpair(id)) {
    id < records.size and has_name_at(line, 1, names.name(records, id))
  }

  claim if succeeds { (result is some(:pair(_, _, _))) == has_verb(line, "pair") }
  claim if succeeds { (result is some(:unpair(_))) == has_verb(line, "unpair") }
  claim if succeeds { (result is some(:test(_, _))) == has_verb(line, "test") }
  claim if succeeds { (result is some(:sell(_))) == has_verb(line, "sell") }
  claim if succeeds { (result is some(:hatch)) == has_verb(line, "hatch") }
  claim if succeeds {
    (result is some(:loft_odds | :odds(_))) == has_verb(line, "odds")
  }

  claim if succeeds {
    (result is some(:forecast(_, _, _) | :mates(_))) == has_verb(line, "forecast")
  }

  words = line.split_in(separators).filter(word => not word.is_empty())
  prove words == words_of(line)
  first = try words.first()
  verb = Verb.from_name(first.lower_ascii()) else fail Mistake.unknown_verb(first)
  match (verb, words[1..]) {
    (:loft, []) => :loft
    (:pair, [one, other]) => :pair(bird(one, records), bird(other, records), usual_brood)
    (:pair, [one, other, chicks]) => :pair(bird(one, records), bird(other, records), brood(chicks))
    (:unpair, [name]) => :unpair(bird(name, records))
    (:sell, [_, ..]) => :sell(birds(words[1..], records))
    (:hatch, []) => :hatch
    (:show, []) => :show
    (:book, []) => :index
    (:book, [name]) => :page(bird(name, records))
    (:odds, []) => :loft_odds
    (:odds, [name]) => :odds(bird(name, records))
    (:forecast, [name]) => :mates(bird(name, records))
    (:forecast, [one, other]) => :forecast(bird(one, records), bird(other, records), usual_brood)
    (:forecast, [one, other, chicks]) =>
      :forecast(bird(one, records), bird(other, records), brood(chicks))
    (:test, [name, word]) => :test(bird(name, records), gene(word))
    (:market, []) => :market
    (:buy, [lot]) => :buy(lot.to_int() else fail Mistake.usage(verb))
    (:genes, []) => :genes
    (:help, _) => :help
    (:quit, []) => :quit
    else => fail Mistake.usage(verb)
  }
}

const separators = ascii_set(" \t,")

fn bird(name: Str, records: [Record]) -> Id {
  names.find(records, name) else fail Mistake.unknown_bird(name)
}

// A bird that's named twice counts once.
fn birds(typed: [Str], records: [Record]) -> List<Id> {
  claim if succeeds {
    every id in result {
      id < records.size and any name in typed { names.name(records, id).equals_no_case_ascii(name) }
    }
  }

  claim if succeeds {
    every name in typed {
      any id in result {
        id < records.size and names.name(records, id).equals_no_case_ascii(name)
      }
    }
  }

  var ids = List<Id>()
  for name in typed { ids.push_unique(bird(name, records)) }
  ids
}

fn gene(word: Str) -> Gene {
  Gene.from_name(word.lower_ascii()) else fail Mistake.unknown_gene(word)
}

fn brood(word: Str) -> Brood {
  number = word.to_int() else fail Mistake.bad_brood
  Brood.of(number) else fail Mistake.bad_brood
}
