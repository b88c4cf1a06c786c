// Says why a line was refused.
import printf
import ../commands { Mistake }
import ../game { Game }
import ../loft { max_brood, perch_count }
import ../names { name }
import ../records { Record }
import ./phrases { coins, has_copies }

pub fn of_mistake(mistake: Mistake) -> Text {
  match mistake {
    :unknown_verb(word) => "There's no command {quoted(word)}. Type help for the list."
    :usage(verb) => "Type it like this: {verb.usage}"
    :unknown_bird(word) => "No bird is called {quoted(word)}."
    :unknown_gene(word) => "There's no gene {quoted(word)}. Type genes for the map."
    :bad_brood => "A pair can raise from 1 to {max_brood} chicks."
  }
}

fn quoted(typed: Str) -> Text { "\"{printf.replace_control_chars(typed)}\"" }

pub fn of_loft(records: [Record], refusal: loft.Refusal) -> Text {
  match refusal {
    :sold(id) => "{name(records, id)} has been sold."
    :same_sex(:cock) => "A pair needs a hen as well as a cock."
    :same_sex(:hen) => "A pair needs a cock as well as a hen."
    :paired(id) => "{name(records, id)} is paired. You can unpair first."
    :not_paired(id) => "{name(records, id)} isn't paired."
    :overbooked =>
      "The pairs and their chicks would need more than {perch_count} perches. Try fewer chicks."
    :no_room(missing) => "There's no room. Sell {missing.with_noun("bird", "birds")} first."
  }
}

pub fn of_game(current: Game, refusal: game.Refusal) -> Text {
  match refusal {
    :wait_for(:spring) => "That has to wait for spring. The show comes first."
    :wait_for(:autumn) => "The show is in autumn, after you hatch this year's chicks."
    :not_for_sale => "That bird isn't for sale. Type market for the list."
    :too_dear(price) => "That costs {coins(price)}, and you have {current.coins}."
    :already_known(id, gene, copies) =>
      "No need: the studbook says that {has_copies(current.loft.records, id, gene, copies)}."
  }
}
