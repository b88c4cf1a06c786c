import random
import ./commands { Verb }
import ./helpers/games { after }
import ./helpers/lofts { first_autumn }
import ./helpers/random_play { random_line }
import ./screens/status

// Every game starts with the cocks Alfie, Cedric and Edgar, and the hens Bess, Dot and Flora.
test "each refusal says what's wrong" {
  (line, message) = each(
    ("coo", "There's no command \"coo\". Type help for the list."),
    ("pair Alfie", "Type it like this: pair NAME NAME [CHICKS]"),
    ("sell \u{1b}[2J", "No bird is called \"\u{fffd}[2J\"."),
    ("pair Cedric Dot 0", "A pair can raise from 1 to 6 chicks."),
    ("pair Cedric Cedric", "A pair needs a hen as well as a cock."),
    (
      "pair Cedric Dot 3",
      "The pairs and their chicks would need more than 12 perches. Try fewer chicks.",
    ),
    ("sell Flora", "Flora has been sold."),
    ("sell Dot Bess", "Bess is paired. You can unpair first."),
    ("unpair Dot", "Dot isn't paired."),
    ("show", "The show is in autumn, after you hatch this year's chicks."),
  )
  var current = after(Game.new(1), ["pair Alfie Bess 6", "sell Flora"])
  expect respond(edit current, line) == :refusal(message)
  expect current.loft.perches == [0, 1, 2, 3, 4]
}

test "a sale takes just the birds that the line names, however it's typed" {
  line = each("sell Bess Edgar", "SELL edgar,BESS", "\t Sell, Bess bess  Edgar,")
  expect after(Game.new(1), [line]).loft.perches == [0, 2, 3, 5]
}

test "a sale gives a count in place of the names just when they'd pass 80 columns" {
  (birds, reply) = each(
    ("Gus Ivor Jasper Kitty Lionel Ned", "You sell 10 birds for 26 coins."),
    ("Gus Hugo Jasper Kitty Lionel", "You sell 9 birds for 24 coins."),
    (
      "Gus Hugo Ivor Jasper Lionel",
      "You sell Alfie, Bess, Cedric, Dot, Gus, Hugo, Ivor, Jasper, Lionel for 24 coins.",
    ),
  )
  var current = first_autumn()
  expect respond(edit current, "sell Alfie Bess Cedric Dot {birds}") == :answer(reply)
}

test "the status line says how many birds have to go" {
  var current = after(Game.new(1), ["pair Alfie Bess", "pair Cedric Dot"])
  expect status.line(current) == "[year 1, spring | 6 of 12 perches | 25 coins | next: sell 2]"
  expect respond(edit current, "hatch") == :refusal("There's no room. Sell 2 birds first.")
  expect respond(edit current, "sell Edgar Flora") is :answer(_)
  expect status.line(current).ends_with("next: hatch 8]")
}

test "the lab charges only for news, and only if the player can pay" {
  var current = Game.new(1)
  expect respond(edit current, "test bess CREST") is :answer(text)
    and text.starts_with("The lab finds that Bess has ")
  expect current.coins == 13
  expect respond(edit current, "test Bess wry") is :refusal(why) and why.starts_with("No need")
  expect respond(edit current, "test Bess beak")
    == :refusal("There's no gene \"beak\". Type genes for the map.")
  expect respond(edit current, "test Dot crest") is :answer(_)
  expect respond(edit current, "test Flora crest")
    == :refusal("That costs 12 coins, and you have 1.")
}

test "in random play, replies fit the screen, and no bird has two perches or two mates" (
  seed: u32,
) {
  var current = Game.new(seed), rng = random.new(seed)
  for _ in 0..80 {
    if respond(edit current, random_line(current, edit rng)) is :answer(text) | :refusal(text) {
      for line in text.lines() { expect line.size <= 80 }
    }

    mated = current.loft.pairs.flat_map(pair => [pair.parents.sire, pair.parents.dam])
    expect Set.of(mated).size == mated.size
    expect Set.of(current.loft.perches).size == current.loft.perches.size
  }
}

test "any line at all gets a reply" (verb: Verb, rest: Text) {
  var current = Game.new(1)
  expect respond(edit current, "{verb.name} {rest}") is not :silence
}

test "a lab result charts the birds that it tells on" {
  var current = Game.new(1)
  :answer(text) = respond(edit current, "test Bess crest") else panic("the lab is open")
  expect text.lines().size == 3 and text.lines()[2].starts_with("Bess hen")
}

test "a loft with no hen is pointed to the market" {
  expect status.line(after(Game.new(1), ["sell Bess Dot Flora"]))
    .ends_with("next: market, or hatch]")
}
