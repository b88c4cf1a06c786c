import ../helpers/birds { genome }

test "a bird is described by what it shows" {
  expect appearance(genome([:crest], []).looks()) == "plain"
  expect appearance(genome([:lace, :muffs, :wry], []).looks()) == "lace, half muffs"
}
