import random
import ./helpers/birds { genome }

fn pure(fancy: [Gene]) -> Score { score(genome(fancy, fancy).looks()) }

test "the standard of points" {
  expect pure([]) == 45
  expect pure([:crest, :wry]) == 48
  expect pure([:squint, :webbed, :wry]) == 9
  expect pure([:lace, :muffs, :crest]) == 90
  expect pure([:lace, :muffs, :crest, :red, :pearl]) == 100
  expect score(genome([:muffs], []).looks()) == 49
}

test "hidden genes neither help nor hurt" {
  expect score(genome([:crest, :wry, :webbed, :red, :pearl], []).looks()) == pure([])
}

test "a bird is placed by how many rivals beat it, and wins a tie" {
  rivals = [50, 70, 60].map(score => Showing { rival: :pouter, score })
  awards = [49, 50, 60, 69, 70, 89, 90].map(entered => award(entered, rivals))
  expect awards == [:unplaced, :third, :second, :second, :first, :first, :champion]
}

test "rivals improve over the years" (seed: u32) {
  var rng = random.new(seed)
  early = rival_showings(1, edit rng)
  late = rival_showings(1000, edit rng)
  for at, showing in early { expect showing.score < late[at].score }
}
