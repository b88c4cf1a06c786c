test "each of two parents is the other's mate" {
  parents = Parents { sire: 4, dam: 1 }
  expect [0, 1, 2, 3, 4].filter(id => parents.has(id)) == [1, 4]
  expect parents.mate_of(4) == 1 and parents.mate_of(1) == 4
}
