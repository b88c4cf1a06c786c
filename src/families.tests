// Compares the odds with the true chances, in families that are small and simple enough for the
// estimate to leave nothing out. The true chances come from Mendel's rule, and not from the steps
// in NOTES.md, so a gap in those steps shows up here.
import random { Rng }
import ./genes { Copies, Gene }
import ./helpers/birds { chick, stock }
import ./records { Id, Record }
import ./rounds { estimate }

// Birds that differ only in red, with their real copies of it.
data Family { records: List<Record> = [], copies: List<Copies> = [] }

// The lab has tested one bird in four.
fn Family.add(edit self, take record: Record, copies: Copies, edit rng: Rng) -> Id {
  if copies == 2 { record.looks = stock([:red]).looks }
  if rng.below(4) == 0 { record.tests[Int(Gene.red)] = copies }
  @records.push(record)
  @copies.push(copies)
  @records.size - 1
}

fn Family.buy(edit self, edit rng: Rng) -> Id { @add(stock([]), rng.below(3), edit rng) }

fn Family.hatch(edit self, sire: Id, dam: Id, edit rng: Rng) -> Id {
  copies = [sire, dam].count(parent => rng.below(2) < @copies[parent])
  @add(chick(sire, dam, []), copies, edit rng)
}

// The chance of all these records, given the copies of the first few birds.
fn chance_of(records: [Record], known: List<Int>) -> F64 {
  id = known.size
  record = records.get(id) else return 1.0
  (sperm, egg) = match record.parents {
    some(parents) => (F64(known[parents.sire]) / 2.0, F64(known[parents.dam]) / 2.0)
    none => (1.0 / 3.0, 1.0 / 3.0)
  }

  chances = [(1.0 - sperm) * (1.0 - egg), sperm * (1.0 - egg) + (1.0 - sperm) * egg, sperm * egg]
  fitting = [0, 1, 2].filter(
    copies => (copies == 2) == (record.looks.at(:red) is :full)
      and (record.tested(:red) else copies) == copies
  )

  // No later bird depends on the copies of one that has no chicks.
  if records.any(other => other.parents is some(of) and (of.sire == id or of.dam == id)) {
    fitting.sum(copies => chances[copies] * chance_of(records, known + [copies]))
  } else {
    fitting.sum(copies => chances[copies]) * chance_of(records, known + [0])
  }
}

fn true_chance(records: [Record], id: Id, copies: Copies) -> F64 {
  if (records[id].tested(:red) else copies) != copies { return 0.0 }
  var supposed = copy records
  supposed[id].tests[Int(Gene.red)] = copies
  chance_of(supposed, []) / chance_of(records, [])
}

test "a pair and its only chick have their true odds, whatever the pair's other broods" (
  seed: u32,
) {
  var rng = random.new(seed), family = Family {}
  (sire, dam) = (family.buy(edit rng), family.buy(edit rng))
  var only_chick: Id = 0
  for turn in rng.sample([0, 1, 2, 3, 4], 5) {
    if turn == 0 {
      only_chick = family.hatch(sire, dam, edit rng)
      continue
    }

    mate = family.buy(edit rng)
    (cock, hen) = if turn % 2 == 0 { (sire, mate) } else { (mate, dam) }
    for _ in 0..rng.below(7) { _ = family.hatch(cock, hen, edit rng) }
  }

  birds: List<Id> = [sire, dam, only_chick]
  for at, odds in estimate(family.records, birds) {
    for copies in 0..3 {
      chance = true_chance(family.records, birds[at], copies)
      expect match odds.of_copies(:red, copies) {
        :impossible => chance == 0.0
        :about(percent) => (F64(percent) - 100.0 * chance).abs() <= 0.5 + 1e-9
        :certain => chance > 1.0 - 1e-12
      }
    }
  }
}
