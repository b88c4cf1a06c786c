// The autumn show. The judge is given a bird's looks, and knows nothing else about it.
import random { Rng }
import ./genes { Gene, Kind, Look, Looks }

pub const plain_score = 45
pub const champion_score = 90

pub type Score = Int where 0 <= it <= 100

pub table points(kind: Kind, look: Look) -> Int {
  _        | :plain => 0
  :feather | :half  => 4
  :feather | :full  => 15
  :color   | _      => 5
  :flaw    | _      => -12
}

// A champion shows every feather in full, and no flaw. Color can't make up for either.
pub spec fn meets_standard(looks: Looks) -> Bool {
  looks.at(:lace) == :full
    and looks.at(:muffs) == :full
    and looks.at(:crest) == :full
    and looks.at(:squint) == :plain
    and looks.at(:webbed) == :plain
    and looks.at(:wry) == :plain
}

pub fn score(looks: Looks) -> Score uses nothing {
  claim (result >= champion_score) == meets_standard(looks)

  plain_score + Gene.all.sum(gene => points(gene.kind, looks.at(gene)))
}

// Rivals improve by two points a year, from `first` to `best`, and have good and bad days.
pub table Rival | title: Str       | first: Int | best: Int {
  pouter        | "Colonel Pouter" | 56         | 83
  tumbler       | "Mrs. Tumbler"   | 49         | 76
  squab         | "Young Squab"    | 42         | 66
}

const rival_luck = 5

pub data Showing { rival: Rival, score: Int }

pub fn rival_showings(year: Int, edit rng: Rng) -> List<Showing> {
  require year >= 1

  // Only the player can breed a champion.
  claim every showing in result { showing.score < champion_score }

  Rival.all.map(rival => {
    form = min(rival.first + 2 * (year - 1), rival.best)
    Showing { rival, score: form + rng.between(-rival_luck, rival_luck) }
  })
}

pub table Award | prize: Int {
  champion      | 25
  first         | 10
  second        | 6
  third         | 3
  unplaced      | 0
}

// The player wins a tie.
pub fn award(entered: Score, rivals: [Showing]) -> Award {
  claim (result == :champion) == (entered >= champion_score)

  if entered >= champion_score { return :champion }
  match rivals.count(showing => showing.score > entered) {
    0 => :first
    1 => :second
    2 => :third
    else => :unplaced
  }
}
