// The breeder's year and purse. Spring ends when the chicks hatch, and autumn with the show.
import random { Rng }
import ./genes { Copies, Gene, Genome, Looks }
import ./loft { Brood, Loft, Newcomer, Pair, are_broods_of, is_pair_of, newcomers, perch_count }
import ./records {
  Id, explains, is_untested, keeps_ancestry, keeps_results, only_adds_birds, only_adds_result,
}
import ./show { Award, Score, Showing }
import ./studbook

const starting_birds = 6
const starting_coins = 25
pub const lab_fee = 12
const market_size = 4
const dealer_markup = 10

// This comes every spring, so that a breeder with no birds and no coins can start again.
pub const pocket_money = 4

pub type Season = spring | autumn

pub type Refusal =
  | wait_for(Season)
  | too_dear(price: Int)
  | already_known(Id, Gene, Copies)
  | not_for_sale

pub data Championship { bird: Id, year: Int }

pub type Game {
  rng: Rng,
  pub readonly loft: Loft,
  // A bought bird leaves a gap, so the lots keep their numbers.
  pub readonly market: List<Newcomer?>,
  pub readonly year: Int = 1,
  pub readonly season: Season = :spring,
  pub readonly coins: Int = starting_coins,
  pub readonly first_champion: Championship? = none,
}
  claim @year >= 1, @coins >= 0
  claim if @first_champion is some(champion) {
    champion.bird < @loft.records.size and show.meets_standard(@loft.records[champion.bird].looks)
  }
  claim every method {
    old @first_champion is none or @first_champion == old @first_champion
  }
  claim every method { keeps_ancestry(old @loft.records, @loft.records) }
  claim every method { keeps_results(old @loft.records, @loft.records) }
  claim every method except [lab_test] { only_adds_birds(old @loft.records, @loft.records) }
  claim every method except [pair, unpair, hatch] { @loft.pairs == old @loft.pairs }
  claim every method except [sell] {
    every id in old @loft.perches { @loft.perches.has(id) }
  }

pub fn Game.new(seed: Int) -> Game {
  claim every record in result.loft.records { is_untested(record) }

  var rng = random.new(seed), loft = Loft.new()
  for bird in newcomers(starting_birds, edit rng) {
    _ = loft.admit(bird, 1) catch _ { panic("the first birds fit on {perch_count} perches") }
  }

  market = new_market(edit rng)
  Game { rng, loft, market }
}

fn new_market(edit rng: Rng) -> List<Newcomer?> {
  newcomers(market_size, edit rng).map(bird => some(bird))
}

pub fn Game.pair(edit self, one: Id, other: Id, chicks: Brood) -> Pair {
  claim if succeeds {
    is_pair_of(result, one, other, chicks) and @loft.pairs == old @loft.pairs + [result]
  }

  @check_season(:spring)
  @loft.pair(one, other, chicks)
}

pub fn Game.unpair(edit self, id: Id) -> Pair { @loft.unpair(id) }

// A buyer, like the judge, goes by looks.
pub fn sale_price(looks: Looks) -> Int { 1 + show.score(looks) / 25 }

// Returns the price.
pub fn Game.sell(edit self, id: Id) -> Int {
  claim every other in old @loft.perches { other == id or @loft.perches.has(other) }

  @loft.sell(id)
  price = sale_price(@loft.records[id].looks)
  @coins += price
  price
}

pub fn asking_price(looks: Looks) -> Int { sale_price(looks) + dealer_markup }

// The lots are numbered from 1.
pub fn Game.buy(edit self, lot: Int) -> Id {
  if not 1 <= lot <= @market.size { fail Refusal.not_for_sale }
  bird = @market[lot - 1] else fail Refusal.not_for_sale
  price = asking_price(bird.looks())
  @check_funds(price)
  id = @loft.admit(bird, @year)
  @market[lot - 1] = none
  @coins -= price
  id
}

// The lab won't take a fee for what the studbook can already tell.
pub fn Game.lab_test(edit self, id: Id, gene: Gene) -> Copies {
  claim if succeeds { only_adds_result(old @loft.records, @loft.records, id, gene) }

  // The fee is written as 12 and not `lab_fee`, so that a slip in the constant is caught.
  claim if succeeds {
    @loft.records[id].tested(gene) == result and @coins == old @coins - 12
  }

  claim if fails { identical(self, old self) }

  // The count that the lab gives as its reason for refusing is true.
  claim if fails Refusal.already_known(bird, asked, count) {
    bird == id and asked == gene and every truth: List<Genome> {
      if explains(truth, @loft.records) { truth[id].at(gene).copies() == count }
    }
  }

  @loft.check_perched(id)
  known = studbook.deduce(@loft.records, id, gene).copies
  if known.least == known.most { fail Refusal.already_known(id, gene, known.least) }
  @check_funds(lab_fee)
  copies = @loft.lab_test(id, gene)
  @coins -= lab_fee
  copies
}

// Returns the chicks.
pub fn Game.hatch(edit self) -> List<Id> {
  claim if succeeds { @loft.pairs.is_empty() }
  claim if succeeds {
    are_broods_of(@loft.records[old @loft.records.size..], old @loft.pairs)
  }

  @check_season(:spring)
  first = @loft.records.size
  @loft.hatch(@year, edit @rng)
  @season = :autumn
  @loft.perches.filter(id => id >= first)
}

pub data Entry { bird: Id, score: Score, award: Award }
pub data Results { year: Int, entry: Entry?, rivals: List<Showing> }

// Enters the best-looking bird, or the youngest of several, and then starts the next year.
pub fn Game.hold_show(edit self) -> Results {
  claim if succeeds and result.entry is some(entry) {
    @loft.perches.has(entry.bird)
      and entry.score == show.score(@loft.records[entry.bird].looks)
      and (entry.award == :champion) == (entry.score >= show.champion_score)
  }

  claim fails == (old @season != :autumn)
  claim if succeeds { (result.entry is none) == @loft.perches.is_empty() }
  claim if succeeds and result.entry is some(entry) {
    every id in @loft.perches {
      spec score = show.score(@loft.records[id].looks)
      score < entry.score or (score == entry.score and id <= entry.bird)
    }
  }

  claim if succeeds and result.entry is some(entry) and old @first_champion is none {
    @first_champion
      == if entry.award is :champion {
        some(Championship { bird: entry.bird, year: old @year })
      } else {
        none
      }
  }

  @check_season(:autumn)
  var results = Results { year: @year, entry: none, rivals: show.rival_showings(@year, edit @rng) }
  if @loft.perches.max_by(id => (show.score(@loft.records[id].looks), id)) is some(bird) {
    score = show.score(@loft.records[bird].looks)
    award = show.award(score, results.rivals)
    results.entry = Entry { bird, score, award }
    @coins += award.prize
    if award is :champion and @first_champion is none {
      @first_champion = Championship { bird, year: @year }
    }
  }

  @year += 1
  @season = :spring
  @coins += pocket_money
  @market = new_market(edit @rng)
  results
}

fn Game.check_season(self, season: Season) {
  if @season != season { fail Refusal.wait_for(season) }
}

fn Game.check_funds(self, price: Int) {
  if @coins < price { fail Refusal.too_dear(price) }
}
