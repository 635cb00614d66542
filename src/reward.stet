// Divides the pot by what each document adds to the evidence.
//
// Every feature is worth the same, in two halves. One half goes to the documents that support it at
// least partly, and the other to those that support it fully. A half is divided equally among its
// documents, which gives each its Shapley value: what it adds, averaged over every order in which
// they could have been found. A document's part is then divided equally among the searchers who
// showed that it has that support. A half that no document earns is unawarded.
part reward_rule, proofs/reward, proofs/one_award

import big { Integer }
import json { Json }
import server/store
import ./evidence { Support }
import ./multiple { Multiple }
import ./rounding { values }
import ./terms { Money, Pot }

// The best support that each searcher has shown in each document. It has no place for a second
// edition, so there's nothing to pay one for.
pub type Pool {
  pub readonly feature_count: Size,
  pub readonly document_count: Size = 0,
  pub readonly credits: Map<(Text, Size), List<Support>> = Map(),  // by searcher and document
}
  claim every key, support in @credits {
    key.1 < @document_count and support.size == @feature_count
  }
  claim @document_count == 0 or any key, _ in @credits { key.1 + 1 == @document_count }

pub type Credit = MapEntry<(Text, Size), List<Support>>

pub fn Pool.new(feature_count: Size) -> Pool { Pool { feature_count } }

pub fn Pool.add(edit self, searcher: Text, document: Size, support: [Support]) {
  require support.size == @feature_count

  claim @feature_count == old @feature_count
  claim every key: (Text, Size) {
    @credits.has(key) == ((old @credits).has(key) or key == (searcher, document))
  }

  claim every key: (Text, Size) {
    every half in 0..2 * @feature_count {
      @has_shown(key, half)
        == ((old self).has_shown(key, half)
          or (key == (searcher, document) and is_earned_by(support, half)))
    }
  }

  // Showing again what one has already shown in a document changes nothing.
  claim if (old @credits).get((searcher, document)) is some(known)
      and known.size == support.size
      and every i in 0..support.size { support[i].halves <= known[i].halves } {
    @credits.entry_list() == (old @credits).entry_list() and @document_count == old @document_count
  }

  known = @credits.get((searcher, document)) else List.filled(support.size, Support.nothing)
  best = List.filled_by(support.size, i => evidence.better(known[i], support[i]))

  @credits[(searcher, document)] = best
  @document_count = max(@document_count, document + 1)
}

pub data Share { document: Size, amount: Money }
pub data Payout { searcher: Text, amount: Pot, shares: List<Share> }

pub type Award {
  pub readonly pot: Pot,
  pub readonly payouts: List<Payout>,
  pub readonly unawarded: Pot,
}
  claim @payouts.sum(payout => payout.amount.units) + @unawarded.units == @pot.units

pub Award is store.Row
pub Award is Json

// Halves are numbered from 0. Each feature has an even one for any support, and then an odd one for
// full support.
fn earns(support: [Support], half: Size) -> Bool {
  claim result == is_earned_by(support, half)

  support[half / 2].halves > half % 2
}

// Returns how many ways a half is divided before it reaches each credit, or 0 if it doesn't.
fn divisors_for(half: Size, credits: [Credit], document_count: Size) -> List<Int> {
  proved require every credit in credits { credit.key.1 < document_count }
  claim result.size == credits.size
  claim every at, credit in credits { result[at] == ways(credits, document_count, half, credit) }
  claim every at, credit in credits {
    result[at] >= 0 and (result[at] > 0) == is_earned_by(credit.value, half)
  }

  var finder_counts = List.filled(document_count, 0)
  for at, credit in credits {
    invariant every document in 0..document_count {
      finder_counts[document] == finder_count(credits[..at], half, document)
    }

    if earns(credit.value, half) { finder_counts[credit.key.1] += 1 }
  }

  documents = finder_counts.count(finders => finders > 0)
  prove documents == earner_count(credits, document_count, half)

  credits.map(credit => {
    if earns(credit.value, half) { documents * finder_counts[credit.key.1] } else { 0 }
  })
}

// Shares are counted in points, and only turned into cents at the end. A half is worth so many that
// no share of it is rounded, since even a tiny error would break a tie for a spare cent.
data Tally { per_half: Integer, points: List<Integer>, unearned_halves: Int }

// The result has the points of each of the pool's credits, in their order.
fn Pool.tally(self) -> Tally {
  claim @divides_exactly(result.per_half.value())
  claim result.unearned_halves == @unearned_halves()
  claim values(result.points)
    == @credits.entry_list().map(credit => @points(credit, result.per_half.value()))

  credits = @credits.entry_list()
  divisors =
    List.filled_by(2 * @feature_count, half => divisors_for(half, credits, @document_count))
  per_half = Multiple.of(divisors.flatten())
  points = List.filled_by(credits.size, at => points_at(at, divisors, per_half))
  prove every at, credit in credits {
    points[at].value() == @points(credit, per_half.number.value())
  } by {
    prove divisors.map(of_half => share(per_half.number.value(), of_half[at])) == @halves()
      .map(half => share(per_half.number.value(), ways(credits, @document_count, half, credit)))
  }

  unearned_halves = divisors.count(of_half => of_half.all(divisor => divisor == 0))
  Tally { per_half: per_half.number, points, unearned_halves }
}

fn points_at(at: Size, divisors: [List<Int>], per_half: Multiple) -> Integer {
  proved require every of_half in divisors { at < of_half.size }
  claim result.value() == divisors.sum(of_half => share(per_half.number.value(), of_half[at]))

  var sum = Integer.from_int(0)
  for of_half in divisors {
    if of_half[at] > 0 { sum = sum.add(per_half.divided_by(of_half[at])) }
  }

  sum
}

data Earnings { documents: List<Size>, points: List<Integer> }

fn earnings_of(searcher: Str, credits: [Credit], points: [Integer]) -> Earnings {
  require points.size == credits.size
  claim values(result.points).sum() == range_list(0, credits.size)
    .sum(at => only_if(credits[at].key.0 == searcher, points[at].value()))

  var earnings = Earnings { documents: [], points: [] }
  for at, credit in credits {
    if credit.key.0 != searcher { continue }
    earnings.documents.push(credit.key.1)
    earnings.points.push(points[at])
  }

  earnings
}

// Returns a payout for each of `searchers`. A spare cent goes to whoever lost the most by rounding,
// or in a tie to the earliest of them.
pub fn divide(pot: Pot, searchers: [Text], pool: Pool) -> Award {
  require pool.feature_count > 0
  require pool.credits.all((key, _) => searchers.has(key.0))
  require Set.of(searchers).size == searchers.size
  claim result.pot == pot
  claim result.payouts.map(payout => payout.searcher) == searchers

  // Everyone gets what the rule gives them, with the spare cents where they belong.
  claim any per_half: Integer { pool.is_paid_by(result, searchers, per_half.value()) }

  // A searcher who has shown nothing gets nothing.
  claim every payout in result.payouts {
    if every key, _ in pool.credits { key.0 != payout.searcher } { payout.amount == 0 }
  }

  // What nobody has earned stays unawarded, and no more does, to less than a cent.
  claim rounding.is_within_a_cent(
    pot,
    pool.unearned_halves(),
    2 * pool.feature_count,
    result.unawarded,
  )

  tally = pool.tally()
  credits = pool.credits.entry_list()
  earned = searchers.map(searcher => earnings_of(searcher, credits, tally.points))
  unearned = tally.per_half.mul_int(tally.unearned_halves)
  weights = earned.map(earnings => rounding.total(earnings.points)) + [unearned]
  amounts = rounding.split(pot, weights)
  spec per_half = tally.per_half.value()
  prove every at, searcher in searchers {
    values(earned[at].points).sum() == pool.due(searcher, per_half)
  }

  prove values(weights) == pool.dues(searchers, per_half)
  proof dues_add_up(pool, searchers, per_half)
  prove rounding.is_fair(
    pot,
    pool.dues(searchers, per_half),
    2 * pool.feature_count * per_half,
    amounts,
  )
  payouts = List.filled_by(searchers.size, at => {
    Payout {
      searcher: searchers[at],
      amount: amounts[at],
      shares: itemize(amounts[at], earned[at]),
    }
  })

  award = Award { pot, payouts, unawarded: amounts[searchers.size] }
  prove award.amounts() == amounts
  award
}

fn itemize(amount: Pot, earnings: Earnings) -> List<Share> {
  if earnings.documents.is_empty() { return [] }
  amounts = rounding.split(amount, earnings.points)
  List.filled_by(amounts.size, at => Share {
    document: earnings.documents[at],
    amount: amounts[at],
  })
}
