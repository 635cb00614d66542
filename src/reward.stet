// Divides the pot by what each document adds to the evidence.
//
// Every feature is worth the same, in two halves. One half goes to the documents that support it at
// least partly, and the other to those that support it fully. A half is divided equally among its
// documents, which gives each its Shapley value: what it adds, averaged over every order in which
// they could have been found. A document's part is then divided equally among the searchers who
// showed that it has that support. A half that no document earns is unawarded.
import big { Integer }
import json { Json }
import server/store
import ./evidence { Support }
import ./rounding
import ./terms { Money, Pot }

// The best support that each searcher has shown in each document. It has no place for a second
// edition, so there's nothing to pay one for.
pub type Pool {
  pub readonly feature_count: Size,
  pub readonly credits: Map<(Text, Size), List<Support>> = Map(),  // by searcher and document
}

pub fn Pool.new(feature_count: Size) -> Pool { Pool { feature_count } }

pub fn Pool.add(edit self, searcher: Text, document: Size, support: [Support]) {
  require support.size == @feature_count

  // Showing again what one has already shown in a document changes nothing.
  claim if (old @credits).get((searcher, document)) is some(known)
      and known.size == support.size
      and every i in 0..support.size { support[i].halves <= known[i].halves } {
    identical(self, old self)
  }

  proof maps_go_by_entries()
  known = @credits.get((searcher, document)) else List.filled(support.size, Support.nothing)
  best = List.filled_by(support.size, i => evidence.better(known[i], support[i]))

  @credits[(searcher, document)] = best
}

pub data Share { document: Size, amount: Money }
pub data Payout { searcher: Text, amount: Pot, shares: List<Share> }

pub type Award {
  pub readonly pot: Pot,
  pub readonly payouts: List<Payout>,
  pub readonly unawarded: Pot,
}
  claim @payouts.sum(payout => payout.amount.units) + @unawarded.units == @pot.units

pub Award is store.Row
pub Award is Json

// Shares are counted in points, and only turned into cents at the end, so that small ones aren't
// rounded away. Every number up to 40 divides this, and 128 times it fits in an Int.
const points_per_half = 5_342_931_457_063_200

data Earnings { documents: List<Size> = [], points: List<Int> = [] }
data Tally { by_searcher: Map<Text, Earnings>, unearned: Int }

fn Pool.tally(self) -> Tally {
  credits = @credits.entry_list()
  var points = List.filled(credits.size, 0), unearned = 0
  for feature in 0..@feature_count {
    for half in 1..=2 {
      var earners = List<Size>(), finder_counts = Map<Size, Int>()
      for at, credit in credits {
        if credit.value[feature].halves < half { continue }
        earners.push(at)
        finder_counts.increment(credit.key.1)
      }

      if earners.is_empty() { unearned += points_per_half }
      for at in earners {
        finders = finder_counts.get(credits[at].key.1) else panic("it was just counted")
        points[at] += points_per_half / (finder_counts.size * finders)
      }
    }
  }

  var by_searcher = Map<Text, Earnings>()
  for at, credit in credits {
    edit earnings = by_searcher.get_or_insert(credit.key.0, Earnings {})
    earnings.documents.push(credit.key.1)
    earnings.points.push(points[at])
  }

  Tally { by_searcher, unearned }
}

// Returns a payout for each of `searchers`. A spare cent goes to whoever lost the most by rounding,
// or in a tie to the earliest of them.
pub fn divide(pot: Pot, searchers: [Text], pool: Pool) -> Award {
  require pool.feature_count > 0
  require pool.credits.all((key, _) => searchers.has(key.0))
  claim result.pot == pot

  tally = pool.tally()
  earned = searchers.map(searcher => tally.by_searcher.get(searcher) else Earnings {})
  amounts = split(pot, earned.map(earnings => earnings.points.sum()) + [tally.unearned])
  payouts = List.filled_by(searchers.size, at => {
    Payout {
      searcher: searchers[at],
      amount: amounts[at],
      shares: itemize(amounts[at], earned[at]),
    }
  })

  Award { pot, payouts, unawarded: amounts[searchers.size] }
}

fn itemize(amount: Pot, earnings: Earnings) -> List<Share> {
  if earnings.documents.is_empty() { return [] }
  amounts = split(amount, earnings.points)
  List.filled_by(amounts.size, at => Share {
    document: earnings.documents[at],
    amount: amounts[at],
  })
}

fn split(amount: Pot, points: [Int]) -> List<Pot> {
  rounding.split(amount, points.map(it => Integer.from_int(it)))
}
