// Proves that the rule leaves no choice: what has been shown settles every payout, whatever order
// it was shown in.
part of reward

// Whether the other pool has all that's been shown in this one.
pub spec fn Pool.is_within(self, other: Pool) -> Bool {
  @feature_count == other.feature_count and every key, _ in @credits {
    other.credits.has(key) and every half in 0..2 * @feature_count {
      if @has_shown(key, half) { other.has_shown(key, half) }
    }
  }
}

// `u` and `v` are the points that a half is worth in each.
pub proof fn one_award(a: Award, b: Award, searchers: [Text], p: Pool, q: Pool, u: Int, v: Int) {
  require a.pot == b.pot, p.is_within(q), q.is_within(p)
  require p.is_paid_by(a, searchers, u), q.is_paid_by(b, searchers, v)
  claim a.amounts() == b.amounts()

  same_credits(p, q)
  same_dues(p, q, searchers, u * v)

  // Both awards are still fair if a half is worth `u * v` points.
  dues_scale(p, searchers, u, v)
  dues_scale(q, searchers, v, u)
  rounding.scaling_is_fair(a.pot, p.dues(searchers, u), 2 * p.feature_count * u, a.amounts(), v)

  // And likewise the other.
  rounding.scaling_is_fair(a.pot, q.dues(searchers, v), 2 * p.feature_count * v, b.amounts(), u)
  rounding.one_rounding(
    a.pot,
    p.dues(searchers, u * v),
    v * (2 * p.feature_count * u),
    a.amounts(),
    b.amounts(),
  )
}

proof fn same_credits(p: Pool, q: Pool) {
  require p.is_within(q), q.is_within(p)
  claim p.credits == q.credits and p.document_count == q.document_count

  prove every key, support in p.credits {
    every feature in 0..p.feature_count {
      q.credits.get(key) is some(other) and other[feature] == support[feature]
    }
  } by {
    prove p.has_shown(key, 2 * feature) == q.has_shown(key, 2 * feature)
    prove p.has_shown(key, 2 * feature + 1) == q.has_shown(key, 2 * feature + 1)
  }
}

proof fn same_dues(p: Pool, q: Pool, searchers: [Text], per_half: Int) {
  require p.credits == q.credits,
    p.document_count == q.document_count,
    p.feature_count == q.feature_count
  claim p.dues(searchers, per_half) == q.dues(searchers, per_half)

  permutation_of_equal_maps(p.credits, q.credits)
  (ours, theirs) = (p.credits.entry_list(), q.credits.entry_list())
  prove every half in p.halves() {
    every document in 0..p.document_count {
      finder_count(ours, half, document) == finder_count(theirs, half, document)
    }
  }

  prove every half in p.halves() {
    earner_count(ours, p.document_count, half) == earner_count(theirs, p.document_count, half)
  }

  prove every credit in ours { p.points(credit, per_half) == q.points(credit, per_half) }
  prove every searcher in searchers { p.due(searcher, per_half) == q.due(searcher, per_half) } by {
    permutation_sum(
      ours,
      theirs,
      credit => only_if(credit.key.0 == searcher, q.points(credit, per_half)),
    )
  }

  prove every half in p.halves() { is_earned(ours, half) == is_earned(theirs, half) }
}

proof fn dues_scale(pool: Pool, searchers: [Text], per_half: Int, factor: Int) {
  require pool.divides_exactly(per_half), factor > 0
  claim pool.dues(searchers, factor * per_half)
    == pool.dues(searchers, per_half).map(due => factor * due)

  credits = pool.credits.entry_list()
  prove every credit in credits {
    pool.points(credit, factor * per_half) == factor * pool.points(credit, per_half)
  } by {
    prove every half in pool.halves() {
      share(factor * per_half, ways(credits, pool.document_count, half, credit))
        == factor * share(per_half, ways(credits, pool.document_count, half, credit))
    } by {
      share_scales(per_half, ways(credits, pool.document_count, half, credit), factor)
    }

    sum_scaled(
      pool.halves(),
      factor,
      half => share(per_half, ways(credits, pool.document_count, half, credit)),
      half => share(factor * per_half, ways(credits, pool.document_count, half, credit)),
    )
  }

  prove every searcher in searchers {
    pool.due(searcher, factor * per_half) == factor * pool.due(searcher, per_half)
  } by {
    sum_scaled(
      credits,
      factor,
      credit => only_if(credit.key.0 == searcher, pool.points(credit, per_half)),
      credit => only_if(credit.key.0 == searcher, pool.points(credit, factor * per_half)),
    )
  }
}

proof fn share_scales(points: Int, divisor: Int, factor: Int) {
  require points > 0, factor > 0, divisor <= 0 or points % divisor == 0
  claim share(factor * points, divisor) == factor * share(points, divisor)
}
