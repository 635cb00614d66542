// Proves that the rule hands out every half exactly once.
part of reward

proof fn dues_add_up(pool: Pool, searchers: [Text], per_half: Int) {
  require pool.divides_exactly(per_half), searchers.all_distinct(it => it)
  require every key, _ in pool.credits { searchers.has(key.0) }
  claim pool.dues(searchers, per_half).sum() == 2 * pool.feature_count * per_half

  // Each credit belongs to one searcher.
  credits = pool.credits.entry_list()

  sum_by_rows_or_columns(
    credits,
    searchers,
    (credit, searcher) => only_if(credit.key.0 == searcher, pool.points(credit, per_half)),
    credit => pool.points(credit, per_half),
    searcher => pool.due(searcher, per_half),
  )

  // The same points, added up half by half.
  prove every half in pool.halves() {
    credits.sum(credit => share(per_half, ways(credits, pool.document_count, half, credit)))
      == only_if(is_earned(credits, half), per_half)
  } by {
    half_adds_up(credits, pool.document_count, half, per_half)
  }

  sum_by_rows_or_columns(
    credits,
    pool.halves(),
    (credit, half) => share(per_half, ways(credits, pool.document_count, half, credit)),
    credit => pool.points(credit, per_half),
    half => only_if(is_earned(credits, half), per_half),
  )

  equal_terms(pool.halves(), half => is_earned(credits, half), per_half)
  earned = pool.halves().count(half => is_earned(credits, half))
  prove earned + pool.unearned_halves() == 2 * pool.feature_count
}

// `size` is the number of documents.
proof fn half_adds_up(credits: [Credit], size: Int, half: Int, points: Int) {
  require points > 0, every credit in credits { credit.key.1 < size }
  require every credit in credits {
    if ways(credits, size, half, credit) > 0 { points % ways(credits, size, half, credit) == 0 }
  }

  claim credits.sum(credit => share(points, ways(credits, size, half, credit)))
    == only_if(is_earned(credits, half), points)

  first = credits.first_where(credit => is_earned_by(credit.value, half)) else return
  documents = range_list(0, size)
  earners = earner_count(credits, size, half)
  prove documents[first.key.1] == first.key.1
  shares_add_up(points, earners, finder_count(credits, half, first.key.1))

  prove every document in documents {
    credits.sum(it => only_if(it.key.1 == document, share(points, ways(credits, size, half, it))))
      == only_if(finder_count(credits, half, document) > 0, points / earners)
  } by {
    document_adds_up(credits, size, half, points, document)
  }

  prove every credit in credits {
    own = share(points, ways(credits, size, half, credit))
    own == documents.sum(document => only_if(credit.key.1 == document, own))
  } by {
    prove documents[credit.key.1] == credit.key.1
  }

  sum_by_rows_or_columns(
    credits,
    documents,
    (it, document) => only_if(it.key.1 == document, share(points, ways(credits, size, half, it))),
    credit => share(points, ways(credits, size, half, credit)),
    document => only_if(finder_count(credits, half, document) > 0, points / earners),
  )

  equal_terms(documents, document => finder_count(credits, half, document) > 0, points / earners)
}

proof fn document_adds_up(credits: [Credit], size: Int, half: Int, points: Int, document: Int) {
  require points > 0, earner_count(credits, size, half) > 0
  require every credit in credits {
    if ways(credits, size, half, credit) > 0 { points % ways(credits, size, half, credit) == 0 }
  }

  claim credits.sum(
    it => only_if(it.key.1 == document, share(points, ways(credits, size, half, it)))
  )
    == only_if(
      finder_count(credits, half, document) > 0,
      points / earner_count(credits, size, half),
    )

  first =
    credits.first_where(it => it.key.1 == document and is_earned_by(it.value, half)) else return
  divisor = earner_count(credits, size, half) * finder_count(credits, half, document)
  prove finder_count(credits, half, document) > 0 and ways(credits, size, half, first) == divisor
  shares_add_up(points, earner_count(credits, size, half), finder_count(credits, half, document))
  sum_same(
    credits,
    it => only_if(it.key.1 == document, share(points, ways(credits, size, half, it))),
    it => only_if(it.key.1 == document and is_earned_by(it.value, half), points / divisor),
  )
  equal_terms(
    credits,
    it => it.key.1 == document and is_earned_by(it.value, half),
    points / divisor,
  )
}

proof fn shares_add_up(points: Int, a: Int, b: Int) {
  require points > 0, a > 0, b > 0, points % (a * b) == 0
  claim b * (points / (a * b)) == points / a and a * (points / a) == points
}

proof fn equal_terms<T: Exact>(items: [T], is_counted: fn(T) -> Bool, term: Int) {
  claim items.sum(item => only_if(is_counted(item), term)) == items.count(is_counted) * term
}
