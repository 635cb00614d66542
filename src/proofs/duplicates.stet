// Proves that a duplicate edition earns nothing extra.
part of report

// Whether the find at `at` repeats an earlier one that counts. It's the same searcher's, it's
// linked to the original, and it has no support or other link that the original lacks. Its date,
// its other details and how much it leaves out don't matter.
pub spec fn is_duplicate(terms: Terms, entries: [Entry], at: Int, original: Int) -> Bool {
  0 <= original < at < entries.size
    and counts(entries[original], terms)
    and repeats(entries[at], entries[original])
    and editions.are_linked(edition_of(entries[at]), edition_of(entries[original]))
    and every other in entries {
      if counts(other, terms) and editions.are_linked(edition_of(other), edition_of(entries[at])) {
        editions.are_linked(edition_of(other), edition_of(entries[original]))
      }
    }
}

spec fn repeats(entry: Entry, original: Entry) -> Bool {
  entry.searcher == original.searcher
    and entry.ruling.support.size == original.ruling.support.size
    and every i, support in entry.ruling.support {
      support.halves <= original.ruling.support[i].halves
    }
}

// Everyone is paid just what they would be without the duplicate. Nothing calls this.
pub fn duplicate_earns_nothing(
  terms: Terms,
  searchers: [Text],
  entries: [Entry],
  at: Size,
  original: Size,
) -> ProofOnly<Bool> {
  proved require is_duplicate(terms, entries, at, original)
  claim result

  var others = copy entries
  _ = others.remove(at)
  with_it = build(terms, searchers, entries).findings
  without = build(terms, searchers, others).findings
  proof rule_ignores_duplicate(with_it, without, terms, searchers, entries, at, original)
  proof_only(with_it.award.amounts() == without.award.amounts())
}

proof fn rule_ignores_duplicate(
  a: Findings,
  b: Findings,
  terms: Terms,
  searchers: [Text],
  entries: [Entry],
  at: Size,
  original: Size,
) {
  spec counted = counting(entries, terms)
  spec rest = counting(entries.without(at), terms)

  require is_duplicate(terms, entries, at, original)
  require follows_from(a, terms, searchers, entries),
    follows_from(b, terms, searchers, entries.without(at))

  claim a.award.amounts() == b.award.amounts()

  only_counted_matter(a, terms, entries)
  only_counted_matter(b, terms, entries.without(at))
  prove merges_and_pays(a, terms, searchers, counted) and merges_and_pays(b, terms, searchers, rest)
  prove every numbers: List<Size> {
    every others: List<Size> {
      if editions.is_merging(editions_of(counted), numbers)
          and editions.is_merging(editions_of(rest), others)
          and are_numbered(a.documents, counted, numbers)
          and are_numbered(b.documents, rest, others)
          and pays_for(a.award, terms, searchers, counted, numbers, a.features)
          and pays_for(b.award, terms, searchers, rest, others, b.features) {
        a.award.amounts() == b.award.amounts()
      }
    }
  } by {
    duplicate_shows_nothing(terms, entries, at, original, numbers, others)
    same_showing_same_ties(a, b, terms, counted, numbers, rest, others)
    same_showing_same_pay(a, b, terms, searchers, counted, numbers, rest, others)
  }
}

proof fn only_counted_matter(findings: Findings, terms: Terms, entries: [Entry]) {
  require lists_what_counts(findings.documents, terms, entries),
    shows_coverage(findings, terms, entries)

  spec counted = counting(entries, terms)
  claim lists_what_counts(findings.documents, terms, counted)
    and shows_coverage(findings, terms, counted)
}

spec fn detach_alike(a: [Coverage], b: [Coverage]) -> Bool {
  a.size == b.size and every at in 0..a.size {
    every number: Size { a[at].detaches(number) == b[at].detaches(number) }
  }
}

proof fn same_showing_same_ties(
  a: Findings,
  b: Findings,
  terms: Terms,
  entries: [Entry],
  numbers: [Size],
  rivals: [Entry],
  others: [Size],
) {
  require is_report_of(a, terms, entries, numbers), is_report_of(b, terms, rivals, others)
  require is_outdone(entries, numbers, rivals, others), is_outdone(rivals, others, entries, numbers)
  claim detach_alike(a.features, b.features)

  prove every number: Size {
    every at in 0..terms.features.size { finds_alike(a, b, terms, entries, rivals, number, at) }
  } by {
    outdone_is_found(a, b, terms, entries, numbers, rivals, others, number, at)
    outdone_is_found(b, a, terms, rivals, others, entries, numbers, number, at)
  }

  prove every number: Size {
    every at in 0..terms.features.size {
      a.meets_tie(number, terms, at) == b.meets_tie(number, terms, at)
    }
  } by {
    same_covers_before(a, b, terms, entries, rivals, number, at)
  }
}

spec fn finds_alike(
  a: Findings,
  b: Findings,
  terms: Terms,
  entries: [Entry],
  rivals: [Entry],
  number: Size,
  at: Int,
) -> Bool {
  is_full = a.has_find(number, terms, entries, at, :full)
  is_full == b.has_find(number, terms, rivals, at, :full)
    and (is_full
      or a.has_find(number, terms, entries, at, :partial)
        == b.has_find(number, terms, rivals, at, :partial))
}

proof fn outdone_is_found(
  a: Findings,
  b: Findings,
  terms: Terms,
  entries: [Entry],
  numbers: [Size],
  rivals: [Entry],
  others: [Size],
  number: Size,
  at: Int,
) {
  require is_report_of(a, terms, entries, numbers), is_report_of(b, terms, rivals, others)
  require is_outdone(entries, numbers, rivals, others)
  claim if a.has_find(number, terms, entries, at, :full) {
    b.has_find(number, terms, rivals, at, :full)
  }

  claim if a.has_find(number, terms, entries, at, :partial) {
    b.has_find(number, terms, rivals, at, :full) or b.has_find(number, terms, rivals, at, :partial)
  }
}

// A parent comes first, so this goes by induction on the features.
proof fn same_covers_before(
  a: Findings,
  b: Findings,
  terms: Terms,
  entries: [Entry],
  rivals: [Entry],
  number: Size,
  end: Size,
) {
  require shows_coverage(a, terms, entries),
    shows_coverage(b, terms, rivals),
    end <= terms.features.size
  require every at in 0..end { finds_alike(a, b, terms, entries, rivals, number, at) }
  claim every at in 0..end {
    a.features[at].covered_by.has(number) == b.features[at].covered_by.has(number)
  }

  if end == 0 { return }
  same_covers_before(a, b, terms, entries, rivals, number, end - 1)
}

// Whether each of the first finds is matched by one of the second.
spec fn is_outdone(entries: [Entry], numbers: [Size], rivals: [Entry], others: [Size]) -> Bool {
  numbers.size == entries.size and others.size == rivals.size and every i, entry in entries {
    any j, rival in rivals { repeats(entry, rival) and numbers[i] == others[j] }
  }
}

proof fn duplicate_shows_nothing(
  terms: Terms,
  entries: [Entry],
  at: Size,
  original: Size,
  numbers: [Size],
  others: [Size],
) {
  spec counted = counting(entries, terms)
  spec rest = counting(entries.without(at), terms)

  require is_duplicate(terms, entries, at, original)
  require editions.is_merging(editions_of(counted), numbers),
    editions.is_merging(editions_of(rest), others)

  claim is_outdone(counted, numbers, rest, others) and is_outdone(rest, others, counted, numbers)

  if not counts(entries[at], terms) {
    editions.one_merging(editions_of(counted), numbers, others)
    return
  }

  place = entries[..at].count(entry => counts(entry, terms))
  first = entries[..original].count(entry => counts(entry, terms))
  places_in_filter(terms, entries, at)
  places_in_filter(terms, entries, original)
  prove first < place
  prove editions_of(counted)[place] == edition_of(entries[at])
    and editions_of(counted)[first] == edition_of(entries[original])
  prove editions.is_edition_of(editions_of(counted), place, first)
  editions.edition_changes_no_number(editions_of(counted), place, first, numbers, others)
  repeat_is_outdone(counted, numbers, place, first)
}

proof fn repeat_is_outdone(entries: [Entry], numbers: [Size], at: Size, original: Size) {
  require original < at < entries.size, numbers.size == entries.size
  require repeats(entries[at], entries[original]), numbers[at] == numbers[original]

  spec rest = entries.without(at)
  spec others = numbers.without(at)
  claim is_outdone(entries, numbers, rest, others) and is_outdone(rest, others, entries, numbers)
}

proof fn places_in_filter(terms: Terms, entries: [Entry], at: Size) {
  require at < entries.size, counts(entries[at], terms)

  spec counted = counting(entries, terms)
  spec place = entries[..at].count(entry => counts(entry, terms))
  claim place < counted.size and counted[place] == entries[at]
  claim counted.without(place) == counting(entries.without(at), terms)

  prove entries == entries[..at] + [entries[at]] + entries[at + 1..]
}

proof fn same_showing_same_pay(
  a: Findings,
  b: Findings,
  terms: Terms,
  searchers: [Text],
  entries: [Entry],
  numbers: [Size],
  rivals: [Entry],
  others: [Size],
) {
  require pays_for(a.award, terms, searchers, entries, numbers, a.features),
    pays_for(b.award, terms, searchers, rivals, others, b.features)
  require detach_alike(a.features, b.features)
  require is_outdone(entries, numbers, rivals, others), is_outdone(rivals, others, entries, numbers)
  claim a.award.amounts() == b.award.amounts()

  prove every p: Pool {
    every q: Pool {
      every u: Integer {
        every v: Integer {
          if p.feature_count == q.feature_count
              and credits_just(p, entries, numbers, a.features)
              and credits_just(q, rivals, others, b.features)
              and p.is_paid_by(a.award, searchers, u.value())
              and q.is_paid_by(b.award, searchers, v.value()) {
            a.award.amounts() == b.award.amounts()
          }
        }
      }
    }
  } by {
    pool_is_outdone(p, q, entries, numbers, rivals, others, a.features, b.features)
    pool_is_outdone(q, p, rivals, others, entries, numbers, b.features, a.features)
    reward.one_award(a.award, b.award, searchers, p, q, u.value(), v.value())
  }
}

proof fn pool_is_outdone(
  p: Pool,
  q: Pool,
  entries: [Entry],
  numbers: [Size],
  rivals: [Entry],
  others: [Size],
  ours: [Coverage],
  theirs: [Coverage],
) {
  require p.feature_count == q.feature_count,
    credits_just(p, entries, numbers, ours),
    credits_just(q, rivals, others, theirs)
  require detach_alike(ours, theirs)
  require is_outdone(entries, numbers, rivals, others)
  claim p.is_within(q)
}
