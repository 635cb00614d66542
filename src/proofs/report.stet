// The steps from the merged documents to what a report says about the finds.
part of report

// Whether `support` has what each document's finds give each feature.
spec fn is_support_of(
  findings: Findings,
  terms: Terms,
  entries: [Entry],
  support: [List<Support>],
) -> Bool {
  support.size == findings.documents.size and every number in 0..support.size {
    support[number].size == terms.features.size and every at in 0..terms.features.size {
      is_full = findings.has_find(number, terms, entries, at, :full)
      is_partial = findings.has_find(number, terms, entries, at, :partial)
      (support[number][at] is :full) == is_full
        and (support[number][at] is :partial) == (is_partial and not is_full)
    }
  }
}

proof fn documents_have_support(
  findings: Findings,
  terms: Terms,
  entries: [Entry],
  merged: [List<Entry>],
  support: [List<Support>],
) {
  require have_own_ids(entries), every entry in entries { counts(entry, terms) }
  require findings.documents.size == merged.size, support.size == merged.size
  require every number, group in merged {
    findings.documents[number].finds == group.map(entry => entry.find)
      and is_best_of(support[number], group, terms.features.size)
      and every entry in group { entries.has(entry) }
  }

  claim is_support_of(findings, terms, entries, support)
}

proof fn coverage_follows(
  findings: Findings,
  terms: Terms,
  entries: [Entry],
  support: [List<Support>],
) {
  require is_support_of(findings, terms, entries, support)
  require findings.features.size == terms.features.size
  require every at, shown in findings.features {
    shown.name == terms.features[at].name and lists_support(shown, at, support)
  }

  claim shows_coverage(findings, terms, entries)
}

proof fn covered_has_document(findings: Findings, terms: Terms, entries: [Entry], at: Int) {
  require lists_what_counts(findings.documents, terms, entries)
  claim is_covered(at, terms, entries) == any number in 0..findings.documents.size {
    findings.has_find(number, terms, entries, at, :full)
  }
}

proof fn uncovered_follows(findings: Findings, terms: Terms, entries: [Entry]) {
  require lists_what_counts(findings.documents, terms, entries),
    shows_coverage(findings, terms, entries)
  require findings.uncovered
    == findings.features.filter(it => it.covered_by.is_empty()).map(it => it.name)
  claim shows_uncovered(findings, terms, entries)

  prove every at, shown in findings.features {
    shown.covered_by.is_empty() == not is_covered(at, terms, entries)
  } by {
    covered_has_document(findings, terms, entries, at)
    if shown.covered_by.first() is some(number) {
      prove findings.has_find(number, terms, entries, at, :full)
    }
  }

  prove every n in 0..=terms.features.size {
    findings.features[..n].filter(it => it.covered_by.is_empty()).map(it => it.name)
      == range_list(0, n)
        .filter(at => not is_covered(at, terms, entries))
        .map(at => terms.features[at].name)
  }
}

proof fn sets_follow(findings: Findings, terms: Terms, entries: [Entry], support: [List<Support>]) {
  require lists_what_counts(findings.documents, terms, entries),
    is_support_of(findings, terms, entries, support)
  require every set in findings.covering_sets { covers.covers_all(support, set) }
  require findings.covering_sets.is_empty() == not support.any(it => it.has(:full))
  claim sets_cover(findings, terms, entries)
}

proof fn unearned_is_unfound(pool: Pool, terms: Terms, entries: [Entry], numbers: [Size]) {
  require credits_just(pool, entries, numbers), every entry in entries { is_timely(entry, terms) }
  claim pool.unearned_halves() == pool.halves().count(half => not is_found(half, terms, entries))

  prove every half in 0..2 * pool.feature_count {
    reward.is_earned(pool.credits.entry_list(), half) == is_found(half, terms, entries)
  } by {
    if pool.credits.entry_list().first_where(credit => reward.is_earned_by(credit.value, half))
        is some(credit) {
      prove pool.has_shown(credit.key, half)
    }

    if entries.find_where(entry => reward.is_earned_by(entry.ruling.support, half)) is some(at) {
      prove pool.has_shown((entries[at].searcher, numbers[at]), half)
    }
  }
}

proof fn same_unfound(terms: Terms, admitted: [Entry], entries: [Entry]) {
  require admitted == entries.filter(entry => counts(entry, terms))
  claim range_list(0, 2 * terms.features.size).count(half => not is_found(half, terms, admitted))
    == range_list(0, 2 * terms.features.size).count(half => not is_found(half, terms, entries))

  prove every half in 0..2 * terms.features.size {
    is_found(half, terms, admitted) == is_found(half, terms, entries)
  }
}
