// The steps from the merged documents to what a report says about the finds.
part of report

// Whether `support` has what each document's finds give each feature.
spec fn is_support_of(
  findings: Findings,
  terms: Terms,
  entries: [Entry],
  support: [List<Support>],
) -> Bool {
  support.size == findings.documents.size and every number in 0..support.size {
    support[number].size == terms.features.size and every at in 0..terms.features.size {
      is_full = findings.has_find(number, terms, entries, at, :full)
      is_partial = findings.has_find(number, terms, entries, at, :partial)
      (support[number][at] is :full) == is_full
        and (support[number][at] is :partial) == (is_partial and not is_full)
    }
  }
}

proof fn documents_have_support(
  findings: Findings,
  terms: Terms,
  entries: [Entry],
  merged: [List<Entry>],
  support: [List<Support>],
) {
  require have_own_ids(entries), every entry in entries { counts(entry, terms) }
  require findings.documents.size == merged.size, support.size == merged.size
  require every number, group in merged {
    findings.documents[number].finds == group.map(entry => entry.find)
      and is_best_of(support[number], group, terms.features.size)
      and every entry in group { entries.has(entry) }
  }

  claim is_support_of(findings, terms, entries, support)
}

// Whether the report lists what's left of each document's `combined` support once ties are applied.
spec fn lists_attached(
  findings: Findings,
  terms: Terms,
  combined: [List<Support>],
  attached: [List<Support>],
) -> Bool {
  attached.size == combined.size
    and findings.features.size == terms.features.size
    and every number, support in attached {
      applies_ties(support, terms.features, combined[number])
    }
    and every at, shown in findings.features {
      lists_support(shown, terms.features[at], at, combined, attached)
    }
}

proof fn coverage_follows(
  findings: Findings,
  terms: Terms,
  entries: [Entry],
  combined: [List<Support>],
  attached: [List<Support>],
) {
  require is_support_of(findings, terms, entries, combined)
  require lists_attached(findings, terms, combined, attached)
  claim shows_coverage(findings, terms, entries)
}

proof fn sets_follow(
  findings: Findings,
  terms: Terms,
  combined: [List<Support>],
  attached: [List<Support>],
) {
  require lists_attached(findings, terms, combined, attached)
  require every set in findings.covering_sets { covers.covers_all(attached, set) }
  require findings.covering_sets.is_empty() == not attached.any(it => it.has(:full))
  claim sets_cover(findings)

  prove every at, shown in findings.features {
    if not shown.covered_by.is_empty() {
      not findings.covering_sets.is_empty() and every set in findings.covering_sets {
        any number in set { shown.covered_by.has(number) }
      }
    }
  } by {
    prove shown.covered_by.has(shown.covered_by[0])
    prove attached[shown.covered_by[0]][at] is :full
  }
}

spec fn has_earner(half: Int, entries: [Entry], numbers: [Size], features: [Coverage]) -> Bool {
  numbers.size == entries.size
    and any i, entry in entries { earns(entry, numbers[i], features, half) }
}

spec fn leaves_unearned(
  award: Award,
  entries: [Entry],
  numbers: [Size],
  features: [Coverage],
) -> Bool {
  halves = range_list(0, 2 * features.size)
  unearned = halves.count(half => not has_earner(half, entries, numbers, features))
  rounding.is_within_a_cent(award.pot, unearned, halves.size, award.unawarded)
}

spec fn pays_only_earners(
  award: Award,
  entries: [Entry],
  numbers: [Size],
  features: [Coverage],
) -> Bool {
  numbers.size == entries.size and every payout in award.payouts {
    payout.amount == 0 or any i, entry in entries {
      entry.searcher == payout.searcher
        and any half in 0..2 * features.size { earns(entry, numbers[i], features, half) }
    }
  }
}

proof fn unearned_has_no_earner(
  pool: Pool,
  entries: [Entry],
  numbers: [Size],
  features: [Coverage],
) {
  require credits_just(pool, entries, numbers, features)
  claim pool.unearned_halves()
    == pool.halves().count(half => not has_earner(half, entries, numbers, features))

  prove every half in 0..2 * pool.feature_count {
    reward.is_earned(pool.credits.entry_list(), half)
      == has_earner(half, entries, numbers, features)
  } by {
    prove every i, entry in entries {
      if earns(entry, numbers[i], features, half) {
        pool.has_shown((entry.searcher, numbers[i]), half)
      }
    }
  }
}

// Whether the report's documents are the finds that count, by `numbers`, and it says what they
// cover.
spec fn is_report_of(findings: Findings, terms: Terms, counted: [Entry], numbers: [Size]) -> Bool {
  every entry in counted { counts(entry, terms) }
    and lists_what_counts(findings.documents, terms, counted)
    and are_numbered(findings.documents, counted, numbers)
    and shows_coverage(findings, terms, counted)
}

proof fn has_find_by_number(
  findings: Findings,
  terms: Terms,
  entries: [Entry],
  numbers: [Size],
  number: Size,
  at: Int,
) {
  require is_report_of(findings, terms, entries, numbers)
  claim every support: Support {
    findings.has_find(number, terms, entries, at, support) == any i, entry in entries {
      numbers[i] == number and entry.ruling.support.get(at) == support
    }
  }
}

proof fn earned_is_found(findings: Findings, terms: Terms, entries: [Entry], numbers: [Size]) {
  require is_report_of(findings, terms, entries, numbers), findings.award.pot == terms.pot
  require leaves_unearned(findings.award, entries, numbers, findings.features)
  claim leaves_unfound(findings.award, terms, findings.features)

  prove every half in 0..2 * terms.features.size {
    has_earner(half, entries, numbers, findings.features) == is_found(half, findings.features)
  } by {
    shown = findings.features[half / 2]
    if shown.covered_by.first() is some(number) {
      prove shown.covered_by.has(number)
      has_find_by_number(findings, terms, entries, numbers, number, half / 2)
      prove findings.has_find(number, terms, entries, half / 2, :full)
    } else if shown.overlapped_by.first() is some(number) {
      prove shown.overlapped_by.has(number)
      has_find_by_number(findings, terms, entries, numbers, number, half / 2)
      prove findings.has_find(number, terms, entries, half / 2, :partial)
    }

    prove every i, entry in entries {
      if earns(entry, numbers[i], findings.features, half) { is_found(half, findings.features) }
    } by {
      has_find_by_number(findings, terms, entries, numbers, numbers[i], half / 2)
      prove shown.covered_by.has(numbers[i])
        or (half % 2 == 0 and shown.overlapped_by.has(numbers[i]))
    }
  }
}

proof fn earners_are_finders(findings: Findings, terms: Terms, entries: [Entry], numbers: [Size]) {
  require is_report_of(findings, terms, entries, numbers)
  require pays_only_earners(findings.award, entries, numbers, findings.features)
  claim pays_only_finders(findings, terms, entries)
}
