// What a report has to say, given the rulings. The claims in report.stet use this, and none of it
// is built.
part of report

pub spec fn follows_from(
  findings: Findings,
  terms: Terms,
  searchers: [Text],
  entries: [Entry],
) -> Bool {
  opaque

  findings.award.pot == terms.pot
    // Every find that's in time and supports something is in a document, and no other is.
    and lists_what_counts(findings.documents, terms, entries)
    // What each document covers or overlaps is what its finds do, wherever it meets the tie.
    and shows_coverage(findings, terms, entries)
    // A feature is uncovered exactly if no document covers it.
    and shows_uncovered(findings)
    // Each set has a document that covers each feature that isn't uncovered.
    and sets_cover(findings)
    // The finds that count are merged exactly where they're linked, and paid for as merged.
    and merges_and_pays(findings, terms, searchers, counting(entries, terms))
    // A searcher gets nothing unless a find of theirs counts, and has a feature that isn't
    // detached.
    and pays_only_finders(findings, terms, entries)
    // The part of the pot for what no document covers or overlaps stays unawarded, and no more
    // does.
    and leaves_unfound(findings.award, terms, findings.features)
}

// Whether just the finds that don't count are listed, with the right reason.
pub spec fn lists_exclusions(excluded: [Exclusion], terms: Terms, entries: [Entry]) -> Bool {
  opaque

  every exclusion in excluded { entries.any(entry => entry.find == exclusion.find) }
    and every entry in entries {
      excluded.any(it => it.find == entry.find) == not counts(entry, terms)
        and excluded.has(Exclusion { find: entry.find, reason: :not_before_cutoff })
          == not is_timely(entry, terms)
    }
}

spec fn is_timely(entry: Entry, terms: Terms) -> Bool {
  entry.ruling.document.published < terms.cutoff
}

spec fn counts(entry: Entry, terms: Terms) -> Bool {
  is_timely(entry, terms) and entry.ruling.support.any(it => it is not :nothing)
}

spec fn counting(entries: [Entry], terms: Terms) -> [Entry] {
  entries.filter(entry => counts(entry, terms))
}

// Whether a find is in time, and has just this support for the feature.
spec fn gives(entry: Entry, terms: Terms, feature: Int, support: Support) -> Bool {
  is_timely(entry, terms) and entry.ruling.support.get(feature) == support
}

spec fn Document.has(self, entry: Entry) -> Bool { @finds.has(entry.find) }

// Whether any of the finds in the document with this number gives that support.
spec fn Findings.has_find(
  self,
  number: Int,
  terms: Terms,
  entries: [Entry],
  feature: Int,
  support: Support,
) -> Bool {
  @documents.get(number) is some(document) and any entry in entries {
    document.has(entry) and gives(entry, terms, feature, support)
  }
}

spec fn lists_what_counts(documents: [Document], terms: Terms, entries: [Entry]) -> Bool {
  every entry in entries {
    counts(entry, terms) == any document in documents { document.has(entry) }
  }
}

// Whether the feature has no parent, or the document covers it. A parent is an earlier feature, so
// this leaves `shows_coverage` just one answer.
spec fn Findings.meets_tie(self, number: Size, terms: Terms, at: Int) -> Bool {
  terms.features.get(at) is some(feature)
    and (feature.of is none or any parent in 0..at {
      feature.of == terms.features[parent].name
        and @features.get(parent) is some(shown)
        and shown.covered_by.has(number)
    })
}

pub spec fn Coverage.detaches(self, number: Size) -> Bool {
  @detached_in is some(numbers) and numbers.has(number)
}

spec fn shows_coverage(findings: Findings, terms: Terms, entries: [Entry]) -> Bool {
  findings.features.size == terms.features.size and every at, shown in findings.features {
    shown.name == terms.features[at].name
      and (shown.detached_in is none) == (terms.features[at].of is none)
      and every number: Size {
        is_full = findings.has_find(number, terms, entries, at, :full)
        is_partial = findings.has_find(number, terms, entries, at, :partial)
        is_met = findings.meets_tie(number, terms, at)
        shown.covered_by.has(number) == (is_full and is_met)
          and shown.overlapped_by.has(number) == (is_partial and not is_full and is_met)
          and shown.detaches(number) == ((is_full or is_partial) and not is_met)
      }
  }
}

spec fn shows_uncovered(findings: Findings) -> Bool {
  findings.uncovered
    == findings.features.filter(shown => shown.covered_by.size == 0).map(shown => shown.name)
}

spec fn sets_cover(findings: Findings) -> Bool {
  every shown in findings.features {
    if not shown.covered_by.is_empty() {
      not findings.covering_sets.is_empty() and every set in findings.covering_sets {
        any number in set { shown.covered_by.has(number) }
      }
    }
  }
}

spec fn edition_of(entry: Entry) -> Edition {
  Edition { citation: entry.ruling.document, family: entry.ruling.family }
}

spec fn editions_of(entries: [Entry]) -> [Edition] { entries.map(entry => edition_of(entry)) }

spec fn merges_and_pays(
  findings: Findings,
  terms: Terms,
  searchers: [Text],
  counted: [Entry],
) -> Bool {
  any numbers: List<Size> {
    editions.is_merging(editions_of(counted), numbers)
      and are_numbered(findings.documents, counted, numbers)
      and pays_for(findings.award, terms, searchers, counted, numbers, findings.features)
  }
}

// Whether each find is in the document that has its number, and in no other.
spec fn are_numbered(documents: [Document], entries: [Entry], numbers: [Size]) -> Bool {
  numbers.size == entries.size and every number, document in documents {
    document.number == number
      and every at, entry in entries { document.has(entry) == (numbers[at] == number) }
  }
}

// Whether the award is the rule's, for a pool that has just what the finds show and isn't detached.
spec fn pays_for(
  award: Award,
  terms: Terms,
  searchers: [Text],
  entries: [Entry],
  numbers: [Size],
  features: [Coverage],
) -> Bool {
  opaque

  award.pot == terms.pot
    and award.payouts.map(payout => payout.searcher) == searchers
    and any pool: Pool {
      pool.feature_count == terms.features.size
        and credits_just(pool, entries, numbers, features)
        and any per_half: Integer { pool.is_paid_by(award, searchers, per_half.value()) }
    }
}

// Whether a find in the document with this number has a share in the half.
spec fn earns(entry: Entry, number: Size, features: [Coverage], half: Int) -> Bool {
  reward.is_earned_by(entry.ruling.support, half)
    and features.get(half / 2) is some(shown)
    and not shown.detaches(number)
}

// It only matters whether a searcher has shown something in a document, and not how many times.
spec fn credits_just(pool: Pool, entries: [Entry], numbers: [Size], features: [Coverage]) -> Bool {
  numbers.size == entries.size and every key: (Text, Size) {
    pool.credits.has(key) == any half in 0..2 * pool.feature_count { pool.has_shown(key, half) }
      and every half in 0..2 * pool.feature_count {
        pool.has_shown(key, half) == any i, entry in entries {
          key == (entry.searcher, numbers[i]) and earns(entry, numbers[i], features, half)
        }
      }
  }
}

spec fn pays_only_finders(findings: Findings, terms: Terms, entries: [Entry]) -> Bool {
  every payout in findings.award.payouts {
    payout.amount == 0 or any entry in entries {
      entry.searcher == payout.searcher
        and counts(entry, terms)
        and any document in findings.documents {
          document.has(entry) and any half in 0..2 * terms.features.size {
            earns(entry, document.number, findings.features, half)
          }
        }
    }
  }
}

spec fn is_found(half: Int, features: [Coverage]) -> Bool {
  features.get(half / 2) is some(shown)
    and (not shown.covered_by.is_empty() or (half % 2 == 0 and not shown.overlapped_by.is_empty()))
}

spec fn leaves_unfound(award: Award, terms: Terms, features: [Coverage]) -> Bool {
  halves = range_list(0, 2 * terms.features.size)
  unfound = halves.count(half => not is_found(half, features))
  rounding.is_within_a_cent(terms.pot, unfound, halves.size, award.unawarded)
}

spec fn have_own_ids(entries: [Entry]) -> Bool {
  every a in entries {
    every b in entries {
      if a.find == b.find { a == b }
    }
  }
}

spec fn is_best_of(support: [Support], entries: [Entry], feature_count: Int) -> Bool {
  support.size == feature_count and every at in 0..feature_count {
    is_full = any entry in entries { entry.ruling.support.get(at) == :full }
    is_partial = any entry in entries { entry.ruling.support.get(at) == :partial }
    (support[at] is :full) == is_full and (support[at] is :partial) == (is_partial and not is_full)
  }
}

// Whether `attached` is one document's `combined` support, less each feature whose parent it lacks.
spec fn applies_ties(attached: [Support], features: [Feature], combined: [Support]) -> Bool {
  attached.size == features.size and every at, feature in features {
    is_met = feature.of is none or any parent in 0..at {
      feature.of == features[parent].name and attached[parent] is :full
    }

    if is_met { combined.get(at) == attached[at] } else { attached[at] is :nothing }
  }
}

spec fn lists_support(
  shown: Coverage,
  feature: Feature,
  at: Int,
  combined: [List<Support>],
  attached: [List<Support>],
) -> Bool {
  shown.name == feature.name
    and (shown.detached_in is none) == (feature.of is none)
    and every number: Size {
      support = attached.get(number)?.get(at)
      is_lost = support == :nothing and combined.get(number)?.get(at) is some(:partial | :full)
      shown.covered_by.has(number) == (support == :full)
        and shown.overlapped_by.has(number) == (support == :partial)
        and shown.detaches(number) == (is_lost and feature.of is not none)
    }
}
