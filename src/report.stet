// Turns the examiner's rulings into a contest's report.
part report_rule, proofs/report, proofs/duplicates, proofs/labels, proofs/ties

import big { Integer }
import json { Json }
import time
import ./covers
import ./editions { Edition }
import ./evidence { Citation, Ruling, Support }
import ./reward { Award, Pool }
import ./rounding
import ./terms { Feature, Money, Terms }

// A find that the examiner has ruled on. `searcher` is a name.
pub data Entry { find: Text, searcher: Text, ruling: Ruling }

fn Entry.edition(self) -> Edition {
  Edition { citation: @ruling.document, family: @ruling.family }
}

// A document with its editions merged, and cited by the earliest. The rest of the report refers to
// it by `number`, which is its position.
pub data Document {
  number: Size,
  citation: Citation,
  finds: List<Text>,
  finders: List<Text>,
  reward: Money,
}

// Only a tied feature has `detached_in`: the documents that would cover or overlap it, but don't
// cover its parent.
pub data Coverage {
  name: Text,
  covered_by: List<Size>,
  overlapped_by: List<Size>,
  detached_in: List<Size>? = none,
}

// All that follows from the evidence. `uncovered` includes the features that are only overlapped.
pub data Findings {
  documents: List<Document>,
  features: List<Coverage>,
  uncovered: List<Text>,
  covering_sets: List<List<Size>>,
  is_smallest: Bool,
  award: Award,
}

pub type Reason = not_before_cutoff | no_support
pub data Exclusion { find: Text, reason: Reason }

pub data Report { findings: Findings, excluded: List<Exclusion> }
pub Findings is Json

// `searchers` has everyone who was invited.
pub fn build(terms: Terms, searchers: [Text], entries: [Entry]) -> Report {
  require Set.of(entries.map(entry => entry.find)).size == entries.size
  claim follows_from(result.findings, terms, searchers, entries)
  claim lists_exclusions(result.excluded, terms, entries)

  counted = entries.filter(entry => exclusion(entry.ruling, terms.cutoff) is none)
  excluded = entries.filter_map(entry => {
    Exclusion { find: entry.find, reason: try exclusion(entry.ruling, terms.cutoff) }
  })

  prove every entry in entries { counted.has(entry) == counts(entry, terms) }
  prove have_own_ids(entries)
  proof filter_same(
    entries,
    entry => exclusion(entry.ruling, terms.cutoff) is none,
    entry => counts(entry, terms),
  )
  Report { findings: weigh(terms, searchers, counted), excluded }
}

fn exclusion(ruling: Ruling, cutoff: time.Date) -> Reason? {
  claim (result is none)
    == (ruling.document.published < cutoff and ruling.support.any(it => it is not :nothing))

  if not ruling.document.is_before(cutoff) { return :not_before_cutoff }
  if ruling.support.all(it => it is :nothing) { :no_support } else { none }
}

fn weigh(terms: Terms, searchers: [Text], counted: [Entry]) -> Findings {
  // A late find doesn't count, so it can't cover a feature, earn, dilute another's share or link
  // two editions.
  proved require every entry in counted { counts(entry, terms) }
  proved require have_own_ids(counted)

  claim result.award.pot == terms.pot
  claim every document in result.documents {
    every id in document.finds {
      any entry in counted { entry.find == id }
    }
  }

  claim lists_what_counts(result.documents, terms, counted)
  claim shows_coverage(result, terms, counted)
  claim shows_uncovered(result)
  claim sets_cover(result)
  claim merges_and_pays(result, terms, searchers, counted)
  claim pays_only_finders(result, terms, counted)
  claim leaves_unfound(result.award, terms, result.features)

  numbers = editions.merge(counted.map(entry => entry.edition()))
  merged = grouped(counted, numbers)
  combined = merged.map(entries => combined_support(entries, terms.features.size))
  support = combined.map(it => attached_support(terms.features, it))
  features =
    List.filled_by(terms.features.size, at => coverage(terms.features[at], at, combined, support))
  found = covers.find(support)
  award = pay(terms, searchers, counted, numbers, features)
  findings = Findings {
    documents: describe_documents(merged, award),
    uncovered: features.filter(it => it.covered_by.is_empty()).map(it => it.name),
    features,
    covering_sets: found.sets,
    is_smallest: found.is_smallest,
    award,
  }

  proof documents_have_support(findings, terms, counted, merged, combined)
  proof coverage_follows(findings, terms, counted, combined, support)
  proof sets_follow(findings, terms, combined, support)
  prove are_numbered(findings.documents, counted, numbers)
  proof earned_is_found(findings, terms, counted, numbers)
  proof earners_are_finders(findings, terms, counted, numbers)
  prove editions.is_merging(editions_of(counted), numbers)
  findings
}

// Returns the entries of each document, given each entry's number.
fn grouped(entries: [Entry], numbers: [Size]) -> List<List<Entry>> {
  require numbers.size == entries.size
  claim every at, entry in entries { numbers[at] < result.size and result[numbers[at]].has(entry) }
  claim every number, group in result {
    every entry in group {
      any at in 0..entries.size { entries[at] == entry and numbers[at] == number }
    }
  }

  var groups = List<List<Entry>>()
  for at, entry in entries {
    if numbers[at] == groups.size { groups.push([]) }
    groups[numbers[at]].push(entry)
  }

  groups
}

fn pay(
  terms: Terms,
  searchers: [Text],
  counted: [Entry],
  numbers: [Size],
  features: [Coverage],
) -> Award {
  require numbers.size == counted.size
  proved require features.size == terms.features.size
  claim result.pot == terms.pot
  claim pays_for(result, terms, searchers, counted, numbers, features)
  claim pays_only_earners(result, counted, numbers, features)
  claim leaves_unearned(result, counted, numbers, features)

  pool = pool_of(features, counted, numbers)
  proof unearned_has_no_earner(pool, counted, numbers, features)
  reward.divide(terms.pot, searchers, pool)
}

fn pool_of(features: [Coverage], entries: [Entry], numbers: [Size]) -> Pool {
  require numbers.size == entries.size
  claim result.feature_count == features.size and credits_just(result, entries, numbers, features)

  detached = features.map(it => Set.of(it.detached_in else []))
  var pool = Pool(features.size)
  for at, entry in entries {
    invariant pool.feature_count == features.size
    invariant credits_just(pool, entries[..at], numbers[..at], features)

    earning: List<Support> = List.filled_by(features.size, feature => {
      if detached[feature].has(numbers[at]) { :nothing } else { entry.ruling.support[feature] }
    })

    prove every half in 0..2 * features.size {
      reward.is_earned_by(earning, half) == earns(entry, numbers[at], features, half)
    }

    prove every feature in 0..features.size {
      (earning[feature] is not :nothing) == reward.is_earned_by(earning, 2 * feature)
    }

    // A find with only detached features has no share to itemize.
    if earning.any(it => it is not :nothing) { pool.add(entry.searcher, numbers[at], earning) }
  }

  pool
}

// Returns a document's support for each feature, which is the best of its editions'.
fn combined_support(entries: [Entry], feature_count: Size) -> List<Support> {
  // Overlaps in several editions never add up to a cover.
  claim is_best_of(result, entries, feature_count)

  List.filled_by(feature_count, feature => {
    var best = Support.nothing
    for entry in entries { best = evidence.better(best, entry.ruling.support[feature]) }
    best
  })
}

// Takes away a document's support for each feature whose parent it doesn't cover. A parent comes
// first, so its own tie has been applied by then.
fn attached_support(features: [Feature], combined: [Support]) -> List<Support> {
  claim applies_ties(result, features, combined)

  var support = List<Support>()
  for at, feature in features {
    is_attached = feature.of is none or any parent in 0..at {
      support[parent] is :full and feature.of == features[parent].name
    }

    support.push(if is_attached { combined[at] } else { :nothing })
  }

  support
}

// `combined` has each document's support before ties are applied, and `attached` has it afterward.
fn coverage(
  feature: Feature,
  at: Size,
  combined: [List<Support>],
  attached: [List<Support>],
) -> Coverage {
  claim lists_support(result, feature, at, combined, attached)

  var covered_by = List<Size>(), overlapped_by = List<Size>(), detached_in = List<Size>()
  for number, support in attached {
    match support[at] {
      :full => covered_by.push(number)
      :partial => overlapped_by.push(number)
      :nothing => if combined[number][at] is not :nothing { detached_in.push(number) }
    }
  }

  Coverage {
    name: feature.name,
    covered_by,
    overlapped_by,
    detached_in: if feature.of is none { none } else { detached_in },
  }
}

fn describe_documents(merged: [List<Entry>], award: Award) -> List<Document> {
  claim result.size == merged.size
  claim every number, document in result {
    document.number == number and document.finds == merged[number].map(entry => entry.find)
  }

  var rewards = List.filled(merged.size, Money.units(0))
  for payout in award.payouts {
    for share in payout.shares { rewards[share.document] += share.amount }
  }

  List.filled_by(merged.size, number => {
    entries = merged[number]
    earliest = entries.min_by(entry => entry.ruling.document.published)
      else panic("a document has an edition")
    Document {
      number,
      citation: earliest.ruling.document,
      finds: entries.map(entry => entry.find),
      finders: Set.of(entries.map(entry => entry.searcher)).keys().sorted(),
      reward: rewards[number],
    }
  })
}
