// Turns the examiner's rulings into a contest's report.
import json { Json }
import time
import ./covers
import ./editions
import ./evidence { Citation, Ruling, Support }
import ./reward { Award, Pool }
import ./terms { Money, Terms }

// A find that the examiner has ruled on. `searcher` is a name.
pub data Entry { find: Text, searcher: Text, ruling: Ruling }

// A document with its editions merged, and cited by the earliest. The rest of the report refers to
// it by `number`, which is its position.
pub data Document {
  number: Size,
  citation: Citation,
  finds: List<Text>,
  finders: List<Text>,
  reward: Money,
}

pub data Coverage { name: Text, covered_by: List<Size>, overlapped_by: List<Size> }

// All that follows from the evidence. `uncovered` includes the features that are only overlapped.
pub data Findings {
  documents: List<Document>,
  features: List<Coverage>,
  uncovered: List<Text>,
  covering_sets: List<List<Size>>,
  is_smallest: Bool,
  award: Award,
}

pub type Reason = not_before_cutoff | no_support
pub data Exclusion { find: Text, reason: Reason }

pub data Report { findings: Findings, excluded: List<Exclusion> }
pub Findings is Json

// `searchers` has everyone who was invited.
pub fn build(terms: Terms, searchers: [Text], entries: [Entry]) -> Report {
  claim result.findings.award.pot == terms.pot

  admitted = entries.filter(entry => exclusion(entry.ruling, terms.cutoff) is none)
  excluded = entries.filter_map(entry => {
    Exclusion { find: entry.find, reason: try exclusion(entry.ruling, terms.cutoff) }
  })

  Report { findings: weigh(terms, searchers, admitted), excluded }
}

fn exclusion(ruling: Ruling, cutoff: time.Date) -> Reason? {
  claim (result is none)
    == (ruling.document.published < cutoff and ruling.support.any(it => it is not :nothing))

  if not ruling.document.is_before(cutoff) { return :not_before_cutoff }
  if ruling.support.all(it => it is :nothing) { :no_support } else { none }
}

fn weigh(terms: Terms, searchers: [Text], admitted: [Entry]) -> Findings {
  // A late document can't cover a feature, earn, dilute another's share or link two editions.
  proved require every entry in admitted { entry.ruling.document.published < terms.cutoff }
  claim result.award.pot == terms.pot

  numbers = editions.merge(admitted.map(entry => entry.ruling.document))
  var merged = List<List<Entry>>(), pool = Pool(terms.features.size)
  for at, entry in admitted {
    if numbers[at] == merged.size { merged.push([]) }
    merged[numbers[at]].push(entry)
    pool.add(entry.searcher, numbers[at], entry.ruling.support)
  }

  support = merged.map(entries => pooled_support(entries, terms.features.size))
  features =
    List.filled_by(terms.features.size, at => coverage(terms.features[at].name, at, support))
  found = covers.find(support)
  award = reward.divide(terms.pot, searchers, pool)
  Findings {
    documents: describe_documents(merged, award),
    uncovered: features.filter(it => it.covered_by.is_empty()).map(it => it.name),
    features,
    covering_sets: found.sets,
    is_smallest: found.is_smallest,
    award,
  }
}

// Returns a document's support for each feature, which is the best of its editions'.
fn pooled_support(entries: [Entry], feature_count: Size) -> List<Support> {
  // Overlaps in several editions never add up to a cover.
  claim result.size == feature_count and every feature in 0..feature_count {
    (result[feature] is :full)
      == any entry in entries { entry.ruling.support.get(feature) == :full }
  }

  List.filled_by(feature_count, feature => {
    var best = Support.nothing
    for entry in entries { best = evidence.better(best, entry.ruling.support[feature]) }
    best
  })
}

fn coverage(name: Str, feature: Size, documents: [List<Support>]) -> Coverage {
  claim every number in 0..documents.size {
    result.covered_by.has(number) == (documents[number][feature] is :full)
      and result.overlapped_by.has(number) == (documents[number][feature] is :partial)
  }

  var covered_by = List<Size>(), overlapped_by = List<Size>()
  for number, support in documents {
    match support[feature] {
      :full => covered_by.push(number)
      :partial => overlapped_by.push(number)
      :nothing => {}
    }
  }

  Coverage { name, covered_by, overlapped_by }
}

fn describe_documents(merged: [List<Entry>], award: Award) -> List<Document> {
  var rewards = List.filled(merged.size, Money.units(0))
  for payout in award.payouts {
    for share in payout.shares { rewards[share.document] += share.amount }
  }

  List.filled_by(merged.size, number => {
    entries = merged[number]
    earliest = entries.min_by(entry => entry.ruling.document.published)
      else panic("a document has an edition")
    Document {
      number,
      citation: earliest.ruling.document,
      finds: entries.map(entry => entry.find),
      finders: Set.of(entries.map(entry => entry.searcher)).keys().sorted(),
      reward: rewards[number],
    }
  })
}
