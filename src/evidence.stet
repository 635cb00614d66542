// What a searcher finds, how it bears on the claim's features, and the examiner's ruling on it.
import json { Json }
import time
import server/store
import ./ranges { Fit, Range, Reach }
import ./terms { Feature, FeatureName, Passage, Title }

pub type ShortText = Text where it.size <= 200 and not it.is_blank(), "must have 1 to 200 bytes"
pub type Scheme = doi | patent | isbn | arxiv | other
pub data Identifier { scheme: Scheme, value: ShortText }
pub type Identifiers = List<Identifier> where it.size <= 16, "can't be more than 16"

// One edition of a document. `author` is its first author or inventor.
pub data Citation is Json {
  title: Title,
  author: ShortText,
  published: time.Date,
  identifiers: Identifiers = [],
}

pub fn Citation.is_before(self, cutoff: time.Date) -> Bool { @published < cutoff }

// A passage that is said to describe a feature. For a numeric feature, `range` is what it
// discloses.
pub data Mapping is Json {
  feature: FeatureName,
  passage: Passage,
  location: ShortText? = none,
  range: Range? = none,
}

pub type Mappings = List<Mapping> where 1 <= it.size <= 128, "must be 1 to 128"

pub data Find { document: Citation, mappings: Mappings }

// A feature as its contest judges it, from `Contest.criterion`.
pub data Criterion { feature: read Feature, reach: Reach = :bounded }

// Returns none unless the mapping has a range exactly if the feature does, and one that can be put
// in the feature's unit. That's the same in every contest.
pub fn fit(mapping: Mapping, criterion: Criterion) -> Fit? {
  claim match (mapping.range, criterion.feature.range) {
    (none, none) => result == :stated
    (some(disclosed), some(claimed)) if ranges.are_comparable(disclosed, claimed) => result
        is some(:inside | :overlapping | :outside)
      and (result == :inside) == ranges.lies_within(disclosed, claimed, criterion.reach)
      and (result == :outside) == not ranges.shares_a_value(disclosed, claimed, criterion.reach)
    else => result is none
  }

  match (mapping.range, criterion.feature.range) {
    (none, none) => :stated
    (some(disclosed), some(claimed)) => ranges.compare(disclosed, claimed, criterion.reach)
    else => none
  }
}

// Returns the mapping's range in its feature's unit, if it was sent in another. It has to have a
// fit.
pub fn converted(mapping: Mapping, criterion: Criterion) -> Range? {
  claim match (mapping.range, criterion.feature.range) {
    (some(disclosed), some(claimed)) if disclosed.unit != claimed.unit => result is some(shown)
      and shown.unit == claimed.unit
      and shown.is_close_to(disclosed)
      and shown.is_fair_to(disclosed, claimed, criterion.reach)
    else => result is none
  }

  ranges.convert(try mapping.range, try criterion.feature.range, criterion.reach)
}

// How well a document supports one feature. Only `full` covers it.
pub table Support | halves: Int {
  nothing         | 0
  partial         | 1
  full            | 2
}

pub fn better(a: Support, b: Support) -> Support {
  if b.halves > a.halves { b } else { a }
}

pub spec fn describes_wholly(mapping: Mapping, criterion: Criterion) -> Bool {
  mapping.feature == criterion.feature.name and match (mapping.range, criterion.feature.range) {
    (none, none) => true
    (some(disclosed), some(claimed)) => ranges.are_comparable(disclosed, claimed)
      and ranges.lies_within(disclosed, claimed, criterion.reach)
    else => false
  }
}

pub spec fn overlaps(mapping: Mapping, criterion: Criterion) -> Bool {
  mapping.feature == criterion.feature.name
    and mapping.range is some(disclosed)
    and criterion.feature.range is some(claimed)
    and ranges.are_comparable(disclosed, claimed)
    and ranges.shares_a_value(disclosed, claimed, criterion.reach)
}

// Returns the best support that any confirmed mapping gives. Two ranges that each overlap are never
// added up into one that covers.
fn support_for(criterion: Criterion, mappings: [Mapping], confirmed: [Size]) -> Support {
  require confirmed.all(at => at < mappings.size)
  claim (result is :full) == any at in confirmed { describes_wholly(mappings[at], criterion) }
  claim if result is not :full {
    (result is :partial) == any at in confirmed { overlaps(mappings[at], criterion) }
  }

  var best = Support.nothing
  for at in confirmed {
    if mappings[at].feature != criterion.feature.name { continue }
    match fit(mappings[at], criterion) {
      some(:stated | :inside) => return :full
      some(:overlapping) => best = :partial
      some(:outside) | none => {}
    }
  }

  best
}

// The examiner's name for a document. It takes the place of a find's title and author in matching.
pub type Label = ShortText

// The examiner's decision on a find. It has all that the report needs, and none of the passages.
pub type Ruling {
  pub readonly document: Citation,      // as the examiner accepted or corrected it
  pub readonly confirmed: List<Size>,   // positions in the find's mappings
  pub readonly support: List<Support>,  // for each of the claim's features
  pub readonly note: Passage?,
  pub readonly family: Label? = none,
}

pub Ruling is store.Row
pub Ruling is Equal

// Whether the ruling supports each feature just as far as the find's confirmed mappings do.
pub spec fn Ruling.follows(self, criteria: [Criterion], find: Find) -> Bool {
  @support.size == criteria.size and every i, criterion in criteria {
    is_full = any at in @confirmed {
      find.mappings.get(at) is some(mapping) and describes_wholly(mapping, criterion)
    }

    is_partial = any at in @confirmed {
      find.mappings.get(at) is some(mapping) and overlaps(mapping, criterion)
    }

    (@support[i] is :full) == is_full and (@support[i] is :partial) == (is_partial and not is_full)
  }
}

pub type Positions = List<Size> where it.size <= 128, "can't be more than 128"

// Corrects a find's citation, such as its date or the identifiers that link it to other editions.
pub data Correction {
  title: Title,
  author: ShortText,
  published: time.Date,
  identifiers: Identifiers? = none,
}

// A label, or "" to remove one.
pub type NewLabel = Text
  where it.size <= 200 and (it.is_empty() or not it.is_blank()),
    "must be empty, or have 1 to 200 bytes that aren't all spaces"

// What the examiner sends. Whatever it leaves out of the citation and the label stays as it was.
pub data NewRuling is Json {
  confirmed: Positions,
  document: Correction? = none,
  family: NewLabel? = none,
  note: Passage? = none,
}

// Whether each part of the citation, and the label, is what the examiner sent, or else what it was
// before: the last ruling's, or the searcher's if there was none.
pub spec fn Ruling.changes_just_what_was_sent(
  self,
  sent: NewRuling,
  last: Ruling?,
  find: Find,
) -> Bool {
  was = last?.document else find.document
  @confirmed == sent.confirmed
    and @document.title == (sent.document?.title else was.title)
    and @document.author == (sent.document?.author else was.author)
    and @document.published == (sent.document?.published else was.published)
    and @document.identifiers == (sent.document?.identifiers else was.identifiers)
    and match sent.family {
      none => @family == last?.family
      some(label) => if label.is_empty() { @family is none } else { @family == label }
    }
}

// Returns the ruling that replaces the find's last one, or none if a confirmed position isn't that
// of one of the mappings.
pub fn rule_on(
  criteria: [Criterion],
  find: Find,
  sent: NewRuling,
  last: Ruling? = none,
) -> Ruling? {
  claim (result is not none) == every at in sent.confirmed { at < find.mappings.size }
  claim if result is some(ruling) {
    ruling.changes_just_what_was_sent(sent, last, find) and ruling.follows(criteria, find)
  }

  if sent.confirmed.any(at => at >= find.mappings.size) { return none }
  current = last?.document else find.document
  Ruling {
    document: sent.document.map(correction => correction.applied_to(current)) else current,
    confirmed: sent.confirmed,
    support: criteria.map(criterion => support_for(criterion, find.mappings, sent.confirmed)),
    note: sent.note,
    family: match sent.family {
      none => last?.family
      some("") => none
      some(label) => label
    },
  }
}

fn Correction.applied_to(self, current: Citation) -> Citation {
  identifiers = @identifiers else current.identifiers
  Citation { title: @title, author: @author, published: @published, identifiers }
}
