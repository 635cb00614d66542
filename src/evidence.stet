// What a searcher finds, and how it bears on the claim's features.
import json { Json }
import time
import ./ranges { Range }
import ./terms { Feature, FeatureName, Passage, Title }

pub type Label = Text where it.size <= 200 and not it.is_blank(), "must have 1 to 200 bytes"
pub type Scheme = doi | patent | isbn | arxiv | other
pub data Identifier { scheme: Scheme, value: Label }
pub type Identifiers = List<Identifier> where it.size <= 16, "can't be more than 16"

// One edition of a document. `author` is its first author or inventor.
pub data Citation is Json {
  title: Title,
  author: Label,
  published: time.Date,
  identifiers: Identifiers = [],
}

// A passage that is said to describe a feature. For a numeric feature, `range` is what it
// discloses.
pub data Mapping is Json {
  feature: FeatureName,
  passage: Passage,
  location: Label? = none,
  range: Range? = none,
}

pub type Mappings = List<Mapping> where 1 <= it.size <= 128, "must be 1 to 128"

pub data Find { document: Citation, mappings: Mappings }

// A feature with no range is simply `stated`.
pub type Fit = stated | inside | overlapping | outside

// Returns none unless the mapping has a range exactly if the feature does, and in the same unit.
pub fn fit(mapping: Mapping, feature: Feature) -> Fit? {
  claim match (mapping.range, feature.range) {
    (none, none) => result == :stated
    (some(disclosed), some(claimed)) if disclosed.unit == claimed.unit => result
        is some(:inside | :overlapping | :outside)
      and (result == :inside) == ranges.lies_within(disclosed, claimed)
      and (result == :outside) == not ranges.shares_a_value(disclosed, claimed)
    else => result is none
  }

  match (mapping.range, feature.range) {
    (none, none) => :stated
    (some(disclosed), some(claimed)) => match try ranges.compare(disclosed, claimed) {
      :inside => :inside
      :overlapping => :overlapping
      :outside => :outside
    }
    else => none
  }
}
