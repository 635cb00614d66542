// What an examiner announces: the patent claim, its features, the cutoff date and the reward.
import json { Json }
import time
import ./ranges { Range }

pub const max_features = 64

pub type Money = Decimal(2)
pub type Pot = Money where 0 <= it <= 1_000_000_000

pub type Title = Text where it.size <= 500 and not it.is_blank(), "must have 1 to 500 bytes"
pub type Wording = Text where it.size <= 20_000 and not it.is_blank(), "must have 1 to 20,000 bytes"
pub type Passage = Text where it.size <= 4_000 and not it.is_blank(), "must have 1 to 4,000 bytes"
pub type FeatureName = Text where it.size <= 40 and not it.is_blank(), "must have 1 to 40 bytes"

// One thing that the claim calls for, such as an ingredient or a step. A numeric one has a range.
// `of` ties it to an earlier feature, its parent, as an amount is tied to its ingredient.
pub data Feature is Json {
  name: FeatureName,
  description: Passage,
  range: Range? = none,
  of: FeatureName? = none,
}

pub type Features = List<Feature>
  where 1 <= it.size <= max_features and have_distinct_names(it),
    "must be 1 to 64 features with different names",
    follow_their_parents(it), "can only be `of` an earlier feature"

fn have_distinct_names(features: [Feature]) -> Bool {
  features.all(feature => features.count(other => other.name == feature.name) == 1)
}

fn follow_their_parents(features: [Feature]) -> Bool {
  every at, feature in features {
    feature.of is none or features[..at].any(earlier => feature.of == earlier.name)
  }
}

pub data Terms is Json {
  title: Title,
  patent_claim: Wording,
  features: Features,
  cutoff: time.Date,
  pot: Pot,
}

pub fn Terms.feature(self, name: Str) -> Feature? {
  @features.first_where(feature => feature.name == name)
}
