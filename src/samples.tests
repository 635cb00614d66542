// Sample contests and finds for the tests, as a client would send them.
import json
import ./evidence { Criterion }
import ./ranges { Range }
import ./terms { Terms }

// Ranges

// `ends` is the rest of the range's JSON.
pub fn range_json(ends: Str, unit: Str = "wt%") -> Text {
  `{"unit":` + json.quote(unit) + "," + ends + "}"
}

pub fn range_of(ends: Str, unit: Str = "wt%") -> Range {
  json.decode<Range>(range_json(ends, unit))
}

// Contests

// `range` is JSON.
pub fn feature(name: Str, range: Str? = none, of: Str? = none) -> Text {
  var fields = json.object().put("name", name).put("description", "its {name}")
  if range is some(sent) { fields = fields.raw("range", sent) }
  if of is some(parent) { fields = fields.put("of", parent) }
  fields.finish()
}

// The body that creates a contest. Its parts are all text, so that a test can send a bad one.
pub data ContestBody {
  title: Text = "Descaler",
  features: List<Text>,
  cutoff: Text = "2020-06-01",
  pot: Text = "600",
  deadline: Text? = none,
}

pub fn ContestBody.json(self) -> Text {
  var fields = json.object()
    .put("title", @title)
    .put("patent_claim", "A product with these features.")
    .raw_list("features", @features)
    .put("cutoff", @cutoff)
    .raw("pot", @pot)
  if @deadline is some(deadline) { fields = fields.put("deadline", deadline) }
  fields.finish()
}

pub fn ContestBody.terms(self) -> Terms {
  json.decode<Terms>(@json()) catch _ { panic("those terms are valid") }
}

// Returns the features as a new contest judges them.
pub fn criteria(terms: Terms) -> List<Criterion> {
  terms.features.map(it => Criterion { feature: it })
}

pub const two_to_five = range_json(`"min":2,"max":5`)

// Citric acid, 2 to 5 wt% of it, and xanthan gum. It's the only one whose pot isn't 600.
pub const descaler = ContestBody {
  features: [feature("acid"), feature("amount", two_to_five), feature("gum")],
  pot: "900",
}

pub const tied_amount = feature("amount", two_to_five, of: "acid")
pub const tied_descaler = ContestBody { features: [feature("acid"), tied_amount, feature("gum")] }

pub const low_iron_descaler = ContestBody {
  features: [feature("acid"), tied_amount, feature("iron", range_json(`"max":50`, "ppm"))],
}

pub const acid_and_gum = ContestBody { features: [feature("acid"), feature("gum")] }

pub const pure_salt = ContestBody {
  title: "Salt",
  features: [
    feature("iron", range_json(`"min":0,"max":50`, "ppm")),
    feature("purity", range_json(`"min":90,"max":100`)),
  ],
}

// Citations

pub fn identifier(scheme: Str, value: Str) -> Text {
  json.object().put("scheme", scheme).put("value", value).finish()
}

// It has no list of identifiers unless it's given one, even an empty one.
pub fn paper(
  title: Str,
  identifiers: List<Text>? = none,
  author: Str = "M. Curie",
  published: Str = "2011-03-02",
) -> Text {
  var fields = json.object().put("title", title).put("author", author).put("published", published)
  if identifiers is some(list) { fields = fields.raw_list("identifiers", list) }
  fields.finish()
}

// Mappings and finds

// Returns a mapping with no range.
pub fn stated(name: Str, location: Str? = none, passage: Str? = none) -> Text {
  var fields = json.object().put("feature", name).put("passage", passage else "contains {name}")
  if location is some(place) { fields = fields.put("location", place) }
  fields.finish()
}

// Returns a mapping with a range.
pub fn measured(name: Str, ends: Str, unit: Str = "wt%") -> Text {
  json.object()
    .put("feature", name)
    .put("passage", "see table")
    .raw("range", range_json(ends, unit))
    .finish()
}

// These are for the descaler's features.
pub const acid = stated("acid", "p. 3")
pub const gum = stated("gum")
pub const amount_inside = measured("amount", `"min":3,"max":4`)
pub const amount_overlapping = measured("amount", `"min":4,"max":9`)
pub const amount_outside = measured("amount", `"min":6,"max":9`)

pub fn find_body(document: Str, mappings: [Text]) -> Text {
  json.object().raw("document", document).raw_list("mappings", mappings).finish()
}
