// Sample contests for the tests, as a client would send them.
import json
import ./ranges { Range }
import ./terms { Terms }

// `ends` is the rest of the range's JSON.
pub fn range_json(ends: Str, unit: Str = "wt%") -> Text {
  `{"unit":` + json.quote(unit) + "," + ends + "}"
}

pub fn range_of(ends: Str, unit: Str = "wt%") -> Range {
  json.decode<Range>(range_json(ends, unit))
}

// `range` is JSON.
pub fn feature(name: Str, range: Str? = none, of: Str? = none) -> Text {
  var fields = json.object().put("name", name).put("description", "its {name}")
  if range is some(sent) { fields = fields.raw("range", sent) }
  if of is some(parent) { fields = fields.put("of", parent) }
  fields.finish()
}

// The body that creates a contest. Its parts are all text, so that a test can send a bad one.
pub data ContestBody {
  title: Text = "Descaler",
  features: List<Text>,
  cutoff: Text = "2020-06-01",
  pot: Text = "600",
  deadline: Text? = none,
}

pub fn ContestBody.json(self) -> Text {
  var fields = json.object()
    .put("title", @title)
    .put("patent_claim", "A product with these features.")
    .raw_list("features", @features)
    .put("cutoff", @cutoff)
    .raw("pot", @pot)
  if @deadline is some(deadline) { fields = fields.put("deadline", deadline) }
  fields.finish()
}

pub fn ContestBody.terms(self) -> Terms {
  json.decode<Terms>(@json()) catch _ { panic("those terms are valid") }
}

pub const two_to_five = range_json(`"min":2,"max":5`)

// Citric acid, 2 to 5 wt% of it, and xanthan gum. It's the only one whose pot isn't 600.
pub const descaler = ContestBody {
  features: [feature("acid"), feature("amount", two_to_five), feature("gum")],
  pot: "900",
}

pub const tied_amount = feature("amount", two_to_five, of: "acid")
pub const tied_descaler = ContestBody { features: [feature("acid"), tied_amount, feature("gum")] }

pub const low_iron_descaler = ContestBody {
  features: [feature("acid"), tied_amount, feature("iron", range_json(`"max":50`, "ppm"))],
}

pub const acid_and_gum = ContestBody { features: [feature("acid"), feature("gum")] }

pub const pure_salt = ContestBody {
  title: "Salt",
  features: [
    feature("iron", range_json(`"min":0,"max":50`, "ppm")),
    feature("purity", range_json(`"min":90,"max":100`)),
  ],
}
