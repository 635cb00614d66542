import ./samples { acid, amount_inside, criteria, descaler, gum, measured, paper }

fn support(mappings: [Text], confirmed: [Size]) -> List<Support>? {
  terms = descaler.terms()
  decoded = mappings.map(mapping => json.decode<Mapping>(mapping))
  find = Find { document: json.decode<Citation>(paper("A")), mappings: decoded }
  rule_on(criteria(terms), find, NewRuling { confirmed })?.support
}

test "only confirmed mappings give support" {
  expect support([acid, amount_inside, gum], [2, 1]) == some([:nothing, :full, :full])
  expect support([acid], []) == some([:nothing, :nothing, :nothing])
  expect support([acid], [1]) is none
}

test "a feature gets the best support of its ranges" {
  ends = [`"min":1,"max":4`, `"min":3,"max":9`, `"min":3,"max":3`, `"min":7,"max":8`]
  mappings = ends.map(it => measured("amount", it))
  expect support(mappings, [0, 1, 3]) == some([:nothing, :partial, :nothing])
  expect support(mappings, [0, 2, 1]) == some([:nothing, :full, :nothing])
  expect support(mappings, [3]) == some([:nothing, :nothing, :nothing])
}
