import ./helpers { acid, amount, citation, gum }
import ./samples { descaler }

fn support(mappings: [Text], confirmed: [Size]) -> List<Support>? {
  features = descaler.terms().features
  decoded = mappings.map(mapping => json.decode<Mapping>(mapping))
  rule_on(
    features,
    :bounded,
    Find { document: json.decode<Citation>(citation("A")), mappings: decoded },
    confirmed,
  )?.support
}

test "only confirmed mappings give support" {
  expect support([acid, amount(3, 4), gum], [2, 1]) == some([:nothing, :full, :full])
  expect support([acid], []) == some([:nothing, :nothing, :nothing])
  expect support([acid], [1]) is none
}

test "a feature gets the best support of its ranges" {
  mappings = [amount(1, 4), amount(3, 9), amount(3, 3), amount(7, 8)]
  expect support(mappings, [0, 1, 3]) == some([:nothing, :partial, :nothing])
  expect support(mappings, [0, 2, 1]) == some([:nothing, :full, :nothing])
  expect support(mappings, [3]) == some([:nothing, :nothing, :nothing])
}
