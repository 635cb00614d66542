import time
import ./evidence { Label }

fn cite(title: Str, author: Str = "Curie", identifiers: [Identifier] = []) -> Citation {
  published = time.Date.of(2019, 1, 1) else panic("that's a date")
  Citation { title, author, published, identifiers }
}

fn are_merged(scheme: Scheme, first: Str, second: Str) -> Bool {
  citations = [
    cite("A", identifiers: [Identifier { scheme, value: first }]),
    cite("B", identifiers: [Identifier { scheme, value: second }]),
  ]

  merge(citations) == [0, 0]
}

test "an identifier matches however it's written" {
  expect are_merged(:doi, "10.1021/JA01", " https://doi.org/10.1021/ja01")
  expect are_merged(:patent, "EP 0 123 456 A1", "ep123456b1")
  expect are_merged(:patent, "US 5,123,456", "US5123456A")
  expect are_merged(:isbn, "0-8044-2957-X", "ISBN 978-0-8044-2957-3")
  expect are_merged(:arxiv, "arXiv:1901.00001v2", "https://arxiv.org/pdf/1901.00001v11.pdf")
  expect are_merged(:arxiv, "solv-int/9901001", "https://arxiv.org/abs/solv-int/9901001v1")
}

test "different identifiers don't match" {
  expect not are_merged(:doi, "10.1021/ja01", "10.1021/ja0.1")
  expect not are_merged(:patent, "US5123456", "EP5123456")
  expect not are_merged(:patent, "US5123456", "US51234560")
  expect not are_merged(:isbn, "0-8044-2957-X", "979-0-8044-2957-3")
  expect not are_merged(:other, "example.org/Ab", "example.org/ab")
  expect not are_merged(each(Scheme.all), "?", "—")
}

test "any identifier matches itself" (scheme: Scheme, value: Label) {
  expect are_merged(scheme, value, value)
}

test "a title and an author match together, apart from case and punctuation" {
  first = cite("Citric-acid descalers", "M. Curie")
  expect merge([first, cite("CITRIC ACID  DESCALERS.", "Curie, M")]) == [0, 0]
  expect merge([first, cite("Citric-acid descalers", "P. Curie")]) == [0, 1]
  expect merge([cite("Über Säuren"), cite("ÜBER SÄUREN"), cite("洗剤"), cite("溶剤")])
    == [0, 0, 1, 2]
  expect merge([cite("(+)-Limonene"), cite("(-)-Limonene")]) == [0, 1]
}

test "a later citation can link two earlier ones" {
  (us, ep) =
    (Identifier { scheme: :patent, value: "US1" }, Identifier { scheme: :patent, value: "EP2" })
  citations = [
    cite("Other"),
    cite("A", identifiers: [us]),
    cite("B", identifiers: [ep]),
    cite("Last"),
  ]
  expect merge(citations) == [0, 1, 2, 3]
  expect merge(citations + [cite("C", identifiers: [ep, us])]) == [0, 1, 1, 2, 1]
}
