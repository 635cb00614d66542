import time

pub fn cite(title: Str, author: Str = "Curie", identifiers: [Identifier] = []) -> Edition {
  published = time.Date.of(2019, 1, 1) else panic("that's a date")
  Edition { citation: Citation { title, author, published, identifiers } }
}

test "a placeholder doesn't hide a find's other links" {
  (missing, patent) =
    (Identifier { scheme: :doi, value: "n/a" }, Identifier { scheme: :patent, value: "US1" })
  expect merge([
    cite("A", identifiers: [missing, patent]),
    cite("B", identifiers: [missing, patent]),
    cite("B", identifiers: [missing]),
    cite("C", identifiers: [missing]),
  ]) == [0, 0, 0, 1]
}

test "a later citation can link two earlier ones" {
  (us, ep) =
    (Identifier { scheme: :patent, value: "US1" }, Identifier { scheme: :patent, value: "EP2" })
  citations = [
    cite("Other"),
    cite("A", identifiers: [us]),
    cite("B", identifiers: [ep]),
    cite("Last"),
  ]
  expect merge(citations) == [0, 1, 2, 3]
  expect merge(citations + [cite("C", identifiers: [ep, us])]) == [0, 1, 1, 2, 1]
}

fn Edition.labelled(self, family: Label) -> Edition { Edition { ..self, family } }

test "a label takes the place of a title and an author, and only matches exactly itself" {
  (first, second) = (cite("A").labelled("kettle"), cite("B", "Joliot"))
  expect merge([first, second.labelled("kettle")]) == [0, 0]
  expect merge([first, cite("A"), cite("A").labelled("two"), cite("A")]) == [0, 1, 2, 1]
  expect merge([first, second.labelled(each("Kettle", "kettle ", "ket\u{ad}tle"))]) == [0, 1]

  namesake = cite("kettle", "kettle", [Identifier { scheme: :other, value: "kettle" }])
  expect merge([first, namesake]) == [0, 1]
}
