import ./editions { Edition, cite, merge }
import ./evidence { Scheme, ShortText }
import ./spelling { chars_in, invisible_chars, with_char }

fn are_merged(scheme: Scheme, first: Str, second: Str) -> Bool {
  citations = [
    cite("A", identifiers: [Identifier { scheme, value: first }]),
    cite("B", identifiers: [Identifier { scheme, value: second }]),
  ]

  merge(citations) == [0, 0]
}

// Every scheme

test "an identifier matches however it's written" {
  expect are_merged(:doi, "10.1021/JA01", " https://doi.org/10.1021/ja01")
  expect are_merged(:patent, "EP 0 123 456 A1", "ep123456b1")
  expect are_merged(:patent, "US 5,123,456", "US5123456A")
  expect are_merged(:isbn, "0-8044-2957-X", "ISBN 978-0-8044-2957-3")
  expect are_merged(:arxiv, "arXiv:1901.00001v2", "https://arxiv.org/pdf/1901.00001v11.pdf")
  expect are_merged(:arxiv, "solv-int/9901001", "https://arxiv.org/abs/solv-int/9901001v1")
}

test "an identifier matches as its publisher prints it" {
  expect are_merged(:arxiv, "1901.00001", "arXiv:1901.00001v2 [cond-mat.soft]")
  expect are_merged(:doi, "10.1016/0021-9797(85)9", "https://doi.org/10.1016/0021-9797%2885%299")
  expect are_merged(:doi, "10.1021/ja01", "doi: 10.1021/ja01.")
  expect are_merged(:patent, "特開平5-123456", "特開平５－１２３４５６")
}

test "different identifiers don't match" {
  expect not are_merged(:doi, "10.1021/ja01", "10.1021/ja0.1")
  expect not are_merged(:patent, "US5123456", "EP5123456")
  expect not are_merged(:patent, "US5123456", "US51234560")
  expect not are_merged(:isbn, "0-8044-2957-X", "979-0-8044-2957-3")
  expect not are_merged(:other, "example.org/Ab", "example.org/ab")
  expect not are_merged(each(Scheme.all), "?", "—")
}

// The claims on `merge` take it as given which spellings match. These say so from outside: each
// list has the ways to write one identifier, and no two lists are of the same one.
const spellings: List<(Scheme, List<Text>)> = [
  (
    :doi,
    ["10.1021/ja01", "doi:10.1021/JA01", "DOI: 10.1021/ja01", "http://dx.doi.org/10.1021/ja01"],
  ),
  (:doi, ["10.1021/ja010"]),
  (:doi, ["10.1022/ja01"]),
  (:patent, ["EP123456", "EP 0 123 456 A1", "ep-0123456-b", "EP\u{a0}123\u{2009}456"]),
  (:patent, ["US123456", "U.S. 123,456", "US–123456"]),
  (:patent, ["US1234560"]),
  (:patent, ["U.S. Pat. Appl. No. 123,456"]),
  (:patent, ["WO 98/12345", "WO1998012345A1", "WO09812345", "WO001998012345A1"]),
  (:patent, ["WO 03/012345", "WO2003012345A1", "WO312345", "WO3012345"]),
  (:patent, ["WO 04/012345"]),
  (:patent, ["WO 2004/012345"]),
  (:patent, ["WO 77/12345"]),
  (:patent, ["WO 1977/012345"]),
  (:patent, ["JP H05-123456 A", "JPH5123456"]),
  (:patent, ["JP S05-123456 A"]),
  (:patent, ["特開平5-123456", "特開平 05－123456"]),
  (:patent, ["特開昭5-123456"]),
  (:patent, ["5123456"]),
  (
    :isbn,
    [
      "080442957X",
      "0-8044-2957-x",
      "ISBN 978-0-8044-2957-3",
      "ISBN-10: 0-8044-2957-X",
      "ISBN-13: 978-0-8044-2957-3",
      "isbn13 9780804429573",
    ],
  ),
  (:isbn, ["ISBN 1-3000-0000-9", "9781300000006", "ISBN-10 1300000009"]),
  (:isbn, ["979-0-8044-2957-2"]),
  (:isbn, ["see page 101"]),
  (:isbn, ["see page 102"]),
  (:isbn, ["12345678é"]),
  (:arxiv, ["1901.00001", "arXiv:1901.00001v2", "arXiv: 1901.00001", "arxiv.org/abs/1901.00001v1"]),
  (:arxiv, ["1901.00002v1"]),
  (:other, ["US123456"]),
  (:other, ["us123456"]),
]

test "two identifiers match exactly if they're spellings of the same one" {
  (i, j) = (each(0..spellings.size), each(0..spellings.size))
  first = Identifier { scheme: spellings[i].0, value: each(spellings[i].1) }
  second = Identifier { scheme: spellings[j].0, value: each(spellings[j].1) }
  numbers = merge([cite("A", identifiers: [first]), cite("B", identifiers: [second])])
  expect (numbers == [0, 0]) == (i == j)
}

type Serial = Int where 0 <= it <= 9_999

fn wide(text: Str) -> Text {
  text.bytes.map(byte => "{Char(u32(byte) + 0xfee0)}").join("")
}

// Returns five kinds of identifier with this serial, each as it's printed, linked to and cited.
fn printed_forms(serial: Serial) -> List<(Scheme, List<Text>)> {
  n = serial.zero_pad(4)
  (doi, escaped) = ("10.1016/0021-9797(85){n}-X", "10.1016%2F0021-9797%2885%29{n}-x")
  dois: List<Text> = [
    doi,
    "doi: {doi}.",
    "https://doi.org/{escaped}",
    "https://doi.org/{escaped}%E2%80%8B",
    "https://doi-org.proxy10.example.edu/{doi}",
  ]

  (new, old_style) = ("1901.0{n}", "solv-int/990{n}")
  [
    (:doi, dois),
    (:arxiv, arxiv_forms(new)),
    (:arxiv, arxiv_forms(old_style) + arxiv_forms(old_style.replace("/", ".GT/"))),
    (:patent, ["JP 1{n} B2", "JP1{n}", wide("JP01{n}B2"), "JP\u{3000}{wide("1,{n}")}"]),
    (:isbn, ["08044{n}X", "ISBN 978-0-8044-{n}-3", wide("ISBN0-8044-{n}-x")]),
  ]
}

fn arxiv_forms(id: Str) -> List<Text> {
  [
    id,
    "arXiv:{id}.",
    "arXiv:{id}v2 [cond-mat.soft]",
    "arXiv:{id}v2  [cond-mat.soft]  3 Jan 2019",
    "arXiv preprint arXiv:{id} (2019)",
    "https://arxiv.org/abs/{id}?context=physics",
    "https://arxiv.org/html/{id}v3/",
    "https://arxiv.org/pdf/{id}v1.pdf#page=4",
  ]
}

test "printed identifiers match exactly if they have the same serial" (a: Serial, b: Serial) {
  for kind, (scheme, values) in printed_forms(a) {
    for value in values {
      expect are_merged(scheme, values[0], value)
      expect printed_forms(b)[kind].1.all(other => are_merged(scheme, value, other) == (a == b))
    }
  }
}

test "a DOI that was pasted from a web page is the same document" {
  expect are_merged(:doi, "10.1007/s1", "10.\u{200b}1007/\u{200b}s1")
}

test "no invisible character, anywhere in an identifier, makes a new document" {
  (scheme, values) = each(spellings)
  for place, c in invisible_chars() {
    value = values[place % values.size]
    expect are_merged(scheme, value, with_char(value, place / values.size, c))
  }
}

// Text that isn't an identifier

test "a remark in place of an identifier doesn't match another remark" {
  expect not are_merged(:doi, "None, see p. 110.", "Vol. 210.")
  expect not are_merged(:arxiv, "v1", "v2")
}

type Remark = Text where it.size <= 190

test "an identifier matches itself exactly if it has a digit or is an `other`" (
  scheme: Scheme,
  remark: Remark,
  place: u8,
) {
  letters = remark.char_list().filter(c => unicode.category(c) is not :decimal_number)
  value = letters.map(c => "{c}").join("") + each("n/a", "?", "なし")
  expect are_merged(scheme, value, value) == (scheme is :other)

  with_digit = with_char(value, place, each('0', '７', '٣'))
  expect are_merged(scheme, with_digit, with_digit)
}

test "any identifier with an ASCII digit matches itself" (scheme: Scheme, value: ShortText) {
  if scheme is :other or value.bytes.any(byte => byte.is_digit()) {
    expect are_merged(scheme, value, value)
  }
}

// No three of a scheme's scraps make one of its identifiers, though they look like parts of one.
const scraps: List<(Scheme, List<Text>)> = [
  (:doi, ["10.", "1021", "doi:", "ja", "JA", "."]),
  (:doi, ["10.", "/ja", "/JA", "doi.org/", "%41"]),
  (:arxiv, ["arXiv:", "arxiv:", "/abs/", "v1", "v2", ".pdf", "1901", "math/"]),
  (:isbn, ["ISBN", "080442957", "a", "b", "-"]),
  (:isbn, ["ISBN", "978080442957", "x", "X", "-"]),
  (:patent, ["US", "us", "A", ".", "-"]),
  (:other, ["10.1021/ja01", "doi:", "US", "us", "0", "1"]),
]

test "text that isn't in its scheme's form matches nothing but itself" {
  (scheme, parts) = each(scraps)
  ends = parts + [""]
  values = Set.of(parts.flat_map(a => ends.flat_map(b => ends.map(c => a + b + c)))).keys()
  citations = List.filled_by(values.size, at => {
    cite("{at}", identifiers: [Identifier { scheme, value: values[at] }])
  })

  for at, number in merge(citations) { expect values[number] == values[at] }
}

// Patents

type PatentSerial = Int where 1 <= it <= 9_999_999

// Returns the ways to write each patent or application that has this serial, in any year.
fn patent_forms(serial: PatentSerial) -> List<List<Text>> {
  var patents = List<List<Text>>()
  for series in ["", "D", "RE"] {
    number = "{series}{serial.with_commas()}"
    patents.push([
      "US{series}{serial}A",
      "US{series}{serial.zero_pad(10)}",
      "U.S. Pat. No. {number}",
      "U.S. Patent No. {number}",
      "us patent no {number} B2",
    ])
  }

  for year in 1978..=2030 {
    padded = [6, 7].map(width => serial.zero_pad(width))
    patents.push(padded.flat_map(it => ["US {year}/{it} A1", "US{year}{it}A1", "US0{year}{it}"]))
    if serial > 999_999 { continue }

    // Only those two offices leave a zero out after the year.
    for it in padded { patents.push(["JP {year}-{it} A"]) }

    short_year = (year % 100).zero_pad(2)
    years: List<Text> = if year <= 2003 { ["{year}", short_year] } else { ["{year}"] }
    numbers = years.flat_map(start => [5, 6].map(width => "{start}/{serial.zero_pad(width)}"))
    patents.push(numbers.flat_map(it => ["WO {it}", "WO{it.replace("/", "")}A1"]))
  }

  patents
}

test "patent numbers match exactly if they have the same office, year and serial" (
  a: PatentSerial,
  b: PatentSerial,
) {
  serials = Set.of([Int(a), b, a % 99_999 + 1, 12_345, 112_345, 1_112_345]).keys()
  var citations = List<Edition>(), documents = List<Size>()
  for document, values in serials.flat_map(serial => patent_forms(serial)) {
    for value in values {
      identifiers = [Identifier { scheme: :patent, value }]
      citations.push(cite("{citations.size}", identifiers: identifiers))
      documents.push(document)
    }
  }

  for at, number in merge(citations) {
    value = citations[at].citation.identifiers[0].value
    expect (value, number) == (value, documents[at])
  }
}

// arXiv ids

// No two of these are the same paper.
const arxiv_ids: List<Text> = [
  "1901.00001",
  "1901.00002",
  "1412.0001",
  "hep-th/9901001",
  "hep-ph/9901001",
  "math.GT/9901001",
  "math-ph/9901001",
  "physics.chem-ph/9901001",
  "chem-ph/9901001",
  "cs/9901001",
]

fn arxiv_matches(value: Str) -> List<Text> { arxiv_ids.filter(id => are_merged(:arxiv, id, value)) }

test "an arXiv id matches just itself, with any punctuation, symbol or space around it" {
  id = each("1901.00001", "math.GT/9901001")
  for c in chars_in(["P", "S", "White_Space"]) {
    for value in ["{c}{id}{c}", "arXiv{c}{id}v2{c}2019"] {
      expect (value, are_merged(:arxiv, id, value)) == (value, true)
    }
  }
}

// None of these is an arXiv id, though some look like one.
const beside_arxiv_ids: List<Text> = [
  "",
  "arXiv",
  "eprint",
  "préprint",
  "https://doi.org/10.48550/arXiv",
  "2019",
  "2019.01",
  "2019.01.03",
  "2019.12345",
  "doi:10.3389/fchem.2012.00123 arXiv",
  "zenodo.org/record/9901001",
  "economics/9901001",
]

test "an arXiv id matches just itself, whatever words are around it" {
  (id, gap) = (each(arxiv_ids), each(" ", "\u{a0}", ".", "/", "-", "_", ":", "="))
  for before in beside_arxiv_ids {
    for after in beside_arxiv_ids {
      value = [before, id, after].join(gap)
      expect (value, arxiv_matches(value)) == (value, [id])
    }
  }
}

test "an arXiv id that's given twice is one id, and of two in a list the first counts" {
  expect arxiv_matches("<1901.00001>, <arxiv.org/abs/1901.00001v2>") == ["1901.00001"]
  expect arxiv_matches("1901.00002, 1901.00001") == ["1901.00002"]
  expect arxiv_matches("<1901.00002> <1901.00001>").is_empty()
}

test "part of a longer number, or of another publisher's DOI, isn't an arXiv id" {
  expect arxiv_matches(each("<11901.00001>", "<1901.000011>", "<cs/99010011>")).is_empty()
  expect not are_merged(:arxiv, "10.3389/fchem.2012.00123", "10.3389/fphys.2012.00123")
}

test "without one id that arXiv could have issued, the first word with the shape of one counts" {
  (value, id) = each(
    ("2019.01.03 arxiv.org/pdf/1913.001v2.pdf 1914.001", "1913.001"),
    ("see (Économie.GT/9901001v2).", "Économie/9901001"),
    ("<1901.00002> 1913.00001 1901.00001", "1913.00001"),
  )

  expect are_merged(:arxiv, value, id)
  expect not are_merged(
    :arxiv,
    each("<1913.001>", "1913.001v", "1913.001/a", "a.1913.001"),
    "1913.001",
  )
}

test "the serial of one arXiv id isn't the start of another" {
  expect arxiv_matches("1412.0001.00002") == ["1412.0001"]
}
