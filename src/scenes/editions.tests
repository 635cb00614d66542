// Which finds are one document, and so are paid for once. The tests beside the code try many more
// spellings.
import server/scenarios
import ../main { with_server }
import ../samples { ContestBody, acid, acid_and_gum, feature, gum, identifier, paper }
import ./steps { by, start_review }

with scenarios

// Returns the number of documents and the award, if Ann seals these two and Bo an unrelated one.
fn outcome_of_pair(first: Str, second: Str) -> Text {
  review = start_review(ContestBody { features: [feature("acid")] }, [
    by("ann", first, [acid]),
    by("ann", second, [acid]),
    by("bo", paper("Unrelated"), [acid]),
  ])

  "{review.report().int_at("documents.size")}: {review.award()}"
}

const paid_once = "2: 300.00 300.00 0.00 0.00"
const paid_twice = "3: 400.00 200.00 0.00 0.00"

// Returns the number of documents, if Ann seals the first for acid and Bo the second for gum.
fn document_count(first: Str, second: Str) -> Int {
  sealed = [by("ann", first, [acid]), by("bo", second, [gum])]
  start_review(acid_and_gum, sealed, invites_cy: false).report().int_at("documents.size")
}

test "of editions with one date, the first that was sealed is cited and quoted" {
  doi = identifier("doi", "10.1021/ja01")
  sealed = [by("bo", paper("Zinc", [doi]), [acid]), by("ann", paper("Alum", [doi]), [acid])]
  with_server(() => {
    review = start_review(acid_and_gum, sealed, invites_cy: false)
    expect review.documents() == `["ann","bo"] in [[0]]`
    expect review.report().text_at("documents.0.citation.title") == "Zinc"
    expect review.finds[0].ends_with(review.chart().text_at("rows.0.cells.0.quote.find"))
  })
}

// Titles and authors

test "a trade mark, an accent that's used as a symbol or a Turkish i doesn't get a title paid twice" {
  (first, second) = each(
    ("Teflon™ coatings", "Teflon coatings"),
    ("Teflon℠ coatings", "Teflon coatings"),
    ("Young´s modulus", "Young's modulus"),
    ("Curing at 25˚C", "Curing at 25°C"),
    ("Sitrik asit", "SİTRİK ASİT"),
    ("H₂O₂ bleach", "H2O2 bleach"),
  )

  with_server(() => {
    expect outcome_of_pair(paper(first), paper(second)) == paid_once
  })
}

test "a hyphen in a title is a gap between words" {
  (title, count) = each(("anti scale agent", 1), ("antiscale agent", 2))
  with_server(() => {
    expect document_count(paper("anti-scale agent"), paper(title)) == count
  })
}

test "an author is matched in the same way, and other accents still count" {
  (first, second, outcome) = each(
    ("O´Brien", "O'Brien", paid_once),
    ("A. Yılmaz", "A. YILMAZ", paid_once),
    ("A. Çelik", "A. ÇELİK", paid_once),
    ("A. Müller", "A. Muller", paid_twice),
  )

  papers = [first, second].map(author => paper("One", author: author))
  with_server(() => { expect outcome_of_pair(papers[0], papers[1]) == outcome })
}

test "a sign in square brackets tells compounds apart, and matches one in round ones" {
  (title, documents) = each(
    ("[±]-Huperzine A", `["ann"] ["bo"] in [[0,1]]`),
    ("Huperzine A", `["ann"] ["bo"] in [[0,1]]`),
    ("(-)-Huperzine A", `["ann","bo"] in [[0]]`),
  )

  with_server(() => {
    review = start_review(acid_and_gum, [
      by("ann", paper("[−]-Huperzine A"), [acid]),
      by("bo", paper(title), [gum]),
    ])
    expect review.documents() == documents
  })
}

// Identifiers

test "a patent is paid once, in whichever of its usual forms it's cited" {
  (first, second, award) = each(
    ("US 2005/0123456 A1", "US2005123456A1", "150.00 150.00 0.00 300.00"),
    ("U.S. Pat. No. 5,123,456", "US5123456A", "150.00 150.00 0.00 300.00"),
    ("U.S. Patent No. 5,123,456", "US5123456A", "150.00 150.00 0.00 300.00"),
    ("WO 98/12345", "WO1998012345A1", "150.00 150.00 0.00 300.00"),
    ("WO 03/012345", "WO2003012345A1", "150.00 150.00 0.00 300.00"),
    ("US 2005/0123456 A1", "US 2006/0123456 A1", "200.00 100.00 0.00 300.00"),
  )

  with_server(() => {
    review = start_review(acid_and_gum, [
      by("ann", paper("One", [identifier("patent", first)]), [acid]),
      by("ann", paper("Two", [identifier("patent", second)]), [acid]),
      by("bo", paper("Three"), [acid]),
    ])
    expect review.award() == award
  })
}

test "text around an arXiv id doesn't get it paid twice" {
  (scheme, value, outcome) = each(
    ("arxiv", "https://doi.org/10.48550/arXiv.1901.00001", paid_once),
    ("arxiv", "<https://arxiv.org/abs/1901.00001>", paid_once),
    ("arxiv", `"arXiv:1901.00001"`, paid_once),
    ("arxiv", `eprint={1901.00001}`, paid_once),
    ("arxiv", "arXiv:\u{a0}1901.00001\u{a0}[cs.LG]", paid_once),
    ("arxiv", "https://doi.org/10.48550/arXiv.1901.00002", paid_twice),
    ("doi", "https://doi.org/10.48550/arXiv.1901.00001", paid_twice),
  )

  first = paper("One", [identifier("arxiv", "1901.00001")])
  with_server(() => {
    expect outcome_of_pair(first, paper("Two", [identifier(scheme, value)])) == outcome
  })
}

test "a word that only has the shape of an arXiv id matches too, but the end of a DOI doesn't" {
  (first, second, count) = each(
    ("arXiv:1913.00001", "1913.00001v2", 1),
    ("arXiv:1901.001", "1901.001v2", 1),
    ("foo/9901001", "arXiv:foo.GT/9901001v2", 1),
    ("10.3389/fchem.2012.00123", "2012.00123", 2),
  )

  one = paper("One", [identifier("arxiv", first)])
  two = paper("Two", [identifier("arxiv", second)])
  with_server(() => { expect document_count(one, two) == count })
}

test "a placeholder for a DOI is shown and merges nothing, unlike an `other`" {
  (scheme, value, count, sets) = each(("doi", "n/a", 2, "[[0,1]]"), ("other", "kettle", 1, "[[0]]"))
  with_server(() => {
    review = start_review(acid_and_gum, [
      by("ann", paper("One", [identifier(scheme, value)]), [acid]),
      by("bo", paper("Two", [identifier(scheme, value)]), [gum]),
    ])

    report = review.report()
    expect report.int_at("documents.size") == count and report.json_at("covering_sets") == sets
    expect report.text_at("documents.0.citation.identifiers.0.value") == value
  })
}
