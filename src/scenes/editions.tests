// Which finds are one document, and so are paid for once. The tests beside the code try many more
// spellings.
import server/scenarios
import ../main { with_server }
import ../samples { ContestBody, acid, acid_and_gum, feature, gum, identifier, paper }
import ./steps { by, start_review }

with scenarios

// Returns the number of documents and the award, if Ann seals these two and Bo an unrelated one.
fn outcome_of_pair(first: Str, second: Str) -> Text {
  review = start_review(ContestBody { features: [feature("acid")] }, [
    by("ann", first, [acid]),
    by("ann", second, [acid]),
    by("bo", paper("Unrelated"), [acid]),
  ])

  "{review.report().int_at("documents.size")}: {review.award()}"
}

const paid_once = "2: 300.00 300.00 0.00 0.00"
const paid_twice = "3: 400.00 200.00 0.00 0.00"

// Titles and authors

test "a trade mark, an accent that's used as a symbol or a Turkish i doesn't get a title paid twice" {
  (first, second) = each(
    ("Teflon™ coatings", "Teflon coatings"),
    ("Teflon℠ coatings", "Teflon coatings"),
    ("Young´s modulus", "Young's modulus"),
    ("Curing at 25˚C", "Curing at 25°C"),
    ("Sitrik asit", "SİTRİK ASİT"),
    ("H₂O₂ bleach", "H2O2 bleach"),
  )

  with_server(() => {
    expect outcome_of_pair(paper(first), paper(second)) == paid_once
  })
}

test "an author is matched in the same way, and other accents still count" {
  (first, second, outcome) = each(
    ("O´Brien", "O'Brien", paid_once),
    ("A. Yılmaz", "A. YILMAZ", paid_once),
    ("A. Çelik", "A. ÇELİK", paid_once),
    ("A. Müller", "A. Muller", paid_twice),
  )

  papers = [first, second].map(author => paper("One", author: author))
  with_server(() => { expect outcome_of_pair(papers[0], papers[1]) == outcome })
}

test "a sign in square brackets tells compounds apart, and matches one in round ones" {
  (title, documents) = each(
    ("[±]-Huperzine A", `["ann"] ["bo"] in [[0,1]]`),
    ("Huperzine A", `["ann"] ["bo"] in [[0,1]]`),
    ("(-)-Huperzine A", `["ann","bo"] in [[0]]`),
  )

  with_server(() => {
    review = start_review(acid_and_gum, [
      by("ann", paper("[−]-Huperzine A"), [acid]),
      by("bo", paper(title), [gum]),
    ])
    expect review.documents() == documents
  })
}

// Identifiers

test "a patent is paid once, in whichever of its usual forms it's cited" {
  (first, second, award) = each(
    ("US 2005/0123456 A1", "US2005123456A1", "150.00 150.00 0.00 300.00"),
    ("U.S. Pat. No. 5,123,456", "US5123456A", "150.00 150.00 0.00 300.00"),
    ("U.S. Patent No. 5,123,456", "US5123456A", "150.00 150.00 0.00 300.00"),
    ("WO 98/12345", "WO1998012345A1", "150.00 150.00 0.00 300.00"),
    ("WO 03/012345", "WO2003012345A1", "150.00 150.00 0.00 300.00"),
    ("US 2005/0123456 A1", "US 2006/0123456 A1", "200.00 100.00 0.00 300.00"),
  )

  with_server(() => {
    review = start_review(acid_and_gum, [
      by("ann", paper("One", [identifier("patent", first)]), [acid]),
      by("ann", paper("Two", [identifier("patent", second)]), [acid]),
      by("bo", paper("Three"), [acid]),
    ])
    expect review.award() == award
  })
}

test "text around an arXiv id doesn't get it paid twice" {
  (scheme, value, outcome) = each(
    ("arxiv", "https://doi.org/10.48550/arXiv.1901.00001", paid_once),
    ("arxiv", "<https://arxiv.org/abs/1901.00001>", paid_once),
    ("arxiv", `"arXiv:1901.00001"`, paid_once),
    ("arxiv", `eprint={1901.00001}`, paid_once),
    ("arxiv", "arXiv:\u{a0}1901.00001\u{a0}[cs.LG]", paid_once),
    ("arxiv", "https://doi.org/10.48550/arXiv.1901.00002", paid_twice),
    ("doi", "https://doi.org/10.48550/arXiv.1901.00001", paid_twice),
  )

  first = paper("One", [identifier("arxiv", "1901.00001")])
  with_server(() => {
    expect outcome_of_pair(first, paper("Two", [identifier(scheme, value)])) == outcome
  })
}

test "a placeholder for a DOI is shown and merges nothing, unlike an `other`" {
  (scheme, value, count, sets) = each(("doi", "n/a", 2, "[[0,1]]"), ("other", "kettle", 1, "[[0]]"))
  with_server(() => {
    review = start_review(acid_and_gum, [
      by("ann", paper("One", [identifier(scheme, value)]), [acid]),
      by("bo", paper("Two", [identifier(scheme, value)]), [gum]),
    ])

    report = review.report()
    expect report.int_at("documents.size") == count and report.json_at("covering_sets") == sets
    expect report.text_at("documents.0.citation.identifiers.0.value") == value
  })
}
