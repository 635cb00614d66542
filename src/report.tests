import ./evidence { Identifier, Mapping }
import ./helpers { acid, amount, descaler, gum }

type Searcher = ann | bo | cy
type Few = Int where 0 <= it < 5
type Days = Int where -3 <= it <= 1
type Amount = unconfirmed | outside | overlapping | inside

// A ruling on a find for the descaler. `days` is from the cutoff to its publication, and `family`
// is another of the five documents that it says it's an edition of.
data Sample {
  searcher: Searcher,
  patent: Few,
  family: Few? = none,
  days: Days = -1,
  has_acid: Bool = false,
  amount: Amount = :unconfirmed,
  has_gum: Bool = false,
}

const announced: Terms = json.decode<Terms>(descaler()) catch _ { panic("those terms are valid") }

fn Sample.patents(self) -> List<Int> { [@patent, @family else @patent] }

fn Sample.entry(self, id: Int) -> Entry {
  texts: List<Text> = [acid, amount(6, 9), amount(4, 9), amount(3, 4), gum]
  is_confirmed = [
    @has_acid,
    @amount is :outside,
    @amount is :overlapping,
    @amount is :inside,
    @has_gum,
  ]
  document = Citation {
    title: "Edition {id}",
    author: "Curie",
    published: announced.cutoff.plus_days(@days) else panic("that's a date"),
    identifiers: @patents()
      .map(number => Identifier { scheme: :patent, value: "US{number + 1}A{id % 10}" }),
  }

  mappings = texts.map(text => json.decode<Mapping>(text))
  confirmed = List.filled_by(5, at => Size(at)).filter(at => is_confirmed[at])
  ruling =
    evidence.rule_on(announced.features, mappings, confirmed, document) else panic("those exist")
  Entry { find: "{id}", searcher: @searcher.name, ruling }
}

fn report_on(samples: [Sample]) -> Report {
  build(announced, ["ann", "bo", "cy"], List.filled_by(samples.size, id => samples[id].entry(id)))
}

test "a report merges editions, and tells covered from overlapped and excluded" {
  Report { findings, excluded } = report_on([
    Sample { searcher: :ann, patent: 0, has_acid: true },
    Sample { searcher: :bo, patent: 0, days: -2, has_acid: true, amount: :overlapping },
    Sample { searcher: :bo, patent: 1, has_gum: true },
    Sample { searcher: :cy, patent: 0, days: 0, amount: :inside },
    Sample { searcher: :cy, patent: 2, amount: :outside },
  ])

  expect findings.documents.map(it => "{it.citation.title} {it.finds.join("+")} {it.reward}")
    == ["Edition 1 0+1 450.00", "Edition 2 2 300.00"]
  expect findings.features[1] == Coverage { name: "amount", covered_by: [], overlapped_by: [0] }
  expect findings.uncovered == ["amount"] and findings.covering_sets == [[0, 1]]
  expect findings.award.payouts.map(it => it.amount) == [150, 600, 0]
  expect findings.award.unawarded == 150
  expect excluded == [
    Exclusion { find: "3", reason: :not_before_cutoff },
    Exclusion { find: "4", reason: :no_support },
  ]
}

test "with no finds, nothing is covered or awarded" {
  findings = report_on([]).findings
  expect findings.uncovered.size == 3 and findings.covering_sets.is_empty()
  expect findings.award.unawarded == 900
}

test "a late find changes nothing" (samples: [Sample], late: Sample, is_on_the_day: Bool) {
  with_late = samples + [Sample { ..late, days: if is_on_the_day { 0 } else { 1 } }]
  expect report_on(with_late).findings == report_on(samples).findings
}

test "a duplicate edition changes no payout" (samples: [Sample], original: Sample, is_first: Bool) {
  once = samples + [original]
  twice = if is_first { [original] + once } else { once + [original] }
  expect report_on(twice).findings.award.payouts.map(it => it.amount)
    == report_on(once).findings.award.payouts.map(it => it.amount)
}

// The rest is a plain model, written from README.md's words.

fn Sample.earns(self, feature: Int, needs_cover: Bool) -> Bool {
  @days < 0 and match feature {
    0 => @has_acid
    1 => @amount is :inside or (@amount is :overlapping and not needs_cover)
    else => @has_gum
  }
}

// Returns the lowest patent that the samples link to this one.
fn family_of(patent: Int, samples: [Sample]) -> Int {
  var family = Set.of([patent])
  for _ in 0..5 {
    for sample in samples {
      counts = [0, 1, 2].any(feature => sample.earns(feature, false))
      if counts and sample.patents().any(it => family.has(it)) { family.extend(sample.patents()) }
    }
  }

  family.keys().min() else panic("it has its own patent")
}

test "a report matches the plain model" (samples: [Sample]) {
  findings = report_on(samples).findings
  var due = [0.0; 3], unawarded = 0.0
  for feature, shown in findings.features {
    for needs_cover in [false, true] {
      earners = samples.filter(sample => sample.earns(feature, needs_cover))
      documents = Set.of(earners.map(sample => family_of(sample.patent, samples)))
      if documents.is_empty() { unawarded += 150 }
      for document in documents {
        of_document = earners.filter(sample => family_of(sample.patent, samples) == document)
        finders = Set.of(of_document.map(sample => Int(sample.searcher)))
        for finder in finders { due[finder] += 150 / F64(documents.size * finders.size) }
      }

      listed = if needs_cover { shown.covered_by } else { shown.covered_by + shown.overlapped_by }
      cited = listed.map(number => findings.documents[number].finds[0].to_int() else panic("an id"))
      expect cited.map(id => family_of(samples[id].patent, samples)).sorted()
        == documents.keys().sorted()
      if needs_cover {
        expect findings.uncovered.has(shown.name) == documents.is_empty()
      }
    }

    is_uncovered = findings.uncovered.has(shown.name)
    expect is_uncovered
      or findings.covering_sets.all(set => set.any(it => shown.covered_by.has(it)))
  }

  award = findings.award
  expect F64(award.unawarded.units) == 100 * unawarded
  for at, payout in award.payouts { expect (F64(payout.amount.units) - 100 * due[at]).abs() < 1 }
  expect findings.documents.sum(it => it.reward.units) + award.unawarded.units == 90_000
}
