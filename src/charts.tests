import json
import server/private_rows { Private }
import ./claim_chart { Status }
import ./evidence { Citation, Correction, Find, Mapping, NewRuling }
import ./ranges { Fit, Range }
import ./samples {
  acid, amount_inside, amount_outside, amount_overlapping, criteria, gum, paper, tied_descaler,
}
import ./schedule { Contest }
import ./state { Seat }

// What a mapping says: a feature with no range, or an amount with that fit.
table Kind    | feature: Int | fit: Fit     | place: Int {
  acid        | 0            | :stated      | 0
  inside      | 1            | :inside      | 0
  overlapping | 1            | :overlapping | 1
  outside     | 1            | :outside     | 2
  gum         | 2            | :stated      | 0
}

// How many of each unit make 1 wt%.
const units: List<(Text, Int)> = [
  ("wt%", 1),
  ("g/kg", 10),
  ("ppm", 10_000),
  ("mg/kg", 10_000),
  ("ppb", 10_000_000),
]

type UnitNumber = Int where 0 <= it < 5

data Passage { kind: Kind, is_confirmed: Bool = true, unit: UnitNumber = 0 }
type Passages = List<Passage> where 1 <= it.size <= 6
type Few = Int where 0 <= it < 3

// A find for the tied descaler. The examiner rules that it's from `year`, of which the last is
// late.
data Sample { is_anns: Bool = true, title: Few, year: Few = 0, passages: Passages }
type Samples = List<Sample> where it.size <= 10

const dates: List<Text> = ["2011-03-02", "2020-05-31", "2020-06-01"]

fn Sample.citation(self, year: Int) -> Citation {
  json.decode<Citation>(paper("Part {@title}", published: dates[year]))
}

fn Sample.searcher(self) -> Str {
  if @is_anns { "ann" } else { "bo" }
}

// Returns the mapping with any amount in wt%.
fn Kind.mapping(self) -> Mapping {
  texts: List<Text> = [acid, amount_inside, amount_overlapping, amount_outside, gum]
  json.decode<Mapping>(texts[Int(self)])
}

fn Passage.range(self) -> Range? {
  Range { min, max, .. } = try @kind.mapping().range
  (unit, count) = units[@unit]
  Range { unit, min: (try min) * count, max: (try max) * count }
}

fn Sample.find(self, id: Int) -> Find {
  mappings = List.filled_by(@passages.size, at => Mapping {
    ..@passages[at].kind.mapping(),
    passage: "passage {at} of find {id}",
    range: @passages[at].range(),
  })

  // The searcher's own date is never the one that was ruled.
  Find { document: @citation((@year + 1) % 3), mappings }
}

// Eve has closed the contest "c", and ruled on each find. A find's id is its position.
fn ruled(samples: [Sample]) -> State {
  terms = tied_descaler.terms()
  var state = State {}
  state.contests.put("c", Contest { examiner: "eve" }.closed())
  state.terms.put("c", Private("c", terms))
  for name in ["eve", "ann", "bo"] { state.seats.put(("c", name), Private("c", Seat { name })) }
  for id, sample in samples {
    find = sample.find(id)
    positions = List.filled_by(sample.passages.size, at => Size(at)).reversed()
    confirmed = positions.filter(at => sample.passages[at].is_confirmed)
    Citation { title, author, published, .. } = sample.citation(sample.year)
    sent = NewRuling { confirmed, document: Correction { title, author, published } }
    ruling = evidence.rule_on(criteria(terms), find, sent) else panic("those exist")
    state.finds.put(("c", "{id}"), Private(sample.searcher(), find))
    state.rulings.put(("c", "{id}"), Private("c", ruling))
  }

  state
}

// Returns the report, and the chart of all its documents.
fn charted(state: State) -> (ReportResponse, Chart) {
  report = settlement.shown_to(state, "bo", "c")
  numbers = report.findings.value.documents.map(document => document.number)
  (report, describe(state, access.viewer_for(state, "bo", "c"), report, numbers))
}

// The model is written from README.md's and NOTES.md's words, and only asks the report which finds
// are a document.
test "a chart matches the plain model" (samples: Samples) {
  (report, drawn) = charted(ruled(samples))
  findings = report.findings.value
  expect drawn.uncovered == findings.uncovered and drawn.covers_claim == report.covers_claim

  for column, document in findings.documents {
    for feature, row in drawn.rows {
      // These sort by fit, date, the document's order and then the find's.
      var candidates = List<(Int, Int, Int, Int, Int)>()
      for listed, name in document.finds {
        id = name.to_int() else panic("an id")
        for at, passage in samples[id].passages {
          if passage.is_confirmed and passage.kind.feature == feature {
            candidates.push((passage.kind.place, samples[id].year, listed, at, id))
          }
        }
      }

      cell = row.cells[column]
      (place, year, _, at, id) = candidates.min() else {
        expect cell.status is :missing and cell.quote is none
        continue
      }

      is_detached = feature == 1 and drawn.rows[0].cells[column].status is not :covered
      expected: Status = match place {
        2 => :outside
        _ if is_detached => :detached
        1 => :overlapped
        else => :covered
      }

      (mapping, quoted) = (samples[id].find(id).mappings[at], samples[id].passages[at])
      expect cell.status == expected and year < 2
      expect cell.quote == Quote {
        passage: "passage {at} of find {id}",
        location: mapping.location,
        range: mapping.range,
        converted: if quoted.unit == 0 { none } else { quoted.kind.mapping().range },
        fit: quoted.kind.fit,
        find: "{id}",
        searcher: samples[id].searcher(),
        citation: samples[id].citation(year),
      }
    }
  }
}

test "a final report is charted as it was settled, even if its finds would now be merged" {
  first = Sample { title: 0, passages: [Passage { kind: :gum }] }
  second = Sample { title: 0, passages: [Passage { kind: :acid }] }
  var state = ruled([first, second])
  expect charted(state).1.documents == [0]

  // An earlier release took them for two documents.
  apart = settlement.shown_to(ruled([first, Sample { ..second, title: 1 }]), "bo", "c")
  state.reports.put("c", Private("c", report.Report {
    findings: apart.findings.value,
    excluded: [],
  }))

  state.contests.put("c", Contest { ..Contest { examiner: "eve" }.closed(), phase: :settled })

  (_, drawn) = charted(state)
  expect drawn.is_final and drawn.documents == [0, 1]
  expect drawn.rows[0].cells.map(cell => cell.status) == [:missing, :covered]
  expect drawn.rows[2].cells.map(cell => cell.status) == [:covered, :missing]
}
