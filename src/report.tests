import ./evidence { Find, Identifier, Mapping, NewRuling }
import ./samples {
  acid, amount_inside, amount_outside, amount_overlapping, criteria, descaler, gum,
}
import ./terms { Pot }

type Searcher = ann | bo | cy
type Few = Int where 0 <= it < 5
type Days = Int where -3 <= it <= 1
type Amount = unconfirmed | outside | overlapping | inside

// A ruling on a find for the descaler. `days` is from the cutoff to its publication, and `family`
// is another of the five documents that it says it's an edition of. Without a `title`, it has one
// that no other find has. `label` is the ruling's `family`.
data Sample {
  searcher: Searcher,
  patent: Few,
  family: Few? = none,
  title: Few? = none,
  label: Few? = none,
  cites_patents: Bool = true,
  days: Days = -1,
  has_acid: Bool = false,
  amount: Amount = :unconfirmed,
  has_gum: Bool = false,
}

const announced = descaler.terms()

fn Sample.patents(self) -> List<Int> {
  if @cites_patents { [@patent, @family else @patent] } else { [] }
}

fn Sample.entry(self, id: Int) -> Entry {
  texts: List<Text> = [acid, amount_outside, amount_overlapping, amount_inside, gum]
  is_confirmed = [
    @has_acid,
    @amount is :outside,
    @amount is :overlapping,
    @amount is :inside,
    @has_gum,
  ]
  document = Citation {
    title: match @title {
      some(title) => if id % 2 == 0 { "Descalers, part {title}" } else { "DESCALERS: PART {title}" }
      none => "Edition {id}"
    },
    author: if id % 2 == 0 { "M. Curie" } else { "Curie, M." },
    published: announced.cutoff.plus_days(@days) else panic("that's a date"),
    identifiers: @patents()
      .map(number => Identifier { scheme: :patent, value: "US{number + 1}A{id % 10}" }),
  }

  mappings = texts.map(text => json.decode<Mapping>(text))
  confirmed = List.filled_by(5, at => Size(at)).filter(at => is_confirmed[at])
  sent = NewRuling { confirmed, family: @label.map(label => "Descalers, part {label}") }
  ruling = evidence.rule_on(criteria(announced), Find { document, mappings }, sent)
    else panic("those exist")
  Entry { find: "{id}", searcher: @searcher.name, ruling }
}

// Any of the ways to tie the descaler's features.
data Ties { amount_of_acid: Bool = false, gum_of: Parent? = none }
type Parent = acid | amount

fn Ties.parent(self, feature: Int) -> Int? {
  match feature {
    1 if @amount_of_acid => 0
    2 => @gum_of.map(parent => Int(parent))
    else => none
  }
}

fn report_on(samples: [Sample], pot: Pot = 900, ties: Ties = Ties {}) -> Report {
  features = List.filled_by(3, at => Feature {
    ..announced.features[at],
    of: ties.parent(at).map(parent => copy announced.features[parent].name),
  })

  build(
    Terms { ..announced, pot, features },
    ["ann", "bo", "cy"],
    List.filled_by(samples.size, id => samples[id].entry(id)),
  )
}

test "a report merges editions, and tells covered from overlapped and excluded" {
  Report { findings, excluded } = report_on([
    Sample { searcher: :ann, patent: 0, has_acid: true },
    Sample { searcher: :bo, patent: 0, days: -2, has_acid: true, amount: :overlapping },
    Sample { searcher: :bo, patent: 1, has_gum: true },
    Sample { searcher: :cy, patent: 0, days: 0, amount: :inside },
    Sample { searcher: :cy, patent: 2, amount: :outside },
  ])

  expect findings.documents.map(it => "{it.citation.title} {it.finds.join("+")} {it.reward}")
    == ["Edition 1 0+1 450.00", "Edition 2 2 300.00"]
  expect findings.features[1] == Coverage { name: "amount", covered_by: [], overlapped_by: [0] }
  expect findings.uncovered == ["amount"] and findings.covering_sets == [[0, 1]]
  expect findings.award.payouts.map(it => it.amount) == [150, 600, 0]
  expect findings.award.unawarded == 150
  expect excluded == [
    Exclusion { find: "3", reason: :not_before_cutoff },
    Exclusion { find: "4", reason: :no_support },
  ]
}

test "with no finds, nothing is covered or awarded" {
  findings = report_on([]).findings
  expect findings.uncovered.size == 3 and findings.covering_sets.is_empty()
  expect findings.award.unawarded == 900
}

test "a late find changes nothing" (
  samples: [Sample],
  late: Sample,
  is_on_the_day: Bool,
  ties: Ties,
) {
  with_late = samples + [Sample { ..late, days: if is_on_the_day { 0 } else { 1 } }]
  expect report_on(with_late, ties: ties).findings == report_on(samples, ties: ties).findings
}

test "a duplicate edition changes no payout" (samples: [Sample], sample: Sample, is_first: Bool) {
  original = Sample { ..sample, cites_patents: true }
  once = samples + [original]
  twice = if is_first { [original] + once } else { once + [original] }
  expect report_on(twice).findings.award.payouts.map(it => it.amount)
    == report_on(once).findings.award.payouts.map(it => it.amount)
}

fn payouts(samples: [Sample], pot: Pot, ties: Ties = Ties {}) -> List<Pot> {
  report_on(samples, pot, ties).findings.award.payouts.map(payout => payout.amount)
}

// How another edition differs from a find. It can only lack features and links.
data Reissue { days: Days, keeps_acid: Bool, amount: Amount, keeps_gum: Bool, shares: Shared }
type Shared = title | patent | both

fn Sample.reissued(self, how: Reissue) -> Sample {
  Sample {
    ..self,
    days: how.days,
    has_acid: @has_acid and how.keeps_acid,
    amount: if Int(how.amount) < Int(@amount) { how.amount } else { @amount },
    has_gum: @has_gum and how.keeps_gum,
    title: if how.shares is :patent { none } else { @title },
    label: if how.shares is :patent { none } else { @label },
    cites_patents: how.shares is not :title,
  }
}

// The proof only covers a duplicate that's sealed after its original.
test "an edition with another date, fewer features or less in common changes no payout" (
  samples: [Sample],
  sample: Sample,
  title: Few,
  how: Reissue,
  place: u8,
  pot: Pot,
  ties: Ties,
) {
  original = Sample { ..sample, days: min(sample.days, -1), title, cites_patents: true }
  once = samples[..samples.size / 2] + [original] + samples[samples.size / 2..]
  var twice = copy once
  twice.insert(place % (once.size + 1), original.reissued(how))
  expect payouts(twice, pot, ties) == payouts(once, pot, ties)
}

test "another searcher's edition only takes from those who found that document" {
  first = Sample { searcher: :ann, patent: 0, title: 0, has_acid: true, has_gum: true }
  rival = Sample { searcher: :cy, patent: 1, has_acid: true }
  how = Reissue {
    days: each(-3, -1),
    keeps_acid: true,
    amount: :unconfirmed,
    keeps_gum: false,
    shares: each(Shared.all),
  }

  expect payouts([first, rival], 900) == [450, 0, 150]
  expect payouts([first, rival, Sample { ..first.reissued(how), searcher: :bo }], 900)
    == [375, 75, 150]
}

// A link counts without being confirmed, even if it raises a payout.
test "an edition that links others' documents makes every other document rarer" {
  samples = [
    Sample { searcher: :ann, patent: 0, has_acid: true },
    Sample { searcher: :ann, patent: 1, has_acid: true },
    Sample { searcher: :bo, patent: 2, title: 0, has_acid: true },
    Sample { searcher: :cy, patent: 3, has_acid: true },
  ]

  expect payouts(samples, 900) == [150, 75, 75]
  expect payouts(samples + [Sample { ..samples[0], family: 3, title: 0 }], 900) == [200, 50, 50]
}

test "ties don't change which finds are merged or excluded" (samples: [Sample], ties: Ties) {
  (tied, untied) = (report_on(samples, ties: ties), report_on(samples))
  expect tied.excluded == untied.excluded
  expect tied.findings.documents.map(it => Document { ..it, reward: 0 })
    == untied.findings.documents.map(it => Document { ..it, reward: 0 })
}

// The rest is a plain model, written from README.md's words.

fn Sample.earns(self, feature: Int, needs_cover: Bool) -> Bool {
  @days < 0 and match feature {
    0 => @has_acid
    1 => @amount is :inside or (@amount is :overlapping and not needs_cover)
    else => @has_gum
  }
}

// Returns each sample's document, as the position of the first sample that it's linked to.
fn families(samples: [Sample]) -> List<Int> {
  counted = samples.map(sample => [0, 1, 2].any(feature => sample.earns(feature, false)))
  var family = List.filled_by(samples.size, id => id)
  loop {
    before = copy family
    for i, a in samples {
      for j, b in samples {
        shares_title = a.title is not none and a.title == b.title
        is_linked = (a.label == b.label and (a.label is not none or shares_title))
          or a.patents().any(it => b.patents().has(it))
        if counted[i] and counted[j] and is_linked { family[i] = min(family[i], family[j]) }
      }
    }

    if family == before { return family }
  }
}

// Whether the feature has no parent, or some edition covers the parent and that meets its own tie.
fn Ties.are_met(self, feature: Int, editions: [Sample]) -> Bool {
  parent = @parent(feature) else return true
  editions.any(edition => edition.earns(parent, true)) and @are_met(parent, editions)
}

type Samples = List<Sample> where it.size <= 40

// Every number of documents times every number of finders divides this.
const per_half: i128 = 6 * 5_342_931_457_063_200

test "a report matches the plain model" (samples: Samples, pot: Pot, drawn: Ties) {
  ties = each(Ties {}, drawn)
  findings = report_on(samples, pot, ties).findings
  family = families(samples)
  ids = List.filled_by(samples.size, id => id)
  family_of = findings.documents.map(it => family[it.finds[0].to_int() else panic("an id")])
  var due = List<i128>.filled(4, 0)  // for Ann, Bo, Cy and nobody
  for feature, shown in findings.features {
    is_attached = ids.map(id => {
      ties.are_met(feature, ids.filter(it => family[it] == family[id]).map(it => samples[it]))
    })

    detached = ids.filter(id => samples[id].earns(feature, false) and not is_attached[id])
    expect (shown.detached_in is none) == (ties.parent(feature) is none)
    expect (shown.detached_in else []).is_sorted()
    expect (shown.detached_in else []).map(number => family_of[number]).sorted()
      == Set.of(detached.map(id => family[id])).keys().sorted()

    for needs_cover in [false, true] {
      earners = ids.filter(id => samples[id].earns(feature, needs_cover) and is_attached[id])
      documents = Set.of(earners.map(id => family[id]))
      if documents.is_empty() { due[3] += per_half }
      for document in documents {
        of_document = earners.filter(id => family[id] == document)
        finders = Set.of(of_document.map(id => Int(samples[id].searcher)))
        for finder in finders { due[finder] += per_half / (documents.size * finders.size) }
      }

      listed = if needs_cover { shown.covered_by } else { shown.covered_by + shown.overlapped_by }
      expect listed.map(number => family_of[number]).sorted() == documents.keys().sorted()
      if needs_cover {
        expect findings.uncovered.has(shown.name) == documents.is_empty()
      }
    }

    is_uncovered = findings.uncovered.has(shown.name)
    expect is_uncovered
      or findings.covering_sets.all(set => set.any(it => shown.covered_by.has(it)))
  }

  var cents = due.map(points => Int(points * pot.units / (6 * per_half)))
  in_line = [0, 1, 2, 3].sorted_by(at => -(due[at] * pot.units % (6 * per_half)))
  for at in in_line[..pot.units - cents.sum()] { cents[at] += 1 }

  award = findings.award
  expect award.payouts.map(it => it.amount.units) + [award.unawarded.units] == cents
  expect findings.documents.sum(it => it.reward.units) + award.unawarded.units == pot.units
  for number, document in findings.documents {
    expect document.reward == 0
      or findings.features.any(it => it.covered_by.has(number) or it.overlapped_by.has(number))
  }
}
