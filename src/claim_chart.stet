// A claim chart: for each feature, the passage in each chosen document that discloses it.
part claim_chart_rule

import json { Json }
import ./evidence { Citation, Criterion, Find, ShortText }
import ./ranges { Fit, Range }
import ./report { Coverage, Entry }
import ./terms { Feature, Passage }

const max_documents = 64

// A confirmed mapping. `citation` is its own edition's, as ruled, since that's what `location` is
// in.
pub data Quote {
  passage: Passage,
  location: ShortText?,
  range: Range?,
  converted: Range?,
  fit: Fit,
  find: Text,
  searcher: Text,
  citation: Citation,
}

pub type Status = covered | overlapped | detached | outside | missing

pub data Cell { status: Status, quote: Quote? } where (status is :missing) == (quote is none)

pub data Row { feature: Text, cells: List<Cell> }

pub data Chart is Json {
  is_final: Bool,
  documents: List<Size>,
  rows: List<Row>,
  uncovered: List<Text>,
  covers_claim: Bool,
}

// Reads a list such as "2,0". Returns none unless it has 1 to 64 different numbers, all below
// `document_count`.
pub fn parse_numbers(list: Str, document_count: Size) -> List<Size>? {
  claim if result is some(chosen) {
    1 <= chosen.size <= 64
      and chosen.all_distinct(it => it)
      and chosen.all(it => it < document_count)
  }

  var numbers = List<Size>()
  for digits in list.split(',') {
    number = try Size.of(try digits.to_u64())
    if number >= document_count or numbers.has(number) or numbers.size == max_documents {
      return none
    }

    numbers.push(number)
  }

  numbers
}

table rank(fit: Fit) -> Int {
  :stated or :inside => 0
  :overlapping       => 1
  :outside           => 2
}

// Replaces a feature's quote if the find has a better one. A tie leaves it, so a document's finds
// have to be offered in the order that it lists them.
pub fn offer(edit best: Quote?, criterion: Criterion, entry: Entry, find: Find) {
  claim best == old best or (best is some(quote) and quote.is_from(criterion, entry, find))
  claim is_unbeaten(best, criterion, entry, find)
  claim if old best is some(held) {
    best is some(quote) and (quote == held or held.loses_to(quote.fit, quote.citation))
  }

  name: Str = criterion.feature.name
  citation = entry.ruling.document
  for at, mapping in find.mappings {
    if mapping.feature != name or not entry.ruling.confirmed.has(at) { continue }
    fit = evidence.fit(mapping, criterion) else panic("a find is checked when it's sealed")
    if best is some(held)
        and (rank(held.fit), held.citation.published) <= (rank(fit), citation.published) {
      continue
    }

    best = Quote {
      passage: mapping.passage,
      location: mapping.location,
      range: mapping.range,
      converted: evidence.converted(mapping, criterion),
      fit,
      find: entry.find,
      searcher: entry.searcher,
      citation,
    }
  }
}

// `features` is the report's, and `quotes` has each charted document's best for each of them.
pub fn draw(
  features: [Coverage],
  documents: [Size],
  quotes: [List<Quote?>],
  is_final: Bool,
) -> Chart {
  claim result.documents == documents and result.is_final == is_final
  claim result.agrees_with(features)
  claim every at, row in result.rows {
    every column, it in row.cells { quotes.get(column)?.get(at) == some(it.quote) }
  }

  rows = List.filled_by(features.size, at => Row {
    feature: features[at].name,
    cells: List.filled_by(documents.size, column => {
      cell(features[at], documents[column], quotes[column][at])
    }),
  })

  uncovered = features
    .filter(feature => not documents.any(number => feature.covered_by.has(number)))
    .map(feature => feature.name)
  Chart { is_final, documents, rows, covers_claim: uncovered.is_empty(), uncovered }
}

fn cell(feature: Coverage, document: Size, quote: Quote?) -> Cell {
  status: Status = if feature.covered_by.has(document) {
    :covered
  } else if feature.overlapped_by.has(document) {
    :overlapped
  } else if feature.detached_in is some(detached) and detached.has(document) {
    :detached
  } else if quote is not none {
    :outside
  } else {
    :missing
  }

  Cell { status, quote }
}
