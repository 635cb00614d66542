// The route that charts a report's documents against the claim.
import error
import server/http { Request, Response, SignedIn }
import server/verbs { Verbs }
import ./access { Viewer }
import ./claim_chart { Chart, Quote }
import ./report { Document, Findings }
import ./settlement { ReportResponse }
import ./state { State, database }
import ./terms { Terms }

pub fn add_routes(edit router: http.Router<Text>) {
  // The largest chart has 4,096 quotes, which take 200 MB as JSON. Without `slow`, its read could
  // only go past the CPU limit on an idle core.
  router.with(http.Options { memory: 512 << 20, slow: :finish }, group => {
    group.read("GET /contests/:contest/chart", show)
  })
}

// `documents` is like "2,0". An empty one is refused, and isn't taken to be left out.
pub data Choice { documents: Text? = none }
pub Choice is http.Query { null_is_none = false }

fn show(
  caller: SignedIn<Text>,
  request: Request,
  contest: Str,
  choice: http.Later<Choice>,
) -> Response {
  // The largest chart takes too long to encode anywhere but in the read, which lets others run. Its
  // body is shared, or else it would be copied out of the read in one step that holds up the core.
  database.read(request, state => {
    http.json_of(200, shown_to(state, caller.id, contest, choice)).shared()
  })
}

// It's drawn from the report that the member would be shown, and so it's refused whenever that is.
pub fn shown_to(state: State, member_id: Str, contest: Str, choice: http.Later<Choice>) -> Chart {
  claim if succeeds {
    settlement.shown_to(state, member_id, contest) returns shown
      and result.is_final == shown.is_final
      and result.agrees_with(shown.findings.value.features)
  }

  viewer = access.viewer_for(state, member_id, contest)
  report = settlement.describe(state, viewer)
  describe(state, viewer, report, chosen(report.findings.value, choice.read()))
}

fn describe(state: State, viewer: Viewer, report: ReportResponse, numbers: [Size]) -> Chart {
  claim result.documents == numbers and result.is_final == report.is_final
  claim result.agrees_with(report.findings.value.features)
  claim access.stored_terms(state, viewer) is some(stored) and every at, row in result.rows {
    every column, cell in row.cells {
      report.findings.value.documents.get(numbers[column]) is some(document)
        and is_best_quote(cell.quote, state, viewer, stored, at, document.finds)
    }
  }

  findings = report.findings.value
  terms = access.terms(state, viewer)
  quotes = numbers.map(number => quotes_in(state, viewer, terms, findings.documents[number]))
  claim_chart.draw(findings.features, numbers, quotes, report.is_final)
}

fn chosen(findings: Findings, choice: Choice) -> List<Size> {
  list = choice.documents else return findings.covering_sets.first() else []
  error.check_field(
    "documents",
    claim_chart.parse_numbers(list, findings.documents.size),
    "must be 1 to 64 different numbers of the report's documents, with commas between them",
  )
}

// Returns the document's best quote for each feature. It reads one find at a time, since a document
// may have more of them than fit in a request's memory.
fn quotes_in(state: State, viewer: Viewer, terms: Terms, document: Document) -> List<Quote?> {
  claim result.size == terms.features.size
  claim every at, best in result {
    is_best_quote(best, state, viewer, terms, at, document.finds)
  }

  var quotes = List<Quote?>.filled(terms.features.size, none)
  for done, id in document.finds {
    invariant quotes.size == terms.features.size
    invariant every at, best in quotes {
      is_best_quote(best, state, viewer, terms, at, document.finds[..done])
    }

    entry = access.entry(state, viewer, id)
    if not entry.ruling.document.is_before(terms.cutoff) { panic("a report lists no late edition") }
    (_, find) = access.read_find(state, viewer, id) else panic("a report's finds are unsealed")
    prove access.stored_entry(state, viewer, id) == entry
      and access.stored_find(state, viewer, id) == find
    for at, feature in terms.features {
      invariant quotes.size == terms.features.size
      invariant every i in 0..at {
        is_best_quote(quotes[i], state, viewer, terms, i, document.finds[..done + 1])
      }

      invariant every i in at..quotes.size {
        is_best_quote(quotes[i], state, viewer, terms, i, document.finds[..done])
      }

      claim_chart.offer(edit quotes[at], viewer.contest.criterion(feature), entry, find)
    }
  }

  quotes
}

// Whether `best` is the best of these stored finds' confirmed mappings for a feature, or none if
// they have none. It has to be from an edition that was ruled to be before the cutoff.
spec fn is_best_quote(
  best: Quote?,
  state: State,
  viewer: Viewer,
  terms: Terms,
  at: Int,
  finds: [Text],
) -> Bool {
  feature = terms.features.get(at) else return false
  criterion = viewer.contest.criterion(feature)
  is_genuine = if best is some(quote) {
    finds.has(quote.find)
      and access.stored_entry(state, viewer, quote.find) is some(entry)
      and access.stored_find(state, viewer, quote.find) is some(find)
      and quote.is_from(criterion, entry, find)
      and quote.citation.published < terms.cutoff
  } else {
    true
  }

  is_genuine and every id in finds {
    access.stored_entry(state, viewer, id) is some(entry)
      and access.stored_find(state, viewer, id) is some(find)
      and claim_chart.is_unbeaten(best, criterion, entry, find)
  }
}
