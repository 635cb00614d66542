// Runs the largest contest through the built server, with real sockets and files: 64 features, and
// 100 searchers with 50 finds each. Then it runs the largest chart.
import exec
import json { Json }
import random
import settings
import tasks
import unix
import web

const feature_count = 64
const searcher_count = 100
const finds_each = 50

type Money = Decimal(2)
data Joined is Json { token: Text }
data Saved is Json { id: Text }
data Payout { amount: Money }
data Award is Json { payouts: List<Payout>, unawarded: Money }
data Document { number: Int }

data Report is Json {
  is_final: Bool,
  covers_claim: Bool,
  documents: List<Document>,
  covering_sets: List<List<Int>>,
  award: Award,
}

// Starts the server, and waits until it says that it's ready.
fn start() -> exec.Child {
  program = settings.program("PROGRAM") else panic("PROGRAM isn't set")
  options = exec.Start { output: :pipe, error: :inherit, overrides: exec.any_environment() }
  :started(server) = exec.start(program, options) else panic("the server didn't start")
  if Exec.stream(server, :output)?.next() is none { panic("the server didn't start") }
  server
}

fn join(name: Str) -> web.Client {
  url = settings.url("URL") else panic("URL isn't set")
  guest = web.Client { site: web.site(url) }
  login = json.object().put("name", name).put("password", "a long password").finish()
  token = guest.post_json<Joined>("/join", login).token
  web.Client { ..guest, auth: web.bearer_from_secret(token, url) }
}

type Number = Decimal(6)
data Range { unit: Text, above: Number, below: Number }
data Feature is Json { name: Text, description: Text, range: Range?, of: Text? }
data Mapping is Json { feature: Text, passage: Text, location: Text? = none, range: Range? = none }

fn widest(unit: Str) -> Range {
  Range { unit, above: -1_000_000_000_000, below: 1_000_000_000_000 }
}

// With ties, each feature is an amount in mg/kg, and is tied to the one before it.
fn terms(has_ties: Bool = false) -> Text {
  features = List.filled_by(feature_count, at => Feature {
    name: "f{at}",
    description: "d".repeat(if has_ties { 500 } else { 600 }),  // to just fit in a request
    range: if has_ties { widest("mg/kg") } else { none },
    of: if has_ties and at > 0 { "f{at - 1}" } else { none },
  })

  json.object()
    .put("title", "Largest")
    .put("patent_claim", "c".repeat(20_000))
    .put("features", features)
    .put("cutoff", "2020-06-01")
    .put("pot", 1_000_000_000)
    .finish()
}

// Each find is a different document that has a random few of the features, which is the hardest
// case for the search for sets. A searcher's first find nearly fills a request.
fn find(searcher: Int, number: Int) -> Text {
  var rng = random.new(u64(searcher * finds_each + number))
  passage = "p".repeat(if number == 0 { 4_000 } else { 40 })
  mappings = List.filled_by(16, _ => Mapping { feature: "f{rng.below(feature_count)}", passage })
  document = json.object()
    .put("title", "Document {searcher} {number}")
    .put("author", "Curie")
    .put("published", "2019-01-01")

  json.object().object("document", document).put("mappings", mappings).finish()
}

// Fills a text with a character that takes six bytes in JSON.
fn longest(start: Str, size: Size) -> Text { start + "\u{1}".repeat(size - start.size) }

data Identifier is Json { scheme: Text, value: Text }

// Returns an edition of the document that shows one feature, with every text as long as it can be,
// and a range that has to be converted.
fn long_find(document: Int, feature: Int) -> Text {
  identifiers =
    List.filled_by(16, at => Identifier { scheme: "other", value: longest("{document} {at}", 200) })
  citation = json.object()
    .put("title", longest("{document}", 500))
    .put("author", longest("Curie", 200))
    .put("published", "2019-01-01")
    .put("identifiers", identifiers)

  mapping = Mapping {
    feature: "f{feature}",
    passage: longest("p", 4_000),
    location: longest("l", 200),
    range: widest("ppm"),
  }

  json.object().object("document", citation).put("mappings", [mapping]).finish()
}

data Quote { converted: Range? }
data Cell { status: Text, quote: Quote? }
data Row { cells: List<Cell> }
data Chart is Json { rows: List<Row>, covers_claim: Bool }

// Charts 64 documents, each with an edition for every feature. The reply has 200 MB, and it's asked
// for three times at once, since one that holds up its core for long gets 500.
fn run_largest_chart(examiner: web.Client, searchers: [web.Client]) {
  contest = examiner.post_json<Saved>("/contests", terms(has_ties: true)).id
  for at in 0..searcher_count {
    _ = examiner.post_json<Saved>(
      "/contests/{contest}/searchers",
      json.object().put("name", "searcher{at}").finish(),
    )
  }

  finds = tasks.map_index(64, document => List.filled_by(feature_count, feature => {
    searcher = searchers[(document * feature_count + feature) % searcher_count]
    searcher.post_json<Saved>("/contests/{contest}/finds", long_find(document, feature)).id
  }))

  _ = examiner.post_json<Saved>("/contests/{contest}/close", `{}`)
  _ = tasks.map_index(64, document => {
    call = web.Request { method: "PUT", body: :json(`{"confirmed":[0]}`) }
    for id in finds[document] {
      _ = examiner.request("/contests/{contest}/finds/{id}/ruling", call)
    }
  })

  numbers = List.filled_by(64, number => "{number}").join(",")
  _ = tasks.map_index(3, _ => {
    reply = examiner.request("/contests/{contest}/chart?documents={numbers}", web.Request {
      max_body: 256 << 20,
      timeout: 30s,
    })

    chart = json.decode<Chart>(reply.body)
    covered = chart.rows.sum(row => row.cells.count(cell => cell.status == "covered"))
    if covered != 64 * feature_count or not chart.covers_claim { panic("the chart isn't full") }
    if not chart.rows.all(row => row.cells.all(cell => cell.quote?.converted == widest("mg/kg"))) {
      panic("a range wasn't converted")
    }
  })
}

fn main() {
  var server = start()
  examiner = join("examiner")
  contest = examiner.post_json<Saved>("/contests", terms()).id
  searchers = List.filled_by(searcher_count, at => join("searcher{at}"))
  finds = tasks.map_index(searcher_count, at => {
    invitation = json.object().put("name", "searcher{at}").finish()
    _ = examiner.post_json<Saved>("/contests/{contest}/searchers", invitation)
    List.filled_by(finds_each, number => {
      searchers[at].post_json<Saved>("/contests/{contest}/finds", find(at, number)).id
    })
  })

  _ = examiner.post_json<Saved>("/contests/{contest}/close", `{}`)
  confirmed = List.filled_by(16, at => at)
  _ = tasks.map_index(searcher_count, at => {
    for id in finds[at] {
      // Half of the finds have a label of their own, as long as one can be.
      family = if at % 2 == 0 { id.pad_end(200, 'k') } else { "" }
      ruling = json.object().put("confirmed", confirmed).put("family", family).finish()
      call = web.Request { method: "PUT", body: :json(ruling) }
      _ = examiner.request("/contests/{contest}/finds/{id}/ruling", call)
    }
  })

  draft = examiner.get_json<Report>("/contests/{contest}/report")
  award = examiner.post_json<Award>("/contests/{contest}/settle", `{}`)
  if award != draft.award { panic("the award isn't the draft's") }
  if award.payouts.sum(payout => payout.amount) != 1_000_000_000 or award.unawarded != 0 {
    panic("the pot wasn't paid out")
  }

  // The report is really on the disk.
  _ = exec.stop(server, :kill, 0s)
  server = start()
  report = searchers[0].get_json<Report>("/contests/{contest}/report")
  if report != (Report { ..draft, is_final: true }) { panic("the final report isn't the draft") }
  if report.documents.size != searcher_count * finds_each { panic("documents are missing") }
  if not report.covers_claim or report.covering_sets.is_empty() { panic("the claim isn't covered") }

  if not examiner.get_json<Chart>("/contests/{contest}/chart").covers_claim {
    panic("the chart of a covering set doesn't cover the claim")
  }

  run_largest_chart(examiner, searchers)

  // On Windows, :term is a kill.
  stopped = exec.stop(server, :term, 10s)
  if stopped is not :exited(0) and Process.system() is not :windows {
    panic("the server didn't stop cleanly")
  }
}
