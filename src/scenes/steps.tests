// The steps that the scenes share. `seal`, `close` and `settle` expect to succeed, so a test of a
// refusal calls their route itself.
import json
import server/scenarios { Reply, TestClient, anonymous, as_user, kill, start, wait }
import ../ranges { Range }
import ../samples {
  ContestBody, acid, amount_inside, amount_overlapping, descaler, find_body, gum, measured, paper,
  tied_descaler,
}

// The server

// This is a crash, so only what was saved outlasts it.
pub fn restart(settings: [Text] = []) {
  kill()
  start(settings)
}

// Accounts

pub fn credentials(name: Str) -> Text { "name={name}&password={name}+password" }

pub fn sign_up(name: Str) -> TestClient {
  as_user(name).with_login(anonymous().post("/join", credentials(name), :form))
}

pub fn log_in(name: Str) -> TestClient {
  as_user(name).with_login(anonymous().post("/login", credentials(name), :form))
}

// The steps of a contest. `path` is a contest's, and `find` is a find's.

pub fn create(examiner: TestClient, body: ContestBody) -> Reply {
  examiner.post("/contests", body.json())
}

pub fn invite(examiner: TestClient, path: Str, name: Str) -> Reply {
  examiner.post("{path}/searchers", json.object().put("name", name).finish())
}

// Returns the new find's path.
pub fn seal(searcher: TestClient, path: Str, document: Str, mappings: [Text]) -> Text {
  reply = searcher.post("{path}/finds", find_body(document, mappings))
  expect reply.status() == 201
  "{path}/finds/{reply.text_at("id")}"
}

pub fn close(examiner: TestClient, path: Str) {
  expect examiner.post("{path}/close", "").status() == 200
}

pub fn rule(
  examiner: TestClient,
  find: Str,
  confirmed: [Int],
  document: Str? = none,
  family: Str? = none,
  note: Str? = none,
) -> Reply {
  var fields = json.object().ints("confirmed", confirmed)
  if document is some(citation) { fields = fields.raw("document", citation) }
  if family is some(label) { fields = fields.put("family", label) }
  if note is some(text) { fields = fields.put("note", text) }
  examiner.put("{find}/ruling", fields.finish())
}

// Returns the award.
pub fn settle(examiner: TestClient, path: Str) -> Reply {
  reply = examiner.post("{path}/settle", "")
  expect reply.status() == 200
  reply
}

// Contests that are under way

// A contest at `path`, which Eve examines and Ann and Bo search in. `finds` has the paths of the
// finds that it was started with, in the order that they were sealed.
pub data Cast {
  path: Text,
  eve: TestClient,
  ann: TestClient,
  bo: TestClient,
  finds: List<Text> = [],
}

// Returns an open contest with no finds.
pub fn start_contest(body: ContestBody = descaler) -> Cast {
  (eve, ann, bo) = (sign_up("eve"), sign_up("ann"), sign_up("bo"))
  path = "/contests/{create(eve, body).text_at("id")}"
  for name in ["bo", "ann"] { expect invite(eve, path, name).status() == 200 }
  Cast { path, eve, ann, bo }
}

pub data Sealed { searcher: Text, document: Text, mappings: List<Text> }

pub fn by(searcher: Str, document: Str, mappings: [Text]) -> Sealed {
  Sealed { searcher, document, mappings }
}

// Returns a closed contest, in which Cy usually searches too. The finds are sealed a second apart,
// and Eve confirms every mapping.
pub fn start_review(body: ContestBody, sealed: [Sealed], invites_cy: Bool = true) -> Cast {
  Cast { path, eve, ann, bo, .. } = start_contest(body)
  cy = sign_up("cy")
  if invites_cy { expect invite(eve, path, "cy").status() == 200 }
  finds = sealed.map(find => {
    wait(1s)
    searcher =
      [ann, bo, cy].first_where(it => it.name == find.searcher) else panic("that's a searcher")
    seal(searcher, path, find.document, find.mappings)
  })

  close(eve, path)
  for at, find in finds {
    expect rule(eve, find, List.filled_by(sealed[at].mappings.size, i => i)).status() == 200
  }

  Cast { path, eve, ann, bo, finds }
}

// Reviews of the tied descaler, for the scenes on ties and charts

pub fn vinegar_and_lemonade(body: ContestBody = tied_descaler) -> Cast {
  start_review(body, [
    by("ann", paper("Vinegar"), [amount_inside, gum]),
    by("bo", paper("Lemonade"), [acid]),
  ])
}

pub fn two_kettles_and_vinegar() -> Cast {
  start_review(tied_descaler, [
    by("ann", paper("Kettle"), [amount_inside]),
    by("bo", paper("Kettle", published: "2012-01-01"), [acid]),
    by("cy", paper("Vinegar"), [amount_inside, gum]),
  ])
}

pub fn amounts_that_miss() -> Cast {
  start_review(tied_descaler, [
    by("ann", paper("One"), [acid, amount_overlapping]),
    by("bo", paper("Two"), [acid, measured("amount", `"min":6,"max":8`)]),
    by("cy", paper("Three"), [amount_overlapping]),
  ])
}

// What a contest shows

pub fn Cast.report(self) -> Reply { @eve.get("{@path}/report") }

pub fn Cast.chart(self, query: Str = "") -> Reply { @eve.get("{@path}/chart{query}") }

// Returns what each searcher would get, in the order of their names, and then what's unawarded.
pub fn Cast.award(self) -> Text {
  report = @report()
  count = report.int_at("award.payouts.size")
  payouts = List.filled_by(count, at => report.json_at("award.payouts.{at}.amount"))
  "{payouts.join(" ")} {report.json_at("award.unawarded")}"
}

// Returns the finders of each document, and the covering sets.
pub fn Cast.documents(self) -> Text {
  report = @report()
  finders =
    List.filled_by(report.int_at("documents.size"), at => report.json_at("documents.{at}.finders"))
  "{finders.join(" ")} in {report.json_at("covering_sets")}"
}

// Returns a line for each of a chart's rows, with its feature and its cells' statuses.
pub fn cell_statuses(chart: Reply) -> List<Text> {
  List.filled_by(chart.int_at("rows.size"), row => {
    cells = List.filled_by(chart.int_at("rows.{row}.cells.size"), column => {
      chart.text_at("rows.{row}.cells.{column}.status")
    })

    "{chart.text_at("rows.{row}.feature")}: {cells.join(" ")}"
  })
}

pub fn range_at(reply: Reply, path: Str) -> Range { json.decode<Range>(reply.json_at(path)) }
