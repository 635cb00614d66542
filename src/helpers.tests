// Helpers for the tests that call the server.
import json
import server/scenarios { Reply, TestClient, anonymous, as_user, wait }
import ./samples { ContestBody, acid_and_gum, descaler, find_body }

pub fn sign_up(name: Str) -> TestClient {
  as_user(name).with_login(anonymous().post("/join", "name={name}&password={name}+password", :form))
}

pub fn log_in(name: Str) -> TestClient {
  as_user(name)
    .with_login(anonymous().post("/login", "name={name}&password={name}+password", :form))
}

// A contest at `path`, with Eve as its examiner and Ann and Bo as its searchers.
pub data Cast { path: Text, eve: TestClient, ann: TestClient, bo: TestClient }

pub fn create(examiner: TestClient, body: ContestBody) -> Reply {
  examiner.post("/contests", body.json())
}

pub fn start_contest(body: ContestBody = descaler) -> Cast {
  (eve, ann, bo) = (sign_up("eve"), sign_up("ann"), sign_up("bo"))
  path = "/contests/{create(eve, body).text_at("id")}"
  for name in ["bo", "ann"] { expect invite(eve, path, name).status() == 200 }
  Cast { path, eve, ann, bo }
}

pub fn invite(examiner: TestClient, path: Str, name: Str) -> Reply {
  examiner.post("{path}/searchers", json.object().put("name", name).finish())
}

// Returns the new find's path.
pub fn seal(searcher: TestClient, path: Str, document: Str, mappings: [Text]) -> Text {
  reply = searcher.post("{path}/finds", find_body(document, mappings))
  expect reply.status() == 201
  "{path}/finds/{reply.text_at("id")}"
}

pub fn confirm(examiner: TestClient, find: Str, positions: [Int]) -> Reply {
  examiner.put("{find}/ruling", `{"confirmed":` + "{positions}" + "}")
}

// A closed contest. `finds` has their paths, in the order that they were sealed.
pub data Review { path: Text, eve: TestClient, finds: List<Text> }

// Each find is a searcher's name, a citation and one mapping for acid or gum, which Eve confirms.
pub fn start_review(sealed: [(Str, Text, Str)]) -> Review {
  review_of(acid_and_gum, sealed.map(((name, document, mapping)) => by(name, document, [mapping])))
}

pub data Sealed { searcher: Text, document: Text, mappings: List<Text> }

pub fn by(searcher: Str, document: Str, mappings: [Text]) -> Sealed {
  Sealed { searcher, document, mappings }
}

// Ann, Bo and Cy are invited to the contest that `body` creates, and Eve confirms every mapping.
pub fn review_of(body: ContestBody, sealed: [Sealed]) -> Review {
  Cast { path, eve, ann, bo } = start_contest(body)
  cy = sign_up("cy")
  expect invite(eve, path, "cy").status() == 200
  finds = sealed.map(find => {
    wait(1s)
    searcher =
      [ann, bo, cy].first_where(it => it.name == find.searcher) else panic("that's a searcher")
    seal(searcher, path, find.document, find.mappings)
  })

  expect eve.post("{path}/close", "").status() == 200
  for at, find in finds {
    expect confirm(eve, find, List.filled_by(sealed[at].mappings.size, i => i)).status() == 200
  }

  Review { path, eve, finds }
}

// Confirms a find's mapping again. `fields` is the rest of the ruling's JSON.
pub fn Review.rule(self, at: Size, fields: Str) -> Reply {
  @eve.put("{@finds[at]}/ruling", `{"confirmed":[0],` + fields + "}")
}

pub fn Review.correct(self, at: Size, document: Str) {
  expect @rule(at, `"document":` + document).status() == 200
}

pub fn Review.report(self) -> Reply { @eve.get("{@path}/report") }

// Returns what Ann, Bo and Cy would get.
pub fn Review.payouts(self) -> List<Text> {
  report = @report()
  List.filled_by(3, at => report.json_at("award.payouts.{at}.amount"))
}
