// The order in which finds and contests are listed.
import tasks
import server/scenarios { TestClient, move_clock }
import ../main { with_server }
import ../samples { ContestBody, acid, acid_and_gum, descaler, paper }
import ./steps { Cast, close, create, invite, restart, rule, seal, sign_up, start_contest }

with scenarios

// Returns the titles of the finds that the member is shown, from all the pages.
fn listed_titles(member: TestClient, path: Str, limit: Int = 200) -> List<Text> {
  var titles = List<Text>(), from = ""
  loop {
    page = member.get("{path}/finds?limit={limit}&from={from}")
    for at in 0..page.int_at("finds.size") {
      titles.push(page.text_at("finds.{at}.document.title"))
    }

    if page.json_at("next") == "null" { return titles }
    from = page.text_at("next")
  }
}

// A request takes a little time, so this sets the server's clock back by as long as `step` took.
fn in_no_time<R>(step: fn() -> R) -> R {
  began = Clock.now()
  result = step()
  move_clock(began - Clock.now())
  result
}

test "finds that are sealed in one millisecond are listed and numbered in that order" {
  titles = List.filled_by(50, at => "Part {at}")
  with_server(() => {
    Cast { path, eve, ann, .. } = start_contest()
    finds = titles.map(title => in_no_time(() => seal(ann, path, paper(title), [acid])))
    for step in ["restart", "close", "rule"] {
      for limit in [50, 7] { expect listed_titles(ann, path, limit) == titles }
      match step {
        "restart" => restart()
        "close" => close(eve, path)
        else => for find in finds { expect rule(eve, find, [0]).status() == 200 }
      }
    }

    report = ann.get("{path}/report")
    for at, title in titles {
      expect report.text_at("documents.{at}.citation.title") == title
    }
  })
}

type Step = nothing | ann_withdraws | next_millisecond | clock_set_back | restart
type Steps = List<Step> where it.size <= 12

// Ann and Bo both seal a find at once, before each step and after the last.
test "each searcher's finds stay in the order that they were sealed, whatever comes between" (
  steps: Steps,
) {
  with_server(() => {
    Cast { path, eve, ann, bo, .. } = start_contest()
    searchers = [ann, bo]
    var sealed: List<List<Text>> = [[], []]
    for at, step in steps + [Step.nothing] {
      in_no_time(() => {
        titles = searchers.map(it => "{it.name} {at}")
        finds = tasks.map_index(2, i => seal(searchers[i], path, paper(titles[i]), [acid]))
        for i, title in titles { sealed[i].push(title) }
        match step {
          :nothing => {}
          :ann_withdraws => {
            expect ann.delete(finds[0]).status() == 204
            _ = sealed[0].pop()
          }
          :next_millisecond => move_clock(1ms)
          :clock_set_back => move_clock(-1s)
          :restart => restart()
        }
      })
    }

    for i, it in searchers { expect listed_titles(it, path) == sealed[i] }

    close(eve, path)
    unsealed = listed_titles(eve, path, 7)
    for i, it in searchers {
      expect unsealed.filter(title => title.starts_with(it.name)) == sealed[i]
    }
  })
}

test "an examiner's contests are listed newest first, even from one millisecond" {
  with_server(() => {
    eve = sign_up("eve")
    ids = List.filled_by(10, _ => in_no_time(() => create(eve, descaler).text_at("id")))
    listed = eve.get("/contests")
    for at, id in ids.reversed() { expect listed.text_at("contests.{at}.id") == id }
  })
}

test "a searcher's contests come in pages of 1 to 200, newest first" {
  with_server(() => {
    (eve, ann) = (sign_up("eve"), sign_up("ann"))
    for title in ["A", "B", "C"] {
      id = create(eve, ContestBody { ..acid_and_gum, title }).text_at("id")
      expect invite(eve, "/contests/{id}", "ann").status() == 200
    }

    first = ann.get("/contests?limit=2")
    expect first.int_at("contests.size") == 2
    expect [0, 1].map(at => first.text_at("contests.{at}.title")) == ["C", "B"]

    last = ann.get("/contests?limit=2&from={first.text_at("next")}")
    expect last.int_at("contests.size") == 1 and last.text_at("contests.0.title") == "A"
    expect last.json_at("next") == "null"

    expect [200, 0, 201].map(limit => ann.get("/contests?limit={limit}").status())
      == [200, 400, 400]
  })
}
