// The routes that show a contest's report and make it final.
import error
import format
import json { Json }
import server/http { Request, Response, SignedIn }
import server/private_rows { Private }
import server/verbs { Verbs }
import ./access { Viewer }
import ./contests
import ./report { Exclusion, Findings, Report }
import ./schedule { Contest }
import ./state { State, database }

pub fn add_routes(edit router: http.Router<Text>) {
  router.read("GET /contests/:contest/report", show)
  router.write("POST /contests/:contest/settle", settle)
}

fn draft(state: State, viewer: Viewer) -> Report {
  report.build(
    access.terms(state, viewer),
    access.searchers(state, viewer),
    access.entries(state, viewer),
  )
}

fn unruled_count(state: State, viewer: Viewer) -> Int {
  state.finds.count_under(viewer.contest_id()) - state.rulings.count_under(viewer.contest_id())
}

data ReportResponse is Json {
  is_final: Bool,
  unruled: Int,
  covers_claim: Bool,
  findings: format.Flat<Findings>,
  excluded: List<Exclusion>,
}

// Until the contest is settled, this is a draft from the rulings so far.
fn show(caller: SignedIn<Text>, request: Request, contest: Str) -> ReportResponse {
  database.read(request, state => {
    viewer = access.viewer_for(state, caller.id, contest)
    Report { findings, excluded } = match viewer.contest.phase {
      :open => fail contests.still_open()
      :closed => draft(state, viewer)
      :settled => access.final_report(state, viewer)
    }

    ReportResponse {
      is_final: viewer.contest.phase is :settled,
      unruled: unruled_count(state, viewer),
      covers_claim: findings.uncovered.is_empty(),
      findings: format.Flat(findings),
      excluded,
    }
  })
}

// The report is worked out inside the change, so that no ruling can slip in between.
fn settle(caller: SignedIn<Text>, request: Request, contest: Str) -> Response {
  database.write(request, caller, (state, tx) => {
    viewer = access.viewer_for(state, tx.user_id, contest)
    viewer.require_examiner()
    contests.require_under_review(viewer.contest)
    unruled = unruled_count(state, viewer)
    if unruled > 0 {
      fail error.conflict("every find needs a ruling: {unruled} left", "unruled_finds")
    }

    settled = draft(state, viewer)
    response = http.json_of(200, settled.findings.award)
    state.reports.insert(contest, Private(contest, settled))
    state.contests.put(contest, Contest { ..viewer.contest, phase: :settled })
    response
  })
}
