// The routes that show a contest's report and make it final.
import error
import format
import json { Json }
import server/http { Request, Response, SignedIn }
import server/private_rows { Private }
import server/verbs { Verbs }
import ./access { Viewer }
import ./contests
import ./report { Entry, Exclusion, Findings, Report }
import ./schedule { Contest }
import ./state { State, database }
import ./terms { Terms }

pub fn add_routes(edit router: http.Router<Text>) {
  router.read("GET /contests/:contest/report", show)
  router.write("POST /contests/:contest/settle", settle)
}

// All that a report depends on.
data Basis { terms: Terms, searchers: List<Text>, entries: List<Entry> }

fn basis_for(state: State, viewer: Viewer) -> Basis {
  Basis {
    terms: access.terms(state, viewer),
    searchers: access.searchers(state, viewer),
    entries: access.entries(state, viewer),
  }
}

fn Basis.report(self) -> Report { report.build(@terms, @searchers, @entries) }

fn unruled_count(state: State, viewer: Viewer) -> Int {
  state.finds.count_under(viewer.contest_id()) - state.rulings.count_under(viewer.contest_id())
}

data ReportResponse is Json {
  is_final: Bool,
  unruled: Int,
  covers_claim: Bool,
  findings: format.Flat<Findings>,
  excluded: List<Exclusion>,
}

// Until the contest is settled, this is a draft from the rulings so far.
fn show(caller: SignedIn<Text>, request: Request, contest: Str) -> ReportResponse {
  database.read(request, state => {
    viewer = access.viewer_for(state, caller.id, contest)
    Report { findings, excluded } = match viewer.contest.phase {
      :open => fail contests.still_open()
      :closed => basis_for(state, viewer).report()
      :settled => access.final_report(state, viewer)
    }

    ReportResponse {
      is_final: viewer.contest.phase is :settled,
      unruled: unruled_count(state, viewer),
      covers_claim: findings.uncovered.is_empty(),
      findings: format.Flat(findings),
      excluded,
    }
  })
}

fn settle(caller: SignedIn<Text>, request: Request, contest: Str) -> Response {
  // Every other writer waits for a change, so a large report is worked out beforehand. It's only
  // done again if a ruling slips in between.
  (drafted_from, draft) = database.read(request, state => {
    viewer = access.viewer_for(state, caller.id, contest)
    viewer.require_examiner()
    basis = basis_for(state, viewer)
    (basis, basis.report())
  })

  database.write(request, caller, (state, tx) => {
    viewer = access.viewer_for(state, tx.user_id, contest)
    viewer.require_examiner()
    contests.require_under_review(viewer.contest)
    unruled = unruled_count(state, viewer)
    if unruled != 0 {
      fail error.conflict("every find needs a ruling: {unruled} left", "unruled_finds")
    }

    basis = basis_for(state, viewer)
    settled = if basis == drafted_from { draft } else { basis.report() }
    response = http.json_of(200, settled.findings.award)
    state.reports.insert(contest, Private(contest, settled))
    state.contests.put(contest, Contest { ..viewer.contest, phase: :settled })
    response
  })
}
