// The routes that show a contest's report and make it final.
import error
import format
import json { Json }
import server/http { Request, Response, SignedIn }
import server/private_rows { Private }
import server/verbs { Verbs }
import ./access { Viewer }
import ./contests
import ./report { Entry, Exclusion, Findings, Report }
import ./reward { Award }
import ./schedule { Contest }
import ./state { State, database }
import ./terms { Terms }

pub fn add_routes(edit router: http.Router<Text>) {
  router.read("GET /contests/:contest/report", show)
  router.write("POST /contests/:contest/settle", settle)
}

// All that a report depends on.
data Basis { terms: Terms, searchers: List<Text>, entries: List<Entry> }

fn basis_for(state: State, viewer: Viewer) -> Basis {
  claim result.is_stored(state, viewer)

  Basis {
    terms: access.terms(state, viewer),
    searchers: access.searchers(state, viewer),
    entries: access.entries(state, viewer),
  }
}

spec fn Basis.is_stored(self, state: State, viewer: Viewer) -> Bool {
  access.stored_terms(state, viewer) == @terms
    and access.are_searchers(state, viewer, @searchers)
    and access.are_entries(state, viewer, @entries)
}

spec fn Basis.leads_to(self, findings: Findings, excluded: [Exclusion]) -> Bool {
  report.follows_from(findings, @terms, @searchers, @entries)
    and report.lists_exclusions(excluded, @terms, @entries)
}

// A report, and what it was worked out from.
type Draft { basis: Basis, report: Report }
  claim @basis.leads_to(@report.findings, @report.excluded)

fn draft_for(state: State, viewer: Viewer) -> Draft {
  claim result.basis.is_stored(state, viewer)

  basis = basis_for(state, viewer)
  Draft { report: report.build(basis.terms, basis.searchers, basis.entries), basis }
}

// Whether both parts of a report follow from the terms and the rulings that are stored.
spec fn is_current(
  findings: Findings,
  excluded: [Exclusion],
  state: State,
  viewer: Viewer,
) -> Bool {
  any basis: Basis {
    basis.is_stored(state, viewer) and basis.leads_to(findings, excluded)
  }
}

fn unruled_count(state: State, viewer: Viewer) -> Int {
  state.finds.count_under(viewer.contest_id()) - state.rulings.count_under(viewer.contest_id())
}

pub data ReportResponse is Json {
  is_final: Bool,
  unruled: Int,
  covers_claim: Bool,
  findings: format.Flat<Findings>,
  excluded: List<Exclusion>,
}

fn show(caller: SignedIn<Text>, request: Request, contest: Str) -> ReportResponse {
  database.read(request, state => shown_to(state, caller.id, contest))
}

pub fn shown_to(state: State, member_id: Str, contest: Str) -> ReportResponse {
  describe(state, access.viewer_for(state, member_id, contest))
}

// Until the contest is settled, this is a draft from the rulings so far.
pub fn describe(state: State, viewer: Viewer) -> ReportResponse {
  claim if succeeds {
    result.covers_claim == result.findings.value.uncovered.is_empty()
  }

  claim if succeeds { result.is_final == (viewer.contest.phase is :settled) }
  claim match viewer.contest.phase {
    :open => fails
    :closed => succeeds and is_current(result.findings.value, result.excluded, state, viewer)
    :settled => succeeds
      and access.stored_report(state, viewer)?.findings == result.findings.value
      and access.stored_report(state, viewer)?.excluded == result.excluded
  }

  Report { findings, excluded } = match viewer.contest.phase {
    :open => fail contests.still_open()
    :closed => draft_for(state, viewer).report
    :settled => access.final_report(state, viewer)
  }

  ReportResponse {
    is_final: viewer.contest.phase is :settled,
    unruled: unruled_count(state, viewer),
    covers_claim: findings.uncovered.is_empty(),
    findings: format.Flat(findings),
    excluded,
  }
}

fn settle(caller: SignedIn<Text>, request: Request, contest: Str) -> Response {
  // Every other writer waits for a change, so a large report is worked out beforehand. It's only
  // done again if a ruling slips in between.
  draft = database.read(request, state => {
    viewer = access.viewer_for(state, caller.id, contest)
    viewer.require_examiner()
    draft_for(state, viewer)
  })

  database.write(request, caller, (state, tx) => {
    viewer = access.viewer_for(state, tx.user_id, contest)
    viewer.require_examiner()
    contests.require_under_review(viewer.contest)
    unruled = unruled_count(state, viewer)
    if unruled != 0 {
      fail error.conflict("every find needs a ruling: {unruled} left", "unruled_finds")
    }

    http.json_of(200, save_report(edit state, viewer, draft))
  })
}

fn save_report(edit state: State, viewer: Viewer, draft: Draft) -> Award {
  // A stale draft is never saved, and the award that's returned is the one that's saved.
  claim if succeeds {
    access.stored_report(state, viewer) is some(saved)
      and is_current(saved.findings, saved.excluded, old state, viewer)
      and saved.findings.award == result
  }

  is_fresh = basis_for(state, viewer) == draft.basis
  settled = if is_fresh { draft.report } else { draft_for(state, viewer).report }
  award = copy settled.findings.award
  state.reports.insert(viewer.contest_id(), Private(viewer.contest_id(), settled))
  state.contests.put(viewer.contest_id(), Contest { ..viewer.contest, phase: :settled })
  award
}
