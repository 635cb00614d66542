// Who may do what. Handlers look inside rows only through these functions, and don't test the
// caller themselves.
import error
import server/private_rows { Reader }
import server/store
import ./evidence { Find, Ruling }
import ./paging { Paging }
import ./report { Entry, Report }
import ./schedule { Contest }
import ./state { Seat, State }
import ./terms { Terms }

// Someone who takes part in a contest, and that contest as it was when they asked.
pub check Viewer { reader: Reader, pub readonly id: Text, pub readonly contest: Contest }

// A contest that the member has no seat in gets 404, as if it didn't exist.
pub fn viewer_for(state: State, member_id: Str, contest_id: Str) -> Viewer {
  claim if succeeds {
    state.seats.has((contest_id, member_id))
      and result.id == member_id
      and result.reader.owner == contest_id
      and state.contests.row(contest_id) == result.contest
  }

  if not state.seats.has((contest_id, member_id)) { fail error.not_found() }
  contest = state.contests.get(contest_id) else panic("every seat is in a contest")
  Viewer { reader: private_rows.read_as(contest_id), id: member_id, contest }
}

pub fn Viewer.contest_id(self) -> Str { @reader.owner }

pub fn Viewer.is_examiner(self) -> Bool { @id == @contest.examiner }

pub fn Viewer.require_examiner(self) {
  if not @is_examiner() {
    fail error.forbidden("only the examiner can do that", "examiner_only")
  }
}

pub fn Viewer.require_searcher(self) {
  if @is_examiner() {
    fail error.forbidden("only a searcher can do that", "searchers_only")
  }
}

pub fn terms(state: State, viewer: Viewer) -> Terms {
  claim stored_terms(state, viewer) == result

  stored = state.terms.get(viewer.contest_id()) else panic("every contest has terms")
  stored.read(viewer.reader) else panic("terms belong to their contest")
}

// Returns the name of someone who takes part in the viewer's contest.
pub fn name_of(state: State, viewer: Viewer, member_id: Str) -> Text {
  claim stored_name(state, viewer, member_id) == result

  stored = state.seats.get((viewer.contest_id(), member_id)) else panic("seats are never removed")
  seat: Seat = stored.read(viewer.reader) else panic("a seat belongs to its contest")
  seat.name
}

// Returns the searchers' names, in alphabetical order.
pub fn searchers(state: State, viewer: Viewer) -> List<Text> {
  claim are_searchers(state, viewer, result)

  member_ids = state.seats.all().under(viewer.contest_id()).keys().map(((_, id)) => copy id)
  prove every id: Text {
    member_ids.has(id) == (state.seats.row((viewer.reader.owner, id)) is not none)
  }

  member_ids
    .filter(id => id != viewer.contest.examiner)
    .map(id => name_of(state, viewer, id))
    .sorted()
}

// Returns a find in the viewer's contest and its searcher's id, or none if they may not see it.
pub fn read_find(state: State, viewer: Viewer, id: Str) -> (Text, Find)? {
  claim if result is some((searcher, _)) {
    state.finds.row((viewer.reader.owner, id))?.owner == searcher
      and (searcher == viewer.id or viewer.contest.phase is not :open)
  }

  claim if result is some((_, find)) { stored_find(state, viewer, id) == find }

  stored = try state.finds.get((viewer.contest_id(), id))
  if stored.owner != viewer.id and viewer.contest.phase is :open { return none }
  (stored.owner, try stored.read(private_rows.read_as(stored.owner)))
}

// Returns the ids of finds that the viewer may see. It doesn't walk past others' sealed finds,
// since the time taken would show how many there are.
pub fn page_of_finds(state: State, viewer: Viewer, paging: Paging) -> store.Page<Text> {
  if viewer.contest.phase is not :open {
    unsealed = state.finds.all().under(viewer.contest_id())
    return unsealed.page<Text>(paging.from, paging.limit, ((_, id), _) => id)
  }

  own = state.finds.all_with_key(it => it.searcher, (viewer.id, viewer.contest_id()))
  own.page<Text>(paging.from, paging.limit, ((_, id), _) => id)
}

// Returns the id of the last of the viewer's own finds in the contest.
pub fn last_own_find(state: State, viewer: Viewer) -> Text? {
  // Nobody else's finds have any bearing on it.
  claim if result is some(last) {
    state.finds.row((viewer.reader.owner, last))?.owner == viewer.id
  }

  claim every id: Text {
    if state.finds.row((viewer.reader.owner, id))?.owner == viewer.id {
      result is some(last) and id <= last
    }
  }

  own = state.finds.all_with_key(it => it.searcher, (viewer.id, viewer.contest_id()))
  own.keys().map(((_, id)) => copy id).max()
}

// There are no rulings until the finds are unsealed, so everyone who takes part may see them.
pub fn ruling(state: State, viewer: Viewer, find_id: Str) -> Ruling? {
  stored = try state.rulings.get((viewer.contest_id(), find_id))
  stored.read(viewer.reader) else panic("a ruling belongs to its contest")
}

// Returns the contest's rulings, in the order that their finds were sealed.
pub fn entries(state: State, viewer: Viewer) -> List<Entry> {
  claim are_entries(state, viewer, result)

  state.rulings.all().under(viewer.contest_id()).keys().map(key => entry(state, viewer, key.1))
}

// The find has to have a ruling.
pub fn entry(state: State, viewer: Viewer, find_id: Str) -> Entry {
  claim stored_entry(state, viewer, find_id) == result

  searcher = state.finds.read((viewer.contest_id(), find_id), find => copy find.owner)
    else panic("every ruling has a find")
  Entry {
    find: find_id,
    searcher: name_of(state, viewer, searcher),
    ruling: ruling(state, viewer, find_id) else panic("the find has a ruling"),
  }
}

pub fn final_report(state: State, viewer: Viewer) -> Report {
  stored = state.reports.get(viewer.contest_id()) else panic("a settled contest has a report")
  stored.read(viewer.reader) else panic("a report belongs to its contest")
}

// The rest is for claims, and isn't built. These give the rows of the viewer's contest.

pub spec fn stored_terms(state: State, viewer: Viewer) -> Terms? {
  (try state.terms.row(viewer.reader.owner)).read(viewer.reader)
}

pub spec fn stored_find(state: State, viewer: Viewer, id: Str) -> Find? {
  stored = try state.finds.row((viewer.reader.owner, id))
  stored.read(private_rows.read_as(stored.owner))
}

pub spec fn stored_ruling(state: State, viewer: Viewer, find_id: Str) -> Ruling? {
  (try state.rulings.row((viewer.reader.owner, find_id))).read(viewer.reader)
}

pub spec fn stored_entry(state: State, viewer: Viewer, find_id: Str) -> Entry? {
  find = try state.finds.row((viewer.reader.owner, find_id))
  Entry {
    find: find_id,
    searcher: try stored_name(state, viewer, find.owner),
    ruling: try stored_ruling(state, viewer, find_id),
  }
}

pub spec fn stored_report(state: State, viewer: Viewer) -> Report? {
  (try state.reports.row(viewer.reader.owner)).read(viewer.reader)
}

spec fn stored_name(state: State, viewer: Viewer, member_id: Str) -> Text? {
  (try state.seats.row((viewer.reader.owner, member_id))).read(viewer.reader)?.name
}

// Whether these are the names of everyone with a seat but the examiner, in order.
pub spec fn are_searchers(state: State, viewer: Viewer, names: [Text]) -> Bool {
  names.is_sorted() and every name: Text {
    names.has(name) == any id: Text {
      id != viewer.contest.examiner and stored_name(state, viewer, id) == name
    }
  }
}

// Whether the entries are all of the contest's rulings, each under its own searcher's name.
pub spec fn are_entries(state: State, viewer: Viewer, entries: [Entry]) -> Bool {
  every id: Text {
    if state.rulings.row((viewer.reader.owner, id)) is not none {
      any entry in entries { entry.find == id }
    }
  }
    and every entry in entries {
      stored_ruling(state, viewer, entry.find) == entry.ruling
        and state.finds.row((viewer.reader.owner, entry.find)) is some(find)
        and stored_name(state, viewer, find.owner) == entry.searcher
    }
}
