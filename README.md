# Earlier Inventions Search Contest

A patent claim is only new if nobody published it earlier. This HTTP service runs contests in which
people search for such publications. It shows which of them cover the claim, and divides a reward by
what each one adds to the evidence. It works out the payouts, and doesn't move any money.

## The course of a contest

1. **Opening.** The *examiner* is the member who opens a contest and judges it. They split the claim into
   *features*, which are the things that it calls for, such as an ingredient or a range for its amount.
   They also set the *pot*, which is the reward, and the *cutoff*, which is a date. Nothing that was
   published on or after the cutoff counts. Then they invite other members, who are the *searchers*.
2. **Searching.** A searcher seals a *find* for each publication. A find has the publication's citation,
   and *mappings*, each of which quotes a passage and names the feature that it describes. While a find
   is sealed nobody else can see it, not even the examiner.
3. **Closing.** The examiner closes the contest, which ends the search and unseals the finds.
4. **Ruling.** The examiner gives each find a *ruling*, which confirms the mappings that are right and may
   correct the citation. A find *counts* if it's dated before the cutoff and a confirmed mapping supports
   a feature. Finds that are *editions* of one publication are merged into one *document*.
5. **Settling.** The *report* says which documents cover each feature and what each searcher gets, and
   the *chart* quotes the passages. Both are drafts until the examiner settles the contest.

## An example

Build the server and start it. It listens on port 8080, and keeps its data in the folder `data`.

    stet build && tmp/main

Then run this in another shell, with Python 3 and curl 7.82 or later. It's a whole contest, in which Eve
examines and Ann searches. It makes their accounts, so it needs a server that doesn't have them yet.

```sh
url=http://127.0.0.1:8080
field() { python3 -c "import json, sys; print(json.load(sys.stdin)['$1'])"; }
join() { curl -s $url/join --json "{\"name\": \"$1\", \"password\": \"a long password\"}" | field token; }
eve="Authorization: Bearer $(join eve)"
ann="Authorization: Bearer $(join ann)"

contest=$url/contests/$(curl -s $url/contests -H "$eve" --json '{
  "title": "Descaler", "patent_claim": "A descaler of 2 to 5 wt% citric acid, and xanthan gum.",
  "cutoff": "2020-06-01", "pot": 900,
  "features": [
    {"name": "acid", "description": "citric acid"},
    {"name": "amount", "description": "its amount", "of": "acid",
      "range": {"unit": "wt%", "min": 2, "max": 5}},
    {"name": "gum", "description": "xanthan gum"}]}' | field id)
curl -s $contest/searchers -H "$eve" --json '{"name": "ann"}'

kettle=$contest/finds/$(curl -s $contest/finds -H "$ann" --json '{
  "document": {"title": "Kettle cleaner", "author": "M. Curie", "published": "2011-03-02",
    "identifiers": [{"scheme": "patent", "value": "EP 0 123 456 A1"}]},
  "mappings": [
    {"feature": "acid", "passage": "The acid is citric acid.", "location": "p. 3"},
    {"feature": "amount", "passage": "4 to 9 wt%", "range": {"unit": "wt%", "min": 4, "max": 9}}]}' | field id)

vinegar=$contest/finds/$(curl -s $contest/finds -H "$ann" --json '{
  "document": {"title": "Vinegar gel", "author": "L. Pasteur", "published": "2014-07-01"},
  "mappings": [
    {"feature": "amount", "passage": "3 to 4 wt%", "range": {"unit": "wt%", "min": 3, "max": 4}},
    {"feature": "gum", "passage": "Thickened with xanthan.", "location": "p. 8"}]}' | field id)

curl -s -X POST $contest/close -H "$eve"
curl -s -X PUT $kettle/ruling -H "$eve" --json '{"confirmed": [0, 1]}'
curl -s -X PUT $vinegar/ruling -H "$eve" --json '{"confirmed": [0, 1]}'
curl -s -X POST $contest/settle -H "$eve"
curl -s $contest/report -H "$ann"
curl -s "$contest/chart?documents=0,1" -H "$eve"
```

Ann gets 300.00 for the acid, 300.00 for the gum and 150.00 for a range that only overlaps. The
vinegar's 3 to 4 wt% is inside the claim, but `amount` is tied to `acid`, which that document lacks.
So `amount` is uncovered, with `detached_in` `[1]`, and 150.00 is unawarded. The chart's JSON says:

| Feature | 0: Kettle cleaner | 1: Vinegar gel |
|-|-|-|
| acid | `covered`: "The acid is citric acid.", p. 3 | `missing` |
| amount | `overlapped`: "4 to 9 wt%" | `detached`: "3 to 4 wt%" |
| gum | `missing` | `covered`: "Thickened with xanthan.", p. 8 |

## Routes

| Route | Who | What it does |
|-|-|-|
| `POST /join`, `/login` | anyone | Makes an account or logs in, by `name` and `password`, and returns a bearer `token` |
| `POST /logout` | any member | Ends the token that it's sent with |
| `POST /contests` | any member | Opens a contest, with the caller as its examiner. It may have a `deadline`, in RFC 3339 |
| `GET /contests`, `/contests/:c` | participants | Lists the caller's contests, or shows one |
| `POST /contests/:c/searchers` | examiner | Invites a member by `name` |
| `POST /contests/:c/finds` | searcher | Seals a find, until the deadline or the closing |
| `DELETE /contests/:c/finds/:f` | its searcher | Withdraws it, until the same time |
| `GET /contests/:c/finds`, `…/finds/:f` | participants | Shows the caller's own finds, or everyone's after closing |
| `POST /contests/:c/close` | examiner | Unseals the finds. It's refused before a deadline, and allowed at any time if there's none |
| `PUT /contests/:c/finds/:f/ruling` | examiner | Gives the positions of the `confirmed` mappings, from 0. It may add a `note`, a corrected `document` and a label, as `family` |
| `GET /contests/:c/report` | participants | Shows a draft from the rulings so far once the contest is closed, and the final report once it's settled |
| `GET /contests/:c/chart` | participants | Charts the report's first covering set, or 1 to 64 of its documents, as in `?documents=2,0` |
| `POST /contests/:c/settle` | examiner | Fixes the report once every find has a ruling, and returns the award |
| `GET /healthz` | anyone | Says that the server is running |

A list takes a `limit` of 1 to 200, and `from`, which is the previous page's `next`. An error is
`{"error": code, "message": …}`. A write that repeats its `Idempotency-Key` gets the first response.
If there was no room to keep that, it gets 409 `already_done`, and still isn't done twice.

## How finds are judged

NOTES.md has the finer points, such as which spellings match and how numbers are rounded.

**Ranges.** A range has a `unit`, and `min` or `above`, `max` or `below`, or one of each. Each mapping
is shown with its `fit`: `stated` if the feature has no range, or else `inside`, `overlapping` or
`outside`. A confirmed mapping *covers* its feature if it's `stated` or `inside`. One whose range sticks
out of the claim's, or encloses it, only *overlaps* the feature. Both of those *support* it.

**Units.** Five units, spelled exactly so, convert to one another:

1 `wt%` = 10 `g/kg` = 10,000 `ppm` = 10,000 `mg/kg` = 10,000,000 `ppb`

`ppm` and `ppb` are always taken to be by weight. If a feature's range is in one of the five, a mapping's
may be in any of them, so send it as the document prints it. Its `range` is shown as it was sent. If its
unit isn't the feature's, it also has `converted`, which is that range in the feature's unit, to six
decimal places. So 30 to 40 g/kg is `inside` a claim of 2 to 5 wt%, as 3 to 4 wt%. The `fit` goes by the
exact numbers. Any other unit has to be spelled just as the feature's is, or the find gets 400. So does a
number that would convert to more than 1,000,000,000,000, or less than minus that.

**Amounts with one end.** In those five units, a mapping's missing lower end is judged as 0, and its
missing upper end as 100 wt%, each included. So `below` 20 ppm is `inside` 0 to 50 ppm, and `min` 99 wt%
is `inside` 90 to 100 wt%. Its `range` and `converted` gain no end. A missing end has no limit in any
other unit, or if the mapping's range or its feature's has a number under 0 or over 100 wt%, or is
`below` 0 or `above` 100 wt%.

**Ties.** A feature may be `of` an earlier one, its parent, which it names exactly. A document covers or
overlaps it only if it also covers the parent, in any edition that counts and by any searcher. Overlapping
the parent isn't enough, and a parent has to meet its own tie. Otherwise the feature is *detached* there:
it covers nothing, earns nothing and dilutes nobody's share, and the report lists the document in the
feature's `detached_in`.

**Editions.** Finds are editions of one document if they share an identifier of one scheme (`doi`,
`patent`, `isbn`, `arxiv` or `other`), or both title and first author, or if other finds link them in
those ways. A ruling's *label* takes the place of its find's title and author in this, without changing
the citation. Finds that don't count are listed as `excluded`, and link nothing.

The service makes [mistakes in merging](#limits), so **check the draft's `documents` before you settle.**
To put one right, rule on the finds again:
- To join finds, give each the same label. Label every edition, since a find with a label no longer
  matches one without by its title.
- To part finds that share a title and an author, give them different labels.
- To part finds that share an identifier, which no label can do, send a `document` with other
  `identifiers`. A Japanese number can go in an `other`, which keeps its kind code.

A ruling that leaves out `family`, `document` or its `identifiers` keeps what the find's last ruling had,
or what the searcher gave if there was none. `"family": ""` removes a label.

**Sets.** `covering_sets` has up to ten sets of document numbers, smallest first, with no document to
spare. They cover every feature that isn't `uncovered`, so they cover the whole claim only if
`covers_claim` is true. If the search is too hard, a greedy set stands in and `is_smallest` is false.

**The reward.** Each feature is worth an equal part of the pot. Half of that is divided equally among
the documents that cover or overlap the feature, and half among those that cover it. Each document's
part is divided equally among the searchers whose confirmed mappings earned it. So a rare feature
pays a document more, and a rare document pays its finder more. A half that nothing earns is unawarded.

**The chart.** It has a row for each feature, with a cell for each of its `documents`. A cell's `status`
is `covered`, `overlapped` or `detached`, as in the report. Otherwise it's `outside` if the document's
finds have a confirmed mapping for the feature, and `missing` if they don't. Every cell but a `missing`
one has a `quote` of the mapping with the best fit, and among those the earliest date as ruled. That has
its `passage`, `location`, `range`, any `converted` and its `fit`, with its `find`, its `searcher` and its
edition's `citation` as ruled. `uncovered` and `covers_claim` are about the charted documents alone. The
chart follows the draft until the settling, and then the final report.

## Limits

The service knows few of the patent offices' rules, and can't tell that a citation is false. A duplicate
that it fails to match is paid as another document. These are the kinds of mistake that it makes:
- Wrongly merged:
  - one inventor's different patents with the same title
  - patents that differ only in their kind code, but can be unrelated: `JP H05-12345 A`, `B2` and `U`;
    `CN 1234567 A` and `CN1234567C`; and `DE 1 234 567 B` and `U`
  - `JP H1-12345` and `JP H11-2345`
  - the application `US 10/123,456` and the patent `US 10,123,456 B2`
  - two chapters that give their book's ISBN
  - unrelated finds that both give "n/a" as an `other`
  - titles that differ only in a symbol, as "C=C" and "C≡C" do
- Wrongly kept apart:
  - a translation or a family member with nothing in common
  - a patent's number in a form that NOTES.md doesn't list: `EP-A-0 123 456` and `EP 0 123 456 A1`;
    `U.S. Patent 5,123,456` and `US 5,123,456`; `JP 2005-12345 A` and `JP2005012345A`; and
    `KR 10-2005-0012345` and `KR20050012345A`
  - an ISBN with and without "(pbk.)"
  - a DOI, and its link with a final `/` or a query
  - the `arxiv` `1901.00001` and the `doi` `10.48550/arXiv.1901.00001`
  - titles or authors that differ in a look-alike letter, such as a Cyrillic а for a, ʼ (U+02BC) for an
    apostrophe, or º for a degree sign

There are some other limits too:
- Within a millionth of a claim's end, `converted` can wrongly look overlapping or outside. An impossible
  amount that's outside, such as `max` -1 ppb, can be rounded to one that looks inside. Go by the `fit`.
- A mistyped query is ignored, so `chart?document=1` gets the chart of the first covering set. A `from`
  that's wrong, or that dates from before the closing, starts a list of finds again from the top.
- Equal documents can show different rewards, since a document's `reward` adds up shares that were each
  rounded to a cent. If 100 searchers each find the same two documents for a pot of 601, those show 301.00
  and 300.00. The payouts are still right.
- A deadline can't be changed, so a contest whose deadline is a slip can't be closed until then.

NOTES.md gives the sizes and the quotas.

## What's proved

The proofs are about calls that return, and take Stet's store and libraries as given. They cover the
code that decides, and the section after this one lists what they leave to tests. src/report_rule.stet,
src/reward_rule.stet and src/claim_chart_rule.stet say exactly what a report and a chart have to hold.

**Rulings and the cutoff**
- A ruling's citation changes only in the parts that the examiner sends. The rest stays as in the last
  ruling, or as the searcher gave it if there was none. The cutoff is applied to that citation's date.
- A label stays until the examiner sends another, or `""` to remove it.
- A find supports a feature only as far as its confirmed mappings do.
- Ruling on one find changes no other's ruling, and no ruling is ever removed.
- A find counts exactly if it has a ruling, is dated before the cutoff and supports a feature. Only finds
  that count cover, earn or link anything, and each is in one of the report's documents. Every other
  find with a ruling is listed as `excluded`. A draft doesn't list those that have no ruling yet.

**Ranges and units**
- A range gets a `fit` exactly if it's in its feature's unit, or both units are among the five and no
  number would convert to one that's too large.
- A range is `inside` exactly when all its values are in the claimed range, and `outside` exactly when
  none is, with nothing rounded. An amount with one end has the values that are given above.
- Only a `stated` or `inside` mapping covers, and overlaps never add up to a cover.
- A find's fits, its ruling and the chart's quotes all judge a missing end in their contest's way, and no
  route changes that way.
- In a find and in a quote, a mapping's `range` has the numbers and the unit that were sealed. It has
  `converted` exactly if that unit isn't its feature's.
- `converted` is in the feature's unit, and has the same kinds of end as `range`. Each end is off by less
  than a millionth of that unit, which for `wt%` is 10 ppb.
- `converted` never lies inside the claim if `range` only overlaps it. If `range` is outside, it can only
  do so by rounding an impossible amount to a possible one.
- Converting a range that has a `fit` never crashes.

**Editions**
- Finds that count are one document exactly if they match in an identifier or a label, or have no label
  and match in title and author, or are linked in those ways through others.
- Two finds that count and match in an identifier are in the same document, whatever their labels.
- A searcher's duplicate of their own find changes nobody's payout, whatever its date, if the original
  counts and was sealed first, and the duplicate matches it and adds no support and no link.

**The report and the reward**
- A draft is worked out from all of its contest's rulings, and from no others. Settling saves a report
  of the rulings as they are then, and that's the one that's shown afterward.
- `covered_by`, `overlapped_by`, `detached_in`, `uncovered` and `covers_claim` are exactly what the
  finds that count support, once ties are applied. If any feature is covered, there's a covering set.
- A tied feature never covers, overlaps or earns in a document that doesn't cover its parent.
- The payouts and the unawarded reward add up to the pot, to the cent. Each is less than a cent from its
  exact share by the rule above, and the spare cents go as NOTES.md says.
- A searcher with no find that counts, or with only detached features, gets nothing. The halves that
  nothing earns are what's unawarded, to less than a cent.

**The chart**
- A cell is `covered`, `overlapped` or `detached` just as the report has it, and `is_final` is the
  report's. `uncovered` has exactly the features that no charted document covers.
- A quote is word for word a confirmed mapping for its feature, from one of its document's finds, with
  that find's searcher and its citation as ruled.
- If there's any such mapping, the cell quotes one with the best fit, and among those the earliest date.

**Who may do what**
- If a join code is set, nobody gets an account without exactly that code.
- No route changes a contest's terms or its final report, changes its finds after the deadline or the
  closing, or lets anyone but its examiner invite, rule or settle.
- Until a contest closes, only a find's own searcher can read it. Only those who take part in a contest
  can read its terms, finds, rulings and report.
- Until the closing, nobody else can tell that a find was sealed or withdrawn by getting a contest, the
  list of contests, one find, or that contest's report or chart, even from a refusal.
- The id that a new find is made to follow is that of its searcher's own last find in the contest, and
  never anyone else's.

## What's only checked or tested

The server checks these on every call, and refuses the call if one is broken:
- Each covering set covers every feature that isn't `uncovered`. The check is proved right, but the
  search for the sets isn't.
- No payout is negative, and the quotas are kept.
- A chart quotes no edition from the cutoff or later, and a cell has a quote exactly if it isn't `missing`.

These are only tested:
- Each route hands the proved code the real caller and what was sent, and replies with its answer.
- A find is refused if one of its ranges has no `fit`, and `converted` is rounded as NOTES.md says.
- Just the contests that an earlier release closed judge a missing end in the old way.
- Titles, authors and identifiers match as NOTES.md says, and a placeholder such as "n/a" matches nothing.
- A duplicate that's sealed before its original changes no payout.
- The covering sets are the smallest, with no document to spare. The test tries every subset.
- A payout's `shares`, and each document's `reward`, `citation` and `finders`, are right. The rule gives
  each document its Shapley value, which is what it adds on average over every order of finding them.
- The right documents are charted, a quote's `fit` suits its cell's status, and a tie in both fit and date
  is broken as NOTES.md says.
- The join code is read from the setting and the header, and is never shown or logged.
- The other routes, such as the list of finds, give nothing away about a sealed find. Nothing checks
  the time that a reply takes.
- New ids, and so the lists, keep the order in which things were made.
- Races, crashes and faults of the disk lose nothing that was acknowledged. Those are simulated.
- The built server handles the largest contest and the largest chart.

Two plain models also check the payouts to the cent, and a third checks the chart. To run all of the
proofs and the tests:

    stet prove --thorough && stet test --thorough --scripts

## Operating a server

| Setting | Default | What it is |
|-|-|-|
| `HOST`, `PORT` | 127.0.0.1, 8080 | Where the server listens |
| `DATA` | data | The folder for its data |
| `JOIN_CODE` | none, so anyone may join | The text that a new member has to send in a `Join-Code` header |

**Set `JOIN_CODE` before strangers can reach the server,** since any member can fill its memory. Make the
code long and random, because wrong guesses aren't limited. Accounts that already exist log in without it.

**Memory.** Accounts and contests are kept for good, since others' payouts depend on them, and everything
is kept in memory as well as on disk. Two accounts can store about 750 MB within the quotas. The replies
that are kept for an `Idempotency-Key` are outside the quotas, so one account can fill half of the memory
with them. Once memory is three quarters full, everyone's finds and rulings get 507, and no contest can be
settled. The largest chart has 200 MB, so a request for a chart may use up to 512 MiB. Until a chart has
been sent, it counts toward the three quarters.

**Health.** `/healthz` says 200 even when nothing can be saved, as when memory is full or the data folder
is gone. So watch for writes that get 507 or 503 too.

**Data from earlier releases.** A contest that an earlier release settled keeps that release's report,
and is charted by its documents and numbers, even if this release would merge its finds differently. A
contest that was closed before amounts stopped at 0 and 100 wt% gives a missing end no limit, for good,
in its fits, its later rulings and its chart.
