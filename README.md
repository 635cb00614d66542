# Earlier Inventions Search Contest

An HTTP service that pools searchers' sealed finds against a patent claim, and divides a reward by
what each document adds to the evidence. It works out the payouts, and doesn't move any money.

## Running it

    stet build && tmp/main

It listens on `HOST` (127.0.0.1) and `PORT` (8080), and keeps its data in the folder `DATA` (data).
Everything is also kept in memory, for good, and two accounts can store about 750 MB within the quotas.
The replies that are kept for an `Idempotency-Key` are outside the quotas, so one account can fill half
of the memory with them. Once memory is three quarters full, everyone's finds and rulings get 507, and no
contest can be settled. So before strangers can reach it, set `JOIN_CODE`, and only those who send that
text in a `Join-Code` header can join. Make it long and random, since wrong guesses aren't limited.
Accounts that already exist need no code. The largest chart that the limits allow has 200 MB, so a
request for a chart may use up to 512 MiB. Until a chart has been sent, it counts toward the three
quarters.

Here's a whole contest, in which Eve examines and Ann searches:

```sh
url=http://127.0.0.1:8080
field() { python3 -c "import json, sys; print(json.load(sys.stdin)['$1'])"; }
join() { curl -s $url/join --json "{\"name\": \"$1\", \"password\": \"a long password\"}" | field token; }
eve="Authorization: Bearer $(join eve)"
ann="Authorization: Bearer $(join ann)"

contest=$url/contests/$(curl -s $url/contests -H "$eve" --json '{
  "title": "Descaler", "patent_claim": "A descaler of 2 to 5 wt% citric acid, and xanthan gum.",
  "cutoff": "2020-06-01", "pot": 900,
  "features": [
    {"name": "acid", "description": "citric acid"},
    {"name": "amount", "description": "its amount", "of": "acid",
      "range": {"unit": "wt%", "min": 2, "max": 5}},
    {"name": "gum", "description": "xanthan gum"}]}' | field id)
curl -s $contest/searchers -H "$eve" --json '{"name": "ann"}'

kettle=$contest/finds/$(curl -s $contest/finds -H "$ann" --json '{
  "document": {"title": "Kettle cleaner", "author": "M. Curie", "published": "2011-03-02",
    "identifiers": [{"scheme": "patent", "value": "EP 0 123 456 A1"}]},
  "mappings": [
    {"feature": "acid", "passage": "The acid is citric acid.", "location": "p. 3"},
    {"feature": "amount", "passage": "4 to 9 wt%", "range": {"unit": "wt%", "min": 4, "max": 9}}]}' | field id)

vinegar=$contest/finds/$(curl -s $contest/finds -H "$ann" --json '{
  "document": {"title": "Vinegar gel", "author": "L. Pasteur", "published": "2014-07-01"},
  "mappings": [
    {"feature": "amount", "passage": "3 to 4 wt%", "range": {"unit": "wt%", "min": 3, "max": 4}},
    {"feature": "gum", "passage": "Thickened with xanthan.", "location": "p. 8"}]}' | field id)

curl -s -X POST $contest/close -H "$eve"
curl -s -X PUT $kettle/ruling -H "$eve" --json '{"confirmed": [0, 1]}'
curl -s -X PUT $vinegar/ruling -H "$eve" --json '{"confirmed": [0, 1]}'
curl -s -X POST $contest/settle -H "$eve"
curl -s $contest/report -H "$ann"
curl -s "$contest/chart?documents=0,1" -H "$eve"
```

Ann gets 300.00 for the acid, 300.00 for the gum and 150.00 for a range that only overlaps. The
vinegar's 3 to 4 wt% is inside the claim, but `amount` is tied to `acid`, which that document lacks.
So `amount` is uncovered, with `detached_in` `[1]`, and 150.00 is unawarded. The chart's JSON says:

| Feature | 0: Kettle cleaner | 1: Vinegar gel |
|-|-|-|
| acid | `covered`: "The acid is citric acid.", p. 3 | `missing` |
| amount | `overlapped`: "4 to 9 wt%" | `detached`: "3 to 4 wt%" |
| gum | `missing` | `covered`: "Thickened with xanthan.", p. 8 |

## Routes

| Route | Who | What it does |
|-|-|-|
| `POST /join`, `/login`, `/logout` | anyone | Accounts, by `name` and `password`. The first two return a bearer `token`. Joining needs the `Join-Code`, if one is set |
| `POST /contests` | any member | Opens a contest, with the caller as its examiner. It may have a `deadline`, in RFC 3339 |
| `GET /contests`, `/contests/:c` | participants | Lists the caller's contests, or shows one |
| `POST /contests/:c/searchers` | examiner | Invites a member by `name` |
| `POST /contests/:c/finds` | searcher | Seals a find, until the deadline or the closing |
| `DELETE /contests/:c/finds/:f` | its searcher | Withdraws it, until the same time |
| `GET /contests/:c/finds`, `…/finds/:f` | participants | Shows the caller's own finds, or everyone's after closing |
| `POST /contests/:c/close` | examiner | Unseals the finds. It's refused before a deadline |
| `PUT /contests/:c/finds/:f/ruling` | examiner | Gives the positions of the `confirmed` mappings, from 0. It may add a `note`, a corrected `document` and a `family` label |
| `GET /contests/:c/report` | participants | After closing, a draft from the rulings so far. After settling, the final report |
| `GET /contests/:c/chart` | participants | Charts the report's first covering set, or 1 to 64 of its documents, as in `?documents=2,0` |
| `POST /contests/:c/settle` | examiner | Fixes the report once every find has a ruling, and returns the award |

A list takes `limit`, and `from`, which is the previous page's `next`. An error is
`{"error": code, "message": …}`. A write that repeats its `Idempotency-Key` gets the first response.
If there was no room to keep that, it gets 409 `already_done`, and still isn't done twice.

## How finds are judged

**Ranges.** A range has a `unit`, and `min` or `above`, `max` or `below`, or one of each. Each mapping
is shown with its `fit`: `stated` if the feature has no range, or else `inside`, `overlapping` or
`outside`. Only a confirmed mapping that's `stated` or `inside` covers its feature.

**Units.** Five units, spelled exactly so, convert to one another:

1 `wt%` = 10 `g/kg` = 10,000 `ppm` = 10,000 `mg/kg` = 10,000,000 `ppb`

`ppm` and `ppb` are always taken to be by weight. If a feature's range is in one of the five, a mapping's
may be in any of them, so send it as the document prints it. Its `range` is shown as it was sent. If its
unit isn't the feature's, it also has `converted`, which is that range in the feature's unit, to six
decimal places. So 30 to 40 g/kg is `inside` a claim of 2 to 5 wt%, as 3 to 4 wt%. The `fit` goes by the
exact numbers, and NOTES.md says how `converted` is rounded. Within a millionth of a claim's end,
`converted` can disagree with `fit`, and `fit` is the right one. Any other pair of different units gets
400, and so does a number that would convert to more than 1,000,000,000,000, or less than minus that.

**Amounts with one end.** In those five units, a mapping's missing lower end is judged as 0, and its
missing upper end as 100 wt%, each included. So `below` 20 ppm is `inside` 0 to 50 ppm, and `min` 99 wt%
is `inside` 90 to 100 wt%. Its `range` and `converted` gain no end. A missing end has no limit in any
other unit, or if the mapping's range or its feature's has a number under 0 or over 100 wt%, or is
`below` 0 or `above` 100 wt%. Nor has it in a contest that was closed before this rule came in.

**Ties.** A feature may be `of` an earlier one, its parent. A document covers or overlaps it only if it
also covers the parent, in any edition that counts and by any searcher. Overlapping the parent isn't
enough, and a parent has to meet its own tie. Otherwise the feature is detached there: it covers nothing
and earns nothing, and the report lists the document in the feature's `detached_in`.

**Editions.** Finds are editions of one document if they share an identifier (`doi`, `patent`, `isbn`,
`arxiv` or `other`), or both title and first author, or if other finds link them in those ways. If a
find's ruling has a `family` label, that takes the place of its title and author. Finds that are late
or support nothing are listed as `excluded`, and link nothing.

**Check the draft's `documents` before you settle.** The service knows few of the patent offices' rules,
and can't tell that a citation is false. So it makes mistakes such as these:
- Wrongly merged:
  - one inventor's different patents with the same title
  - patents that differ only in their kind code, but can be unrelated: `JP H05-12345 A`, `B2` and `U`;
    `CN 1234567 A` and `CN1234567C`; and `DE 1 234 567 B` and `U`
  - `JP H1-12345` and `JP H11-2345`
  - the application `US 10/123,456` and the patent `US 10,123,456 B2`
  - two chapters that give their book's ISBN
  - unrelated finds that both give "n/a" as an `other`
  - titles that differ only in a symbol, as "C=C" and "C≡C" do
- Wrongly kept apart:
  - a translation or a family member with nothing in common
  - a patent's number in a form that NOTES.md doesn't list: `EP-A-0 123 456` and `EP 0 123 456 A1`;
    `U.S. Patent 5,123,456` and `US 5,123,456`; `JP 2005-12345 A` and `JP2005012345A`; and
    `KR 10-2005-0012345` and `KR20050012345A`
  - an ISBN with and without "(pbk.)"
  - a DOI, and its link with a final `/` or a query
  - the `arxiv` `1901.00001` and the `doi` `10.48550/arXiv.1901.00001`
  - a look-alike letter, such as a Cyrillic а

To put one right, rule on the finds again:
- To join finds, give each the same `family`. Label every edition, since a find with a label no longer
  matches one without by its title.
- To part finds that share a title and an author, give them different labels.
- To part finds that share an identifier, which no label can do, send a `document` with other
  `identifiers`. A Japanese number can go in an `other`, which keeps its kind code.

A correction or a label lasts through later rulings, until you send another. `"family": ""` removes a
label.

**Sets.** `covering_sets` has up to ten sets of document numbers, smallest first, with no document to
spare. They cover every feature that isn't `uncovered`, so they cover the whole claim only if
`covers_claim` is true. If the search is too hard, a greedy set stands in and `is_smallest` is false.

**The reward.** Each feature is worth an equal part of the pot. Half of that is divided equally among
the documents that cover or overlap the feature, and half among those that cover it. Each document's
part is divided equally among the searchers whose confirmed mappings earned it. So a rare feature
pays a document more, and a rare document pays its finder more. A half that nothing earns is unawarded.

**The chart.** It has a row for each feature, with a cell for each of its `documents`. A cell's `status`
is `covered`, `overlapped` or `detached`, as in the report. Otherwise it's `outside` if the document's
finds have a confirmed mapping for the feature, and `missing` if they don't. Every cell but a `missing`
one has a `quote`: the `passage`, `location`, `range`, any `converted` and the `fit` of the best such
mapping, with its `find`, its `searcher` and its edition's `citation` as ruled. `uncovered` and
`covers_claim` are about the charted documents alone. It follows the draft until the settling, and then
the final report.

## What's proved

The proofs are about calls that return, and take Stet's store and libraries as given. They cover the
code that decides. That each route hands it the real caller and what was sent, and replies with its
answer, is only tested. A contest that an earlier release settled keeps that release's report.
src/report_rule.stet and src/reward_rule.stet say exactly what a report has to hold, and
src/claim_chart_rule.stet does that for a chart.

**Rulings and the cutoff**
- A ruling's citation changes only in the parts that the examiner sends. The rest stays as in the last
  ruling, or as the searcher gave it if there was none. The cutoff is applied to that citation's date.
- A label stays until the examiner sends another, or `""` to remove it.
- A find supports a feature only as far as its confirmed mappings do.
- Ruling on one find changes no other's ruling, and no ruling is ever removed.
- A range is `inside` exactly when all its values are in the claimed range, and `outside` exactly when
  none is. An amount with one end has the values that are given above.
- A find's fits, its ruling and the chart's quotes all judge a missing end in their contest's way, and no
  route changes that way. That it's the old way for just the contests that an earlier release closed is
  only tested.
- Only a `stated` or `inside` mapping covers, and overlaps never add up to a cover.
- A draft is worked out from all of its contest's rulings, and from no others. Settling saves a report
  of the rulings as they are then, and that's the one that's shown afterward.
- A find counts exactly if it has a ruling, is dated before the cutoff and supports a feature. Only finds
  that count cover, earn or link anything, and each is in one of the report's documents. Every other
  find with a ruling is listed as `excluded`. A draft doesn't list those that have no ruling yet.
- `covered_by`, `overlapped_by`, `detached_in`, `uncovered` and `covers_claim` are exactly what the
  finds that count support, once ties are applied. If any feature is covered, there's a covering set.
- A tied feature never covers, overlaps or earns in a document that doesn't cover its parent.

**Units**
- A range gets a `fit` exactly if it's in its feature's unit, or both units are among the five and no
  number would convert to one that's too large. The `fit` goes by the exact numbers, with nothing
  rounded. That a find with any other range is refused is only tested.
- In a find and in a quote, a mapping's `range` has the numbers and the unit that were sealed. It has
  `converted` exactly if that unit isn't its feature's.
- `converted` is in the feature's unit, and has the same kinds of end as `range`. Each end is off by less
  than a millionth of that unit, which for `wt%` is 10 ppb. Which way it's rounded is only tested.
- `converted` never lies inside the claim if `range` only overlaps it. If `range` is outside, it can only
  do so by rounding an impossible amount, such as `max` -1 ppb, to a possible one. It can also wrongly
  look overlapping or outside, so go by the `fit`.
- Converting a range that has a `fit` never crashes.

**Editions**

Which spellings match, and that a placeholder such as "n/a" matches nothing, is only tested. A duplicate
that the service fails to match is paid as another document, so check the draft.
- Finds that count are one document exactly if they match in an identifier or a label, or have no label
  and match in title and author, or are linked in those ways through others.
- Two finds that count and match in an identifier are in the same document, whatever their labels.
- A searcher's duplicate of their own find changes nobody's payout, whatever its date. That's proved if
  the original counts and was sealed first, and the duplicate matches it and adds no support and no link.
  A duplicate that's sealed first is only tested. One with a new link can raise its finder's payout, as
  NOTES.md allows.

**The reward**
- The payouts and the unawarded reward add up to the pot, to the cent.
- Each is less than a cent from its exact share by the rule above, and the spare cents go as NOTES.md
  says.
- A searcher with no find that counts, or with only detached features, gets nothing. The halves that
  nothing earns are what's unawarded, to less than a cent.

**The chart**
- A cell is `covered`, `overlapped` or `detached` just as the report has it, and `is_final` is the
  report's. `uncovered` has exactly the features that no charted document covers.
- A quote is word for word a confirmed mapping for its feature, from one of its document's finds, with
  that find's searcher and its citation as ruled.
- If there's any such mapping, the cell quotes one with the best fit, and among those the earliest date.
  Which is quoted in a tie on both is only tested.

**Who may do what**
- If a join code is set, nobody gets an account without exactly that code. Reading the setting and the
  header is only tested, and so is that the code is never shown or logged.
- No route changes a contest's terms or its final report, changes its finds after the deadline or the
  closing, or lets anyone but its examiner invite, rule or settle.
- Until a contest closes, only a find's own searcher can read it. Only those who take part in a contest
  can read its terms, finds, rulings and report.
- Until the closing, nobody else can tell that a find was sealed or withdrawn, even from a refusal.
  That's proved for getting a contest, the list of contests, one find, and that contest's report or
  chart. The other routes, such as the list of finds, are only tested. The time that a reply takes isn't
  checked.
- The id that a new find is made to follow is that of its searcher's own last find in the contest, and
  never anyone else's. Making the new id, and so the order of the list, is only tested.

**Checked on every call:** each set covers every feature that isn't `uncovered` (the check is proved
right, but not the search), no payout is negative, the quotas are kept, a chart quotes no edition from
the cutoff or later, and a cell has a quote unless it's `missing`, when it has none.

**Also only tested:** that the sets are the smallest, with no document to spare (against trying every
subset); how a payout is itemized, and each document's `reward`, `citation` and `finders`; that the
rule gives each document its Shapley value; which documents are charted, and that a quote's `fit` suits
its cell's status; races, crashes and disk faults (in simulation); and the largest contest and chart,
through the built server. Two plain models also check the payouts to the cent, and a third the chart.
