# Notes

## Open questions about the spec
None.

## Rules that must always hold
1. A document published on or after the cutoff date never counts as evidence.
2. A range that only partly overlaps the claim is never passed off as one that lies wholly inside.
3. Duplicate editions earn nothing extra.
4. The payouts and the unawarded reward add up to the pot exactly, and none is negative.
5. Until the contest closes, nobody else can see my finds, not even the examiner. After that, nobody
   can add to them or change them. People outside the contest never see any of it.
6. Only what the examiner confirmed counts, and a set that's said to cover the claim does cover it.
7. The terms don't change once I've been invited, and the payouts don't change once they're settled.
8. What the examiner corrected or labelled stays so until they change it.
9. Finds that count and share an identifier are one document, whatever their labels.
10. With a join code set, nobody gets an account without it.
11. An amount never covers, overlaps or earns in a document that doesn't cover its ingredient.
12. The chart never disagrees with the report.
13. Every passage in a chart is word for word one that the examiner confirmed, from an edition
    published before the cutoff.
14. A searcher's range is always shown with the numbers and the unit that they sent.
15. No unit but `wt%`, `g/kg`, `ppm`, `mg/kg` and `ppb` is ever converted.
16. An amount is `inside` only if every value that it allows is in the claim.
17. A find's `fit`, the report and the chart never disagree, however old the contest is.
18. Until the closing, nothing about my finds, even their ids or order, tells me that anyone else has
    sealed one.

## Other rules that a user would notice
- If `JOIN_CODE` is set, joining takes exactly that text in a `Join-Code` header. Any other attempt
  gets 403, whether or not the name is taken. Logging in needs no code. Without the setting anyone may
  join, and with a blank one the server doesn't start. The code is never shown or logged. HTTP drops
  the spaces around a header's value, so a code that starts or ends with one lets nobody join.
- Any member can be invited, without being asked. An invitation can't be taken back, and invitations
  end when finds do. The examiner can't search in their own contest.
- A contest that you have no part in, or another's sealed find, gets 404 as if it didn't exist.
- A deadline stops finds, but nothing is unsealed until the examiner closes. With no deadline, the
  examiner can close at any time. A contest waits for its examiner, however long that takes.
- A find can't be edited: withdraw it and seal another. One that's dated on or after the cutoff is
  accepted, since the examiner may correct its date, and is shown with `is_before_cutoff: false`.
- Finds are listed oldest first, and each searcher's in the order that they sealed them, even if the clock
  is set back. Different searchers' from one millisecond come in any order. The documents' numbers follow
  that list. Contests are listed newest first, and each examiner's keep their order in the same way.
- A date is a whole day. If only the month or the year is known, give its last day.
- A mapping's unit has to be spelled just as its feature's is, unless both are among the five that
  convert. Then it's also shown as `converted`, in its feature's unit, and is refused if a number would
  convert to more than 1,000,000,000,000, or less than minus that.
- A `fit` goes by the exact numbers, and never by the rounded `converted`. That has the nearest numbers
  with six decimal places, and a half goes away from 0. If those would leave it empty, or make it look
  inside the claim when it isn't, its lower end is rounded down and its upper end up.
- A contest that was closed before amounts by weight stopped at 0 and 100 wt% gives a missing end no
  limit, for good. That goes for its fits, its later rulings, its chart and how `converted` is rounded.
- A range that partly overlaps the claimed one, or encloses it, earns from half of its feature and
  never covers it.
- The cutoff applies to each edition, so a late one adds nothing even if an early one was found. A
  second edition earns only for the features that the first lacks.
- A feature's `of` ties it to an earlier one, its parent, whose name has to be spelled exactly. Where a
  document doesn't cover the parent, in any edition that counts, the feature is detached: it covers
  nothing, earns nothing and dilutes nobody's share. Ties can chain.
- A find with only detached features still counts, so it links editions and its searcher is among the
  document's `finders`. A payout's `shares` leave out a document in which all that the searcher showed
  is detached.
- A chart's `documents` are 1 to 64 different numbers from the report, in digits with only commas
  between them. The report's refusals come first, so a bad list gets 400 only where a good one would
  get a chart.
- A cell quotes the confirmed mapping with the best fit, then the earliest date as ruled, then the find
  that its document lists first, then the first in that find. An excluded find is never quoted, so one
  whose only range is outside the claim leaves its cell `missing`.
- A settled contest is charted by its final report's documents and numbers, even if this release would
  merge its finds differently.
- A link between finds counts without being confirmed, even if it raises a payout. The examiner
  strikes a false one by a correction or a label.
- A ruling can be replaced until the settling, and every participant can see it. It can correct the
  citation but not a range, so a mapping that misreports its range is left unconfirmed.
- A ruling that leaves out `document`, or its `identifiers`, keeps those of the find's last ruling, or
  the searcher's if there is none. `confirmed` and `note` are always replaced. To undo a correction,
  send the searcher's citation as the find shows it, with its `identifiers` even if that's `[]`.
- A ruling's `family` is a label of up to 200 bytes, which takes the place of the find's title and
  author in matching. Labels match only if they're exactly the same. One lasts through rulings that
  leave it out, `""` removes it, and one of only spaces is refused. It changes no citation.
- Identifiers match apart from a DOI's prefix, case, %-escapes and final full stop, a patent's
  punctuation, wide characters, leading zeros and kind code, an ISBN's form, and an arXiv id's version,
  subject class and the text around it. An `other` has to match exactly, and so does a value that
  isn't in its scheme's form. One with no digit in any script, such as "n/a", matches nothing unless
  it's an `other`, but is still accepted and shown.
- A value with just one arXiv id matches by it. An id is a year and month, a full stop and four or five
  digits, or else one of the archives from before April 2007, a slash and seven digits. The end of another
  publisher's DOI isn't one. A value with several ids, or none, matches by the first word or address that
  has the shape of one, between spaces or any of `:,;()[]?#`. An `arxiv` never matches a `doi`.
- "U.S. Pat. No." and "U.S. Patent No." are "US". After its year, a US application's serial has six
  digits or seven. A WO number's year has two digits, from 78 to 03, or four, and its serial five or six.
- Titles and authors match apart from case, punctuation, symbols other than + and the order of an
  author's names. So "anti-scale" is "anti scale", but not "antiscale". A sign in round or square
  brackets counts, so (+)-carvone, (−)-carvone, (±)-carvone and carvone all differ, and [+/-] is (±).
- A trade mark sign such as ™, and an accent that stands alone such as ´ or ˚, are symbols like any other.
  One that's short for letters or digits matches them, so ℃ is °C and H₂O is H2O. i, ı, I and İ are one
  letter. Any other accent on a letter counts, so Müller isn't Muller.
- Invisible characters, including control characters, are ignored in every part of a citation.
- Sealing first earns nothing. A spare cent goes to whoever lost the most by rounding, and in a tie to
  the name that sorts first, with the unawarded reward last.
- Accounts and contests are kept for good, since others' payouts depend on them.
- Sizes: a request has at most 64 KiB, a claim 64 features, and a find 128 mappings and 16
  identifiers. A pot is at most 1,000,000,000.00, and a number in a range has up to six decimal places.
- Quotas, past which a write gets 409: 100 searchers in a contest, 50 finds from each, 10,000 finds
  from a member in all, and 1,000 contests from an examiner.
