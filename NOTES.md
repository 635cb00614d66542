# Notes

## Rules that must always hold
1. A document published on or after the cutoff date never counts as evidence.
2. A range is `inside` only if every value that it allows is in the claim, so one that partly overlaps
   the claim is never passed off as lying wholly inside it.
3. Duplicate editions earn nothing extra. Finds that count and share an identifier are one document,
   whatever their labels.
4. The payouts and the unawarded reward add up to the pot exactly, and none is negative.
5. Until a contest closes, only its searcher can see a find, and nothing tells anyone else that it was
   sealed, not even the ids or the order of their own finds. After that, nobody can add to the finds or
   change them. People outside the contest never see any of it.
6. Only what the examiner confirmed counts, and a set that's said to cover the claim does cover it.
7. The terms don't change once a searcher has been invited, and the payouts don't change once they're
   settled.
8. What the examiner corrected or labelled stays so until they change it.
9. With a join code set, nobody gets an account without it.
10. An amount never covers, overlaps or earns in a document that doesn't cover its ingredient.
11. A find's `fit`, the report and the chart never disagree, however old the contest is.
12. Every passage in a chart is word for word one that the examiner confirmed, from an edition
    published before the cutoff.
13. A searcher's range is always shown with the numbers and the unit that they sent, and no unit but
    `wt%`, `g/kg`, `ppm`, `mg/kg` and `ppb` is ever converted.

## Other rules that a user would notice
These are the ones that neither SPEC.md nor README.md gives.

### Accounts and contests
- Joining without the right join code gets 403, whether or not the name is taken. With a blank code the
  server doesn't start. HTTP drops the spaces around a header's value, so a code that starts or ends
  with one lets nobody join.
- Any member can be invited, without being asked. An invitation can't be taken back, and invitations
  end when finds do. The examiner can't search in their own contest.
- A contest that you have no part in, or another's sealed find, gets 404 as if it didn't exist.
- Passing the deadline unseals nothing. A contest waits for its examiner to close it, however long that
  takes.
- Contests are listed newest first, and finds oldest first. Each examiner's contests and each searcher's
  finds keep the order that they were made in, even if the clock is set back. Different people's from
  one millisecond come in any order. The documents' numbers follow the list of finds.

### Finds and rulings
- A find can't be edited: withdraw it and seal another. One that's dated on or after the cutoff is
  accepted, since the examiner may correct its date, and is shown with `is_before_cutoff: false`.
- A date is a whole day. If only the month or the year is known, give its last day.
- `converted` has the nearest numbers with six decimal places, and a half goes away from 0. If those
  would leave it empty, or make it look inside the claim when it isn't, its lower end is rounded down
  and its upper end up. A missing end is judged there just as it is for the contest's fits.
- A ruling can be replaced until the settling, and every participant can see it. It can correct the
  citation but not a range, so a mapping that misreports its range is left unconfirmed.
- A new ruling always replaces `confirmed` and `note`. To undo a correction, send the searcher's citation
  as the find shows it, with its `identifiers` even if that's `[]`.
- A label has up to 200 bytes, and one of only spaces is refused. Labels match only if they're exactly
  the same.

### Matching editions
- Identifiers match apart from a DOI's prefix, case, %-escapes and final full stop, a patent's
  punctuation, wide characters, leading zeros and kind code, an ISBN's form, and an arXiv id's version,
  subject class and the text around it. An `other` has to match exactly, and so does a value that
  isn't in its scheme's form. One with no digit in any script, such as "n/a", is accepted and shown,
  but matches nothing unless it's an `other`.
- A value with just one arXiv id matches by it. An id is a year and month, a full stop and four or five
  digits, or else one of the archives from before April 2007, a slash and seven digits. The end of another
  publisher's DOI isn't one. A value with several ids, or none, matches by the first word or address that
  has the shape of one, between spaces or any of `:,;()[]?#`.
- "U.S. Pat. No." and "U.S. Patent No." are "US". After its year, a US application's serial has six
  digits or seven. A WO number's year has two digits, from 78 to 03, or four, and its serial five or six.
- Titles and authors match apart from case, punctuation, symbols other than + and the order of an
  author's names. So "anti-scale" is "anti scale", but not "antiscale". A sign in round or square
  brackets counts, so (+)-carvone, (−)-carvone, (±)-carvone and carvone all differ, and [+/-] is (±).
- A trade mark sign such as ™, and an accent that stands alone such as ´ or ˚, are symbols like any other.
  One that's short for letters or digits matches them, so ℃ is °C and H₂O is H2O. i, ı, I and İ are one
  letter. Any other accent on a letter counts, so Müller isn't Muller.
- Invisible characters, including control characters, are ignored in every part of a citation.
- A link between finds counts without being confirmed, even if it raises a payout.

### The report and the chart
- The cutoff applies to each edition, so a late one adds nothing even if an early one was found. A
  second edition earns only for the features that the first lacks.
- A find with only detached features counts, so it links editions and its searcher is among the
  document's `finders`. A payout's `shares` leave out a document in which all that the searcher showed
  is detached.
- Sealing first earns nothing. A spare cent goes to whoever lost the most by rounding, and in a tie to
  the name that sorts first, with the unawarded reward last.
- A chart's `documents` are different numbers, in digits with only commas between them. The report's
  refusals come first, so a bad list gets 400 only where a good one would get a chart.
- Of mappings with the same fit and date, a cell quotes the one in the find that its document lists
  first, and then the first in that find. An excluded find is never quoted, so one whose only range is
  outside the claim leaves its cell `missing`.

### Sizes and quotas
- A request has at most 64 KiB, a claim 64 features, and a find 128 mappings and 16 identifiers. A pot
  is at most 1,000,000,000.00, and a number in a range has up to six decimal places.
- A write gets 409 past these quotas: 100 searchers in a contest, 50 finds from each, 10,000 finds from
  a member in all, and 1,000 contests from an examiner.
