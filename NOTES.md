# Notes

## Open questions about the spec
- **Who may join, and how much may they store?** Here anyone may, everything is kept in memory, and
  nothing is ever deleted. Within the quotas, two accounts can store about 750 MB in seconds. Once
  memory is three quarters full, everyone's finds and rulings get 507 until it's raised. The quotas
  are also for life, and anyone can fill another's list of contests with invitations. The alternative
  is to admit only known members, and to remove old contests or keep them on disk.
- **Does a partly overlapping range earn anything?** The spec only says that it's told apart from
  one inside the claim. Here it never covers its feature, and it competes for half of that feature's
  reward. A disclosed range that encloses the claimed one counts as partly overlapping.
- **Does the cutoff apply to a document or to each edition?** Here it's each edition. A late edition
  adds nothing, even if an early edition of the same document was found. It doesn't even link two
  early ones, which are then both paid until the examiner joins them.
- **Should a corrected citation outlast its ruling?** Here a new ruling replaces all of the old one.
  So if the examiner corrects a date to after the cutoff, and rules again without `document`, the
  searcher's date is back and the find counts. The alternative is to keep the last correction.
- **Is a second edition a duplicate if it describes a feature that the first lacks?** Here that
  feature counts, once, for the merged document. What both editions describe earns nothing extra.
- **May a second edition that links others' documents raise its finder's payout?** Here it may. If its
  citation makes two rivals' documents one, there are fewer documents, and so each is worth more, the
  finder's others included. A first edition with that citation would gain just as much, and ignoring a
  true link would pay the rivals' editions twice. Only the examiner can tell whether it's true. The
  same goes for a duplicate that shares nothing with its original, which earns until they correct it.
  The alternative is that no link counts until the examiner confirms it.
- **How far should the service go in telling documents apart?** Here it knows no patent office's own
  rules, and the examiner has to check the draft's `documents` for these:
  - Wrongly merged: one inventor's different patents with the same title, such as "Detergent
    composition"; JP H05-12345 A, B2 and U; JP H1-12345 and H11-2345; titles that differ only in a
    symbol, as "C=C" and "C≡C" do; and finds that give the same placeholder, such as "n/a", as an
    identifier. The report may then say that one document covers what takes two.
  - Wrongly kept apart, unless something else links them: US 2005/0123456 and US2005123456; a patent
    that's written as "U.S. Patent No. …"; and a look-alike character, such as a Cyrillic а.
- **What if the examiner never closes or settles a contest?** Here it waits. Nobody else can rule,
  and the service holds no money.

## Rules that must always hold
1. A document published on or after the cutoff date never counts as evidence.
2. A range that only partly overlaps the claim is never passed off as one that lies wholly inside.
3. Duplicate editions earn nothing extra.
4. The payouts and the unawarded reward add up to the pot exactly, and none is negative.
5. Until the contest closes, nobody else can see my finds, not even the examiner. After that, nobody
   can add to them or change them. People outside the contest never see any of it.
6. Only what the examiner confirmed counts, and a set that's said to cover the claim does cover it.
7. The terms don't change once I've been invited, and the payouts don't change once they're settled.

## Other rules that a user would notice
- Any member can be invited, without being asked. An invitation can't be taken back, and invitations
  end when finds do. The examiner can't search in their own contest.
- A contest that you have no part in, or another's sealed find, gets 404 as if it didn't exist.
- A deadline stops finds, but nothing is unsealed until the examiner closes. With no deadline, the
  examiner can close at any time.
- A find can't be edited: withdraw it and seal another. One that's dated on or after the cutoff is
  accepted, since the examiner may correct its date, and is shown with `is_before_cutoff: false`.
- A date is a whole day. If only the month or the year is known, give its last day.
- A mapping's unit has to be spelled just as its feature's is. Nothing is converted.
- A ruling can be replaced until the settling, and every participant can see it. It can correct the
  citation but not a range, so a mapping that misreports its range is left unconfirmed.
- Identifiers match apart from a DOI's prefix, case, %-escapes and final full stop, a patent's
  punctuation, wide characters, leading zeros and kind code, an ISBN's form, and an arXiv id's version,
  subject class and the text around it. An `other` has to match exactly, and so does a value that
  isn't in its scheme's form.
- Titles and authors match apart from case, punctuation, symbols other than + and the order of an
  author's names. So "anti-scale" is "anti scale", but not "antiscale". A sign in brackets counts, so
  (+)-carvone, (−)-carvone, (±)-carvone and carvone all differ, and (+/-) is (±).
- Invisible characters, including control characters, are ignored in every part of a citation.
- Sealing first earns nothing. A spare cent goes to whoever lost the most by rounding, and in a tie to
  the name that sorts first, with the unawarded reward last.
- Accounts and contests can't be deleted, since others' payouts depend on them.
- Sizes: a request has at most 64 KiB, a claim 64 features, and a find 128 mappings and 16
  identifiers. A pot is at most 1,000,000,000.00, and a number in a range has up to six decimal places.
- Quotas, past which a write gets 409: 100 searchers in a contest, 50 finds from each, 10,000 finds
  from a member in all, and 1,000 contests from an examiner.
