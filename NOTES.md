# Notes

## Open questions about the spec
- **Does a partly overlapping range earn anything?** The spec only says that it's told apart from
  one inside the claim. Here it never covers its feature, and it competes for half of that feature's
  reward. A disclosed range that encloses the claimed one counts as partly overlapping.
- **Does the cutoff apply to a document or to each edition?** Here it's each edition. A late edition
  adds nothing, even if an early edition of the same document was found.
- **Is a second edition a duplicate if it describes a feature that the first lacks?** Here that
  feature counts, once, for the merged document. What both editions describe earns nothing extra.
- **What if the examiner never closes or settles a contest?** Here it waits. Nobody else can rule,
  and the service holds no money.

## Rules that must always hold
1. A document published on or after the cutoff date never counts as evidence.
2. A range that only partly overlaps the claim is never passed off as one that lies wholly inside.
3. Duplicate editions earn nothing extra.
4. The payouts and the unawarded reward add up to the pot exactly, and none is negative.
5. Until the contest closes, nobody else can see my finds, not even the examiner. After that, nobody
   can add to them or change them. People outside the contest never see any of it.
6. Only what the examiner confirmed counts, and a set that's said to cover the claim does cover it.
7. The terms don't change once I've been invited, and the payouts don't change once they're settled.
