# Reviews

## 2027-01-09, of 04a7f3d

Two small bugs, both in matching editions. The examiner can put either right before settling, if they
notice it.

### What I tried
All of it was through the built server. Apart from what's listed below, it did as its documents say.
- 900 random contests against a model in exact fractions, with all five units, ends a millionth from the
  claim's, ties, labels and corrections. Every fit, `converted`, merge, payout and chart agreed, and the
  sets were the smallest. The replies were the same after a restart.
- Odd numbers, dates, deadlines, names, pages and `documents` lists, and about 80 pairs of spellings.
- Strangers, the join code, repeated keys, sealing against closing, ruling against settling, and both
  quotas on finds with 16 callers at once.
- A kill during writes, a second server on the same folder, and a log cut short. Nothing was lost in the
  kill, and the server refused the folder that was in use and the log that lacked a write.
- Six contests of 5,000 finds, three with the longest citations, and 24 readers at once. A report took
  under a second alone, and 5 s among the 24. I didn't fill the memory, or open an earlier release's data.

### Bugs
In both, the pot is 600 and the one feature is `acid`. Ann seals two finds, and Bo seals an unrelated
one. All three are dated 2011-03-02, map `acid`, and are confirmed.

**1. A ™ in a title, or a ´ for an apostrophe, gets a duplicate paid.**
- Input: Ann's are "Teflon™ coatings" and "Teflon coatings", both by M. Curie, with no identifiers.
- Right answer: two documents, and 300.00 each. NOTES.md says that titles and authors match apart from
  "symbols other than +", and SPEC.md that a duplicate earns nothing extra. "Teflon® coatings" gets that.
- What it did: three documents. Ann got 400.00 and Bo 200.00, and the contest settled so.
- The draft is the same for ℠, for "Young´s modulus" and "Young's modulus", for "Curing at 25˚C" and
  "Curing at 25°C", and for one title by "O´Brien" and by "O'Brien". (´ is U+00B4, and ˚ is U+02DA.)

**2. Some ordinary text around an arXiv id gets a duplicate paid.**
- Input: Ann's have different titles. One has the `arxiv` identifier `1901.00001`, and the other
  `https://doi.org/10.48550/arXiv.1901.00001`, which is the link that arXiv gives for citing it.
- Right answer: two documents, and 300.00 each. NOTES.md says that an arXiv id matches apart from "the
  text around it". `CoRR abs/1901.00001` gets that.
- What it did: the draft has three documents, with 400.00 for Ann and 200.00 for Bo.
- It's the same for `<https://arxiv.org/abs/1901.00001>`, for `"arXiv:1901.00001"` with its quotation
  marks, for `eprint={1901.00001}`, and for a no-break space after `arXiv:` or before `[cs.LG]`.

### For the owner to decide
These follow the documents, or are within a gap that they name, but could hurt someone.
1. **An amount with one end runs past 0 and past 100 wt%.** "Below 20 ppm" only overlaps a claim of 0 to
   50 ppm, and "at least 99 wt%" only overlaps one of 90 to 100 wt%. The feature is reported as uncovered,
   and its finder gets half. The searcher could add the missing end, but README.md says to send a range
   as it's printed, and a ruling can't correct one. Should amounts by weight stop at 0 and 100 wt%?
2. **`converted` can mislead, though `fit` is right.** For a claim of above 0 and up to 1 wt%, the chart
   quotes 1 to 4 ppb as `covered`, with a `converted` of 0 to 0 wt%, and 14 ppb is shown as 0.000001 wt%,
   which is 10 ppb. For 2 to 5 wt%, `above` 49,999,999 ppb is `overlapping`, but is shown as `above`
   5 wt%, which is outside. Should a `converted` that was rounded say so? See NOTES.md's open question.
3. **More wrong merges.** With `acid` in one find and `gum` in the other, each of these pairs is reported
   as one document that covers the whole claim:
   - "[−]-Huperzine A" and "[±]-Huperzine A" by one author. NOTES.md says that a sign in brackets counts,
     but only round ones do that.
   - The application `US 10/123,456` and the unrelated patent `US 10,123,456 B2`.
   - Two chapters, with their own titles and authors, that give their book's ISBN.
4. **More missed merges,** which pay twice if the titles differ: `EP-A-0 123 456`, as European patents
   cite it, and `EP 0 123 456 A1`; `U.S. Patent 5,123,456` and `US 5,123,456`; an ISBN with and without
   "(pbk.)"; and the `arxiv` `1901.00001` and the `doi` `10.48550/arXiv.1901.00001`.
5. **The join code.** One caller made about 9,000 wrong guesses a second, and wasn't slowed. And with
   `JOIN_CODE="citrate "` the server starts, but nobody can join.

## 2027-01-09, a second review, of 32ac50d

One more small bug in matching editions, which the examiner can put right with a label. The code is the
same as in the review above, so its two bugs are still open.

### What I tried
All of it was through the built server. Apart from what's listed below, it did as its documents say.
- Data from four earlier releases, with open, closed and settled contests, opened directly and through
  each release between. Finds, final reports, tokens and repeated keys were unchanged, and every contest
  could be settled and charted. Only drafts from before the mended matching rules changed.
- Full memory, and a restart with it full. Forty unread charts of 24 MB didn't hold up anyone else.
- A limit on file size, a flipped bit, a data folder behind a link, and one that was replaced or removed
  while in use. No write was acknowledged that couldn't be saved, and the damaged log was refused.
- Seven contests of 5,000 finds that were made to be slow, read and settled among 32 other readers. No
  report or settling took over 1.5 s, and the largest report had 116 MB.
- Covering sets for 10 to 30 features and 50 to 500 documents, against an exact search. In 65 of 66
  contests the first set was the smallest. The other had 8 documents for 7, with `is_smallest` false.
- About 180 pairs of spellings, every letter against its capital, and 240,000 identifiers made of scraps.
- A request still being sent at the deadline, the closing or a logout; paging through a withdrawal and
  the closing; the quotas on searchers and contests with 8 callers at once; odd join codes, names,
  passages and rulings; and README.md's example.

### Bugs
**1. A Turkish name or title in capitals gets a duplicate paid.**
- Input: the pot is 600 and the one feature is `acid`. Ann seals "Descaler" by "A. Yılmaz" and "Descaler"
  by "A. YILMAZ", with no identifiers. Bo seals an unrelated find. All three are dated 2011-03-02, map
  `acid`, and are confirmed.
- Right answer: two documents, and 300.00 each. NOTES.md says that titles and authors match apart from
  case, and patents often print their inventors in capitals. "A. Müller" and "A. MÜLLER" get that.
- What it did: three documents. Ann got 400.00 and Bo 200.00, and the contest settled so.
- It's the same for "A. Çelik" and "A. ÇELİK", and for the titles "Sitrik asit" and "SİTRİK ASİT".
  (ı is U+0131, and İ is U+0130.)

### For the owner to decide
These follow the documents or the server library, or are within a named gap, but could hurt someone.
1. **One account can store far more than README.md's 750 MB.** The replies kept for an `Idempotency-Key`
   are outside the quotas. With `STET_MEMORY=4G`, one member closed their own large contest 32,000 times
   with new keys, and filled 2 GB of memory and disk in 12 s. It stopped growing at half of the memory.
   Others could still seal, but their repeat of a 3 KB find then got 409 `already_done`, where README.md
   promises the first response. Should kept replies have a quota?
2. **Full memory stops settling too.** README.md says only that finds and rulings get 507. With
   `STET_MEMORY=512M`, two accounts filled it in 3 s, and a contest with every find ruled on couldn't be
   settled. Closing, withdrawing, reading and logging in still worked. `/healthz` said 200 throughout, as
   it did when every write got 503 because the data folder was gone. Should it show that nothing is saved?
3. **Two slips can't be undone.** An examiner who invites "an" for "ann" gives that member the claim and,
   after the closing, everyone's finds. And a deadline of 2072 for 2027 is accepted, so that contest can't
   be closed for 45 years. Should an invitation be revocable, or a contest be possible to cancel?
4. **A chart can hide a confirmed range that's outside the claim.** Ann and Bo seal editions of one
   document. If Bo's has only 6 to 8 wt% for a claim of 2 to 5, the cell is `missing`, with no quote. If
   his maps `acid` too, it's `outside`. NOTES.md says so, but a reader would take the document to be silent.
5. **A mistyped query is ignored.** `chart?document=1` gets 200 and the chart of document 0, though a
   mistyped field in a ruling gets 400. A bad `from` starts a list again from the top, and so does a good
   one from before the closing.
6. **Equal documents can show different rewards.** With a pot of 601, if 100 searchers each find the same
   two documents, they show 301.00 and 300.00, where the rule gives 300.50 each. The payouts are right.
   And a tie for a spare cent goes to "Zed" before "ann", though names are otherwise the same in any case.
7. **More for README.md's list of what to check in a draft.** Wrongly merged: `CN 1234567 A` and
   `CN1234567C`, and `DE 1 234 567 B` and `U`, though in those offices each pair can be unrelated; and
   unrelated finds that both give "n/a" as an `other`. Wrongly kept apart: `JP 2005-12345 A` and
   `JP2005012345A`; `KR 10-2005-0012345` and `KR20050012345A`; and a DOI's link with a final `/` or a query.
