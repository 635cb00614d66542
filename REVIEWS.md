# Reviews

## 2027-01-09, of 04a7f3d

Two small bugs, both in matching editions. The examiner can put either right before settling, if they
notice it.

### What I tried
All of it was through the built server. Apart from what's listed below, it did as its documents say.
- 900 random contests against a model in exact fractions, with all five units, ends a millionth from the
  claim's, ties, labels and corrections. Every fit, `converted`, merge, payout and chart agreed, and the
  sets were the smallest. The replies were the same after a restart.
- Odd numbers, dates, deadlines, names, pages and `documents` lists, and about 80 pairs of spellings.
- Strangers, the join code, repeated keys, sealing against closing, ruling against settling, and both
  quotas on finds with 16 callers at once.
- A kill during writes, a second server on the same folder, and a log cut short. Nothing was lost in the
  kill, and the server refused the folder that was in use and the log that lacked a write.
- Six contests of 5,000 finds, three with the longest citations, and 24 readers at once. A report took
  under a second alone, and 5 s among the 24. I didn't fill the memory, or open an earlier release's data.

### Bugs
In both, the pot is 600 and the one feature is `acid`. Ann seals two finds, and Bo seals an unrelated
one. All three are dated 2011-03-02, map `acid`, and are confirmed.

**1. A ™ in a title, or a ´ for an apostrophe, gets a duplicate paid.**
- Input: Ann's are "Teflon™ coatings" and "Teflon coatings", both by M. Curie, with no identifiers.
- Right answer: two documents, and 300.00 each. NOTES.md says that titles and authors match apart from
  "symbols other than +", and SPEC.md that a duplicate earns nothing extra. "Teflon® coatings" gets that.
- What it did: three documents. Ann got 400.00 and Bo 200.00, and the contest settled so.
- The draft is the same for ℠, for "Young´s modulus" and "Young's modulus", for "Curing at 25˚C" and
  "Curing at 25°C", and for one title by "O´Brien" and by "O'Brien". (´ is U+00B4, and ˚ is U+02DA.)

**2. Some ordinary text around an arXiv id gets a duplicate paid.**
- Input: Ann's have different titles. One has the `arxiv` identifier `1901.00001`, and the other
  `https://doi.org/10.48550/arXiv.1901.00001`, which is the link that arXiv gives for citing it.
- Right answer: two documents, and 300.00 each. NOTES.md says that an arXiv id matches apart from "the
  text around it". `CoRR abs/1901.00001` gets that.
- What it did: the draft has three documents, with 400.00 for Ann and 200.00 for Bo.
- It's the same for `<https://arxiv.org/abs/1901.00001>`, for `"arXiv:1901.00001"` with its quotation
  marks, for `eprint={1901.00001}`, and for a no-break space after `arXiv:` or before `[cs.LG]`.

### For the owner to decide
These follow the documents, or are within a gap that they name, but could hurt someone.
1. **An amount with one end runs past 0 and past 100 wt%.** "Below 20 ppm" only overlaps a claim of 0 to
   50 ppm, and "at least 99 wt%" only overlaps one of 90 to 100 wt%. The feature is reported as uncovered,
   and its finder gets half. The searcher could add the missing end, but README.md says to send a range
   as it's printed, and a ruling can't correct one. Should amounts by weight stop at 0 and 100 wt%?
2. **`converted` can mislead, though `fit` is right.** For a claim of above 0 and up to 1 wt%, the chart
   quotes 1 to 4 ppb as `covered`, with a `converted` of 0 to 0 wt%, and 14 ppb is shown as 0.000001 wt%,
   which is 10 ppb. For 2 to 5 wt%, `above` 49,999,999 ppb is `overlapping`, but is shown as `above`
   5 wt%, which is outside. Should a `converted` that was rounded say so? See NOTES.md's open question.
3. **More wrong merges.** With `acid` in one find and `gum` in the other, each of these pairs is reported
   as one document that covers the whole claim:
   - "[−]-Huperzine A" and "[±]-Huperzine A" by one author. NOTES.md says that a sign in brackets counts,
     but only round ones do that.
   - The application `US 10/123,456` and the unrelated patent `US 10,123,456 B2`.
   - Two chapters, with their own titles and authors, that give their book's ISBN.
4. **More missed merges,** which pay twice if the titles differ: `EP-A-0 123 456`, as European patents
   cite it, and `EP 0 123 456 A1`; `U.S. Patent 5,123,456` and `US 5,123,456`; an ISBN with and without
   "(pbk.)"; and the `arxiv` `1901.00001` and the `doi` `10.48550/arXiv.1901.00001`.
5. **The join code.** One caller made about 9,000 wrong guesses a second, and wasn't slowed. And with
   `JOIN_CODE="citrate "` the server starts, but nobody can join.
