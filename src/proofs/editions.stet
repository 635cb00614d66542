// Proves that one more edition leaves every other citation's number as it was.
part of editions

// Whether the citation at `at` is an edition of an earlier one, and has no link that that one
// lacks.
pub spec fn is_edition_of(citations: [Citation], at: Int, original: Int) -> Bool {
  0 <= original < at < citations.size
    and are_linked(citations[at], citations[original])
    and every other in citations {
      if are_linked(other, citations[at]) { are_linked(other, citations[original]) }
    }
}

pub proof fn edition_changes_no_number(
  citations: [Citation],
  at: Size,
  original: Size,
  with_it: [Size],
  without: [Size],
) {
  require is_edition_of(citations, at, original)
  require is_merging(citations, with_it), is_merging(citations.without(at), without)
  claim with_it[at] == with_it[original] and with_it.without(at) == without

  // Each numbering gives one for the other list, so the two merge the same citations.
  shortened = with_it.without(at)
  extended = without[..at] + [without[original]] + without[at..]
  prove follows_links(citations, extended)

  repeat_keeps_order(with_it, at, original)
  one_numbering(shortened, without)
}

proof fn repeat_keeps_order(numbers: [Size], at: Size, original: Size) {
  require original < at < numbers.size,
    numbers[at] == numbers[original],
    is_numbered_in_order(numbers)
  claim is_numbered_in_order(numbers.without(at))
}

proof fn one_numbering(a: [Size], b: [Size]) {
  require refines(a, b), refines(b, a), is_numbered_in_order(a), is_numbered_in_order(b)
  claim a == b

  prove every i in 0..a.size { a[i] == b[i] }
}

pub proof fn one_merging(citations: [Citation], a: List<Size>, b: List<Size>) {
  require is_merging(citations, a), is_merging(citations, b)
  claim a == b

  one_numbering(a, b)
}
