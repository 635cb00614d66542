// Proves that editions are linked exactly if they share a key, and that one more edition leaves
// every other's number as it was.
part of editions

spec fn has_key(edition: Edition, key: Key) -> Bool {
  opaque

  match key {
    :identifier(_, _) => any it in edition.citation.identifiers { key_of(it) == key }
    :family(label) => edition.family is some(own) and own == label
    :title_and_author(title, author) => edition.family is none
      and title == title_of(edition.citation)
      and author == author_of(edition.citation)
  }
}

proof fn links_are_shared_keys(a: Edition, b: Edition, of_a: [Key], of_b: [Key]) {
  require every key: Key { of_a.has(key) == has_key(a, key) }
  require every key: Key { of_b.has(key) == has_key(b, key) }
  claim are_linked(a, b) == any key in of_a { of_b.has(key) }

  name: Key = match a.family {
    some(label) => :family(label)
    none => :title_and_author(title_of(a.citation), author_of(a.citation))
  }

  prove of_a.has(name)
  prove if are_linked(a, b) and not share_an_identifier(a.citation, b.citation) { of_b.has(name) }
  prove if share_an_identifier(a.citation, b.citation) {
    any key in of_a { of_b.has(key) }
  }
}

// Whether the edition at `at` is linked to an earlier one, and has no link that that one lacks.
pub spec fn is_edition_of(editions: [Edition], at: Int, original: Int) -> Bool {
  0 <= original < at < editions.size
    and are_linked(editions[at], editions[original])
    and every other in editions {
      if are_linked(other, editions[at]) { are_linked(other, editions[original]) }
    }
}

pub proof fn edition_changes_no_number(
  editions: [Edition],
  at: Size,
  original: Size,
  with_it: [Size],
  without: [Size],
) {
  require is_edition_of(editions, at, original)
  require is_merging(editions, with_it), is_merging(editions.without(at), without)
  claim with_it[at] == with_it[original] and with_it.without(at) == without

  // Each numbering gives one for the other list, so the two merge the same editions.
  shortened = with_it.without(at)
  extended = without[..at] + [without[original]] + without[at..]
  prove follows_links(editions, extended)

  repeat_keeps_order(with_it, at, original)
  one_numbering(shortened, without)
}

proof fn repeat_keeps_order(numbers: [Size], at: Size, original: Size) {
  require original < at < numbers.size,
    numbers[at] == numbers[original],
    is_numbered_in_order(numbers)
  claim is_numbered_in_order(numbers.without(at))
}

proof fn one_numbering(a: [Size], b: [Size]) {
  require refines(a, b), refines(b, a), is_numbered_in_order(a), is_numbered_in_order(b)
  claim a == b

  prove every i in 0..a.size { a[i] == b[i] }
}

pub proof fn one_merging(editions: [Edition], a: List<Size>, b: List<Size>) {
  require is_merging(editions, a), is_merging(editions, b)
  claim a == b

  one_numbering(a, b)
}
