// Decides which citations are editions of one document. The claims here take it as given which
// spellings match, which is up to spelling.stet and identifiers.stet.
part proofs/editions

import graph
import ./evidence { Citation, Identifier, Label, Scheme }
import ./identifiers
import ./spelling { author_of, title_of }

// All that a find is matched by. `family` is the examiner's label for it.
pub data Edition { citation: Citation, family: Label? = none }

// Whether two editions share an identifier or a family, or have no family and share both title and
// author.
pub spec fn are_linked(a: Edition, b: Edition) -> Bool {
  opaque

  share_an_identifier(a.citation, b.citation) or match (a.family, b.family) {
    (none, none) => title_of(a.citation) == title_of(b.citation)
      and author_of(a.citation) == author_of(b.citation)
    else => a.family == b.family
  }
}

pub spec fn share_an_identifier(a: Citation, b: Citation) -> Bool {
  any x in a.identifiers {
    key_of(x) is some(key) and any y in b.identifiers { key_of(y) == key }
  }
}

// Whether every two editions that are linked are in the same group.
pub spec fn follows_links(editions: [Edition], groups: [Size]) -> Bool {
  groups.size == editions.size and every i in 0..editions.size {
    every j in 0..editions.size {
      if are_linked(editions[i], editions[j]) { groups[i] == groups[j] }
    }
  }
}

// Returns each edition's document. They're numbered from 0, in the order that they first appear.
// Two editions are of one document if they're linked, directly or through others.
pub fn merge(editions: [Edition]) -> List<Size> {
  claim follows_links(editions, result)

  // Nothing else is merged: two editions stay apart if any grouping that follows the links parts
  // them.
  claim every other: List<Size> {
    if follows_links(editions, other) { refines(result, other) }
  }

  claim is_numbered_in_order(result)

  keys = editions.map(keys_of)
  prove every i in 0..keys.size {
    every j in 0..keys.size {
      are_linked(editions[i], editions[j]) == any key in keys[i] { keys[j].has(key) }
    }
  } by {
    links_are_shared_keys(editions[i], editions[j], keys[i], keys[j])
  }

  numbered(first_editions(keys))
}

// Whether positions with the same group in `fine` always have the same one in `coarse`.
pub spec fn refines(fine: [Size], coarse: [Size]) -> Bool {
  fine.size == coarse.size and every i in 0..fine.size {
    every j in 0..fine.size {
      if fine[i] == fine[j] { coarse[i] == coarse[j] }
    }
  }
}

// Whether each number comes after all those below it, so that none is skipped.
pub spec fn is_numbered_in_order(numbers: [Size]) -> Bool {
  every i in 0..numbers.size {
    every lower in 0..numbers[i] { numbers[..i].has(lower) }
  }
}

// All that `merge` claims.
pub spec fn is_merging(editions: [Edition], numbers: [Size]) -> Bool {
  opaque

  follows_links(editions, numbers) and is_numbered_in_order(numbers) and every other: List<Size> {
    if follows_links(editions, other) { refines(numbers, other) }
  }
}

spec fn follows_keys(keys: [List<Key>], groups: [Size]) -> Bool {
  groups.size == keys.size and every i in 0..keys.size {
    every j in 0..keys.size {
      every key in keys[i] {
        if keys[j].has(key) { groups[i] == groups[j] }
      }
    }
  }
}

// Returns, for each list of keys, the position of the first that it's connected to by shared keys.
fn first_editions(keys: [List<Key>]) -> List<Size> {
  claim follows_keys(keys, result)
  claim every other: List<Size> {
    if follows_keys(keys, other) { refines(result, other) }
  }

  var sets = graph.UnionFind.new(), first_with_key = Map<Key, Size>()
  for at, own in keys {
    invariant every key, first in first_with_key { first < keys.size and keys[first].has(key) }

    for done, key in own {
      invariant every i in 0..at {
        every known in keys[i] {
          first_with_key.get(known) is some(first)
            and sets.smallest_in_set(first) == sets.smallest_in_set(i)
        }
      }

      invariant every k in 0..done {
        first_with_key.get(own[k]) is some(first)
          and sets.smallest_in_set(first) == sets.smallest_in_set(at)
      }

      invariant every other: List<Size> {
        if follows_keys(keys, other) {
          every i in 0..keys.size { other[sets.smallest_in_set(i)] == other[i] }
        }
      }

      first = first_with_key.get_or_insert(key, at)
      _ = sets.union(first, at)
    }
  }

  sets.labels(keys.size)
}

// Numbers the groups from 0, in the order that they first appear.
fn numbered(groups: [Size]) -> List<Size> {
  claim refines(result, groups) and refines(groups, result)
  claim is_numbered_in_order(result)

  var numbers = Map<Size, Size>(), documents = List<Size>()
  for at, group in groups {
    invariant documents.size == at and every i in 0..at { numbers.get(groups[i]) == documents[i] }
    invariant every _, number in numbers { number < numbers.size }
    invariant every k, a in numbers {
      every l, b in numbers {
        if a == b { k == l }
      }
    }

    invariant every number in 0..numbers.size { documents.has(number) }

    next_number = numbers.size
    documents.push(numbers.get_or_insert(group, next_number))
  }

  documents
}

type Key = identifier(Scheme, Text) | family(Text) | title_and_author(Text, Text)

fn keys_of(edition: Edition) -> List<Key> {
  claim every key: Key { result.has(key) == has_key(edition, key) }

  Edition { citation, family } = edition
  name: Key = match family {
    some(label) => :family(label)
    none => :title_and_author(title_of(citation), author_of(citation))
  }

  citation.identifiers.filter_map(key_of) + [name]
}

fn key_of(identifier: Identifier) -> Key? {
  :identifier(identifier.scheme, try identifiers.normal_value(identifier))
}
