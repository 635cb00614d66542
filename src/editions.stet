// Decides which citations are editions of one document.
import graph
import unicode
import ./evidence { Citation, Identifier }

// Returns each citation's document. They're numbered from 0, in the order that they first appear.
// Two citations are of one document if they share an identifier, or both title and author, or if
// others link them in those ways.
pub fn merge(citations: [Citation]) -> List<Size> {
  claim result.size == citations.size

  var sets = graph.UnionFind.new(), first_with_key = Map<Text, Size>()
  for at, citation in citations {
    for key in keys(citation) {
      first = first_with_key.get_or_insert(key, at)
      _ = sets.union(first, at)
    }
  }

  var numbers = Map<Size, Size>(), documents = List<Size>()
  for root in sets.labels(citations.size) {
    next_number = numbers.size
    documents.push(numbers.get_or_insert(root, next_number))
  }

  documents
}

fn keys(citation: Citation) -> List<Text> {
  // An author's words are sorted, so that "M. Curie" is "Curie, M.".
  title_key = "title:{words(citation.title).join(" ")}/{words(citation.author).sorted().join(" ")}"
  citation.identifiers.map(identifier_key) + [title_key]
}

// Drops case and punctuation, except for the + that tells (+)-limonene from (-)-limonene.
fn words(text: Str) -> List<Text> {
  folded = unicode.fold_full(unicode.nfkc(text))
  parts = unicode.split_where(folded, c => {
    c != '+' and (c.is_space() or unicode.is_punctuation_or_symbol(c))
  })

  parts.filter(part => not part.is_empty()).map(part => copy part)
}

// A value that doesn't have its scheme's form only matches the same spelling.
fn identifier_key(identifier: Identifier) -> Text {
  value = unicode.trim(identifier.value)
  normal = match identifier.scheme {
    :doi => normal_doi(value)
    :patent => normal_patent(value)
    :isbn => normal_isbn(value)
    :arxiv => normal_arxiv(value)
    :other => none
  }

  "{identifier.scheme.name}:{normal else value}"
}

// Drops whatever comes before the "10.", such as a resolver's address.
fn normal_doi(value: Str) -> Text? { value[try value.find_bytes("10.")..].lower_ascii() }

// Keeps the office and the number, and drops the kind code, so EP 0 123 456 A1 is EP123456B1.
fn normal_patent(value: Str) -> Text? {
  plain = letters_and_digits(value)
  start = try plain.bytes.find_where(byte => byte.is_digit())
  end = plain.bytes.skip(start, digits)
  kind_code = plain[end..]
  if kind_code.size > 2 { return plain }
  "{plain[..start]}{plain[plain.bytes.skip(start, "0")..end]}"
}

// Returns the ISBN-13 without its check digit.
fn normal_isbn(value: Str) -> Text? {
  plain = letters_and_digits(value)
  number = plain.trim_prefix("ISBN")
  match number.size {
    10 => "978{number[..9]}"
    13 => copy number[..12]
    else => none
  }
}

// Drops the prefix or the address, and the version.
fn normal_arxiv(value: Str) -> Text? {
  lower = value.lower_ascii()
  var id = lower.trim_suffix(".pdf")
  for prefix in ["arxiv:", "/abs/", "/pdf/"] {
    if id.cut_text(prefix) is (_, some(rest)) { id = rest }
  }

  (paper, version) = id.cut_last('v')
  if version is some(number) and number.to_u64() is not none { paper } else { id }
}

const digits = ascii_set("0123456789")

fn letters_and_digits(value: Str) -> Text {
  var kept = ""
  for byte in value.bytes {
    if byte.is_digit() or byte.is_letter() { kept.push(byte) }
  }

  kept.upper_ascii()
}
