// Reads the id out of a citation of an arXiv paper, or its address. An id is like 1901.00001, or
// before April 2007 like math.GT/0309136. Its version and its subject class are dropped.
part of identifiers

// Dates and other numbers can look like ids, so it takes one of two signs to believe a candidate.
// The stronger is that arXiv could have issued it, and then anything may be around it. If that
// leaves several ids or none, the first candidate that's a word of its own is taken. So a list
// matches by its first id, and an id with a slip in it still matches its other versions.
fn normal_arxiv(value: Str) -> Text? {
  lower = value.lower_ascii()
  var issued = List<Text>(), first_word: Text? = none
  for candidate in candidates_in(lower) {
    if candidate.as_issued() is some(id) { issued.push_unique(id) }
    if first_word is none { first_word = candidate.as_word() }
  }

  if issued.size == 1 { issued.pop() } else { first_word }
}

// A number that has the shape of an id, and the text on either side of it.
type Candidate { style: Style, before: Str, number: Str, after: Str }

type Style =
  | old_style  // seven digits after a slash
  | new_style  // a year and a month, a full stop, and a serial of four or five digits
  | near_miss  // any other four digits, full stop and digits

type Candidates { text: Str, next_start: Size = 0 }

fn candidates_in(text: Str) -> Candidates { Candidates { text } }

Candidates is Iterator {
  fn next(edit self) -> Candidate? {
    while @text[@next_start..].find_in(digits) is some(offset) {
      start = @next_start + offset
      end = @text.bytes.skip(start, digits)
      @next_start = end
      before = @text[..start]
      if end - start == 7 and before.ends_with("/") {
        return Candidate {
          style: :old_style,
          before,
          number: @text[start..end],
          after: @text[end..],
        }
      }

      if end - start != 4 or @text.get(end) != '.' { continue }
      serial_end = @text.bytes.skip(end + 1, digits)
      if serial_end == end + 1 { continue }
      number = @text[start..serial_end]

      is_real = serial_end - (end + 1) is 4 | 5 and "01" <= number[2..4] <= "12"
      style: Style = if is_real { :new_style } else { :near_miss }

      // A real serial starts no other id, but what follows the year in 2019.1901.00001 does.
      if is_real { @next_start = serial_end }
      return Candidate { style, before, number, after: @text[serial_end..] }
    }

    none
  }
}

// Returns the id if arXiv could have issued it, going by its month or its archive.
fn Candidate.as_issued(self) -> Text? {
  match @style {
    :old_style => "{try archive_before(@before)}/{@number}"
    :new_style if not is_in_other_doi(@before) => @number
    :new_style | :near_miss => none
  }
}

const word_breaks = ascii_set(" \t\r\n:,;()[]?#")

// Returns the id if it's a whole word, or the end of an address. Any month or archive will do.
fn Candidate.as_word(self) -> Text? {
  if @before.bytes.last() is some(byte) and byte != '/' and not word_breaks.has(byte) {
    return none
  }

  rest = @after[..(@after.find_in(word_breaks) else @after.size)]
  version = rest.trim_suffix(".").trim_suffix("/").trim_suffix(".pdf")
  if not version.is_empty() and not is_number(try version.strip_prefix("v")) { return none }
  if @style is not :old_style { return @number }

  (_, archive_and_class) = unicode.split_suffix_where(@before.trim_suffix("/"), c => {
    c != '/' and not (u8.of(u32(c)) is some(byte) and word_breaks.has(byte))
  })

  (archive, _) = archive_and_class.cut('.')
  "{archive}/{@number}"
}

// A journal's DOI, such as 10.3389/fchem.2012.00123, can end just as arXiv's own do.
fn is_in_other_doi(before: Str) -> Bool {
  (_, word) = unicode.split_suffix_where(before, c => c is 'a'..='z' | '0'..='9' | '.' | '-' | '/')
  word.split('/').any(part => {
    part.strip_prefix("10.") is some(publisher) and is_number(publisher) and publisher != "48550"
  })
}

// All that had ids before April 2007.
const archives: List<Text> = [
  "acc-phys", "adap-org", "alg-geom", "ao-sci", "astro-ph", "atom-ph", "bayes-an", "chao-dyn",
  "chem-ph", "cmp-lg", "comp-gas", "cond-mat", "cs", "dg-ga", "funct-an", "gr-qc", "hep-ex",
  "hep-lat", "hep-ph", "hep-th", "math", "math-ph", "mtrl-th", "nlin", "nucl-ex", "nucl-th",
  "patt-sol", "physics", "plasm-ph", "q-alg", "q-bio", "quant-ph", "solv-int", "supr-con",
]

// Returns the archive of a text that ends like "math/" or, with a subject class, like "math.gt/".
fn archive_before(text: Str) -> Text? {
  path = try text.strip_suffix("/")
  (rest, _) = unicode.split_suffix_where(path, c => c is 'a'..='z' | '-')
  for name in [rest.strip_suffix(".") else "", path] {
    for archive in archives {
      if name.strip_suffix(archive) is some(start) and start.bytes.last() is not some('a'..='z') {
        return archive
      }
    }
  }

  none
}
