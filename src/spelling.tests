import ./editions { cite, merge }

// These come from Unicode's own lists, and not from the functions that the code calls.
pub fn chars_in(lists: [Str]) -> List<Char> {
  var chars = List<Char>()
  for name in lists {
    ends = unicode.category_ranges(name) else unicode.property_ranges(name)
    for range in (ends else panic("Unicode has that list")).chunks(2) {
      for code in range[0]..=range[1] { chars.push(Char(u32(code))) }
    }
  }

  chars
}

pub fn invisible_chars() -> List<Char> {
  chars_in(["Default_Ignorable_Code_Point", "Cc", "Cf"]).filter(c => not c.is_space())
}

pub fn with_char(text: Str, place: Int, c: Char) -> Text {
  var chars = text.char_list()
  chars.insert(place % (chars.size + 1), c)
  chars.map(it => "{it}").join("")
}

// Whether they match as titles, which has to be just when they do as authors.
fn are_alike(first: Str, second: Str) -> Bool {
  as_titles = merge([cite(first), cite(second)]) == [0, 0]
  expect (merge([cite("A", first), cite("A", second)]) == [0, 0]) == as_titles
  as_titles
}

// Case and punctuation

test "a title and an author match together, apart from case and punctuation" {
  first = cite("Citric-acid descalers", "M. Curie")
  expect merge([first, cite("CITRIC ACID  DESCALERS.", "Curie, M")]) == [0, 0]
  expect merge([first, cite("Citric-acid descalers", "P. Curie")]) == [0, 1]
  expect merge([cite("Über Säuren"), cite("ÜBER SÄUREN"), cite("洗剤"), cite("溶剤")])
    == [0, 0, 1, 2]
  expect merge([cite("(+)-Limonene"), cite("(-)-Limonene")]) == [0, 1]
}

test "every symbol is just a gap, unless it's a plus, voices a kana or is short for some letters" {
  for c in chars_in(["P", "S"]) {
    spelled = unicode.nfkc("{c}")
    is_short = spelled.chars.any(it => it == '+' or unicode.category(it).label[0] is 'L' | 'N')
    is_trade_mark = c is '™' | '℠' | '🅪' | '🅫' | '🅬'
    if c is '゛' | '゜' {
      expect not are_alike("ハ{c}ス", "ハ ス")
    } else {
      plain = if is_short and not is_trade_mark { spelled } else { " " }
      expect (c, are_alike("Teflon{c}coat", "Teflon{plain}coat")) == (c, true)
    }
  }
}

test "every letter matches its capital and its small form" {
  for c in chars_in(["Lu", "Ll", "Lt"]) {
    word = "a{c}z"
    for other in [unicode.upper(word), unicode.lower(word)] {
      expect (c, are_alike(word, other)) == (c, true)
    }
  }
}

test "i, ı, I and İ are one letter, and any other accent counts on any letter" {
  letters = ["i", "ı", "I", "İ", "I\u{307}", "i\u{307}"]
  (first, second) = (each(letters), each(letters))
  expect are_alike("as{first}t", "as{second}t") and not are_alike("as{first}t", "aszt")
  expect not are_alike("as{first}ż", "as{second}z")
  for accent in ["\u{300}", "\u{301}", "\u{302}", "\u{308}", "\u{323}", "\u{328}"] {
    expect are_alike("as{first}{accent}t", "as{second}{accent}t")
    expect not are_alike("as{first}{accent}t", "as{second}t")
  }
}

// A compound's sign

test "papers on a racemate and on one enantiomer are different documents" {
  expect merge([cite("Synthesis of (±)-morphine"), cite("Synthesis of (−)-morphine")]) == [0, 1]
  expect merge([cite("Synthesis of (+/-)-morphine"), cite("Synthesis of (+)-morphine")]) == [0, 1]
}

// Each list has the ways that journals and indexes write one form of a compound.
const signs: List<List<Text>> = [
  [""],
  ["(+)-", "(+) ", "( + )-", "（＋）－", "(+)−"],
  ["(-)-", "(−)-", "(–)-", "(‐)‐", "(--)-", "( - ) ", "（－）－", "(−)−"],
  ["(±)-", "(+/-)-", "(+/−)-", "(+-)-", "(+,-)-", "( ± ) ", "(.+-.)-"],
  ["(R)-(+)-", "(r)-(+)-"],
  ["(R)-(-)-", "(R)-(−)-"],
  ["(R)-", "R-"],
]

fn in_square_brackets(text: Str) -> Text {
  text.replace("(", "[").replace(")", "]").replace("（", "［").replace("）", "］")
}

test "two titles match exactly if they name the same form of a compound, in either brackets" {
  (i, j) = (each(0..signs.size), each(0..signs.size))
  (before, after) = each(
    ("", "Carvone"),
    ("Diels−Alder routes (part 2) to ", "carvone (review)"),
    ("[4+2] routes to [", "carvone]"),
    ("Spearmint (", "carvone)"),
  )

  for first in signs[i] + signs[i].map(in_square_brackets) {
    for second in signs[j] + signs[j].map(in_square_brackets) {
      titles = [before + first + after, before.replace("−", "-") + second + after]
      expect (titles, merge(titles.map(it => cite(it))) == [0, 0]) == (titles, i == j)
    }
  }
}

// Invisible characters

test "a character that can't be seen doesn't make a new document" {
  hidden = each("\u{ad}", "\u{200b}", "\u{feff}")
  expect merge([
    cite("Säure"),
    cite("Säu{hidden}re"),
    cite("Sa{hidden}\u{308}ure", "Cu{hidden}rie"),
  ]) == [0, 0, 0]
}

test "a title that was pasted from a PDF is the same document" {
  expect merge([cite("Descaler"), cite("Des\u{2}caler")]) == [0, 0]
}

test "no invisible character, anywhere in a title or an author, makes a new document" {
  (title, author) = ("Über (+)-Limonene", "M. Curie")
  for place, c in invisible_chars() {
    citations = [cite(title, author), cite(with_char(title, place, c), with_char(author, place, c))]
    expect merge(citations) == [0, 0]
  }
}
