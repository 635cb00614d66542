// Reduces a title or an author to what it's matched by, so that all its spellings come out the
// same.
import unicode
import ./evidence { Citation }

pub fn title_of(citation: Citation) -> Text { words(citation.title).join(" ") }

// The words are sorted, so that "M. Curie" is "Curie, M.".
pub fn author_of(citation: Citation) -> Text { words(citation.author).sorted().join(" ") }

// Drops the characters that can't be seen.
pub fn visible(text: Str) -> Text {
  var kept = ""
  for c in text.chars {
    is_hidden = unicode.is_default_ignorable(c) or unicode.category(c) is :control | :format
    if c.is_space() or not is_hidden { kept.push_char(c) }
  }

  kept
}

// Drops case, what can't be seen, punctuation and symbols, except for + and a compound's sign.
fn words(text: Str) -> List<Text> {
  spelled = with_signs_as_words(folded(without_decorations(visible(text))))
  parts = unicode.split_where(spelled, c => {
    c != '+' and (c.is_space() or unicode.is_punctuation_or_symbol(c))
  })

  parts.filter(part => not part.is_empty()).map(part => copy part)
}

// Leaves a space for each symbol that normalizing would hide: ™ would become letters, and ´ an
// accent. One that's short for letters, such as ℃, stays, and so do the marks that voice a kana.
fn without_decorations(text: Str) -> Text {
  if text.is_ascii() { return text }
  var kept = ""
  for c in text.chars {
    is_decoration = match c {
      '™' | '℠' | '🅪' | '🅫' | '🅬' => true
      '゛' | '゜' => false
      else => unicode.is_punctuation_or_symbol(c) and unicode.nfkc("{c}").chars.any(is_accent)
    }

    kept.push_char(if is_decoration { ' ' } else { c })
  }

  kept
}

// Normalizes the text and drops its case. Turkish pairs ı with I and i with İ, so all four are i.
fn folded(text: Str) -> Text {
  lower = unicode.fold_full(unicode.nfkc(text))

  // Most text is done by now. İ has become i and a loose dot, which may be among other accents.
  if not lower.chars.any(c => c is 'ı' | '\u{300}'..='\u{36f}') { return lower }
  var kept = "", letter: Char = ' '
  for c in unicode.nfd(lower).chars {
    if not is_accent(c) {
      letter = if c == 'ı' { 'i' } else { c }
      kept.push_char(letter)
    } else if letter != 'i' or c != dot_above {
      kept.push_char(c)
    }
  }

  unicode.nfc(kept)
}

const dot_above: Char = '\u{307}'

fn is_accent(c: Char) -> Bool { unicode.category(c) is :nonspacing_mark | :spacing_mark }

// (+)-Carvone, (−)-carvone and (±)-carvone are different substances. Square brackets are read as
// round ones.
fn with_signs_as_words(text: Str) -> Text {
  round = text.replace("[", "(").replace("]", ")")
  pieces = round.split('(').map(piece => match piece.cut(')') {
    (inside, some(rest)) if sign_word(inside) is some(word) => "{word}){rest}"
    else => copy piece
  })

  pieces.join("(")
}

// Returns none unless the text is just a sign, such as "−" or "+/-".
fn sign_word(text: Str) -> Text? {
  var has_plus = false, has_minus = false
  for c in text.chars {
    if c == '+' or c == '±' { has_plus = true }
    if c == '−' or c == '±' or unicode.category(c) is :dash_punctuation { has_minus = true }
    if not c.is_space() and not unicode.is_punctuation_or_symbol(c) { return none }
  }

  match (has_plus, has_minus) {
    (true, true) => "racemic"
    (true, false) => "+"
    (false, true) => "minus"
    (false, false) => none
  }
}
