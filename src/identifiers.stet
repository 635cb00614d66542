// Reduces an identifier to what it's matched by, so that all its printed forms come out the same.
part arxiv

import unicode
import ./evidence { Identifier }
import ./spelling { visible }

// Returns none for text such as "n/a", which identifies nothing. Only an `other` can do without a
// digit. A value that doesn't have its scheme's form only matches the same spelling.
pub fn normal_value(identifier: Identifier) -> Text? {
  has_digit = identifier.value.chars.any(c => unicode.is_digit(c))
  if not has_digit and identifier.scheme is not :other { return none }

  shown = visible(identifier.value)
  value = unicode.trim(shown)
  normal = match identifier.scheme {
    :doi => normal_doi(value)
    :patent => normal_patent(value)
    :isbn => normal_isbn(value)
    :arxiv => normal_arxiv(value)
    :other => none
  }

  normal else value
}

// A DOI is like 10.1021/ja01. This drops whatever comes before it, such as a resolver's address,
// and an address's escapes, and a citation's full stop.
fn normal_doi(value: Str) -> Text? {
  unescaped = visible(value.percent_decode() else value)
  var rest = unescaped.trim_suffix(".")
  while rest.cut('/') is (before, some(name)) {
    (_, numbers) = unicode.split_suffix_where(before, c => c.is_digit() or c == '.')
    prefix = numbers.trim_prefix(".")
    if prefix.starts_with("10.") and prefix.split('.').all(part => is_number(part)) {
      return if name.is_empty() { none } else { "{prefix}/{name.lower_ascii()}" }
    }

    rest = name
  }

  none
}

// Keeps the office and the number, and drops the kind code, so EP 0 123 456 A1 is EP123456B1.
fn normal_patent(value: Str) -> Text? {
  plain = letters_and_digits(value)
  start = try plain.bytes.find_where(byte => byte.is_digit())
  end = plain.bytes.skip(start, digits)
  kind_code = plain[end..]
  if kind_code.size > 2 { return plain }
  office = plain[..start].replace("USPATENTNO", "US").replace("USPATNO", "US")
  number = plain[plain.bytes.skip(start, "0")..end]
  match office[..] {
    // A published application has a year, and then a serial of six digits or seven.
    "US" if number.size == 10 => "US{number[..4]}0{number[4..]}"

    // The years 00 to 03 start with zeros, which may be dropped or added to like any others.
    "WO" => wo_number(plain[start..end])
      else wo_number(number.pad_start(7, '0'))
      else wo_number(number.pad_start(8, '0'))
      else "WO{number}"
    else => "{office}{number}"
  }
}

// Writes WO 98/12345 as WO1998012345. A year has two digits or four, and a serial five or six, so
// the size says where the year ends. Returns none if there's no such year.
fn wo_number(number: Str) -> Text? {
  (year, serial) = match number.size {
    7 | 8 if number[..2] >= "78" => ("19{number[..2]}", number[2..])
    7 | 8 if number[..2] <= "03" => ("20{number[..2]}", number[2..])
    9 | 10 if number[0] != '0' => (copy number[..4], number[4..])
    else => return none
  }

  "WO{year}{serial.pad_start(6, '0')}"
}

// Returns the ISBN-13 without its check digit.
fn normal_isbn(value: Str) -> Text? {
  plain = letters_and_digits(value)
  if not plain.is_ascii() { return none }

  // Only the size tells the 10 or 13 of "ISBN-13" from the start of the number.
  number = match plain.size {
    16 => plain.trim_prefix("ISBN10")
    19 => plain.trim_prefix("ISBN13")
    else => plain.trim_prefix("ISBN")
  }

  match number.size {
    10 if is_number(number[..9]) and number[9] is '0'..='9' | 'X' => "978{number[..9]}"
    13 if is_number(number) => copy number[..12]
    else => none
  }
}

fn is_number(text: Str) -> Bool {
  not text.is_empty() and text.bytes.all(byte => byte.is_digit())
}

const digits = ascii_set("0123456789")

// Keeps those of every script, since 特開平5-1 and 特開昭5-1 are different patents.
fn letters_and_digits(value: Str) -> Text {
  var kept = ""
  for c in value.chars {
    if unicode.is_digit(c) or unicode.is_letter(c) { kept.push_char(narrow(c)) }
  }

  kept.upper_ascii()
}

// Turns ５ into 5. NFKC would too, but it can make a text eleven times as long, and a contest may
// have 16 MB of identifiers.
fn narrow(c: Char) -> Char {
  if c is '！'..='～' { Char(u32(c) - 0xfee0) } else { c }
}
