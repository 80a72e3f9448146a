// Cuts a description into words, numbers and symbols, and evens out how they're spelled. That takes
// two steps:
// - `plain` comes before the cutting. It's for a character that has to be cut just as another is,
//   and it also changes the text that's shown.
// - `fold` comes after, and makes just a token's key. It's for a difference that's shown but isn't
//   compared, such as case. It can't change where a token ends, so "2،5" isn't one number.
import unicode

pub type Kind = word | number | symbol

// `text` is the token as it was written, and `key` is what it's compared by. It `follows_word` if
// nothing but spaces comes between it and a word or a number. An asterisk is no token, since it
// only means something in a pack, so `follows_asterisk` says that there's just one before this.
// `follows_divider` says that there's a "|", a spaced dash, or a bracket that's no symbol.
pub data Token {
  kind: Kind,
  text: Text,
  key: Text,
  follows_word: Bool,
  follows_asterisk: Bool,
  follows_divider: Bool,
}

// Spaces, and punctuation that isn't a symbol, only separate tokens.
pub fn split(description: Str) -> List<Token> {
  chars = plain_chars(description)
  var tokens = List<Token>(), gap_start = 0, start = 0
  while start < chars.size {
    kind = kind_at(chars, start) else {
      start += 1
      continue
    }

    Spelling { text, key, end } = with_grade_signs(chars, spelling_at(chars, start, kind))

    // What has no key, such as a tatweel by itself, stays in the gap before the next token.
    if not key.is_empty() {
      gap = chars[gap_start..start]
      is_blank = gap.all(c => c.is_space())
      tokens.push(Token {
        kind,
        text,
        key,
        follows_word: is_blank and tokens.last()?.kind is some(:word | :number),
        follows_asterisk: not is_blank and has_one_asterisk(gap),
        follows_divider: not is_blank and has_divider(gap),
      })

      gap_start = end
    }

    start = end
  }

  tokens
}

// Spacing doesn't count, so "E.D.P." is "edp", and "Al Haramain" is "Alharamain".
pub fn key_of(tokens: [Token]) -> Text { tokens.map(token => token.key).join("") }

pub fn has_key(line: [Token], at: Int, key: Str) -> Bool { line.get(at)?.key == key }

// A backslash between digits stands for a slash, with or without spaces.
fn plain_chars(description: Str) -> List<Char> {
  var chars = description.char_list().filter(c => not unicode.is_default_ignorable(c)).map(plain)
  for at in 0..chars.size {
    if chars[at] == '\\' and ends_with_digit(chars[..at]) and starts_with_digit(chars[at + 1..]) {
      chars[at] = '/'
    }
  }

  chars
}

// The ASCII character that a full-width, Arabic or mathematical one stands for.
fn plain(c: Char) -> Char {
  match c {
    '！'..='～' => Char(u8(Int(c) - 0xfee0))
    '؛' => ';'
    '\u{2044}' | '\u{2215}' => '/'
    else => c
  }
}

fn kind_at(chars: [Char], at: Size) -> Kind? {
  c = chars[at]
  if unicode.is_digit(c) or is_fraction(c) or is_leading_point(chars, at) { return :number }
  if is_symbol(c) { return :symbol }
  if unicode.is_letter(c) or unicode.category(c) is :letter_number { :word } else { none }
}

// A token's text and key, and the place of the character after it.
data Spelling { text: Text, key: Text, end: Size }

fn spelling_at(chars: [Char], start: Size, kind: Kind) -> Spelling {
  var end = start + 1
  while end < chars.size and continues(kind, chars, end) { end += 1 }
  var text = ""
  for c in chars[start..end] { text.push_char(c) }
  key = fold(text)
  Spelling { text, key, end }
}

// Whether the character at `at` belongs to the token before it.
fn continues(kind: Kind, chars: [Char], at: Size) -> Bool {
  c = chars[at]
  match kind {
    :word => unicode.is_letter(c) or is_accent(c) or is_apostrophe(c) or c == '°'
    :number => not is_fraction(chars[at - 1])
      and (unicode.is_digit(c) or (c is '.' | ',' | '٫' | '/' and is_digit_at(chars, at + 1)))
    :symbol => false
  }
}

// The plus signs that end a grade such as "A++" belong to it. Those of "A+Musk" or "A+3ml" part
// pieces instead.
fn with_grade_signs(chars: [Char], take word: Spelling) -> Spelling {
  if word.key is not ("a" | "aa" | "aaa" | "b") { return word }
  rest = chars[word.end..]
  count = rest.find_where(c => c != '+') else rest.size
  is_joiner = rest.get(count) is some(next)
    and (unicode.is_letter(next) or unicode.is_digit(next) or is_fraction(next))
  if is_joiner { return word }
  signs = "+".repeat(count)
  Spelling { text: word.text + signs, key: word.key + signs, end: word.end + count }
}

// The point of ".5 oz" or "3x.5 oz" is part of the number, and that of "No.5" or "(T).5" isn't.
fn is_leading_point(chars: [Char], at: Size) -> Bool {
  if chars[at] is not ('.' | '٫') or not is_digit_at(chars, at + 1) { return false }
  before = chars.get(at - 1) else return true
  if before is 'x' | 'X' | '*' { return ends_with_digit(chars[..at - 1]) }
  before.is_space()
    or (is_symbol(before) and before != ')')
    or unicode.category(before) is :dash_punctuation | :open_punctuation
}

// If the gap holds a letter with no key, such as a tatweel, just the asterisks after that count.
fn has_one_asterisk(gap: [Char]) -> Bool {
  from = gap.find_last_where(c => unicode.is_letter(c)) else 0
  gap[from..].count(c => c == '*') == 1
}

fn has_divider(gap: [Char]) -> Bool {
  any at in 0..gap.size { is_divider(gap, at) }
}

fn is_divider(gap: [Char], at: Size) -> Bool {
  c = gap[at]
  if is_dash(c) { return is_space_at(gap, at - 1) or is_space_at(gap, at + 1) }
  c is '|' | '<' | '>' or unicode.category(c) is :open_punctuation | :close_punctuation
}

// A minus sign or an Arabic tatweel may be typed for one.
fn is_dash(c: Char) -> Bool { c is '−' | 'ـ' or unicode.category(c) is :dash_punctuation }

fn is_space_at(chars: [Char], at: Int) -> Bool { chars.get(at) is some(c) and c.is_space() }
fn is_digit_at(chars: [Char], at: Int) -> Bool { chars.get(at) is some(c) and unicode.is_digit(c) }

// These two look past spaces.
fn starts_with_digit(chars: [Char]) -> Bool {
  chars.first_where(c => not c.is_space()) is some(first) and unicode.is_digit(first)
}

fn ends_with_digit(chars: [Char]) -> Bool {
  chars.last_where(c => not c.is_space()) is some(last) and unicode.is_digit(last)
}

fn is_symbol(c: Char) -> Bool {
  c is '+' | '&' | ',' | '،' | ';' | ':' | '/' | '(' | ')' | '×'
}

fn is_fraction(c: Char) -> Bool { c is '¼'..='¾' | '⅐'..='⅞' }
fn is_accent(c: Char) -> Bool { unicode.category(c) is :nonspacing_mark }
fn is_apostrophe(c: Char) -> Bool { c is '\'' | '’' | '`' }

// Drops case, accents, Arabic vowel marks and apostrophes, and writes digits in ASCII.
fn fold(text: Str) -> Text {
  var key = ""
  for c in unicode.fold_full(unicode.nfkd(text)).chars {
    if is_accent(c) or is_apostrophe(c) { continue }
    match c {
      'ـ' => {}
      'ة' => key.add("ه")
      'ى' => key.add("ي")
      '°' => key.add("o")  // as in N°5
      '&' => key.add("and")
      '×' => key.add("x")
      '،' => key.add(",")
      '٫' => key.add(".")
      '\u{2044}' => key.add("/")  // `nfkd` makes this of ½, after `plain` has run.
      else => if unicode.digit_value(c) is some(digit) {
        key.add_int(digit)
      } else {
        key.push_char(c)
      }
    }
  }

  key
}
