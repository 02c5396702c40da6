// What hiding a price may take out of a text, going by where each character stands. Only claims use
// this, and it shares no code with numeral.stet, which it checks.
import unicode
import ./ink { char_at }

// True if `shown` prints as `text` does, but for asterisks that are added, and parts of numbers
// that are left out.
pub spec fn loses_only_numbers(shown: [u8], text: [u8]) -> Bool {
  printed = taking_room(tidied_chars(text))
  is_copy(visible_chars(shown), printed, printed.size)
}

// The same, for the first `count` of the `printed` characters.
pub spec fn is_copy(shown: [Char], printed: [Char], count: Int) -> Bool {
  decreases shown.size + max(count, 0)

  if count < 0 or count > printed.size { return false }
  if count > 0 and is_number_at(printed, count - 1) and is_copy(shown, printed, count - 1) {
    return true
  }

  last = shown.last() else return count == 0
  rest = shown[..shown.size - 1]
  (last == '*' and is_copy(rest, printed, count))
    or (count > 0 and last == printed[count - 1] and is_copy(rest, printed, count - 1))
}

pub spec fn is_number_at(chars: [Char], at: Int) -> Bool {
  opaque

  0 <= at < chars.size and is_number_part(chars[..at], chars[at], chars[at + 1..])
}

// A number has digits, a point or a comma before a digit, a colon, an apostrophe or a raised dot
// between two digits, a space between thousands, and one or two magnitudes between a digit and
// another digit or a currency's sign.
pub spec fn is_number_part(before: [Char], c: Char, after: [Char]) -> Bool {
  if unicode.is_digit(c) { return true }
  if c is '.' | ',' | '．' | '，' | '\u{66b}' { return is_digit_at(after, 0) }
  last = before.size - 1
  if c is ':' | '：' | '\'' | '’' | '＇' | '·' | '‧' | '∙' | '⋅' | '・' | '･' {
    return is_digit_at(before, last) and is_digit_at(after, 0)
  }

  if c is '\u{66c}' | ' ' | '\u{a0}' | '\u{2009}' | '\u{202f}' {
    return is_digit_at(before, last)
      and not has_three_digits(before, last - 3)
      and has_three_digits(after, 0)
      and not is_digit_at(after, 3)
  }

  left = if before.last() is some(other) and is_magnitude(other) { last - 1 } else { last }
  right = if after.first() is some(other) and is_magnitude(other) { 1 } else { 0 }
  is_magnitude(c)
    and is_digit_at(before, left)
    and (is_digit_at(after, right) or is_currency_at(after, right))
}

spec fn is_magnitude(c: Char) -> Bool { c is '百' | '千' | '万' | '萬' | '백' | '천' | '만' }

spec fn is_digit_at(chars: [Char], at: Int) -> Bool {
  0 <= at < chars.size and unicode.is_digit(chars[at])
}

spec fn has_three_digits(chars: [Char], from: Int) -> Bool {
  is_digit_at(chars, from) and is_digit_at(chars, from + 1) and is_digit_at(chars, from + 2)
}

spec fn is_currency_at(chars: [Char], at: Int) -> Bool {
  0 <= at < chars.size
    and (unicode.category(chars[at]) is :currency_symbol or chars[at] is '円' | '元' | '원')
}

pub spec fn chars_of(text: [u8]) -> [Char] { utf8_chars(text).map(code => char_at(code)) }

// The text without soft hyphens and emoji selectors, and with a space for what prints as one.
pub spec fn tidied_chars(text: [u8]) -> [Char] {
  utf8_chars(text).flat_map(code => tidied_char(char_at(code)))
}

spec fn tidied_char(c: Char) -> [Char] {
  if c is '\u{ad}' | '\u{fe0f}' { return [] }
  if c == '\u{3000}' or (c != '\n' and c.is_unsafe_to_print()) { [' '] } else { [c] }
}

pub spec fn taking_room(chars: [Char]) -> [Char] {
  chars.filter(c => c == '\n' or unicode.char_width(c) > 0)
}

pub spec fn visible_chars(text: [u8]) -> [Char] { taking_room(chars_of(text)) }

pub proof fn joined_chars(a: [u8], b: [u8]) {
  require is_utf8(a)
  claim chars_of(a + b) == chars_of(a) + chars_of(b)
  claim visible_chars(a + b) == visible_chars(a) + visible_chars(b)
}

pub proof fn visible_around(chars: [Char], at: Int) {
  spec all = taking_room(chars)

  require 0 <= at < chars.size

  claim taking_room(chars[..at + 1]) == taking_room(chars[..at]) + taking_room([chars[at]])
  claim all == taking_room(chars[..at]) + taking_room([chars[at]]) + taking_room(chars[at + 1..])
}

pub proof fn may_keep(shown: [Char], printed: [Char], from: Int, to: Int) {
  require 0 <= from <= to <= printed.size and is_copy(shown, printed, from)
  claim is_copy(shown + printed[from..to], printed, to)
  decreases to - from

  if from < to { may_keep(shown, printed, from, to - 1) }
}

pub proof fn may_drop(shown: [Char], printed: [Char], from: Int, to: Int) {
  require 0 <= from <= to <= printed.size and is_copy(shown, printed, from)
  require every at in from..to { is_number_at(printed, at) }
  claim is_copy(shown, printed, to)
  decreases to - from

  if from < to { may_drop(shown, printed, from, to - 1) }
}

pub proof fn may_add_asterisks(shown: [Char], printed: [Char], count: Int, added: [Char]) {
  require is_copy(shown, printed, count) and every c in added { c == '*' }
  claim is_copy(shown + added, printed, count)

  if added.size > 0 {
    may_add_asterisks(shown, printed, count, added[..added.size - 1])
  }
}
