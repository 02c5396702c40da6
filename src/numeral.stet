// Says how a number may be written in a text, such as 12.50, 1'299.00, 25,- and 1万5000. Hiding and
// wrapping both go by this, and the two tables show where they differ.
import unicode
import ./masking { is_number_part }

// A point or a comma.
pub fn is_mark(c: Char) -> Bool { c is '.' | ',' | '．' | '，' | '\u{66b}' }

// What else may stand inside an amount, and what it can do there:
// - group the thousands of one number, as in 1'299.00
// - join two numbers that may be one price, as in 19'99, wherever it doesn't group thousands
// - hold a minus sign or a currency to its number when a text is wrapped.
pub table Separator | groups_thousands: Bool | joins_numbers: Bool | holds_signs: Bool {
  space             | true                   | false               | false
  no_break_space    | true                   | false               | true
  thin_space        | true                   | false               | true
  figure_space      | false                  | false               | true
  arabic_thousands  | true                   | false               | false
  apostrophe        | true                   | true                | false
  wide_apostrophe   | false                  | true                | false
  colon             | false                  | true                | false
  raised_dot        | false                  | true                | false
  other             | false                  | false               | false
}

pub fn Separator.of(c: Char) -> Separator {
  match c {
    ' ' => :space
    '\u{a0}' | '\u{202f}' => :no_break_space
    '\u{2009}' => :thin_space
    '\u{2007}' => :figure_space
    '\u{66c}' => :arabic_thousands
    '\'' | '’' => :apostrophe
    '＇' => :wide_apostrophe
    ':' | '：' => :colon
    '·' | '‧' | '∙' | '⋅' | '・' | '･' => :raised_dot
    else => :other
  }
}

// A dash may stand for the cents, after a point, a comma or an ASCII colon. It may then show that
// the number is a price, which a gift copy hides, and may stay with it when a text is wrapped.
pub table CentsDash | shows_price: Bool | stays_with_number: Bool {
  dash              | true              | true   // 25,-  25.–  25:-
  em_dash           | true              | false  // 25,—
  dash_in_range     | false             | true   // 1.-3. Mai
  absent            | false             | false
}

// `after` is what follows a number.
pub fn CentsDash.of(after: [Char]) -> CentsDash {
  [mark, dash, ..] = after else return :absent
  if not is_mark(mark) and mark != ':' { return :absent }
  is_range = mark == '.' and begins_with_digit(after[2..])
  if is_dash(dash) {
    return if is_range { :dash_in_range } else { :dash }
  }

  if dash == '—' and not is_range { :em_dash } else { :absent }
}

// A hyphen or a minus sign, which an em dash never is.
pub fn is_dash(c: Char) -> Bool { c is '-' | '\u{2010}' | '\u{2011}' | '–' | '−' | '﹣' | '－' }

// Japanese also writes a triangle for a minus sign, but never for a hyphen.
pub fn is_minus_sign(c: Char) -> Bool { is_dash(c) or c is '▲' | '△' }

// The hundreds, thousands and so on of Chinese, Japanese and Korean.
pub fn is_magnitude(c: Char) -> Bool { c is '百' | '千' | '万' | '萬' | '백' | '천' | '만' }

pub fn is_currency_sign(c: Char) -> Bool {
  unicode.category(c) is :currency_symbol or c is '円' | '元' | '원'
}

// A character such as a zero-width space can stand inside a number without changing how it reads.
pub fn takes_room(c: Char) -> Bool { c == '\n' or unicode.char_width(c) > 0 }

// True if `c` is part of a number. `before` and `after` are the characters around it that take
// room.
pub fn is_in_number(before: [Char], c: Char, after: [Char]) -> Bool {
  claim if result { is_number_part(before, c, after) }

  if unicode.is_digit(c) { return true }
  if is_mark(c) {
    return begins_with_digit(after) and (ends_in_digit(before) or is_first_point(before, c))
  }

  if Separator.of(c).groups_thousands { return is_between_thousands(before, c, after) }
  is_magnitude(c) and is_inside_amount(before, after)
}

// True if `c` joins two numbers that may be one price, as in 199:50, 19'99 and 19·99.
pub fn joins_numbers(before: [Char], c: Char, after: [Char]) -> Bool {
  claim if result { is_number_part(before, c, after) }

  Separator.of(c).joins_numbers
    and ends_in_digit(before)
    and begins_with_digit(after)
    and not is_in_number(before, c, after)
}

fn begins_with_digit(chars: [Char]) -> Bool { chars.first() is some(c) and unicode.is_digit(c) }

fn ends_in_digit(chars: [Char]) -> Bool { chars.last() is some(c) and unicode.is_digit(c) }

// The point in "$.99" begins a number, but not the one in "No.12".
fn is_first_point(before: [Char], c: Char) -> Bool {
  c == '.' and before.last() is not some('a'..='z' | 'A'..='Z')
}

// Thousands have up to three digits before the gap, and just three after it. An ordinary space
// after a fraction or a date, as in "06.01.27 123", comes between two numbers.
fn is_between_thousands(before: [Char], gap: Char, after: [Char]) -> Bool {
  left = count_digits(before.last_items(4).reversed())
  if left is not 1..=3 or count_digits(after.first_items(4)) != 3 { return false }
  is_after_fraction = before[..before.size - left].last_items(2) is [digit, mark]
    and unicode.is_digit(digit)
    and is_mark(mark)
  gap != ' ' or not is_after_fraction
}

// How many digits the characters begin with.
pub fn count_digits(chars: [Char]) -> Int {
  chars.find_where(c => not unicode.is_digit(c)) else chars.size
}

// A magnitude is also a letter, as in 千葉, so it only counts between a digit and more of the
// amount. Two may come together, as in 5百万円.
fn is_inside_amount(before: [Char], after: [Char]) -> Bool {
  left = before.last_items(2).last_where(c => not is_magnitude(c)) else return false
  right = after.first_items(2).first_where(c => not is_magnitude(c)) else return false
  unicode.is_digit(left) and (unicode.is_digit(right) or is_currency_sign(right))
}
