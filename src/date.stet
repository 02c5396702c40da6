// Tells a date from a price that looks like one, so that a gift copy can keep it.
import unicode
import ./numeral { is_dash, is_mark }

const months: List<Text> = [
  "january", "february", "march", "april", "may", "june", "july", "august", "september", "october",
  "november", "december",
]

// True if the number is a whole date, as 6.1.27 is.
pub fn is_date(number: Str) -> Bool {
  [first, second, third] = number.split('.').list() else return false
  are_date_parts(first, second, third)
}

// As in "06.02.27", "06/02/2027", "06. 02. 2027" and "06 Feb".
pub fn begins_with_date(text: Str) -> Bool {
  runs = text.char_list().chunks_by(unicode.is_digit).map(run => Text.from_chars(run))
  if runs is [day, words, ..] and is_day(day) and begins_with_month(words) { return true }

  [first, divider, second, next_divider, third, ..] = runs else return false
  has_fraction = runs.size > 6 and runs[5].char_list() is [c] and is_mark(c)
  is_date_divider(divider)
    and next_divider == divider
    and are_date_parts(first, second, third)
    and not has_fraction
}

fn is_date_divider(text: Str) -> Bool {
  text is "." | ". " | "/" or (text.char_list() is [c] and is_dash(c))
}

// The words after a day, as in " February", "-FEB-" and "th Feb". The name needs its capital, since
// "may" is also a word.
fn begins_with_month(words: Str) -> Bool {
  rest = if words.first_bytes(2) is "st" | "nd" | "rd" | "th" { words[2..] } else { words }
  chars = (if rest.get(0) is some(' ' | '-' | '/') { rest[1..] } else { rest }).char_list()
  name = chars[..chars.find_where(c => not unicode.is_letter(c)) else chars.size]
  lower = unicode.lower(Text.from_chars(name))
  is_named = lower == "sept" or months.any(month => lower == month or lower == month[..3])
  is_named and unicode.is_upper(name[0])
}

// The day, the month or the year may come first, as in 6.1.27, 01.31.2027 and 2027.01.06.
fn are_date_parts(first: Str, second: Str, third: Str) -> Bool {
  (is_year(third) and (is_month_and_day(second, first) or is_month_and_day(first, second)))
    or (is_year(first) and is_month_and_day(second, third))
}

fn is_year(part: Str) -> Bool {
  part.char_count() is 2 | 4 and part.char_list().all(unicode.is_digit)
}

fn is_month_and_day(month: Str, day: Str) -> Bool {
  small_number(month) is some(1..=12) and is_day(day)
}

fn is_day(part: Str) -> Bool { small_number(part) is some(1..=31) }

// The value of one or two digits, in any script.
fn small_number(digits: Str) -> Int? {
  match digits.char_list() {
    [ones] => unicode.digit_value(ones)
    [tens, ones] => 10 * (try unicode.digit_value(tens)) + (try unicode.digit_value(ones))
    else => none
  }
}
