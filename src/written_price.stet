// Says whether a number that's written into a text looks like a price.
import ./currency { begins_with_currency, ends_with_currency }
import ./date { begins_with_date, is_date }
import ./numeral { CentsDash, count_digits, is_mark, joins_numbers }

// A number is a price if it's next to a currency, or if it has cents or a dash for them. What
// follows it can't clear it, since "12.99 kg" may be the price of a kilogram, and the M of "19.99
// M" a size. `after` runs to the end of the second number after it.
pub fn is_price(before: Str, number: Str, after: Str) -> Bool {
  ends_with_currency(before)
    or begins_with_currency(after)
    or joined_numbers(without_dot_before_date(number, after)).any(part => has_cents(part))
    or CentsDash.of(after.char_list()).shows_price
}

// The last of a row of dots reads as a decimal point, but a date has none before it.
fn without_dot_before_date(number: Str, after: Str) -> Str {
  if number.strip_prefix(".") is some(rest) and begins_with_date(rest + after) {
    rest
  } else {
    number
  }
}

// Each is judged by itself, so that the date in 06.01.27·14:05 is still one.
fn joined_numbers(text: Str) -> List<Text> {
  chars = text.char_list()
  var numbers = List<Text>(), start = 0
  for at, c in chars {
    if not joins_numbers(chars[..at], c, chars[at + 1..]) { continue }
    numbers.push(Text.from_chars(chars[start..at]))
    start = at + 1
  }

  numbers + [Text.from_chars(chars[start..])]
}

// True if a point or a comma has just two digits after it, as in 12.50, 1.299,00 and 19.99,2.
fn has_cents(number: Str) -> Bool {
  groups = number.char_list().split_where(is_mark)
  groups[1..].any(group => count_digits(group) == 2) and not is_date(number)
}
