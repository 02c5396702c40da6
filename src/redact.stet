// Hides prices that are written into text, as in "Gift card 25.00". It goes by how a number looks
// and never by the sale's own amounts, since what it chose to hide would then give those away.
import unicode
import ./currency { begins_with_currency, ends_with_currency }
import ./date { begins_with_date, is_date }
import ./masking {
  chars_of, is_copy, is_number_at, joined_chars, loses_only_numbers, may_add_asterisks, may_drop,
  may_keep, taking_room, visible_around, visible_chars,
}
import ./numeral { count_digits, is_dash, is_in_number, is_mark, joins_numbers, takes_room }
import ./wrap { tidy }

const mask = "***"

pub fn hide_prices(text: Str) -> Text {
  claim loses_only_numbers(result, text)

  // It's tidied first, so that it's judged as it will be printed.
  tidied = tidy(text)
  tokens = tokens_of(tidied.char_list())
  spec printed = visible_chars(tidied)
  prove tidied.char_list() == chars_of(tidied)
  prove visible_chars("") == []
  prove is_copy([], printed, 0)
  prove visible_in(tokens) == printed
  var shown = ""
  for at, token in tokens {
    invariant is_copy(visible_chars(shown), printed, visible_in(tokens[..at]).size)

    is_hidden = token.is_number
      and is_price(
        seen(tokens[..at].last_items(1)),
        seen(tokens[at..=at]),
        seen(tokens[at + 1..].first_items(4)),
      )
    proof may_show_or_hide(shown, tokens, at)
    shown.add(if is_hidden { mask } else { token.text })
  }

  shown
}

// A number is a price if it's next to a currency, or if it has cents or a dash for them. What
// follows it can't clear it, since "12.99 kg" may be the price of a kilogram, and the M of "19.99
// M" a size. `after` runs to the end of the second number after it.
fn is_price(before: Str, number: Str, after: Str) -> Bool {
  ends_with_currency(before)
    or begins_with_currency(after)
    or joined_numbers(without_dot_before_date(number, after)).any(part => has_cents(part))
    or begins_with_dash_for_cents(after)
}

// The last of a row of dots reads as a decimal point, but a date has none before it.
fn without_dot_before_date(number: Str, after: Str) -> Str {
  if number.strip_prefix(".") is some(rest) and begins_with_date(rest + after) {
    rest
  } else {
    number
  }
}

// Each is judged by itself, so that the date in 06.01.27·14:05 is still one.
fn joined_numbers(text: Str) -> List<Text> {
  chars = text.char_list()
  var numbers = List<Text>(), start = 0
  for at, c in chars {
    if not joins_numbers(chars[..at], c, chars[at + 1..]) { continue }
    numbers.push(Text.from_chars(chars[start..at]))
    start = at + 1
  }

  numbers + [Text.from_chars(chars[start..])]
}

// As in "25,-", "25.–" and "25:-", but not the range of days in "1.-3. Mai".
fn begins_with_dash_for_cents(after: Str) -> Bool {
  [mark, dash, ..] = after.char_list() else return false
  is_range = mark == '.' and after.char_list().get(2) is some(next) and unicode.is_digit(next)
  (is_mark(mark) or mark == ':') and (is_dash(dash) or dash == '—') and not is_range
}

// True if a point or a comma has just two digits after it, as in 12.50, 1.299,00 and 19.99,2.
fn has_cents(number: Str) -> Bool {
  groups = number.char_list().split_where(is_mark)
  groups[1..].any(group => count_digits(group) == 2) and not is_date(number)
}

// The tokens' text, without the characters that take no room.
fn seen(tokens: [Token]) -> Text {
  Text.from_chars(tokens.flat_map(token => token.text.char_list()).filter(takes_room))
}

// A number with any that are joined to it, or the text between two such. A character that takes no
// room is part of the token before it.
data Token { is_number: Bool, text: Text }

spec fn Token.visible(self) -> [Char] { visible_chars(@text) }

spec fn visible_in(tokens: [Token]) -> [Char] { tokens.flat_map(token => token.visible()) }

// For each visible character, whether its token is a number.
spec fn number_flags(tokens: [Token]) -> [Bool] {
  tokens.flat_map(token => token.visible().map(_ => token.is_number))
}

// True if each character of a number token is part of a number, where it stands in `printed`.
spec fn numbers_are_real(tokens: [Token], printed: [Char]) -> Bool {
  every at, is_number in number_flags(tokens) { not is_number or is_number_at(printed, at) }
}

proof fn each_character_has_a_flag(tokens: [Token]) {
  claim number_flags(tokens).size == visible_in(tokens).size

  if tokens.size > 0 { each_character_has_a_flag(tokens[..tokens.size - 1]) }
}

proof fn may_show_or_hide(shown: Str, tokens: [Token], at: Int) {
  spec printed = visible_in(tokens)

  require 0 <= at < tokens.size and numbers_are_real(tokens, printed)
  require is_copy(visible_chars(shown), printed, visible_in(tokens[..at]).size)

  claim is_copy(visible_chars(shown + tokens[at].text), printed, visible_in(tokens[..at + 1]).size)
  claim if tokens[at].is_number {
    is_copy(visible_chars(shown + mask), printed, visible_in(tokens[..at + 1]).size)
  }

  done = visible_chars(shown)
  (from, to) = (visible_in(tokens[..at]).size, visible_in(tokens[..at + 1]).size)
  prove printed == visible_in(tokens[..at]) + tokens[at].visible() + visible_in(tokens[at + 1..])
  prove to == from + tokens[at].visible().size
  prove printed[from..to] == tokens[at].visible()
  joined_chars(shown, tokens[at].text)
  may_keep(done, printed, from, to)
  if tokens[at].is_number {
    each_character_has_a_flag(tokens[..at])
    prove number_flags(tokens)
      == number_flags(tokens[..at]) + number_flags([tokens[at]]) + number_flags(tokens[at + 1..])
    prove every each in from..to {
      each < number_flags(tokens).size and number_flags(tokens)[each]
    }

    may_drop(done, printed, from, to)
    joined_chars("*", "*")
    joined_chars("*", "**")
    prove chars_of("*") == ['*']
    joined_chars(shown, mask)
    may_add_asterisks(done, printed, to, visible_chars(mask))
  }
}

fn tokens_of(chars: [Char]) -> List<Token> {
  claim visible_in(result) == taking_room(chars) and numbers_are_real(result, taking_room(chars))

  visible = chars.filter(takes_room)
  prove visible == taking_room(chars)
  var tokens = List<Token>(), passed = 0
  for at, c in chars {
    invariant passed == taking_room(chars[..at]).size
    invariant number_flags(tokens).size == passed
    invariant visible_in(tokens) == taking_room(chars[..at])
    invariant numbers_are_real(tokens, taking_room(chars))

    is_number = if takes_room(c) {
      (before, after) = (visible[..passed], visible[passed + 1..])
      is_in_number(before, c, after) or joins_numbers(before, c, after)
    } else {
      tokens.last()?.is_number else false
    }

    proof visible_around(chars, at)
    prove if is_number and takes_room(c) { is_number_at(taking_room(chars), passed) }
    if takes_room(c) { passed += 1 }
    add_character(edit tokens, c, is_number)
  }

  tokens
}

fn add_character(edit tokens: List<Token>, c: Char, is_number: Bool) {
  claim visible_in(tokens) == visible_in(old tokens) + taking_room([c])
  claim number_flags(tokens) == number_flags(old tokens) + taking_room([c]).map(_ => is_number)

  prove chars_of(utf8_of(Int(c))) == [c]
  if edit tokens.last() is some(last) and last.is_number == is_number {
    last.push(c)
  } else {
    tokens.push(Token { is_number, text: "{c}" })
  }
}

fn Token.push(edit self, c: Char) {
  claim @is_number == old @is_number
  claim @visible() == (old self).visible() + taking_room([c])

  @text.push_char(c)
}
