// Hides prices that are written into text, as in "Gift card 25.00". It goes by how a number looks
// and never by the sale's own amounts, since what it chose to hide would then give those away.
import unicode
import ./wrap { tidy }

const mask = "***"

const currency_words: List<Text> = [
  "aud", "cad", "chf", "cny", "dollar", "dollars", "eur", "euro", "euros", "gbp", "jpy", "usd",
]

pub fn hide_prices(text: Str) -> Text {
  // It's tidied first, so that it's judged as it will be printed.
  tokens = tokens_of(tidy(text).char_list())
  var shown = ""
  for at, token in tokens {
    before = tokens[..at].last_where(each => each.kind is not :space)
    after = tokens[at + 1..].first_where(each => each.kind is not :space)
    is_hidden = token.kind is :number
      and is_price(seen(token.text), seen(before?.text else ""), seen(after?.text else ""))
    shown.add(if is_hidden { mask } else { token.text })
  }

  shown
}

// A number is a price if it's next to a currency, or if it has cents. What follows it can't clear
// it, since "12.99 kg" may be the price of a kilogram, and the M of "19.99 M" a size.
fn is_price(number: Str, before: Str, after: Str) -> Bool {
  is_currency(before) or is_currency(after) or has_cents(number)
}

fn is_currency(token: Str) -> Bool {
  currency_words.has(token.lower_ascii())
    or token.char_list()
      .any(c => unicode.category(c) is :currency_symbol or c is '円' | '元' | '원')
}

// True if a point or a comma has just two digits after it, as in 12.50, 1.299,00 and 19.99,2.
fn has_cents(number: Str) -> Bool {
  groups = number.char_list().split_where(is_mark).map(digits => digits.size)
  is_date = number.count(".") == 2 and is_date_shaped(groups)
  groups[1..].has(2) and not is_date
}

// Takes how many digits each part has, as in 6.1.27, 06.01.2027 or 2027.01.06.
fn is_date_shaped(groups: [Int]) -> Bool { groups is [1 | 2, 1 | 2, 2 | 4] | [4, 1 | 2, 1 | 2] }

fn is_mark(c: Char) -> Bool { c is '.' | ',' | '．' | '，' }

// A character such as a zero-width space can stand inside a price without changing how it reads.
fn takes_room(c: Char) -> Bool { c == '\n' or unicode.char_width(c) > 0 }

fn seen(text: Str) -> Text { Text.from_chars(text.char_list().filter(takes_room)) }

// Each character of the kind `other` is a token by itself. One that takes no room is part of the
// token before it.
type Kind = number | word | space | other
data Token { kind: Kind, text: Text }

fn tokens_of(chars: [Char]) -> List<Token> {
  var tokens = List<Token>()
  for at, c in chars {
    if not takes_room(c) and edit tokens.last() is some(last) {
      last.text.push_char(c)
      continue
    }

    kind = kind_of(c, tokens.last()?.kind, chars[at + 1..].first_where(takes_room))
    if kind is not :other and edit tokens.last() is some(last) and last.kind == kind {
      last.text.push_char(c)
    } else {
      tokens.push(Token { kind, text: "{c}" })
    }
  }

  tokens
}

// A point or a comma between digits is part of their number. So is the point in "$.99", but not the
// one in "No.12".
fn kind_of(c: Char, previous: Kind?, next: Char?) -> Kind {
  is_before_digit = next is some(following) and unicode.is_digit(following)
  is_inside = previous is some(:number) or (c == '.' and previous is not some(:word))
  if unicode.is_digit(c) or (is_mark(c) and is_before_digit and is_inside) { return :number }

  if c is 'a'..='z' | 'A'..='Z' { :word } else if c.is_space() { :space } else { :other }
}
