// Hides prices that are written into text, as in "Gift card 25.00". It goes by how a number looks
// and never by the sale's own amounts, since what it chose to hide would then give those away.
import unicode
import ./ink { char_at, ink, is_ink, joined_ink }
import ./wrap { tidy }

const mask = "***"

const currency_words: List<Text> = [
  "aud", "cad", "chf", "cny", "dollar", "dollars", "eur", "euro", "euros", "gbp", "jpy", "usd",
]

// True if `shown` is `text` but for its numbers, which it may have masked.
pub spec fn is_masked(shown: [u8], text: [u8]) -> Bool { letters(shown) == letters(text) }

spec fn letters(text: [u8]) -> [Int] { ink(text).filter(code => is_letter(char_at(code))) }

// Any character that's seen, and isn't part of a number or of the mask.
spec fn is_letter(c: Char) -> Bool {
  unicode.char_width(c) > 0 and not unicode.is_digit(c) and c is not '.' | ',' | '．' | '，' | '*'
}

proof fn joined_letters(a: [u8], b: [u8]) {
  require is_utf8(a)
  claim letters(a + b) == letters(a) + letters(b)
}

pub fn hide_prices(text: Str) -> Text {
  claim is_masked(result, text)

  // It's tidied first, so that it's judged as it will be printed.
  tidied = tidy(text)
  tokens = tokens_of(tidied.char_list())
  prove tidied.char_list().map(c => Int(c)) == utf8_chars(tidied)
  prove letters_in(tokens) == letters(tidied)
  prove letters(mask) == [] by {
    joined_letters("*", "**")
    joined_letters("*", "*")
    prove letters("*") == []
  }

  var shown = ""
  for at, token in tokens {
    invariant letters(shown) == letters_in(tokens[..at])

    before = tokens[..at].last_where(each => each.kind is not :space)
    after = tokens[at + 1..].first_where(each => each.kind is not :space)
    is_hidden = token.kind is :number
      and is_price(seen(token.text), seen(before?.text else ""), seen(after?.text else ""))
    proof joined_letters(shown, mask)
    proof joined_letters(shown, token.text)
    shown.add(if is_hidden { mask } else { token.text })
  }

  shown
}

// A number is a price if it's next to a currency, or if it has cents. What follows it can't clear
// it, since "12.99 kg" may be the price of a kilogram, and the M of "19.99 M" a size.
fn is_price(number: Str, before: Str, after: Str) -> Bool {
  is_currency(before) or is_currency(after) or has_cents(number)
}

fn is_currency(token: Str) -> Bool {
  currency_words.has(token.lower_ascii())
    or token.char_list()
      .any(c => unicode.category(c) is :currency_symbol or c is '円' | '元' | '원')
}

// True if a point or a comma has just two digits after it, as in 12.50, 1.299,00 and 19.99,2.
fn has_cents(number: Str) -> Bool {
  groups = number.char_list().split_where(is_mark).map(digits => digits.size)
  is_date = number.count(".") == 2 and is_date_shaped(groups)
  groups[1..].has(2) and not is_date
}

// Takes how many digits each part has, as in 6.1.27, 06.01.2027 or 2027.01.06.
fn is_date_shaped(groups: [Int]) -> Bool { groups is [1 | 2, 1 | 2, 2 | 4] | [4, 1 | 2, 1 | 2] }

fn is_mark(c: Char) -> Bool { c is '.' | ',' | '．' | '，' }

// A character such as a zero-width space can stand inside a price without changing how it reads.
fn takes_room(c: Char) -> Bool { c == '\n' or unicode.char_width(c) > 0 }

fn seen(text: Str) -> Text { Text.from_chars(text.char_list().filter(takes_room)) }

// Each character of the kind `other` is a token by itself. One that takes no room is part of the
// token before it.
type Kind = number | word | space | other
data Token { kind: Kind, text: Text }

spec fn letters_in(tokens: [Token]) -> [Int] { tokens.flat_map(token => letters(token.text)) }

spec fn letters_among(chars: [Char]) -> [Int] {
  chars.map(c => Int(c)).filter(code => is_ink(code)).filter(code => is_letter(char_at(code)))
}

spec fn numbers_have_no_letters(tokens: [Token]) -> Bool {
  every token in tokens { token.kind is not :number or letters(token.text) == [] }
}

fn tokens_of(chars: [Char]) -> List<Token> {
  claim letters_in(result) == letters_among(chars) and numbers_have_no_letters(result)

  var tokens = List<Token>()
  for at, c in chars {
    invariant letters_in(tokens) == letters_among(chars[..at]) and numbers_have_no_letters(tokens)

    prove letters_among(chars[..at + 1]) == letters_among(chars[..at]) + letters(utf8_of(Int(c)))
    prove if not is_letter(c) { letters(utf8_of(Int(c))) == [] }
    if not takes_room(c) and edit tokens.last() is some(last) {
      last.push(c)
      continue
    }

    kind = kind_of(c, tokens.last()?.kind, chars[at + 1..].first_where(takes_room))
    if kind is not :other and edit tokens.last() is some(last) and last.kind == kind {
      last.push(c)
    } else {
      tokens.push(Token { kind, text: "{c}" })
    }
  }

  tokens
}

fn Token.push(edit self, c: Char) {
  claim @kind == old @kind and letters(@text) == letters(old @text) + letters(utf8_of(Int(c)))

  @text.push_char(c)
}

// A point or a comma between digits is part of their number. So is the point in "$.99", but not the
// one in "No.12".
fn kind_of(c: Char, previous: Kind?, next: Char?) -> Kind {
  claim if result is :number { not is_letter(c) }

  is_before_digit = next is some(following) and unicode.is_digit(following)
  is_inside = previous is some(:number) or (c == '.' and previous is not some(:word))
  if unicode.is_digit(c) or (is_mark(c) and is_before_digit and is_inside) { return :number }

  if c is 'a'..='z' | 'A'..='Z' { :word } else if c.is_space() { :space } else { :other }
}
