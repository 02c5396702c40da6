// Hides prices that are written into text, as in "Gift card 25.00". It goes by how a number looks
// and never by the sale's own amounts, since what it chose to hide would then give those away.
part proofs/redact

import ./masking {
  chars_of, is_copy, is_number_at, joined_chars, loses_only_numbers, may_add_asterisks, may_drop,
  may_keep, taking_room, visible_around, visible_chars,
}
import ./numeral { is_in_number, joins_numbers, takes_room }
import ./wrap { tidy }
import ./written_price { is_price }

const mask = "***"

// A number with any that are joined to it, or the text between two such. A character that takes no
// room is part of the token before it.
data Token { is_number: Bool, text: Text }

pub fn hide_prices(text: Str) -> Text {
  claim loses_only_numbers(result, text)

  // It's tidied first, so that it's judged as it will be printed.
  tidied = tidy(text)
  tokens = tokens_of(tidied.char_list())
  prove tidied.char_list() == chars_of(tidied)
  var shown = ""
  for at, token in tokens {
    invariant is_copy(visible_chars(shown), visible_in(tokens), visible_in(tokens[..at]).size)

    proof may_show_or_hide(shown, tokens, at)
    shown.add(if token.is_number and is_price_at(tokens, at) { mask } else { token.text })
  }

  shown
}

// Numbers and texts take turns, so four tokens run to the end of the second number after this one.
fn is_price_at(tokens: [Token], at: Int) -> Bool {
  (before, after) = (tokens[..at].last_items(1), tokens[at + 1..].first_items(4))
  is_price(seen(before), seen(tokens[at..=at]), seen(after))
}

// The tokens' text, without the characters that take no room.
fn seen(tokens: [Token]) -> Text {
  Text.from_chars(tokens.flat_map(token => token.text.chars.filter(takes_room)))
}

fn tokens_of(chars: [Char]) -> List<Token> {
  claim visible_in(result) == taking_room(chars) and numbers_are_real(result, taking_room(chars))

  visible = chars.filter(takes_room)
  var tokens = List<Token>(), passed = 0
  for at, c in chars {
    invariant passed == taking_room(chars[..at]).size
    invariant number_flags(tokens).size == passed

    // This is what lets a number's token be masked.
    invariant numbers_are_real(tokens, taking_room(chars))

    is_number = if takes_room(c) {
      (before, after) = (visible[..passed], visible[passed + 1..])
      is_in_number(before, c, after) or joins_numbers(before, c, after)
    } else {
      tokens.last()?.is_number else false
    }

    proof visible_around(chars, at)
    if takes_room(c) { passed += 1 }
    add_character(edit tokens, c, is_number)
  }

  tokens
}

fn add_character(edit tokens: List<Token>, c: Char, is_number: Bool) {
  claim visible_in(tokens) == visible_in(old tokens) + taking_room([c])
  claim number_flags(tokens) == number_flags(old tokens) + taking_room([c]).map(_ => is_number)

  prove chars_of(utf8_of(Int(c))) == [c]
  if edit tokens.last() is some(last) and last.is_number == is_number {
    last.push(c)
  } else {
    tokens.push(Token { is_number, text: "{c}" })
  }
}

fn Token.push(edit self, c: Char) {
  claim @is_number == old @is_number
  claim @visible() == (old self).visible() + taking_room([c])

  @text.push_char(c)
}
