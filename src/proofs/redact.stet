// The terms and lemmas with which redact.stet proves that it loses only numbers.
part of redact

spec fn Token.visible(self) -> [Char] { visible_chars(@text) }

spec fn visible_in(tokens: [Token]) -> [Char] { tokens.flat_map(token => token.visible()) }

// For each visible character, whether its token is a number.
spec fn number_flags(tokens: [Token]) -> [Bool] {
  tokens.flat_map(token => token.visible().map(_ => token.is_number))
}

// True if each character of a number token is part of a number, where it stands in `printed`.
spec fn numbers_are_real(tokens: [Token], printed: [Char]) -> Bool {
  every at, is_number in number_flags(tokens) { not is_number or is_number_at(printed, at) }
}

proof fn each_character_has_a_flag(tokens: [Token]) {
  claim number_flags(tokens).size == visible_in(tokens).size

  if tokens.size > 0 { each_character_has_a_flag(tokens[..tokens.size - 1]) }
}

proof fn may_show_or_hide(shown: Str, tokens: [Token], at: Int) {
  spec printed = visible_in(tokens)

  require 0 <= at < tokens.size and numbers_are_real(tokens, printed)
  require is_copy(visible_chars(shown), printed, visible_in(tokens[..at]).size)

  claim is_copy(visible_chars(shown + tokens[at].text), printed, visible_in(tokens[..at + 1]).size)
  claim if tokens[at].is_number {
    is_copy(visible_chars(shown + mask), printed, visible_in(tokens[..at + 1]).size)
  }

  done = visible_chars(shown)
  (from, to) = (visible_in(tokens[..at]).size, visible_in(tokens[..at + 1]).size)
  prove printed == visible_in(tokens[..at]) + tokens[at].visible() + visible_in(tokens[at + 1..])
  prove to == from + tokens[at].visible().size
  prove printed[from..to] == tokens[at].visible()
  joined_chars(shown, tokens[at].text)
  may_keep(done, printed, from, to)
  if tokens[at].is_number {
    each_character_has_a_flag(tokens[..at])
    prove number_flags(tokens)
      == number_flags(tokens[..at]) + number_flags([tokens[at]]) + number_flags(tokens[at + 1..])
    prove every each in from..to {
      each < number_flags(tokens).size and number_flags(tokens)[each]
    }

    may_drop(done, printed, from, to)
    joined_chars("*", "*")
    joined_chars("*", "**")
    prove chars_of("*") == ['*']
    joined_chars(shown, mask)
    may_add_asterisks(done, printed, to, visible_chars(mask))
  }
}
