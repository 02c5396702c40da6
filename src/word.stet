// Says how firmly the characters of a word hold together, so that it's cut where that harms least.
import unicode
import ./bond { Bond, strengthen }
import ./numeral { count_digits, is_dash, is_in_number, is_mark, joins_numbers }
import ./signs { leading_bonds, minus_size, trailing_bonds }

// The bond between each character and the next. All of them have to take room.
pub fn bonds_of(chars: [Char]) -> List<Bond> {
  kinds = kinds_of(chars)
  var bonds = List<Bond>.filled_by(max(chars.size - 1, 0), at => {
    bond_in_number(kinds[at], kinds[at + 1])
      else if is_unbreakable(chars[at], chars[at + 1]) { :word } else { :loose }
  })

  if kinds.has(:figure) {
    bind_signs(edit bonds, chars, kinds.chunks_by(kind => kind is :text))
  }

  if chars.any(is_dash) { bind_last_minus(edit bonds, chars) }
  bonds
}

// Binds the signs in each run of text to the numbers beside it. If both reach for the same sign,
// the later number gets it, unless it's a currency and that number has another after it, as in
// 5円10円. So this works from the end of the word.
fn bind_signs(edit bonds: [Bond], chars: [Char], runs: [[Kind]]) {
  var start = chars.size, has_later_currency = false
  for at, run in reverse runs {
    end = start
    start -= run.size
    if run[0] is not :text { continue }

    text = chars[start..end]
    trailing: List<Bond> = if start > 0 { trailing_bonds(text) } else { [] }
    leading: List<Bond> = if end < chars.size { leading_bonds(text) } else { [] }
    for step, bond in trailing { strengthen(edit bonds[start - 1 + step], bond) }
    for step, bond in leading { strengthen(edit bonds[end - 1 - step], bond) }

    var taken = firm_size(leading)
    if firm_size(trailing) + taken > text.size {
      if has_later_currency { taken = minus_size(text.reversed()) }
      bonds[end - 1 - taken] = :doubtful
      first = chars[..start].last_items(runs[at - 1].size)
      second = chars[end..].first_items(runs[at + 1].size)
      if is_range(first, text, second) { bonds[start] = :doubtful }
    }

    has_later_currency = start > 0 and trailing_bonds(text[..text.size - taken]).has(:currency)
  }
}

// A word that ends as -R$ does, and not as Fair-Euro, may have its number in the next word.
fn bind_last_minus(edit bonds: [Bond], chars: [Char]) {
  signs = leading_bonds(chars)
  start = chars.size - signs.size
  is_hyphen = chars[..start].last() is some(c) and unicode.is_letter(c)
  if signs is [:currency, .., :minus] and not is_hyphen {
    for edit bond in bonds[start..] { strengthen(edit bond, :doubtful) }
  }
}

fn firm_size(signs: [Bond]) -> Int { signs.count(bond => bond is not :doubtful) }

// The dash in 2027-01-06 or 10.00-20.00 isn't a minus sign, but the one in 4711-5.00 may be.
fn is_range(first: [Char], between: [Char], second: [Char]) -> Bool {
  between is [c] and is_dash(c) and (first.any(is_mark) or not second.any(is_mark))
}

// What a character is to the numbers of its word. A `joint` is a point or a comma that may not
// belong to the figures beside it, such as the comma of "5.00,6.00" or the first point of
// "茶.12.50".
type Kind = text | figure | joint

table bond_in_number(left: Kind, right: Kind) -> Bond? {
  :figure | :figure => some(:number)
  :joint  | :figure => some(:joint)
  :figure | :joint  => some(:joint)
  _       | _       => none
}

fn kinds_of(chars: [Char]) -> List<Kind> {
  var kinds = List<Kind>()
  for _ in chars { kinds.push(next_kind(chars, kinds)) }
  kinds
}

// The kind of the character that follows those whose kinds are `known`.
fn next_kind(chars: [Char], known: [Kind]) -> Kind {
  at = known.size
  (before, c, after) = (chars[..at], chars[at], chars[at + 1..])
  if not is_in_number(before, c, after) {
    is_inside = is_before_cents(chars, at) and not ends_in_cents(before, known)
    return if is_inside { :figure } else { :text }
  }

  if not is_mark(c) { return :figure }
  if known.last() is some(:figure) and not ends_in_cents(before, known) { return :figure }
  is_last_of_dots = before.last() is some(other) and is_mark(other)
  if is_last_of_dots { :text } else { :joint }
}

// An amount is complete with its cents, so the next point, comma or colon may begin another.
fn ends_in_cents(chars: [Char], kinds: [Kind]) -> Bool {
  kinds.last_items(3) is [:figure, :figure, :figure]
    and chars.last_items(3) is [point, _, _]
    and is_mark(point)
}

// The colon of 199:50 is part of an amount, but not that of 4711:19.99.
fn is_before_cents(chars: [Char], at: Int) -> Bool {
  end = at + 3
  joins_numbers(chars[..at], chars[at], chars[at + 1..])
    and count_digits(chars[at + 1..].first_items(3)) == 2
    and (end == chars.size or not is_in_number(chars[..end], chars[end], chars[end + 1..]))
}

fn is_unbreakable(left: Char, right: Char) -> Bool {
  if cannot_end_row(left) or cannot_begin_row(right) { return true }
  if left == '-' and unicode.is_letter(right) { return false }
  unicode.char_width(left) < 2 and unicode.char_width(right) < 2
}

fn cannot_end_row(c: Char) -> Bool {
  unicode.category(c) is :open_punctuation | :initial_punctuation | :currency_symbol
}

// The modifier letters include Japanese ー and 々, which like small kana belong to the letter
// before.
fn cannot_begin_row(c: Char) -> Bool {
  unicode.category(c) is :close_punctuation | :final_punctuation | :other_punctuation
      | :modifier_letter
    or "ぁぃぅぇぉっゃゅょゎァィゥェォッャュョヮ".contains("{c}")
}
