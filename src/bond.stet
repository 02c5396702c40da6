// Says how firmly the characters of a word hold together, so that it's cut where that harms least.
import unicode
import ./numeral { count_digits, is_dash, is_in_number, is_mark, joins_numbers }
import ./signs { leading_bonds, minus_size, trailing_bonds }

// From the weakest to the strongest. A row may end wherever a word is `loose`. What's `doubtful`
// may or may not belong to an amount. The `later_minus` of "5-" and the `point` of "5 kr." are more
// often mere punctuation than the `minus` of "-5" is.
pub type Bond = loose | word | doubtful | joint | later_minus | point | minus | currency | number

// The bond between each character and the next. All of them have to take room.
pub fn bonds_of(chars: [Char]) -> List<Bond> {
  roles = roles_of(chars)
  var bonds = List<Bond>.filled_by(max(chars.size - 1, 0), at => {
    bond_in_number(roles[at], roles[at + 1])
      else if is_unbreakable(chars[at], chars[at + 1]) { :word } else { :loose }
  })

  if roles.has(:figure) {
    bind_signs(edit bonds, chars, roles.chunks_by(role => role is :text))
  }

  if chars.any(is_dash) { bind_last_minus(edit bonds, chars) }
  bonds
}

// Binds the signs in each run of text to the numbers beside it. If both reach for the same sign,
// the later number gets it, unless it's a currency and that number has another after it, as in
// 5円10円. So this works from the end of the word.
fn bind_signs(edit bonds: [Bond], chars: [Char], runs: [[Role]]) {
  var start = chars.size, has_later_currency = false
  for at, run in reverse runs {
    end = start
    start -= run.size
    if run[0] is not :text { continue }

    text = chars[start..end]
    trailing: List<Bond> = if start > 0 { trailing_bonds(text) } else { [] }
    leading: List<Bond> = if end < chars.size { leading_bonds(text) } else { [] }
    for step, bond in trailing { strengthen(edit bonds[start - 1 + step], bond) }
    for step, bond in leading { strengthen(edit bonds[end - 1 - step], bond) }

    var taken = firm_size(leading)
    if firm_size(trailing) + taken > text.size {
      if has_later_currency { taken = minus_size(text.reversed()) }
      bonds[end - 1 - taken] = :doubtful
      first = chars[..start].last_items(runs[at - 1].size)
      second = chars[end..].first_items(runs[at + 1].size)
      if is_range(first, text, second) { bonds[start] = :doubtful }
    }

    has_later_currency = start > 0 and trailing_bonds(text[..text.size - taken]).has(:currency)
  }
}

// A word that ends as -R$ does, and not as Fair-Euro, may have its number in the next word.
fn bind_last_minus(edit bonds: [Bond], chars: [Char]) {
  signs = leading_bonds(chars)
  start = chars.size - signs.size
  is_hyphen = chars[..start].last() is some(c) and unicode.is_letter(c)
  if signs is [:currency, .., :minus] and not is_hyphen {
    for edit bond in bonds[start..] { strengthen(edit bond, :doubtful) }
  }
}

fn strengthen(edit bond: Bond, least: Bond) {
  if Int(bond) < Int(least) { bond = least }
}

fn firm_size(signs: [Bond]) -> Int { signs.count(bond => bond is not :doubtful) }

// The dash in 2027-01-06 or 10.00-20.00 isn't a minus sign, but the one in 4711-5.00 may be.
fn is_range(first: [Char], between: [Char], second: [Char]) -> Bool {
  between is [c] and is_dash(c) and (first.any(is_mark) or not second.any(is_mark))
}

// A `joint` is a point or a comma that may not belong to the figures beside it, such as the comma
// of "5.00,6.00" or the first point of "茶.12.50".
type Role = text | figure | joint

table bond_in_number(left: Role, right: Role) -> Bond? {
  :figure | :figure => some(:number)
  :joint  | :figure => some(:joint)
  :figure | :joint  => some(:joint)
  _       | _       => none
}

fn roles_of(chars: [Char]) -> List<Role> {
  // `decimals` counts the figures since this number's last point or comma.
  var roles = List<Role>(), decimals: Int? = none
  for at, c in chars {
    is_after_figure = roles.last() is some(:figure)
    role: Role = if not is_in_number(chars[..at], c, chars[at + 1..]) {
      if decimals != some(2) and is_before_cents(chars, at) { :figure } else { :text }
    } else if not is_mark(c) or (is_after_figure and decimals != some(2)) {
      :figure
    } else if at > 0 and is_mark(chars[at - 1]) {
      :text  // It's the last of a row of dots.
    } else {
      :joint
    }

    decimals = if role is not :figure {
      none
    } else if is_mark(c) {
      some(0)
    } else {
      decimals.map(n => n + 1)
    }

    roles.push(role)
  }

  roles
}

// The colon of 199:50 is part of an amount, but not that of 4711:19.99.
fn is_before_cents(chars: [Char], at: Int) -> Bool {
  end = at + 3
  joins_numbers(chars[..at], chars[at], chars[at + 1..])
    and count_digits(chars[at + 1..].first_items(3)) == 2
    and (end == chars.size or not is_in_number(chars[..end], chars[end], chars[end + 1..]))
}

fn is_unbreakable(left: Char, right: Char) -> Bool {
  if cannot_end_row(left) or cannot_begin_row(right) { return true }
  if left == '-' and unicode.is_letter(right) { return false }
  unicode.char_width(left) < 2 and unicode.char_width(right) < 2
}

fn cannot_end_row(c: Char) -> Bool {
  unicode.category(c) is :open_punctuation | :initial_punctuation | :currency_symbol
}

// The modifier letters include Japanese ー and 々, which like small kana belong to the letter
// before.
fn cannot_begin_row(c: Char) -> Bool {
  unicode.category(c) is :close_punctuation | :final_punctuation | :other_punctuation
      | :modifier_letter
    or "ぁぃぅぇぉっゃゅょゎァィゥェォッャュョヮ".contains("{c}")
}
