// Says how firmly the characters of a word hold together, so that it's cut where that harms least.
import unicode
import ./numeral { is_currency_sign, is_in_number, is_mark }

// From the weakest to the strongest. A row may end wherever a word is `loose`.
pub type Bond = loose | word | joint | minus | currency | number

// The bond between each character and the next. All of them have to take room.
pub fn bonds_of(chars: [Char]) -> List<Bond> {
  roles = roles_of(chars)
  List.filled_by(max(chars.size - 1, 0), at => {
    bond_in_amount(roles[at], roles[at + 1])
      else if is_unbreakable(chars[at], chars[at + 1]) { :word } else { :loose }
  })
}

// A `joint` is a point or a comma that may not belong to the figures beside it, such as the comma
// of "5.00,6.00" or the first point of "茶.12.50". An `inner_minus` is between a currency and its
// figures, as in "€-5", where it can't be a mere dash.
type Role = text | figure | joint | minus | inner_minus | currency

table bond_in_amount(left: Role, right: Role) -> Bond? {
  :figure                        | :figure              => some(:number)
  :figure                        | :currency            => some(:currency)
  :currency                      | :figure              => some(:currency)
  :minus                         | :figure or :currency => some(:minus)
  :currency                      | :inner_minus         => some(:currency)
  :inner_minus                   | :figure              => some(:currency)
  :joint                         | :figure              => some(:joint)
  :figure or :currency or :minus | :joint               => some(:joint)
  _                              | _                    => none
}

fn roles_of(chars: [Char]) -> List<Role> {
  // `decimals` counts the figures since this number's last point or comma.
  var roles = List<Role>(), decimals: Int? = none
  for at, c in chars {
    is_after_figure = roles.last() is some(:figure)
    role: Role = if not is_in_number(chars[..at], c, chars[at + 1..]) {
      role_outside_number(roles.last(), c, chars.get(at + 1))
    } else if not is_mark(c) or (is_after_figure and decimals != some(2)) {
      :figure
    } else if at > 0 and is_mark(chars[at - 1]) {
      :text  // It's the last of a row of dots.
    } else {
      :joint
    }

    decimals = if role is not :figure {
      none
    } else if is_mark(c) {
      some(0)
    } else {
      decimals.map(n => n + 1)
    }

    roles.push(role)
  }

  roles
}

// A dash after a figure, as in 2027-01-06, isn't a minus sign.
fn role_outside_number(previous: Role?, c: Char, next: Char?) -> Role {
  if is_currency_sign(c) { return :currency }
  if c is not '-' | '−' | '–' | '－' or previous is some(:figure) { return :text }
  is_before_digit = next is some(following) and unicode.is_digit(following)
  if previous is some(:currency) and is_before_digit { :inner_minus } else { :minus }
}

fn is_unbreakable(left: Char, right: Char) -> Bool {
  if cannot_end_row(left) or cannot_begin_row(right) { return true }
  if left == '-' and unicode.is_letter(right) { return false }
  unicode.char_width(left) < 2 and unicode.char_width(right) < 2
}

fn cannot_end_row(c: Char) -> Bool {
  unicode.category(c) is :open_punctuation | :initial_punctuation | :currency_symbol
}

// The modifier letters include Japanese ー and 々, which like small kana belong to the letter
// before.
fn cannot_begin_row(c: Char) -> Bool {
  unicode.category(c) is :close_punctuation | :final_punctuation | :other_punctuation
      | :modifier_letter
    or "ぁぃぅぇぉっゃゅょゎァィゥェォッャュョヮ".contains("{c}")
}
