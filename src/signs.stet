// Finds the minus sign and the currency on each side of a number, and says how firmly they hold to
// it. The bonds run outward from the number, with one for each character that belongs to it.
import unicode
import ./bond { Bond }
import ./currency { first_currency_size, last_currency_size, word_size }
import ./numeral { CentsDash, Separator, is_magnitude, is_minus_sign }

// As in -5, -US$5, CHF -5 and €-5.
pub fn leading_bonds(before: [Char]) -> List<Bond> {
  outward = before.reversed()
  link = link_size(outward)
  currency = last_currency_size(before[..before.size - link])

  var bonds = List<Bond>()
  if currency > 0 { bonds.grow_to(link + currency, :currency) }
  bonds.grow_by(minus_size(outward[bonds.size..]), :minus)
  is_spaced = currency == 0 and ends_in_no_break_space(outward[..link])
  word = leading_word_size(outward[link + currency..], is_spaced)
  if word > 0 { bonds.grow_to(link + currency + word, :doubtful) }
  bonds
}

// As in 5-, 5 €, 5,- kr., 5€- and the 万 of ¥5万.
pub fn trailing_bonds(after: [Char]) -> List<Bond> {
  var bonds = List<Bond>.filled(ending_size(after), :currency)
  link = bonds.size + link_size(after[bonds.size..])
  currency = first_currency_size(after[link..])
  if currency > 0 {
    bonds.grow_to(link + currency, :currency)
    if after.get(bonds.size) is some('.') { bonds.push(:point) }
  }

  bonds.grow_by(minus_size(after[bonds.size..]), :later_minus)

  // A word that isn't listed may be a currency if a no-break space joins it, as in 500 Ft.
  word = if ends_in_no_break_space(after[..link]) { word_size(after[link..]) } else { 0 }
  if word > 0 { bonds.grow_to(link + word, :doubtful) }
  bonds
}

// A word that isn't listed may be a currency if a no-break space follows it or a minus sign stands
// before it, as in -Fr. 5, -Mex$5 and -R5. This counts the word and that sign.
fn leading_word_size(outward: [Char], is_spaced: Bool) -> Int {
  ending = Int(outward.first() is some('.' | '/'))
  letters = word_size(outward[ending..])
  if letters == 0 { return 0 }

  // A dash between two words is a hyphen, unless the second looks like an abbreviation.
  word = ending + letters
  minus = minus_size(outward[word..])
  is_after_word = outward.get(word + 1) is some(c) and unicode.is_letter(c)
  is_hyphen = is_after_word and not (is_spaced and letters <= 3)
  if minus > 0 and not is_hyphen { word + minus } else if is_spaced { word } else { 0 }
}

// The magnitudes that end a number, or the mark before a dash for its cents.
fn ending_size(after: [Char]) -> Int {
  if CentsDash.of(after).stays_with_number { return 1 }
  after.first_items(2).find_where(c => not is_magnitude(c)) else min(after.size, 2)
}

// What may stand between a number and its currency: a minus sign, and a no-break space on each side
// of that.
fn link_size(outward: [Char]) -> Int {
  minus = minus_size(outward)
  minus + no_break_space_size(outward[minus..])
}

// A minus sign, with any no-break space between it and the amount.
pub fn minus_size(outward: [Char]) -> Int {
  space = no_break_space_size(outward)
  if outward.get(space) is some(c) and is_minus_sign(c) { space + 1 } else { 0 }
}

fn no_break_space_size(chars: [Char]) -> Int {
  Int(chars.first() is some(c) and Separator.of(c).holds_signs)
}

fn ends_in_no_break_space(chars: [Char]) -> Bool {
  chars.last() is some(c) and Separator.of(c).holds_signs
}
