// Shares out the signs in a word among its numbers.
import unicode
import ./bond { Bond, stronger }
import ./numeral { is_dash, is_mark }
import ./signs { leading_bonds, minus_size, trailing_bonds }

// A run of text in a word, and the numbers on each side of it, which are empty at the word's ends.
pub data Stretch { start: Int, earlier: [Char], text: [Char], later: [Char] }

// Strengthens the bonds between the word's characters wherever a sign belongs to a number.
pub fn bind_signs(edit bonds: [Bond], word: [Char], stretches: [Stretch]) {
  // What a number gets of the signs before it depends on those after it, so the last comes first.
  var has_later_currency = false
  for stretch in reverse stretches {
    reach = Reach.of(stretch, word)
    border = reach.border(has_later_currency)
    reach.bind(edit bonds, border)
    has_later_currency = stretch.has_currency_up_to(border)
  }
}

// True if the earlier number has a currency in the text that's left to it.
fn Stretch.has_currency_up_to(self, border: Int) -> Bool {
  not @earlier.is_empty() and trailing_bonds(@text[..border]).has(:currency)
}

// The dash in 2027-01-06 or 10.00-20.00 isn't a minus sign, but the one in 4711-5.00 may be.
fn Stretch.is_range(self) -> Bool {
  @text is [c] and is_dash(c) and (@earlier.any(is_mark) or not @later.any(is_mark))
}

// The signs that each number would take of a stretch, if the other weren't there.
data Reach {
  stretch: Stretch,
  trailing: List<Bond>,
  leading: List<Bond>,
  // True if both numbers reach for the same sign.
  is_disputed: Bool,
}

fn Reach.of(stretch: Stretch, word: [Char]) -> Reach {
  text = stretch.text
  trailing: List<Bond> = if stretch.earlier.is_empty() { [] } else { trailing_bonds(text) }
  leading = if stretch.later.is_empty() { next_word_bonds(word) } else { leading_bonds(text) }
  is_disputed = firm_size(trailing) + firm_size(leading) > text.size
  Reach { stretch, trailing, leading, is_disputed }
}

// Where in the text the later number's signs begin. It gets all that it reaches for, but gives up a
// disputed currency if it has another after it, as in 5円10円.
fn Reach.border(self, has_later_currency: Bool) -> Int {
  text = @stretch.text
  gives_up_currency = @is_disputed and has_later_currency
  text.size - if gives_up_currency { minus_size(text.reversed()) } else { firm_size(@leading) }
}

// The word has no bond before its first character, or after its last.
fn Reach.bind(self, edit bonds: [Bond], border: Int) {
  for at in 0..=@stretch.text.size {
    edit bond = bonds.get(@stretch.start + at - 1) else continue
    bond = stronger(bond, @bond_before(at, border))
  }
}

// The bond before the text's character at `at`. Numbers that dispute a sign are parted at the
// border, and the dash of a range holds to neither.
fn Reach.bond_before(self, at: Int, border: Int) -> Bond {
  if @is_disputed and (at == border or @stretch.is_range()) { return :doubtful }
  stronger(@trailing.get(at) else :loose, @leading.get(@stretch.text.size - at) else :loose)
}

fn firm_size(signs: [Bond]) -> Int { signs.count(bond => bond is not :doubtful) }

// A word that ends as -R$ does, and not as Fair-Euro, may have its number in the next word. A
// triangle counts as such a minus sign only in a word that has a dash too.
fn next_word_bonds(word: [Char]) -> List<Bond> {
  if not word.any(is_dash) { return [] }
  var signs = leading_bonds(word)
  is_hyphen = word[..word.size - signs.size].last() is some(c) and unicode.is_letter(c)
  if signs is not [:currency, .., :minus] or is_hyphen { return [] }
  signs.fill(:doubtful)
  signs
}
