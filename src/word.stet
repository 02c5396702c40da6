// Says how firmly the characters of a word hold together, so that it's cut where that harms least.
import unicode
import ./bond { Bond }
import ./numeral { count_digits, is_dash, is_in_number, is_mark, joins_numbers }
import ./stretch { Stretch, bind_signs }

// The bond between each character and the next. All of them have to take room.
pub fn bonds_of(chars: [Char]) -> List<Bond> {
  if chars.size < 2 { return [] }
  kinds = kinds_of(chars)
  var bonds = List<Bond>.filled_by(chars.size - 1, at => {
    bond_in_number(kinds[at], kinds[at + 1]) else bond_in_text(chars[at], chars[at + 1])
  })

  if kinds.has(:figure) {
    bind_signs(edit bonds, chars, stretches_of(chars, kinds))
  } else if chars.any(is_dash) {
    // The word is all one stretch, and may end in the signs of the next word's number.
    bind_signs(edit bonds, chars, [Stretch { start: 0, earlier: [], text: chars, later: [] }])
  }

  bonds
}

// What a character is to the numbers of its word. A `joint` is a point or a comma that may not
// belong to the figures beside it, such as the comma of "5.00,6.00" or the first point of
// "茶.12.50".
type Kind = text | figure | joint

table bond_in_number(left: Kind, right: Kind) -> Bond? {
  :figure | :figure => some(:number)
  :joint  | :figure => some(:joint)
  :figure | :joint  => some(:joint)
  _       | _       => none
}

fn kinds_of(chars: [Char]) -> List<Kind> {
  var kinds = List<Kind>()
  for _ in chars { kinds.push(next_kind(chars, kinds)) }
  kinds
}

// The kind of the character that follows those whose kinds are `known`.
fn next_kind(chars: [Char], known: [Kind]) -> Kind {
  at = known.size
  (before, c, after) = (chars[..at], chars[at], chars[at + 1..])
  if not is_in_number(before, c, after) {
    is_inside = is_before_cents(chars, at) and not ends_in_cents(before, known)
    return if is_inside { :figure } else { :text }
  }

  if not is_mark(c) { return :figure }
  if known.last() is some(:figure) and not ends_in_cents(before, known) { return :figure }
  is_last_of_dots = before.last() is some(other) and is_mark(other)
  if is_last_of_dots { :text } else { :joint }
}

// An amount is complete with its cents, so the next point, comma or colon may begin another.
fn ends_in_cents(chars: [Char], kinds: [Kind]) -> Bool {
  kinds.last_items(3) is [:figure, :figure, :figure]
    and chars.last_items(3) is [point, _, _]
    and is_mark(point)
}

// The colon of 199:50 is part of an amount, but not that of 4711:19.99.
fn is_before_cents(chars: [Char], at: Int) -> Bool {
  end = at + 3
  joins_numbers(chars[..at], chars[at], chars[at + 1..])
    and count_digits(chars[at + 1..].first_items(3)) == 2
    and (end == chars.size or not is_in_number(chars[..end], chars[end], chars[end + 1..]))
}

fn stretches_of(chars: [Char], kinds: [Kind]) -> List<Stretch> {
  runs = kinds.chunks_by(kind => kind is :text)
  var stretches = List<Stretch>(), start = 0
  for at, run in runs {
    end = start + run.size
    if run[0] is :text {
      earlier = chars[..start].last_items(runs[..at].last()?.size else 0)
      later = chars[end..].first_items(runs.get(at + 1)?.size else 0)
      stretches.push(Stretch { start, earlier, text: chars[start..end], later })
    }

    start = end
  }

  stretches
}

fn bond_in_text(left: Char, right: Char) -> Bond {
  if cannot_end_row(left) or cannot_begin_row(right) { return :word }
  if left == '-' and unicode.is_letter(right) { return :loose }
  if unicode.char_width(left) < 2 and unicode.char_width(right) < 2 { :word } else { :loose }
}

fn cannot_end_row(c: Char) -> Bool {
  unicode.category(c) is :open_punctuation | :initial_punctuation | :currency_symbol
}

// The modifier letters include Japanese ー and 々, which like small kana belong to the letter
// before.
fn cannot_begin_row(c: Char) -> Bool {
  unicode.category(c) is :close_punctuation | :final_punctuation | :other_punctuation
      | :modifier_letter
    or c is 'ぁ' | 'ぃ' | 'ぅ' | 'ぇ' | 'ぉ' | 'っ' | 'ゃ' | 'ゅ' | 'ょ' | 'ゎ'
    or c is 'ァ' | 'ィ' | 'ゥ' | 'ェ' | 'ォ' | 'ッ' | 'ャ' | 'ュ' | 'ョ' | 'ヮ'
}
