// Pieces of a printed line, which know how wide they are and which amounts they hold.
import unicode
import ./amount { Amount, shows, written }
import ./ink { char_at, ink, joined_ink }

// How many columns a printer uses for `text`. A printer doesn't join emoji as a terminal does, so
// each character counts for itself.
pub spec fn width_of(text: [u8]) -> Int {
  utf8_chars(text).sum(code => unicode.char_width(char_at(code)))
}

// True if `text` has no escape, line feed or other character that a printer would act on.
pub spec fn is_inert(text: [u8]) -> Bool {
  every code in utf8_chars(text) { not char_at(code).is_unsafe_to_print() }
}

pub type Span {
  pub readonly text: Text = "",
  pub readonly width: Int = 0,
  pub readonly amounts: List<Amount> = [],
}
  claim @width == width_of(@text) and @width >= 0
  claim is_inert(@text)
  claim every amount in @amounts { shows(@text, amount) }

pub spec fn amounts_in(spans: [Span]) -> [Amount] { spans.flat_map(span => span.amounts) }

pub spec fn ink_in(spans: [Span]) -> [Int] { spans.flat_map(span => ink(span.text)) }

pub fn Span.empty() -> Span { Span {} }

// A character that a printer would act on becomes a space.
pub fn Span.words(text: Str) -> Span {
  claim result.amounts == [] and ink(result.text) == ink(text)

  var span = Span {}
  for c in text.chars {
    invariant ink(span.text) + ink(_rest) == ink(text)

    span.append(Span.character(c))
  }

  span
}

pub fn Span.character(c: Char) -> Span {
  claim result.width <= 2 and result.amounts == []
  claim ink(result.text) == ink(utf8_of(Int(c)))

  printed: Char = if c.is_unsafe_to_print() { ' ' } else { c }
  Span { text: Text.from_chars([printed]), width: unicode.char_width(printed) }
}

pub fn Span.rule(width: Int) -> Span {
  proved require width >= 0
  claim result.width == width and result.amounts == []
  claim result.text == repeated_byte('-', width)

  dash = Span.character('-')
  var rule = Span {}
  for _ in 0..width { rule.append(dash) }
  rule
}

pub fn Span.amount(amount: Amount) -> Span {
  claim result.width == width_of(written(amount)) and result.amounts == [amount]
  claim result.text == written(amount)

  text = amount.value.text()
  prove every byte in text.bytes { '-' <= byte <= '9' }
  proof ascii_is_its_own_code(text)
  proof parts_one(text, ' ')
  Span { text, width: text.char_list().sum(c => unicode.char_width(c)), amounts: [amount] }
}

// Puts `other` after this span, with `gap` spaces between them.
pub fn Span.then(self, gap: Int, other: Span) -> Span {
  proved require gap >= 1
  claim result.width == @width + gap + other.width and result.amounts == @amounts + other.amounts
  claim ink(result.text) == ink(@text) + ink(other.text)

  var joined = copy self
  for _ in 1..gap { joined.add_after_space(Span.empty()) }
  joined.add_after_space(other)
  joined
}

pub fn Span.moved_right(self, columns: Int) -> Span {
  proved require columns >= 0
  claim result.width == columns + @width and result.amounts == @amounts
  claim ink(result.text) == ink(@text)

  if columns == 0 { self } else { Span.empty().then(columns, self) }
}

fn Span.add_after_space(edit self, other: Span) {
  claim @width == old @width + 1 + other.width and @amounts == old @amounts + other.amounts
  claim ink(@text) == ink(old @text) + ink(other.text)

  proof joined_text(@text, " ")
  proof joined_text(@text + " ", other.text)
  proof joined_ink(@text, " ")
  proof joined_ink(@text + " ", other.text)
  proof parts_join(@text, ' ', other.text)
  @text.push(' ')
  @text.add(other.text)
  @width += 1 + other.width
  @amounts.extend(other.amounts)
}

// Only words can be joined without a space, which would otherwise run into an amount.
pub fn Span.append(edit self, other: Span) {
  proved require @amounts == [] and other.amounts == []
  claim @width == old @width + other.width and @amounts == []
  claim ink(@text) == ink(old @text) + ink(other.text)

  @text.add(other.text)
  @width += other.width
}

proof fn joined_text(a: Str, b: Str) {
  claim width_of(a + b) == width_of(a) + width_of(b)
  claim if is_inert(a) and is_inert(b) { is_inert(a + b) }
}

proof fn ascii_is_its_own_code(text: [u8]) {
  require every byte in text { byte < 128 }
  claim utf8_chars(text).size == text.size
  claim every at in 0..text.size { utf8_chars(text)[at] == text[at] }

  if text.size > 0 { ascii_is_its_own_code(text[1..]) }
}
