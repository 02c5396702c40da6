// Pieces of a printed line, which know how wide they are.
import unicode

// How many columns a printer uses for `text`. A printer doesn't join emoji as a terminal does, so
// each character counts for itself.
pub spec fn width_of(text: [u8]) -> Int {
  utf8_chars(text).sum(code => unicode.char_width(char_at(code)))
}

// True if `text` has no escape, line feed or other character that a printer would act on.
pub spec fn is_inert(text: [u8]) -> Bool {
  every code in utf8_chars(text) { not char_at(code).is_unsafe_to_print() }
}

// The character with this code point. Text only has valid ones.
spec fn char_at(code: Int) -> Char {
  if 0 <= code <= 0x10_ffff { Char.of(u32(code)) else '?' } else { '?' }
}

pub type Span { pub readonly text: Text = "", pub readonly width: Int = 0 }
  claim @width == width_of(@text) and @width >= 0
  claim is_inert(@text)

pub fn Span.empty() -> Span { Span {} }

// A character that a printer would act on becomes a space.
pub fn Span.words(text: Str) -> Span {
  var span = Span {}
  for c in text.chars { span.append(Span.character(c)) }
  span
}

pub fn Span.character(c: Char) -> Span {
  claim result.width <= 2

  printed: Char = if c.is_unsafe_to_print() { ' ' } else { c }
  Span { text: Text.from_chars([printed]), width: unicode.char_width(printed) }
}

pub fn Span.append(edit self, other: Span) {
  claim @width == old @width + other.width

  proof joined_text(@text, other.text)
  @text.add(other.text)
  @width += other.width
}

proof fn joined_text(a: Str, b: Str) {
  claim width_of(a + b) == width_of(a) + width_of(b)
  claim if is_inert(a) and is_inert(b) { is_inert(a + b) }

  utf8_chars_join(a, b)
}
