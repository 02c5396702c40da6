// Breaks text into rows of a given width.
import unicode
import extra/ucd/breaks
import ./span { Span }

// Any one character fits in two columns.
pub type RowWidth = Int where it >= 2

pub spec fn is_row(span: Span, width: Int) -> Bool { span.width <= width and span.amounts == [] }

// Wraps at spaces, and where Unicode allows it in text that has none, such as Japanese. A line feed
// begins a new row, and a run of spaces prints as one.
pub fn wrap(text: Str, width: RowWidth) -> List<Span> {
  claim result.size >= 1
  claim every row in result { is_row(row, width) }

  var rows = Rows { width }
  for paragraph in tidy(text).split('\n') {
    for word in paragraph.words() {
      rows.is_space_due = true
      for segment in breaks.wrap_segments(word) {
        rows.add_word(segment.text)
        if not segment.trailing_space.is_empty() { rows.is_space_due = true }
      }
    }

    rows.end_row()
  }

  rows.done
}

// Leaves out soft hyphens, and the selector that asks for a wider emoji, since printers disagree on
// how wide those are. Control characters other than line feeds become spaces.
pub fn tidy(text: Str) -> Text {
  var tidied = ""
  for c in text.chars {
    if c is '\u{ad}' | '\u{fe0f}' { continue }
    tidied.push_char(if c != '\n' and c.is_unsafe_to_print() { ' ' } else { c })
  }

  tidied
}

type Rows {
  width: RowWidth,
  done: List<Span> = [],
  current: Span = Span.empty(),
  is_space_due: Bool = false,
}
  claim is_row(@current, @width) and every row in @done { is_row(row, @width) }

// A word that's wider than a row is cut into the largest parts that fit, so a number or a letter
// with its accents is only cut if it's wider than a row itself.
fn Rows.add_word(edit self, word: Str) {
  if word.is_empty() or @try_add(word) { return }
  for part in numbers_and_letters(word) {
    if @try_add(part) { continue }
    for c in part.chars { @add(Span.character(c)) }
  }
}

fn Rows.try_add(edit self, text: Str) -> Bool {
  span = Span.words(text)
  fits = span.width <= @width
  if fits { @add(span) }
  fits
}

fn Rows.add(edit self, span: Span) {
  proved require is_row(span, @width)

  space = Span.words(if @is_space_due and not @current.text.is_empty() { " " } else { "" })
  if space.width + span.width <= @width - @current.width {
    @current.append(space)
  } else {
    @end_row()
  }

  @current.append(span)
  @is_space_due = false
}

fn Rows.end_row(edit self) {
  @done.push(replace(edit @current, Span.empty()))
  @is_space_due = false
}

// Splits a word into what a reader sees as letters, but keeps a number such as 12.50 together.
fn numbers_and_letters(word: Str) -> List<Text> {
  var parts = List<Text>(), is_in_number = false
  for letter in unicode.graphemes(word) {
    is_numeric = letter.bytes.all(b => b is '0'..='9' | '.' | ',')
    if is_numeric and is_in_number and edit parts.last() is some(number) {
      number.add(letter)
    } else {
      parts.push(letter)
    }

    is_in_number = is_numeric
  }

  parts
}
