// Breaks text into rows of a given width.
import unicode
import ./span { Span }

// Any one character fits in two columns.
pub type RowWidth = Int where it >= 2

pub spec fn is_row(span: Span, width: Int) -> Bool { span.width <= width and span.amounts == [] }

// Wraps at spaces, between a hyphen and a letter, and next to a double-width character. A line feed
// begins a new row, and a run of spaces prints as one.
pub fn wrap(text: Str, width: RowWidth) -> List<Span> {
  claim result.size >= 1
  claim every row in result { is_row(row, width) }

  var rows = Rows { width }
  for paragraph in tidy(text).split('\n') {
    for word in paragraph.words() {
      rows.is_space_due = true
      for piece in join_letters(word, is_unbreakable) { rows.add_piece(piece) }
    }

    rows.end_row()
  }

  rows.done
}

// Leaves out soft hyphens, and the selector that asks for a wider emoji, since printers disagree on
// how wide those are. Control characters other than line feeds become spaces, and so does the
// double-width space.
pub fn tidy(text: Str) -> Text {
  var tidied = ""
  for c in text.chars {
    if c is '\u{ad}' | '\u{fe0f}' { continue }
    is_space = c == '\u{3000}' or (c != '\n' and c.is_unsafe_to_print())
    tidied.push_char(if is_space { ' ' } else { c })
  }

  tidied
}

type Rows {
  width: RowWidth,
  done: List<Span> = [],
  current: Span = Span.empty(),
  is_space_due: Bool = false,
}
  claim is_row(@current, @width) and every row in @done { is_row(row, @width) }

// A piece that's wider than a row is cut into the largest parts that fit, so a number or a letter
// with its accents is only cut if it's wider than a row itself.
fn Rows.add_piece(edit self, piece: Str) {
  if @try_add(piece) { return }
  for part in join_letters(piece, is_inside_number) {
    if @try_add(part) { continue }
    for c in part.chars { @add(Span.character(c)) }
  }
}

fn Rows.try_add(edit self, text: Str) -> Bool {
  span = Span.words(text)
  fits = span.width <= @width
  if fits { @add(span) }
  fits
}

fn Rows.add(edit self, span: Span) {
  proved require is_row(span, @width)

  space = Span.words(if @is_space_due and not @current.text.is_empty() { " " } else { "" })
  if space.width + span.width <= @width - @current.width {
    @current.append(space)
  } else {
    @end_row()
  }

  @current.append(span)
  @is_space_due = false
}

fn Rows.end_row(edit self) {
  @done.push(replace(edit @current, Span.empty()))
  @is_space_due = false
}

// Splits a word into what a reader sees as letters, but keeps two together if `stay_together` holds
// of their first characters.
fn join_letters(word: Str, stay_together: fn(Char, Char) -> Bool) -> List<Text> {
  var parts = List<Text>(), previous: Char? = none
  for letter in unicode.graphemes(word) {
    first = letter.char_list()[0]
    if previous is some(left) and stay_together(left, first) and edit parts.last() is some(part) {
      part.add(letter)
    } else {
      parts.push(letter)
    }

    previous = first
  }

  parts
}

fn is_inside_number(left: Char, right: Char) -> Bool {
  [left, right].all(c => unicode.is_digit(c) or c is '.' | ',' | '．' | '，')
}

fn is_unbreakable(left: Char, right: Char) -> Bool {
  if is_inside_number(left, right) or cannot_end_row(left) or cannot_begin_row(right) {
    return true
  }

  if left == '-' and unicode.is_letter(right) { return false }
  unicode.char_width(left) < 2 and unicode.char_width(right) < 2
}

fn cannot_end_row(c: Char) -> Bool {
  unicode.category(c) is :open_punctuation | :initial_punctuation | :currency_symbol
}

// The modifier letters include Japanese ー and 々, which like small kana belong to the letter
// before.
fn cannot_begin_row(c: Char) -> Bool {
  unicode.category(c) is :close_punctuation | :final_punctuation | :other_punctuation
      | :modifier_letter
    or "ぁぃぅぇぉっゃゅょゎァィゥェォッャュョヮ".contains("{c}")
}
