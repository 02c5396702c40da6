// Breaks text into rows of a given width.
import unicode
import ./ink { cut_keeps_ink, ink, ink_of_all, parts_keep_ink, words_keep_ink }
import ./span { Span, ink_in }

// Any one character fits in two columns.
pub type RowWidth = Int where it >= 2

pub spec fn is_row(span: Span, width: Int) -> Bool { span.width <= width and span.amounts == [] }

// Wraps at spaces, between a hyphen and a letter, and next to a double-width character. A line feed
// begins a new row, and a run of spaces prints as one.
pub fn wrap(text: Str, width: RowWidth) -> List<Span> {
  claim result.size >= 1
  claim every row in result { is_row(row, width) }
  claim ink_in(result) == ink(text)

  var rows = Rows { width }
  proof parts_keep_ink(tidy(text))
  for paragraph in tidy(text).split('\n') {
    invariant rows.current.text == "" and rows.ink() + ink_of_all(_rest.remaining()) == ink(text)

    rows.add_paragraph(paragraph)
    rows.end_row()
  }

  rows.done
}

// Leaves out soft hyphens, and the selector that asks for a wider emoji, since printers disagree on
// how wide those are. Control characters other than line feeds become spaces, and so does the
// double-width space.
pub fn tidy(text: Str) -> Text {
  claim ink(result) == ink(text)

  var tidied = ""
  for c in text.chars {
    invariant ink(tidied) + ink(_rest) == ink(text)

    if c is '\u{ad}' | '\u{fe0f}' { continue }
    is_space = c == '\u{3000}' or (c != '\n' and c.is_unsafe_to_print())
    tidied.push_char(if is_space { ' ' } else { c })
  }

  tidied
}

type Rows {
  width: RowWidth,
  done: List<Span> = [],
  current: Span = Span.empty(),
  is_space_due: Bool = false,
}
  claim is_row(@current, @width) and every row in @done { is_row(row, @width) }

spec fn Rows.ink(self) -> [Int] { ink_in(@done) + ink(@current.text) }

fn Rows.add_paragraph(edit self, paragraph: Str) {
  claim @ink() == (old self).ink() + ink(paragraph)

  proof words_keep_ink(paragraph)
  for word in paragraph.words() {
    invariant @ink() + ink_of_all(_rest.remaining()) == (old self).ink() + ink(paragraph)

    @is_space_due = true
    @add_word(word)
  }
}

fn Rows.add_word(edit self, word: Str) {
  claim @ink() == (old self).ink() + ink(word)

  pieces = join_letters(word, is_unbreakable)
  for at, piece in pieces {
    invariant @ink() == (old self).ink() + pieces[..at].flat_map(each => ink(each))

    @add_piece(piece)
  }
}

// A piece that's wider than a row is cut into the largest parts that fit, so a number or a letter
// with its accents is only cut if it's wider than a row itself.
fn Rows.add_piece(edit self, piece: Str) {
  claim @ink() == (old self).ink() + ink(piece)

  if @try_add(piece) { return }
  parts = join_letters(piece, is_inside_number)
  for at, part in parts {
    invariant @ink() == (old self).ink() + parts[..at].flat_map(each => ink(each))

    if not @try_add(part) { @add_characters(part) }
  }
}

fn Rows.add_characters(edit self, text: Str) {
  claim @ink() == (old self).ink() + ink(text)

  for c in text.chars {
    invariant @ink() + ink(_rest) == (old self).ink() + ink(text)

    @add(Span.character(c))
  }
}

fn Rows.try_add(edit self, text: Str) -> Bool {
  claim @ink() == (old self).ink() + if result { ink(text) } else { [] }

  span = Span.words(text)
  fits = span.width <= @width
  if fits { @add(span) }
  fits
}

fn Rows.add(edit self, span: Span) {
  proved require is_row(span, @width)
  claim @ink() == (old self).ink() + ink(span.text)

  space = Span.words(if @is_space_due and not @current.text.is_empty() { " " } else { "" })
  if space.width + span.width <= @width - @current.width {
    @current.append(space)
  } else {
    @end_row()
  }

  @current.append(span)
  @is_space_due = false
}

fn Rows.end_row(edit self) {
  claim @ink() == (old self).ink() and @current.text == "" and @done.size >= 1

  @done.push(replace(edit @current, Span.empty()))
  @is_space_due = false
}

// Splits a word into what a reader sees as letters, but keeps two together if `stay_together` holds
// of their first characters. The parts are cut from the word itself, so none of it can be lost.
fn join_letters(word: Str, stay_together: fn(Char, Char) -> Bool) -> List<Text> {
  claim result.flat_map(part => ink(part)) == ink(word)

  var parts = List<Text>(), previous: Char? = none, start = 0, at = 0
  for letter in unicode.graphemes(word) {
    invariant parts.flat_map(part => ink(part)) == ink(word.bytes[..start])

    first = letter.char_list()[0]
    if previous is some(left) and not stay_together(left, first) {
      parts.push(word[start..at])
      proof cut_keeps_ink(word[..at], start)
      start = at
    }

    previous = first
    at += letter.size
  }

  proof cut_keeps_ink(word, start)
  parts.push(word[start..])
  parts
}

fn is_inside_number(left: Char, right: Char) -> Bool {
  [left, right].all(c => unicode.is_digit(c) or c is '.' | ',' | '．' | '，')
}

fn is_unbreakable(left: Char, right: Char) -> Bool {
  if is_inside_number(left, right) or cannot_end_row(left) or cannot_begin_row(right) {
    return true
  }

  if left == '-' and unicode.is_letter(right) { return false }
  unicode.char_width(left) < 2 and unicode.char_width(right) < 2
}

fn cannot_end_row(c: Char) -> Bool {
  unicode.category(c) is :open_punctuation | :initial_punctuation | :currency_symbol
}

// The modifier letters include Japanese ー and 々, which like small kana belong to the letter
// before.
fn cannot_begin_row(c: Char) -> Bool {
  unicode.category(c) is :close_punctuation | :final_punctuation | :other_punctuation
      | :modifier_letter
    or "ぁぃぅぇぉっゃゅょゎァィゥェォッャュョヮ".contains("{c}")
}
