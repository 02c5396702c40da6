// Breaks text into rows of a given width.
import unicode
import ./bond { Bond }
import ./ink { cut_keeps_ink, ink, ink_of_all, parts_keep_ink, words_keep_ink }
import ./masking { chars_of, tidied_chars }
import ./numeral { takes_room }
import ./span { Span, ink_in }
import ./word { bonds_of }

// Any one character fits in two columns.
pub type RowWidth = Int where it >= 2

pub spec fn is_row(span: Span, width: Int) -> Bool { span.width <= width and span.amounts == [] }

// Wraps at spaces, between a hyphen and a letter, and next to a double-width character. A line feed
// begins a new row, and a run of spaces prints as one.
pub fn wrap(text: Str, width: RowWidth) -> List<Span> {
  claim result.size >= 1
  claim every row in result { is_row(row, width) }
  claim ink_in(result) == ink(text)

  var rows = Rows { width }
  proof parts_keep_ink(tidy(text))
  for paragraph in tidy(text).split('\n') {
    invariant rows.current.text == "" and rows.ink() + ink_of_all(_rest.remaining()) == ink(text)

    rows.add_paragraph(paragraph)
    rows.end_row()
  }

  rows.done
}

// Leaves out soft hyphens, and the selector that asks for a wider emoji, since printers disagree on
// how wide those are. Control characters other than line feeds become spaces, and so does the
// double-width space.
pub fn tidy(text: Str) -> Text {
  claim ink(result) == ink(text)
  claim chars_of(result) == tidied_chars(text)

  var tidied = ""
  for c in text.chars {
    invariant ink(tidied) + ink(_rest) == ink(text)
    invariant chars_of(tidied) + tidied_chars(_rest) == tidied_chars(text)

    if c is '\u{ad}' | '\u{fe0f}' { continue }
    is_space = c == '\u{3000}' or (c != '\n' and c.is_unsafe_to_print())
    tidied.push_char(if is_space { ' ' } else { c })
  }

  tidied
}

type Rows {
  width: RowWidth,
  done: List<Span> = [],
  current: Span = Span.empty(),
  is_space_due: Bool = false,
}
  claim is_row(@current, @width) and every row in @done { is_row(row, @width) }

spec fn Rows.ink(self) -> [Int] { ink_in(@done) + ink(@current.text) }

fn Rows.add_paragraph(edit self, paragraph: Str) {
  claim @ink() == (old self).ink() + ink(paragraph)

  proof words_keep_ink(paragraph)
  for word in paragraph.words() {
    invariant @ink() + ink_of_all(_rest.remaining()) == (old self).ink() + ink(paragraph)

    @is_space_due = true
    @add_parts(word, :loose)
  }
}

// Cuts the text at its bonds up to `strongest`. A part that's still wider than a row is cut
// at the next stronger ones, so an amount or a letter is only cut if it's wider than a row itself.
fn Rows.add_parts(edit self, text: Str, strongest: Bond) {
  claim @ink() == (old self).ink() + ink(text)
  decreases Bond.all.size - Int(strongest)

  parts = cut_word(text, strongest)
  for at, part in parts {
    invariant @ink() == (old self).ink() + parts[..at].flat_map(each => ink(each))

    if @try_add(part) { continue }
    if Bond.all.get(Int(strongest) + 1) is some(next) {
      @add_parts(part, next)
    } else {
      @add_characters(part)
    }
  }
}

fn Rows.add_characters(edit self, text: Str) {
  claim @ink() == (old self).ink() + ink(text)

  for c in text.chars {
    invariant @ink() + ink(_rest) == (old self).ink() + ink(text)

    @add(Span.character(c))
  }
}

fn Rows.try_add(edit self, text: Str) -> Bool {
  claim @ink() == (old self).ink() + if result { ink(text) } else { [] }

  span = Span.words(text)
  fits = span.width <= @width
  if fits { @add(span) }
  fits
}

fn Rows.add(edit self, span: Span) {
  proved require is_row(span, @width)
  claim @ink() == (old self).ink() + ink(span.text)

  space = Span.words(if @is_space_due and not @current.text.is_empty() { " " } else { "" })
  if space.width + span.width <= @width - @current.width {
    @current.append(space)
  } else {
    @end_row()
  }

  @current.append(span)
  @is_space_due = false
}

fn Rows.end_row(edit self) {
  claim @ink() == (old self).ink() and @current.text == "" and @done.size >= 1

  @done.push(replace(edit @current, Span.empty()))
  @is_space_due = false
}

// Cuts a word between what a reader sees as letters, wherever their bond is no stronger than
// `strongest`. The parts are cut from the word itself, so none of it can be lost.
fn cut_word(word: Str, strongest: Bond) -> List<Text> {
  claim result.flat_map(part => ink(part)) == ink(word)

  letters = letters_of(word)
  var parts = List<Text>(), start = 0
  for at, bond in bonds_of(letters.map(letter => letter.first)) {
    invariant parts.flat_map(part => ink(part)) == ink(word.bytes[..start])

    if Int(bond) > Int(strongest) { continue }
    end = letters[at + 1].start
    parts.push(word[start..end])
    proof cut_keeps_ink(word[..end], start)
    start = end
  }

  proof cut_keeps_ink(word, start)
  parts.push(word[start..])
  parts
}

// Where a letter begins, in bytes, and the first of its characters that takes room.
data Letter { start: Int, first: Char }

// What takes no room is left with the letter before it.
fn letters_of(word: Str) -> List<Letter> {
  var letters = List<Letter>(), start = 0
  for grapheme in unicode.graphemes(word) {
    if grapheme.chars.first_where(takes_room) is some(first) {
      letters.push(Letter { start, first })
    }

    start += grapheme.size
  }

  letters
}
