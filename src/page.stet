// The lines that go to the printer. A page only takes a line that fits its paper.
import ./amount { Amount, shows }
import ./ink { ink }
import ./span { Span, amounts_in, ink_in, is_inert, width_of }

// Four columns hold the narrowest amount, or an indented double-width character. Rules and padding
// grow with the paper, so the upper limit keeps a wild width from filling the host's memory. It's
// several times what the widest printers take.
pub type Columns = Int where 4 <= it <= 1000

// `wide` is the printer's double-width mode, in which each character takes twice its columns.
pub type Style = plain | bold | wide

// `text` is already aligned with spaces, so print it from the left edge. `amounts` are the ones
// that it shows, from left to right.
pub data Line { text: Text, style: Style, amounts: List<Amount> }

pub spec fn scale(style: Style) -> Int {
  if style is :wide { 2 } else { 1 }
}

pub spec fn is_printable(line: Line, columns: Int) -> Bool {
  width_of(line.text) * scale(line.style) <= columns
    and is_inert(line.text)
    and every amount in line.amounts { shows(line.text, amount) }
}

pub spec fn amounts_on(lines: [Line]) -> [Amount] { lines.flat_map(line => line.amounts) }

pub spec fn ink_on(lines: [Line]) -> [Int] { lines.flat_map(line => ink(line.text)) }

pub type Page { pub readonly columns: Columns, pub readonly lines: List<Line> = [] }
  claim every line in @lines { is_printable(line, @columns) }

pub fn Page.new(columns: Columns) -> Page { Page { columns } }

pub fn Page.print(edit self, span: Span, style: Style) {
  proved require span.width * scale(style) <= @columns
  claim amounts_on(@lines) == amounts_on(old @lines) + span.amounts and @columns == old @columns
  claim ink_on(@lines) == ink_on(old @lines) + ink(span.text)

  @lines.push(Line { text: span.text, style, amounts: span.amounts })
}

pub fn Page.print_all(edit self, spans: [Span], style: Style) {
  proved require every span in spans { span.width * scale(style) <= @columns }
  claim amounts_on(@lines) == amounts_on(old @lines) + amounts_in(spans)
  claim @columns == old @columns
  claim ink_on(@lines) == ink_on(old @lines) + ink_in(spans)

  for span in spans { @print(span, style) }
}

pub fn Page.into_lines(take self) -> List<Line> { take @lines }
