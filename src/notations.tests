// The ways that a checkout may write an amount into a text, for the tests of several modules.

pub type Cents = Int where 0 <= it <= 999_999_999

pub table Notation | thousands: Str | point: Str | zero: Char {
  plain            | ""             | "."        | '0'
  english          | ","            | "."        | '0'
  german           | "."            | ","        | '0'
  swiss            | "'"            | "."        | '0'
  typeset          | "’"            | "."        | '0'
  french           | "\u{202f}"     | ","        | '0'
  nordic           | "\u{a0}"       | ","        | '0'
  spaced           | " "            | ","        | '0'
  arabic           | "\u{66c}"      | "\u{66b}"  | '\u{660}'
  fullwidth        | "，"           | "．"       | '０'
}

fn Notation.digits(self, ascii: Str) -> Text {
  Text.from_chars(ascii.char_list().map(c => {
    if c.to_digit(10) is some(digit) { Char.of(u32(Int(@zero) + digit)) else never } else { c }
  }))
}

// The amount without its cents.
pub fn Notation.whole(self, cents: Cents) -> Text {
  @digits((cents / 100).with_commas()).replace(",", @thousands)
}

pub fn Notation.amount(self, cents: Cents) -> Text {
  "{@whole(cents)}{@point}{@digits((cents % 100).zero_pad(2))}"
}

// What a checkout may write for a hyphen or a minus sign.
pub const dashes: List<Text> = ["-", "\u{2010}", "\u{2011}", "–", "−", "﹣", "－"]

// Colons, apostrophes and raised dots, which some countries write before the cents.
pub const joiners: List<Text> = [":", "：", "'", "’", "＇", "·", "‧", "∙", "⋅", "・", "･"]
