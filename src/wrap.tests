import ./notations { Cents, Notation }

fn rows(text: Str, width: RowWidth) -> List<Text> { wrap(text, width).map(row => row.text) }

test "text wraps at spaces, and a row may be exactly full" {
  expect rows("Organic free range eggs", 12) == ["Organic free", "range eggs"]
  expect rows("Organic free range eggs", 11) == ["Organic", "free range", "eggs"]
  expect rows("  a   b\tc  ", 9) == ["a b c"]
  expect rows("\u{3000}a", 9) == ["a"]
  expect rows(" ,", 2) == [","]
  expect rows("", 9) == [""]
  expect rows("a\r\n\nb", 9) == ["a", "", "b"]
}

test "a double-width character takes two columns, and is never halved" {
  expect rows("北海道産牛乳", 5) == ["北海", "道産", "牛乳"]
  expect rows("a北海道", 4) == ["a北", "海道"]
  expect rows("抹茶", 2) == ["抹", "茶"]
}

test "closing punctuation doesn't begin a row" {
  expect rows("緑茶です。", 8) == ["緑茶で", "す。"]
}

test "an opening bracket, a currency sign or the letter before a small kana doesn't end a row" {
  expect rows("緑茶「特選」", 6) == ["緑茶", "「特", "選」"]
  expect rows("特価￥５００", 8) == ["特価", "￥５００"]
  expect rows("緑茶ティー", 8) == ["緑茶", "ティー"]
}

test "a row may end at a hyphen, but not at a minus sign" {
  expect rows("big free-range", 10) == ["big free-", "range"]
  expect rows("offer -2.50", 8) == ["offer", "-2.50"]
}

test "a long word is cut, but not inside a number or an accented letter" {
  expect rows("Donaudampfschiff", 6) == ["Donaud", "ampfsc", "hiff"]
  expect rows("SAVE12.50NOW", 7) == ["SAVE", "12.50NO", "W"]
  expect rows("cafe\u{301}s", 4) == ["cafe\u{301}", "s"]
  expect rows("1234567", 4) == ["1234", "567"]
}

test "an amount in a text stays whole after a row of dots, in a list, and with its signs" {
  expect rows("Tip.......12.50", 11) == ["Tip.......", "12.50"]
  expect rows("5.00,6.00,7.00", 7) == ["5.00,", "6.00,", "7.00"]
  expect rows("Rabatt:-12.50", 8) == ["Rabatt:", "-12.50"]
  expect rows("Gutschein€25.00", 10) == ["Gutschein", "€25.00"]
  expect rows("Gutschein1'299.00", 11) == ["Gutschein", "1'299.00"]
  expect rows("本日割引－２．５０", 10) == ["本日割引", "－２．５０"]
  expect rows("商品券５００円", 12) == ["商品券", "５００円"]
}

test "an amount that's wider than a row is parted from its signs before its figures are cut" {
  expect rows("-$12.50", 6) == ["-", "$12.50"]
  expect rows("-$12.50", 5) == ["-$", "12.50"]
}

test "a dash before an amount isn't taken for a second minus sign" {
  expect rows("a---€-10,00", 7) == ["a---", "€-10,00"]
}

test "a number stays whole with magnitudes or a zero-width space in it" {
  expect rows("商品券1万5000円", 12) == ["商品券", "1万5000円"]
  expect rows("Rabatt12\u{200b}.50", 9) == ["Rabatt", "12\u{200b}.50"]
}

test "a name can't send the printer a command" {
  expect rows("a\u{1b}p\u{0}b\u{202e}c", 9) == ["a p b c"]
}

test "characters whose width printers disagree on are left out" {
  expect rows("tea\u{ad}pot \u{2764}\u{fe0f}", 9) == ["teapot \u{2764}"]
}

table Piece | text: Str {
  word      | "tea"
  space     | " "
  line_feed | "\n"
  wide      | "茶"
  stop      | "。"
  wide_gap  | "\u{3000}"
  accent    | "\u{301}"
  number    | "12.50"
  dash      | "-"
  escape    | "\u{1b}"
  family    | "👨\u{200d}👩\u{200d}👧"
  heart     | "\u{2764}\u{fe0f}"
  flag      | "🇯🇵"
}

type Narrow = Int where 2 <= it <= 12

fn visible(text: Str) -> List<Char> {
  text.char_list().filter(c => {
    not c.is_space() and not c.is_unsafe_to_print() and c is not '\u{ad}' | '\u{fe0f}'
  })
}

fn expect_whole_and_fitting(text: Str, width: Narrow) {
  wrapped = rows(text, width)
  expect visible(wrapped.join("")) == visible(text)
  expect wrapped.all(row => unicode.display_width(row) <= width and row == row.trim())
}

test "no letter of mixed text is lost, and each row fits" (pieces: List<Piece>, width: Narrow) {
  expect_whole_and_fitting(pieces.map(piece => piece.text).join(""), width)
}

test "no letter of any text is lost, and each row fits" (text: Text, width: Narrow) {
  expect_whole_and_fitting(text, width)
}

table Neighbor | before: Str | after: Str {
  word         | "Rabatt"    | "off"
  wide         | "割引"      | "引き"
  dots         | "........"  | "........"
  dashes       | "a-----"    | "-----a"
  list         | "x5.00,"    | ",12.50x"
  spaced       | "a "        | " a"
}

table Signs       | before: Str | after: Str {
  bare            | ""          | ""
  minus           | "-"         | ""
  wide_minus      | "－"        | ""
  dollars         | "$"         | ""
  euros           | ""          | "€"
  yen             | ""          | "円"
  minus_dollars   | "-$"        | ""
  euros_and_minus | "€-"        | ""
}

// Text wraps at any ordinary space, so thousands that are set apart by one are left out.
type Unspaced = Notation where it is not :spaced
type Slack = Int where 0 <= it <= 12

test "an amount that fits on a row is never split, whatever is around it" (
  cents: Cents,
  notation: Unspaced,
  signs: Signs,
  slack: Slack,
) {
  amount = "{signs.before}{notation.amount(cents)}{signs.after}"
  width = unicode.display_width(amount) + slack
  for left in Neighbor.all {
    for right in Neighbor.all {
      expect rows("{left.before}{amount}{right.after}", width).any(row => row.contains(amount))
    }
  }
}
