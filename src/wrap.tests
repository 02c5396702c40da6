import sim
import ./notations { Cents, Notation, dashes, joiners }

fn rows(text: Str, width: RowWidth) -> List<Text> { wrap(text, width).map(row => row.text) }

// In this file, ~ stands for a no-break space.
fn unbroken(text: Str) -> Text { text.replace("~", "\u{a0}") }

// Tries each width from the amount's own to the whole text's, so that a row ends at every place.
fn expect_kept_whole(before: Str, amount: Str, after: Str) {
  (text, whole) = (unbroken("{before}{amount}{after}"), unbroken(amount))
  for width in unicode.display_width(whole)..=unicode.display_width(text) {
    expect rows(text, width).join("|").contains(whole)
  }
}

// ---- Words ----

test "text wraps at spaces, and a row may be exactly full" {
  expect rows("Organic free range eggs", 12) == ["Organic free", "range eggs"]
  expect rows("Organic free range eggs", 11) == ["Organic", "free range", "eggs"]
  expect rows("  a   b\tc  ", 9) == ["a b c"]
  expect rows("\u{3000}a", 9) == ["a"]
  expect rows(" ,", 2) == [","]
  expect rows("", 9) == [""]
  expect rows("a\r\n\nb", 9) == ["a", "", "b"]
}

test "a double-width character takes two columns, and is never halved" {
  expect rows("北海道産牛乳", 5) == ["北海", "道産", "牛乳"]
  expect rows("a北海道", 4) == ["a北", "海道"]
  expect rows("抹茶", 2) == ["抹", "茶"]
}

test "closing punctuation doesn't begin a row" {
  expect rows("緑茶です。", 8) == ["緑茶で", "す。"]
}

test "an opening bracket, a currency sign or the letter before a small kana doesn't end a row" {
  expect rows("緑茶「特選」", 6) == ["緑茶", "「特", "選」"]
  expect rows("特価￥５００", 8) == ["特価", "￥５００"]
  expect rows("緑茶ティー", 8) == ["緑茶", "ティー"]
}

test "a row may end at a hyphen, but not at a minus sign" {
  expect rows("big free-range", 10) == ["big free-", "range"]
  expect rows("offer -2.50", 8) == ["offer", "-2.50"]
}

test "a long word is cut, but not inside a number or an accented letter" {
  expect rows("Donaudampfschiff", 6) == ["Donaud", "ampfsc", "hiff"]
  expect rows("SAVE12.50NOW", 7) == ["SAVE", "12.50NO", "W"]
  expect rows("cafe\u{301}s", 4) == ["cafe\u{301}", "s"]
  expect rows("1234567", 4) == ["1234", "567"]
}

test "a name can't send the printer a command" {
  expect rows("a\u{1b}p\u{0}b\u{202e}c", 9) == ["a p b c"]
}

test "characters whose width printers disagree on are left out" {
  expect rows("tea\u{ad}pot \u{2764}\u{fe0f}", 9) == ["teapot \u{2764}"]
}

// ---- Generated text ----

table Piece | text: Str {
  word      | "tea"
  space     | " "
  line_feed | "\n"
  wide      | "茶"
  stop      | "。"
  wide_gap  | "\u{3000}"
  accent    | "\u{301}"
  number    | "12.50"
  dash      | "-"
  escape    | "\u{1b}"
  family    | "👨\u{200d}👩\u{200d}👧"
  heart     | "\u{2764}\u{fe0f}"
  flag      | "🇯🇵"
}

type Narrow = Int where 2 <= it <= 12

fn visible(text: Str) -> List<Char> {
  text.char_list().filter(c => {
    not c.is_space() and not c.is_unsafe_to_print() and c is not '\u{ad}' | '\u{fe0f}'
  })
}

fn expect_whole_and_fitting(text: Str, width: Narrow) {
  wrapped = rows(text, width)
  expect visible(wrapped.join("")) == visible(text)
  expect wrapped.all(row => unicode.display_width(row) <= width and row == row.trim())
}

test "no letter of mixed text is lost, and each row fits" (pieces: List<Piece>, width: Narrow) {
  expect_whole_and_fitting(pieces.map(piece => piece.text).join(""), width)
}

test "no letter of any text is lost, and each row fits" (text: Text, width: Narrow) {
  expect_whole_and_fitting(text, width)
}

// ---- Amounts in a text ----

test "an amount in a text stays whole after a row of dots, in a list, and with its signs" {
  expect rows("Tip.......12.50", 11) == ["Tip.......", "12.50"]
  expect rows("5.00,6.00,7.00", 7) == ["5.00,", "6.00,", "7.00"]
  expect rows("Rabatt:-12.50", 8) == ["Rabatt:", "-12.50"]
  expect rows("Gutschein€25.00", 10) == ["Gutschein", "€25.00"]
  expect rows("Gutschein1'299.00", 11) == ["Gutschein", "1'299.00"]
  expect rows("本日割引－２．５０", 10) == ["本日割引", "－２．５０"]
  expect rows("商品券５００円", 12) == ["商品券", "５００円"]
}

test "a number stays whole with magnitudes or a zero-width space in it" {
  expect rows("商品券1万5000円", 12) == ["商品券", "1万5000円"]
  expect rows("Rabatt12\u{200b}.50", 9) == ["Rabatt", "12\u{200b}.50"]
}

test "an amount stays whole however its cents are written, and with a currency that isn't listed" {
  others: List<Text> = [
    "25,-~€", "¥5万", "-Fr.~5.00", "-S/~5.00", "-R5.00", "-Mex$5", "-500~Ft", "5~лв",
  ]
  before = each("Your balance is ", "Balance:", "Balance........", "(")
  after = each("", " today", "........")
  for amount in others + joiners.map(joiner => "-199{joiner}50~kr") {
    expect_kept_whole(before, amount, after)
  }

  expect_kept_whole("balance", "-Ft~500", "")
}

test "each amount in a list that has no ordinary space keeps its own currency" {
  (before, after, gap) = each(("€~", "", "~"), ("", "~€", "~"), ("-US$", "", ""), ("", "円", ""))
  amounts = ["5.00", "10.00", "20.00", "50.00"].map(number => unbroken("{before}{number}{after}"))
  for width in 10..40 {
    wrapped = rows(amounts.join(unbroken(gap)), width)
    expect amounts.all(amount => wrapped.any(row => row.contains(amount)))
  }
}

test "a minus sign stays with its currency even if an ordinary space comes before the number" {
  (before, currency) = (each("Now ", "Now:", "Now....", "("), each("-$", "-R$", "-CHF", "-Rs."))
  expect_kept_whole(before, currency, " 5,00")
}

test "an amount that's wider than a row is parted from its signs before its figures are cut" {
  expect rows("-$12.50", 6) == ["-", "$12.50"]
  expect rows("-$12.50", 5) == ["-$", "12.50"]
}

test "a dash before an amount isn't taken for a second minus sign" {
  expect rows("a---€-10,00", 7) == ["a---", "€-10,00"]
}

test "the dash of a date or a range isn't taken for a minus sign" {
  expect rows("2027-01-06", 8) == ["2027-01-", "06"]
  expect rows("10.00-20.00", 8) == ["10.00-", "20.00"]
}

test "text near a number still wraps at an ordinary space and after a hyphen" {
  expect rows("now -CHF 5.00", 9) == ["now -CHF", "5.00"]
  expect rows("now 5.00 €", 8) == ["now 5.00", "€"]
  expect rows("a 6-pack", 6) == ["a 6-", "pack"]
  expect rows("a SKU-AB1234", 10) == ["a SKU-", "AB1234"]
  expect rows("a Fair-Euro", 10) == ["a Fair-", "Euro"]
  expect rows(unbroken("an after-sales~24h"), 15) == ["an after-", unbroken("sales~24h")]
  expect rows("a 特価品￥５００", 14) == ["a 特価品", "￥５００"]
}

// ---- Generated amounts ----

// Text wraps at any ordinary space, so thousands that are set apart by one are left out.
type Unspaced = Notation where it is not :spaced

const leading_signs: List<Text> = ["$", "€"]

const leading_currencies: List<Text> = leading_signs
  + ["US$", "JP¥", "ＵＳ＄", "CHF", "€~", "R$~", "CHF~", "kr\u{202f}", "Rs.~", "руб.\u{2007}"]

const trailing_signs: List<Text> = ["", "€", "円"]

const trailing_currencies: List<Text> =
  trailing_signs + ["万円", "kr", "~€", "~US$", "~CHF", "\u{202f}zł", "~руб.", "~원", "만~원"]

// Any amount stays whole between these.
const openings: List<Text> = [
  "", "a ", "Your balance is ", "Balance~", "Balance:", "........", "Balance........", "(", "残高",
  "割引", "x5.00,",
]

const closings: List<Text> = [
  "", " a", " today", "~today", "........", "-----a", "引き", ",12.50x", ").",
]

// A word would run into a currency's letters, and a number into the figures, unless a minus sign
// shows where the amount begins.
const word_openings: List<Text> = ["balance", "BALANCE", "Rabatt", "a-----"]
const word_closings: List<Text> = ["off"]
const number_openings: List<Text> = ["Order4711", "No.~4711~"]

test "an amount that fits on a row keeps its currency and a minus sign before it" (
  cents: Cents,
  notation: Unspaced,
) {
  (number, minus) = (notation.amount(cents), sim.one_of(dashes + ["▲", "-~"]))
  (before, after) = (sim.one_of(openings + word_openings + number_openings), sim.one_of(closings))
  for currency in leading_currencies {
    expect_kept_whole(before, "{minus}{currency}{number}", after)
  }

  for currency in trailing_currencies {
    expect_kept_whole(before, "{minus}{number}{currency}", after)
  }
}

test "an amount that fits on a row keeps its currency and a minus sign anywhere else" (
  cents: Cents,
  notation: Unspaced,
) {
  (number, minus) = (notation.amount(cents), sim.one_of(dashes))
  (before, after) = (sim.one_of(openings), sim.one_of(closings))
  for currency in leading_currencies {
    expect_kept_whole(before, "{currency}{number}", after)
    expect_kept_whole(before, "{currency}{minus}{number}", after)
    expect_kept_whole(before, "{currency}{number}{minus}", after)
  }

  for currency in trailing_currencies {
    expect_kept_whole(before, "{number}{currency}", after)
    expect_kept_whole(before, "{number}{currency}{minus}", after)

    // A magnitude is part of the number, so no minus sign stands before it.
    if currency is "万円" | "만~원" { continue }
    expect_kept_whole(before, "{number}{minus}{currency}", after)
  }
}

test "an amount that fits on a row stays whole even against a word, if its currency is just a sign" (
  cents: Cents,
  notation: Unspaced,
) {
  number = notation.amount(cents)
  for before in openings + word_openings {
    after = sim.one_of(closings + word_closings)
    for minus in ["", "-", "－"] {
      for sign in leading_signs {
        expect_kept_whole(before, "{minus}{sign}{number}", after)
        expect_kept_whole(before, "{sign}{minus}{number}", after)
      }

      for sign in trailing_signs { expect_kept_whole(before, "{minus}{number}{sign}", after) }
    }
  }
}
