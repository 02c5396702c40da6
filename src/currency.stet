// Finds a currency at the start or the end of a text: any currency's sign, or a name that's listed.
import unicode
import ./numeral { is_currency_sign, is_dash }

// These count only in capitals, since some are also words, as in "BBQ rub 200 g".
const codes: List<Text> = [
  "AED", "ARS", "BGN", "BRL", "CLP", "COP", "CZK", "DKK", "EGP", "HKD", "HUF", "IDR", "ILS", "INR",
  "ISK", "KES", "KRW", "MXN", "MYR", "NGN", "NOK", "NTD", "NZD", "PHP", "PKR", "PLN", "RM", "RMB",
  "RON", "RUB", "SAR", "SEK", "SGD", "THB", "TL", "TRY", "TWD", "UAH", "VND", "ZAR",
]

// These count in any case.
const words: List<Text> = [
  "aud", "cad", "cent", "cents", "chf", "cny", "dollar", "dollars", "eur", "euro", "euros",
  "francs", "gbp", "jpy", "kroner", "kronor", "lei", "pence", "pesos", "rupees", "usd", "yen",
  "yuan", "zł", "kč",
]

// So do these, which may end in a point. After any other currency, a point ends a sentence.
const abbreviations: List<Text> = ["kr", "rp", "rs", "грн", "руб"]

// As in "€ off", " EUR", "US$" and "-Euro-Gutschein".
pub fn begins_with_currency(text: Str) -> Bool {
  chars = unicode.trim(plain(text).trim_prefix("-")).char_list()
  if chars.first() is some(c) and is_currency_sign(c) { return true }
  size = word_size(chars)
  is_dollar = size <= 3 and chars.get(size) is some('$') and chars[..size].all(unicode.is_upper)
  is_dollar or is_name(Text.from_chars(chars[..size]))
}

// As in "only $", "EUR: ", "Rs. " and "$-", where the number that follows is negative.
pub fn ends_with_currency(text: Str) -> Bool {
  rest = unicode.trim(plain(text).trim_suffix("-")).trim_suffix(":")
  if rest.strip_suffix(".") is some(cut) { return abbreviations.has(unicode.lower(last_word(cut))) }
  (rest.char_list().last() is some(c) and is_currency_sign(c)) or is_name(last_word(rest))
}

fn is_name(word: Str) -> Bool {
  lower = unicode.lower(word)
  codes.has(word) or words.has(lower) or abbreviations.has(lower)
}

// How many letters of one script the characters begin with, so that EUR is a word in "EUR券".
fn word_size(chars: [Char]) -> Size {
  chars.find_where(c => not unicode.is_letter(c) or unicode.script(c) != unicode.script(chars[0]))
    else chars.size
}

fn last_word(text: Str) -> Text {
  chars = text.char_list()
  Text.from_chars(chars.last_items(word_size(chars.reversed())))
}

fn plain(text: Str) -> Text { Text.from_chars(text.char_list().map(plain_char)) }

// Turns a dash, or a double-width form as in ＥＵＲ, into the one that ASCII has.
fn plain_char(c: Char) -> Char {
  if is_dash(c) { return '-' }
  if c is '！'..='～' { Char(u8(Int(c) - Int('！') + Int('!'))) } else { c }
}
