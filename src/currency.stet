// Finds a currency at the start or the end of a text: any currency's sign, or a name that's listed.
import unicode
import ./numeral { is_currency_sign, is_dash }

// These count only in capitals, since some are also words, as in "BBQ rub 200 g".
const codes: List<Text> = [
  "AED", "ARS", "BGN", "BRL", "CLP", "COP", "CZK", "DKK", "EGP", "HKD", "HUF", "IDR", "ILS", "INR",
  "ISK", "KES", "KRW", "MXN", "MYR", "NGN", "NOK", "NTD", "NZD", "PHP", "PKR", "PLN", "RM", "RMB",
  "RON", "RUB", "SAR", "SEK", "SGD", "THB", "TL", "TRY", "TWD", "UAH", "VND", "ZAR",
]

// These count in any case.
const words: List<Text> = [
  "aud", "cad", "cent", "cents", "chf", "cny", "dollar", "dollars", "eur", "euro", "euros",
  "francs", "gbp", "jpy", "kroner", "kronor", "lei", "pence", "pesos", "rupees", "usd", "yen",
  "yuan", "zł", "kč",
]

// So do these, which may end in a point. After any other currency, a point ends a sentence.
const abbreviations: List<Text> = ["kr", "rp", "rs", "грн", "руб"]

// As in "€ off", " EUR", "US$" and "-Euro-Gutschein".
pub fn begins_with_currency(text: Str) -> Bool {
  first_currency_size(unicode.trim(plain(text.char_list()).trim_prefix("-")).char_list()) > 0
}

// As in "only $", "EUR: ", "Rs. " and "$-", where the number that follows is negative.
pub fn ends_with_currency(text: Str) -> Bool {
  narrow = plain(text.char_list())
  rest = unicode.trim(narrow.trim_suffix("-")).trim_suffix(":")
  last_currency_size(rest.char_list()) > 0
}

// How many characters of a currency these begin with, or 0.
pub fn first_currency_size(chars: [Char]) -> Int {
  if chars.first() is some(c) and is_currency_sign(c) { return 1 }
  country = country_size(chars)
  if chars.get(country) is some('$' | '＄') { return country + 1 }
  word = first_word(chars)
  if is_name(word) { word.char_count() } else { 0 }
}

// How many characters of a currency these end with, or 0.
pub fn last_currency_size(chars: [Char]) -> Int {
  last = chars.last() else return 0
  rest = chars[..chars.size - 1]
  if is_currency_sign(last) { return 1 + country_size(rest.last_items(4).reversed()) }
  if last is '.' | '．' {
    word = last_word(rest)
    return if abbreviations.has(unicode.lower(word)) { word.char_count() + 1 } else { 0 }
  }

  word = last_word(chars)
  if is_name(word) { word.char_count() } else { 0 }
}

// Up to three capitals beside a sign name its country, as in US$ and R$.
fn country_size(chars: [Char]) -> Int {
  size = chars.find_where(c => not unicode.is_upper(c)) else chars.size
  if size <= 3 { size } else { 0 }
}

fn is_name(word: Str) -> Bool {
  lower = unicode.lower(word)
  codes.has(word) or words.has(lower) or abbreviations.has(lower)
}

// How many letters of one script the characters begin with, so that EUR is a word in "EUR券".
pub fn word_size(chars: [Char]) -> Size {
  chars.find_where(c => not unicode.is_letter(c) or unicode.script(c) != unicode.script(chars[0]))
    else chars.size
}

fn first_word(chars: [Char]) -> Text { plain(chars[..word_size(chars)]) }

fn last_word(chars: [Char]) -> Text { plain(chars.last_items(word_size(chars.reversed()))) }

fn plain(chars: [Char]) -> Text { Text.from_chars(chars.map(plain_char)) }

// Turns a dash, or a double-width form as in ＥＵＲ, into the one that ASCII has.
fn plain_char(c: Char) -> Char {
  if is_dash(c) { return '-' }
  if c is '！'..='～' { Char(u8(Int(c) - Int('！') + Int('!'))) } else { c }
}
