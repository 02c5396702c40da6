// What a text puts on paper, for claims that no letter is lost or added.

// The characters of `text` that have to reach the paper, wherever its lines break. That's all but
// spaces, control characters, soft hyphens and emoji selectors.
pub spec fn ink(text: [u8]) -> [Int] { utf8_chars(text).filter(code => is_ink(code)) }

pub spec fn is_ink(code: Int) -> Bool {
  code is not 0x20 | 0x3000 | 0xad | 0xfe0f and not char_at(code).is_unsafe_to_print()
}

// The character with this code point. Text only has valid ones.
pub spec fn char_at(code: Int) -> Char {
  if 0 <= code <= 0x10_ffff { Char.of(u32(code)) else '?' } else { '?' }
}

pub spec fn ink_of_all(texts: [[u8]]) -> [Int] { texts.flat_map(text => ink(text)) }

pub proof fn cut_keeps_ink(text: [u8], at: Int) {
  require is_utf8(text) and text.is_boundary(at)
  claim ink(text) == ink(text[..at]) + ink(text[at..])
  claim is_utf8(text[..at]) and is_utf8(text[at..])

  utf8_chars_cut(text, at)
}

proof fn spaces_have_no_ink(text: [u8]) {
  require every byte in text { byte.is_space() }
  claim ink(text) == []

  if text.size > 0 { spaces_have_no_ink(text[1..]) }
}

pub proof fn trimming_keeps_ink(text: Str) {
  claim ink(text.trim_end()) == ink(text)

  end = text.trim_end().size
  cut_keeps_ink(text, end)
  spaces_have_no_ink(text.bytes[end..])
}

pub proof fn parts_keep_ink(text: [u8]) {
  require is_utf8(text)
  claim ink_of_all(text.parts('\n')) == ink(text)
}

pub proof fn words_keep_ink(text: [u8]) {
  require is_utf8(text)
  claim ink_of_all(text.word_list()) == ink(text)
  decreases text.size

  start = text.word_start(0)
  spaces_have_no_ink(text[..start])
  if start < text.size {
    end = text.word_end(start + 1)
    cut_keeps_ink(text, end)
    cut_keeps_ink(text[..end], start)
    words_keep_ink(text[end..])
  }
}

pub proof fn joined_ink(a: [u8], b: [u8]) {
  require is_utf8(a)
  claim ink(a + b) == ink(a) + ink(b)
}
