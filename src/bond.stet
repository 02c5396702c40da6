// How firmly two characters of a word hold together.

// From the weakest to the strongest. A row may end wherever a word is `loose`. What's `doubtful`
// may or may not belong to an amount. The `later_minus` of "5-" and the `point` of "5 kr." are more
// often mere punctuation than the `minus` of "-5" is.
pub type Bond = loose | word | doubtful | joint | later_minus | point | minus | currency | number

pub fn stronger(a: Bond, b: Bond) -> Bond {
  if Int(a) < Int(b) { b } else { a }
}
