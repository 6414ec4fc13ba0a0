// Comparing signatures. `names.plain` won't do, since it drops every letter outside a to z.
import text_search
import unicode
import ../share/signatures

// The signature as it's shown, without its case, accents, spaces or punctuation.
pub fn of(name: Str, boat: Str) -> Text {
  // `text_search.fold` knows which marks are accents, but not every alphabet's capitals.
  folded = text_search.fold(unicode.fold_full(unicode.nfkd(signatures.shown(name, boat))))
  var key = ""
  for letter in folded.chars {
    if is_significant(letter) { key.push_char(letter) }
  }

  key
}

const braille_blank = '\u{2800}'

// A mark that's left is part of the spelling, as a vowel is in Hindi. A picture such as ⛵ counts
// too, but a sign such as + or ~ is taken for punctuation.
fn is_significant(letter: Char) -> Bool {
  if unicode.is_default_ignorable(letter) or letter == braille_blank { return false }
  unicode.is_word_char(letter) or unicode.category(letter) is :other_number | :other_symbol
}
