// Comparing the names of anchorages, which no two charts spell alike.
import text_search

// A name without its case, accents, spaces or punctuation.
pub fn plain(name: Str) -> Text {
  var letters = ""
  for letter in text_search.fold(name).chars {
    if letter is 'a'..='z' | '0'..='9' { letters.push_char(letter) }
  }

  letters
}

expect plain("Salt Whistle Bay") == plain(" saltwhistle  bay")
expect plain("L’Ansecoy") == "lansecoy" and plain("Anse la Rôche") == "anselaroche"
expect plain("Mooring 1") != plain("Mooring 2")
