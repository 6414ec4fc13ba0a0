// Comparing the names of anchorages, which no two charts spell alike.
import text_search

// A name without its case, accents, spaces or punctuation.
pub fn plain(name: Str) -> Text {
  var letters = ""
  for letter in text_search.fold(name).chars {
    if letter is 'a'..='z' | '0'..='9' { letters.push_char(letter) }
  }

  letters
}

expect plain("Salt Whistle Bay") == plain(" saltwhistle  bay")
expect plain("L’Ansecoy") == "lansecoy" and plain("Anse la Rôche") == "anselaroche"
expect plain("Mooring 1") != plain("Mooring 2")

// Words that too many anchorages have for them to tell two apart.
const common_words: [Str] = [
  "anchorage", "anse", "bay", "beach", "harbor", "harbour", "island", "the",
]

// Whether two names may be for one place: without its common words, one is part of the other.
pub fn look_alike(first: Str, second: Str) -> Bool {
  (a, b) = (essence(first), essence(second))
  min(a.size, b.size) >= 3 and (a.contains(b) or b.contains(a))
}

fn essence(name: Str) -> Text {
  words = name.split(' ').list().map(word => plain(word))
  words.filter(word => not common_words.any(common => common == word)).join("")
}

expect look_alike("Saltwhistle", "Salt Whistle Bay")
  and look_alike("Clifton Harbor", "Clifton Harbour")

expect not look_alike("Saline Bay", "Salt Whistle Bay") and not look_alike("The Bay", "Lower Bay")
