// What a search finds, both on the board and in the list of anchorages.
import text_search
import ./islands { Island }
import ./names

// `folded` has no case or accents, and `plain` has no punctuation either, so it may be empty.
pub type Word { folded: Text, plain: Text }

pub fn words_of(search: Str) -> List<Word> {
  if search.is_blank() { return [] }
  folded = text_search.fold(search).words().list().map(word => word.utf8_lossy())
  folded.map(word => Word { folded: word, plain: names.plain(word) })
}

// Whether each word is in `text`, or is part of one of a bay's names, however that's spelled.
pub fn finds(words: [Word], bay_names: [Text], island: Island, text: Str) -> Bool {
  all_names = bay_names + [Text(island.label)]
  folded = text_search.fold("{all_names.join(" ")} {text}")

  // The spaces keep a word from matching across two names.
  plain = all_names.map(name => names.plain(name)).join(" ")
  words.all(word => {
    folded.contains(word.folded) or (not word.plain.is_empty() and plain.contains(word.plain))
  })
}
