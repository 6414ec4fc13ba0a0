// What a search finds, both on the board and in the list of anchorages. A form's Anchorage
// field has another rule, which is in site/src/anchorage_picker.stet.
import text_search
import ./islands { Island }
import ./names

// `folded` has no case or accents, and `plain` has no punctuation either, so it may be empty.
pub type Word { folded: Text, plain: Text }

pub fn words_of(search: Str) -> List<Word> {
  if search.is_blank() { return [] }
  folded = text_search.fold(search).words().list().map(word => word.utf8_lossy())
  folded.map(word => Word { folded: word, plain: names.plain(word) })
}

// A bay's names and its island's, in the same two forms. A space between them keeps a word from
// matching across two.
pub type BayNames { folded: Text, plain: Text }

pub fn BayNames.new(name: Str, other_names: [Text], island: Island) -> BayNames {
  all = other_names + [Text(name), Text(island.label)]
  BayNames {
    folded: text_search.fold(all.join(" ")),
    plain: all.map(it => names.plain(it)).join(" "),
  }
}

// Whether each word is in `text`, or is part of one of the bay's names, however that's spelled.
pub fn finds(words: [Word], bay: BayNames, text: Str) -> Bool {
  folded = text_search.fold(text)
  words.all(word => bay.has(word) or folded.contains(word.folded))
}

fn BayNames.has(self, word: Word) -> Bool {
  (not word.plain.is_empty() and @plain.contains(word.plain)) or @folded.contains(word.folded)
}
