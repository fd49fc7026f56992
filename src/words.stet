// Looks words up in lists, whatever their case or number.
import unicode

// Returns the words of `text` in lower case. An apostrophe doesn't end a word, and a hyphen does.
pub fn of(text: Str) -> List<Text> {
  plain = unicode.lower(text).replace("’", "'")
  unicode
    .split_where(plain, character => character != '\'' and not unicode.is_letter(character))
    .map(word => Text(word.trim_chars("'")))
    .filter(word => word != "")
}

pub type Vocabulary { known: Set<Text> }

pub fn Vocabulary.new(listing: Str) -> Vocabulary {
  Vocabulary { known: Set.of(listing.words().map(word => Text(word))) }
}

pub fn Vocabulary.with_plurals(listing: Str) -> Vocabulary {
  var vocabulary = Vocabulary(listing)
  for word in listing.words() { vocabulary.known.extend(plurals(word)) }
  vocabulary
}

// Some of these aren't words, which does no harm.
pub fn plurals(word: Str) -> List<Text> { ["{word}s", "{word}es", "{word.trim_suffix("y")}ies"] }

pub fn Vocabulary.has(self, word: Str) -> Bool { @known.has(word) }

pub fn Vocabulary.count_in(self, words: [Text]) -> Int { words.count(word => @known.has(word)) }

pub fn Vocabulary.occurs_in(self, words: [Text]) -> Bool { words.any(word => @known.has(word)) }
