// Finds the words of a text, and looks them up in lists, whatever their case or number.
import unicode

// Returns the words of `text` in lower case. An apostrophe doesn't end a word, and a hyphen does.
pub fn of(text: Str) -> List<Text> {
  plain = unicode.lower(text).replace("’", "'")
  unicode
    .split_where(plain, character => character != '\'' and not unicode.is_letter(character))
    .map(word => Text(word.trim_chars("'")))
    .filter(word => word != "")
}

// Returns what follows the whole words of `phrase`, which may have capitals or hyphens in `text`.
pub fn skip_phrase(text: Str, phrase: Str) -> Str? {
  from text

  claim if result is some(rest) { rest.size == text.size - phrase.size }
  claim if text.bytes is ['0'..='9', ..] and phrase.bytes is ['a'..='z', ..] { result is none }

  for at, wanted in phrase.bytes {
    found = (try text.get(at)).lower_ascii()
    if found != wanted and (found, wanted) is not ('-', ' ') { return none }
  }

  rest = text[phrase.size..]
  var ahead = rest
  if ahead.next_char() is some(next) and unicode.is_letter(next) { none } else { rest }
}

pub fn is_next(text: Str, phrase: Str) -> Bool {
  skip_phrase(text.trim_start(), phrase) is not none
}

pub fn is_in_capitals(text: Str) -> Bool { text == text.upper_ascii() }

// Whether no word begins in lower case, apart from the minor ones. A text in capitals passes too.
pub fn is_capitalized(text: Str, is_minor: fn(Str) -> Bool) -> Bool {
  text.words().all(word => word[0] is not 'a'..='z' or is_minor(word))
}

pub type Vocabulary { known: Set<Text> }

pub fn Vocabulary.new(listing: Str) -> Vocabulary {
  Vocabulary { known: Set.of(listing.words().map(word => Text(word))) }
}

pub fn Vocabulary.with_plurals(listing: Str) -> Vocabulary {
  var vocabulary = Vocabulary(listing)
  for word in listing.words() { vocabulary.known.extend(plurals(word)) }
  vocabulary
}

// Some of these aren't words, which does no harm.
pub fn plurals(word: Str) -> List<Text> { ["{word}s", "{word}es", "{word.trim_suffix("y")}ies"] }

pub fn Vocabulary.has(self, word: Str) -> Bool { @known.has(word) }

pub fn Vocabulary.occurs_in(self, words: [Text]) -> Bool { words.any(word => @known.has(word)) }
