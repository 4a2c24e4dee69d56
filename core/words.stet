// Words as the recognizer gives them, and as the viewer sees them.

import unicode

// A width in the caller's own unit, such as pixels or terminal columns.
pub type Width = Int where 0 <= it <= 0xffff_ffff

// One recognized word, with its punctuation. The width is that of the text, without a space.
pub data Word { text: Text, width: Width, speaker: Text }

// A `:provisional` word comes from a partial result, and may still change. The final result then
// makes it `:confirmed`, or `:outdated` if it disagrees and its repair can't be shown.
pub type Status = provisional | confirmed | outdated

pub data ShownWord { word: Word, status: Status }

// Splits a text at its white space, and asks `measure` for the width of each word.
pub fn split(speaker: Str, text: Str, measure: fn(Str) -> Int) -> List<Word> {
  unicode.words(text).map(part => Word { text: part, width: measure(part), speaker })
}

// The punctuation that a recognizer puts around a word without changing which word it is. Signs
// that can change its meaning, as in "-5", "5%" and "C#", aren't part of it.
const opening_punctuation = characters("¿¡…—―", ["Quotation_Mark", "Open_Punctuation"])

const closing_punctuation =
  characters("…–—―", ["Quotation_Mark", "Close_Punctuation", "Terminal_Punctuation"])

const all_punctuation = opening_punctuation.union(closing_punctuation)

// These characters, and all that have one of these Unicode properties.
fn characters(listed: Str, properties: [Str]) -> Set<Int> {
  var codes = Set.of(listed.chars.map(c => Int(c)))
  for name in properties {
    ranges = unicode.property_ranges(name) else panic("Unicode has this property")
    for range in ranges.chunks(2) {
      for code in range[0]..=range[1] { codes.add(code) }
    }
  }

  codes
}

// What's left of a word without its case and the punctuation around it. Two words with the same key
// are the same word, written in different styles.
pub fn Word.key(self) -> Text { key_of_text(@text) }

pub fn key_of_text(text: Str) -> Text {
  // Every word of every result comes through here, and most have no punctuation.
  if text.bytes.all(c => c.is_letter() or c.is_digit()) { return text.lower_ascii() }

  bare = trim_punctuation(text)
  unicode.lower(if bare.is_empty() { text } else { bare })
}

// Whether it's only punctuation that stands alone, as the "!" of "Bonjour !" does.
pub fn Word.is_punctuation(self) -> Bool { is_only_punctuation(@text) }

// The same for a word's text or its key.
pub fn is_only_punctuation(text: Str) -> Bool {
  // Every word comes through here too, and its first character nearly always tells.
  if text.get(0) is some(first) and (first.is_letter() or first.is_digit()) { return false }
  for c in text.chars {
    if c != '-' and not all_punctuation.has(Int(c)) { return false }
  }

  trim_punctuation(text).is_empty()
}

fn trim_punctuation(text: Str) -> Text {
  // In plain text, these stand for an ellipsis and a dash.
  typeset = text.replace("...", "…").replace("--", "—")
  (_, opened) = unicode.split_prefix_where(typeset, c => opening_punctuation.has(Int(c)))
  (bare, _) = unicode.split_suffix_where(opened, c => closing_punctuation.has(Int(c)))
  bare
}

internal fn Word.has_key_of(self, other: Word) -> Bool {
  @text == other.text or @key() == other.key()
}

pub fn Word.says_the_same_as(self, other: Word) -> Bool {
  @speaker == other.speaker and @has_key_of(other)
}

// The key, for claims. It's only none for a text so long that there's no room to work it out.
pub spec fn Word.spelling(self) -> Text? {
  if key_of_text(@text) returns _ { some(key_of_text(@text)) } else { none }
}

pub spec fn copies(words: [Word], spelling: Text?) -> Int {
  words.count(word => word.spelling() == spelling)
}
