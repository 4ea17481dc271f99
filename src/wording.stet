// Small turns of phrase that several modules share.

// Unlike with_noun, this puts no commas in the number, so it can be typed back.
pub fn counted(count: Int, noun: Str) -> Text {
  "{count} {noun}{if count == 1 { "" } else { "s" }}"
}

pub fn capitalized(word: Str) -> Text { word[..1].upper_ascii() + word[1..] }
