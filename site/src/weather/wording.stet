// Looks for words in a heading or a label, which has to be in small letters.

pub fn mentions(name: Str, parts: [Str]) -> Bool { parts.any(part => name.contains(part)) }

pub fn has_word(name: Str, wanted: [Str]) -> Bool { words_of(name).any(word => wanted.has(word)) }

pub fn words_of(name: Str) -> List<Text> {
  spaced = name.bytes.map(byte => if byte is 'a'..='z' | '0'..='9' { byte } else { ' ' })
  spaced.words().list().map(word => word.utf8_lossy())
}
