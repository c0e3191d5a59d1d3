// The built-in words, which have three to five capital letters.

const everyday_text: Str = embed "word_lists/everyday.txt"
const others_text: Str = embed "word_lists/others.txt"
const rude_text: Str = embed "word_lists/rude.txt"

// Yards are built from these, so that nobody needs a rare word to finish one.
pub const everyday: List<Text> = words_in(everyday_text)

const all_words: Set<Text> = Set.of(everyday + words_in(others_text))

// No yard may show one of these, even if it's in her book. A longer word couldn't fit in a yard.
pub const rude: List<List<Char>> = words_in(rude_text).map(word => word.chars.list())

fn words_in(text: Str) -> List<Text> { text.words().list().map(word => Text(word)) }

pub spec fn is_built_in(letters: [u8]) -> Bool {
  any word in all_words { word.bytes == letters }
}

pub fn is_word(letters: Str) -> Bool {
  claim result == is_built_in(letters)

  all_words.has(letters)
}
