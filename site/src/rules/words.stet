// The built-in words, which have three to five capital letters.

const everyday_text: Str = embed "word_lists/everyday.txt"
const others_text: Str = embed "word_lists/others.txt"

// Yards are built from these, so that nobody needs a rare word to finish one.
pub const everyday: List<Text> = words_in(everyday_text)

const all_words: Set<Text> = Set.of(everyday + words_in(others_text))

fn words_in(text: Str) -> List<Text> { text.words().list().map(word => Text(word)) }

pub fn is_word(letters: Str) -> Bool { all_words.has(letters) }
