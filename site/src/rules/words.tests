import codec
import sha256

test "every built-in word is three to five capitals" {
  for word in all_words {
    expect 3 <= word.size <= 5 and word.bytes.all(letter => letter is 'A'..='Z')
  }
}

test "no word is listed twice" {
  expect all_words.size == everyday.size + words_in(others_text).size
}

test "the built-in words are just those in the two lists" {
  listed =
    "{everyday_text} {others_text}".replace("\n", " ").split(' ').list().filter(it => it != "")
  expect listed.all(is_word) and listed.size == all_words.size
  expect (everyday.size, all_words.size) == (1770, 7445)
}

fn fingerprint(words: [Text]) -> Text { codec.hex(sha256.sha256(words.join(" "))[..6]) }

// Any word can change which yard a link opens, even where the samples in pinned_yards.tests miss
// it. If this fails, give the built yards new ids, and don't just paste in the new answers.
test "the words are the ones that links and best scores were made with" {
  expect fingerprint(everyday) == "52d8eac7b8d4"
  expect fingerprint(words_in(others_text).sorted()) == "61c9ad8a4101"
}

test "rarer words and plurals count, though no yard is built from them" {
  for word in ["GNU", "DOGS", "TARN", "BONES", "QUIRK"] {
    expect is_word(word) and not everyday.has(word)
  }
}

expect is_word("DOG") and is_word("SNOW") and is_word("SCARF")
expect not is_word("") and not is_word("DGO") and not is_word("D_G")

test "every rude word is three to five capitals, and no yard is built round one" {
  expect rude.size == words_in(rude_text).size
  for word in words_in(rude_text) {
    expect 3 <= word.size <= 5 and word.bytes.all(letter => letter is 'A'..='Z')
    expect not everyday.has(word)
  }
}

test "the rude words include the owner's, with their other forms" {
  for word in "RAPE RAPED DICK DICKS TURD TURDS JAP JAPS WHORE CRAP ASS ASSES SHIT SHAT".words() {
    expect rude.has(word.chars.list())
  }
}
