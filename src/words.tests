fn words_of(text: Str) -> List<Text> {
  chars = text.char_list()
  spans(chars).map(span => Text.from_chars(chars[span.start..span.end]))
}

test "punctuation and spaces end a word, but apostrophes and hyphens don't" {
  expect words_of("Don't x-ray it, (ever)!") == ["Don't", "x-ray", "it", "ever"]
  expect words_of("and/or 3.5") == ["and", "or", "3", "5"]
  expect words_of(" ?! ").is_empty()
}

test "words in any script are whole" {
  expect words_of("naïve cafe\u{301} Ωμέγα हिन्दी") == ["naïve", "cafe\u{301}", "Ωμέγα", "हिन्दी"]
}

test "every word character is in exactly one word" (text: Text) {
  expect words_of(text).join("") == Text.from_chars(text.char_list().filter(c => is_word_char(c)))
}

test "a key ignores capitals, apostrophes and hyphens" {
  expect key("Don’t".char_list()) == "dont"
  expect key("X-RAY".char_list()) == "xray"
  expect key("--".char_list()) == ""
  expect fold("Don’t".char_list()) == "don't"
}

// The proofs compare folded text, and take these facts about Unicode's tables on trust. Without
// them, a short form might be impossible to type, or match a word that has a different key.
test "folding a character twice changes nothing more, and never changes what kind it is" {
  for code in 0..=0x10ffff {
    char = Char.of(u32(code)) else continue
    folded = fold_char(char)
    if folded == char { continue }
    expect fold_char(folded) == folded
    expect is_joiner(folded) == is_joiner(char) and is_alphanumeric(folded) == is_alphanumeric(char)
  }
}
