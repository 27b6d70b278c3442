import ./book { Entry }
import ./helpers { talk_of }

test "whitespace is tidied, and a blank line ends a paragraph" {
  talk = talk_of("\u{feff}\n  One\ttwo,\r\nthree.\n \n\nFour\x1b five")
  expect Text.from_chars(talk.chars) == "One two, three.\nFour five "
  expect talk.words.map(word => talk.text(word.span)) == ["One", "two", "three", "Four", "five"]
  expect Text.from_chars(talk.gap_after(2)) == ".\n" and talk.gap_after(4) == [' ']
}

test "a dash isn't a word, and doesn't join two" {
  expect talk_of("yes--no - maybe").words.map(word => word.key) == ["yes", "no", "maybe"]
}

test "a transcript needs a word" { expect Talk.parse(each("", " \n", "... - ?")) is none }

test "the talk has its words in any case, and their parts" {
  talk = talk_of("We'll X-ray the 'Cat' in the cafe\u{301}.")
  expect talk.has_word_or_part(each("well", "we", "ll", "xray", "ray", "cat", "café"))
  expect not talk.has_word_or_part("ca")
}

test "any text can be read, and ends in whitespace" (transcript: Text) {
  if Talk.parse(transcript) is some(talk) { expect talk.chars.last() is some(' ' | '\n') }
}

test "punctuation goes with the word that it touches" {
  talk = talk_of(`"Yes," (he said) 3.5`)
  expect List.filled_by(5, i => talk.punctuated(i)) == [`"Yes," `, "(he ", "said) ", "3.", "5 "]
}

test "a word is found by its exact spelling, capitals aside" {
  talk = talk_of("Well, we'll do well-ish, well")
  expect talk.starts_of("well") == [0, 25] and talk.starts_of("ish").is_empty()
}

// Each is written in a transcript as `text`, and has this key.
table Spelled | text: Str        | key: Str {
  plain       | "cm"             | "cm"
  capitals    | "DNA"            | "dna"
  curly       | "We’ll"          | "well"
  hyphenated  | "X-ray"          | "xray"
  quoted      | "'tis"           | "tis"
  accented    | "cafe\u{301}"    | "café"
  soft_hyphen | "mem\u{ad}brane" | "membrane"
  number      | "42"             | "42"
}

table Gap   | text: Str {
  space     | " "
  tab       | "\t"
  no_break  | "\u{a0}"
  line      | "\r\n"
  paragraph | "\n \n"
  control   | "\x0c"
  stop      | "."
  dash      | "--"
  lone_dash | " - "
  marked    | "\n\u{feff}"
}

test "tidying a transcript loses no word, joins none and splits none" (
  first: Spelled,
  rest: List<(Gap, Spelled)>,
) {
  talk = talk_of(first.text + rest.map(((gap, word)) => gap.text + word.text).join(""))
  keys = [first.key] + rest.map(((_, word)) => word.key)
  expect talk.words.map(word => word.key).join(" ") == keys.join(" ")
}

// The talk and her list have to agree, or a phrase that she has pasted wouldn't be found.
fn expect_read_as(written: Str, typed: Str) {
  expect Text.from_chars(talk_of(written).chars) == "{typed} "
  expect Entry.new("x", written).long == typed
}

test "no invisible character is left to type, but for the two that are part of a spelling" {
  for code in 0..=0x10ffff {
    char = Char.of(u32(code)) else continue
    if not unicode.is_default_ignorable(char) { continue }
    written = "{char}a{char}b {char} c{char}"
    expect_read_as(written, match char {
      '\u{200b}' => "a b c"
      '\u{200c}' | '\u{200d}' => written
      else => "ab c"
    })
  }
}

test "every Latin ligature is read as its letters" {
  expect_read_as("ﬀ ﬁ ﬂ ﬃ ﬄ ﬅ ﬆ ﬁ\u{301}", "ff fi fl ffi ffl st st fí")
}
