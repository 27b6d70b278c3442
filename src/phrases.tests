import ./book { Book, Entry }
import ./helpers { talk_of }
import ./pace { Pace }
import ./proposals
import ./sittings { rows_for }

fn repeats(transcript: Str) -> List<Text> {
  repeated(talk_of(transcript)).map(phrase => "{phrase.text} {phrase.spans.size}")
}

test "words and phrases that are said twice are found" {
  expect repeats("Red blood cells, red blood, cells once")
    == ["red 2", "blood 2", "cells 2", "red blood 2"]
}

test "a phrase doesn't cross punctuation or a paragraph" {
  expect repeats("go on. go, on. go\n\non") == ["go 3", "on 3"]
}

test "a phrase that overlaps itself is counted once" {
  expect repeats("ha ha ha") == ["ha 3"]
  expect repeats("ha ha ha ha ha") == ["ha 5", "ha ha 2"]
}

test "a name keeps its capitals" {
  expect repeats("Golgi. Ask Golgi") == ["Golgi 2"]
  expect repeats("DNA. DNA. I'm. I'm") == ["DNA 2", "I'm 2"]
}

test "a capital that only starts a sentence is dropped" {
  expect repeats("In short. (In short)").has("in short 2")
  expect repeats("İzmir. İzmir") == ["İzmir 2"]
}

test "a name loses its capital, and a phrase keeps one, where README.md says that they do" {
  for (transcript, phrase) in [
    (
      "Today Dr. Okonkwo speaks. We thank Prof. Okonkwo. Write to okonkwo@example.org.",
      "okonkwo 3",
    ),
    ("Ask Dr. Carpenter. We thank Dr. Carpenter. Her father was a carpenter.", "carpenter 3"),
    ("One man saw it: Darwin. Only one name mattered: Darwin.", "darwin 2"),
    (
      "She said, \"The end…\" The next slide shows why. The next slide is blank.",
      "The next slide 2",
    ),
    ("Wait… Therefore it grows. Therefore we stop.", "Therefore 2"),
  ] {
    expect repeats(transcript).has(phrase)
  }
}

table Before | text: Str  | is_shortened: Bool {
  doctor     | "Dr"       | true
  mister     | "Mr"       | true
  missus     | "Mrs"      | true
  ms         | "Ms"       | true
  professor  | "(Prof"    | true
  saint      | "so—St"    | true
  initial    | "F"        | true
  initials   | "U.S"      | true
  greek      | "Ω"        | true
  accented   | "E\u{301}" | true
  underlined | "H\u{331}" | true
  plain      | "grew"     | false
  small      | "dr"       | false
  shouted    | "DR"       | false
  longer     | "Profs"    | false
  unlisted   | "Rev"      | false
  joined     | "ex-Prof"  | false
  quoted     | "'Dr"      | false
  closed     | "Dr'"      | false
  letter     | "f"        | false
  digit      | "4"        | false
  acronym    | "DNA"      | false
  hyphenated | "type-A"   | false
  numbered   | "B2"       | false
}

// Whether a sentence ends there, after most words and after a title or an initial.
table Gap   | text: Str | ends: Bool | ends_if_shortened: Bool {
  space     | " "       | false      | false
  comma     | ", "      | false      | false
  stop      | ". "      | true       | false
  tight     | "."       | true       | false
  wrapped   | ".\n"     | true       | false
  bracketed | ".) “"    | true       | false
  paragraph | ".\n\n"   | true       | true
  apart     | " . "     | true       | true
  outside   | "). "     | true       | true
  dots      | "... "    | true       | true
  asked     | ".? "     | true       | true
  exclaimed | "! "      | true       | true
  colon     | ": "      | true       | true
}

test "a word keeps its capital just if it's somewhere that doesn't start a sentence" {
  (before, gap) = (each(Before.all), each(Gap.all))
  place = "{before.text}{gap.text}Okonkwo spoke. "
  transcript = each(place + place, "Okonkwo spoke. {place}", "{place} Okonkwo spoke.")
  ends = if before.is_shortened { gap.ends_if_shortened } else { gap.ends }
  name = if ends { "okonkwo" } else { "Okonkwo" }
  expect repeats(transcript).has("{name} 2") and repeats(transcript).has("{name} spoke 2")
}

test "a phrase has six words at most" {
  found = repeats("a b c d e f g. a b c d e f g")
  expect found.has("b c d e f g 2") and not found.has("a b c d e f g 2")
}

test "once it's in her list, a phrase is found wherever it was said" {
  for capital in "ABCDEFGHIJKLMNOPQRSTUVWXYZİÅΑΗΙΡΥΩЕИ".chars {
    for code in 0x300..0x370 {
      accent = Char.of(u32(code)) else panic("these are the combining accents")
      talk = talk_of("{capital}{accent}abc. ".repeat(2))
      [phrase] = repeated(talk) else panic("the word is repeated")
      expect talk.places(Entry.new("x", phrase.text).long) == phrase.spans
    }
  }
}

table Said | text: Str   | is_clean: Bool {
  plain    | "membrane"  | true
  inside   | "o'clock"   | true
  hyphened | "pre-"      | true
  opening  | "'cell"     | false
  closing  | "students'" | false
  both     | "'n'"       | false
  doubled  | "don't''"   | false
  alone    | "'"         | false
}

type Sentence = List<Said> where it.size <= 8

test "the phrases on offer are all those with no apostrophe at the edge of a word" (
  sentence: Sentence,
) {
  var clean = Set<Text>()
  for start in 0..sentence.size {
    for end in start + 1..=min(start + 6, sentence.size) {
      run = sentence[start..end]
      if run.all(said => said.is_clean) { clean.add(run.map(said => said.text).join(" ")) }
    }
  }

  apostrophe = each("'", "’", "\u{2bc}")
  text = sentence.map(said => said.text).join(" ").replace("'", apostrophe)
  talk = talk_of("So, {text}, {text}.")
  expect Set.of(repeated(talk).map(phrase => phrase.text.replace(apostrophe, "'"))) == clean
  for row in proposals.advise(talk, Book.new(), Pace.new()) {
    expect clean.has(row.entry.long.replace(apostrophe, "'"))
  }
}

// `lead` is the kind of its first letter or digit, if it has one.
type Lead = letter | digit

table Token    | text: Str        | lead: Lead? {
  word         | "grams"          | :letter
  formula      | "h2so4"          | :letter
  dashed       | "-ology"         | :letter
  numeral      | "二千五百"       | :letter
  number       | "2000"           | :digit
  ordinal      | "21st"           | :digit
  negative     | "-273"           | :digit
  underscored  | "_1945"          | :digit
  quoted       | "-\u{2bc}90s"    | :digit
  arabic       | "٢٠٠٠"           | :digit
  accented     | "\u{301}500"     | :digit
  accent_alone | "\u{301}\u{302}" | none
}

type Tokens = List<Token> where it.size <= 8

test "the phrases on offer are all those whose first letter or digit isn't a digit" (
  tokens: Tokens,
) {
  var wanted = Set<Text>()
  for start in 0..tokens.size {
    for end in start + 1..=min(start + 6, tokens.size) {
      run = tokens[start..end]
      if run.filter_map(token => token.lead).first() == :digit { continue }
      wanted.add(run.map(token => token.text).join(" "))
    }
  }

  text = tokens.map(token => token.text).join(" ")
  talk = talk_of("So, {text}, {text}.")
  expect Set.of(repeated(talk).map(phrase => phrase.text)) == wanted
  for row in proposals.advise(talk, Book.new(), Pace.new()) { expect wanted.has(row.entry.long) }
}

test "no script's digits begin a proposal" {
  for code in 0..=0x10ffff {
    digit = Char.of(u32(code)) else continue
    if unicode.category(digit) is not :decimal_number { continue }
    expect rows_for("{digit}{digit}abcd, ".repeat(2)).is_empty()
  }
}
