import ./book { Entry }
import ./helpers { talk_of }
import ./savings

fn repeats(transcript: Str) -> List<Text> {
  repeated(talk_of(transcript)).map(phrase => "{phrase.text} {phrase.spans.size}")
}

test "words and phrases that are said twice are found" {
  expect repeats("Red blood cells, red blood, cells once")
    == ["red 2", "blood 2", "cells 2", "red blood 2"]
}

test "a phrase doesn't cross punctuation or a paragraph" {
  expect repeats("go on. go, on. go\n\non") == ["go 3", "on 3"]
}

test "a phrase that overlaps itself is counted once" {
  expect repeats("ha ha ha") == ["ha 3"]
  expect repeats("ha ha ha ha ha") == ["ha 5", "ha ha 2"]
}

test "a name keeps its capitals" {
  expect repeats("Golgi. Ask Golgi") == ["Golgi 2"]
  expect repeats("DNA. DNA. I'm. I'm") == ["DNA 2", "I'm 2"]
}

test "a capital that only starts a sentence is dropped" {
  expect repeats("In short. (In short)").has("in short 2")
  expect repeats("İzmir. İzmir") == ["İzmir 2"]
}

test "a name loses its capital, and a phrase keeps one, where README.md says that they do" {
  for (transcript, phrase) in [
    (
      "Today Dr. Okonkwo speaks. We thank Prof. Okonkwo. Write to okonkwo@example.org.",
      "okonkwo 3",
    ),
    ("Ask Dr. Carpenter. We thank Dr. Carpenter. Her father was a carpenter.", "carpenter 3"),
    ("One man saw it: Darwin. Only one name mattered: Darwin.", "darwin 2"),
    (
      "She said, \"The end…\" The next slide shows why. The next slide is blank.",
      "The next slide 2",
    ),
    ("Wait… Therefore it grows. Therefore we stop.", "Therefore 2"),
  ] {
    expect repeats(transcript).has(phrase)
  }
}

table Before | text: Str  | is_shortened: Bool {
  doctor     | "Dr"       | true
  mister     | "Mr"       | true
  missus     | "Mrs"      | true
  ms         | "Ms"       | true
  professor  | "(Prof"    | true
  saint      | "so—St"    | true
  initial    | "F"        | true
  initials   | "U.S"      | true
  greek      | "Ω"        | true
  accented   | "E\u{301}" | true
  underlined | "H\u{331}" | true
  plain      | "grew"     | false
  small      | "dr"       | false
  shouted    | "DR"       | false
  longer     | "Profs"    | false
  unlisted   | "Rev"      | false
  joined     | "ex-Prof"  | false
  quoted     | "'Dr"      | false
  closed     | "Dr'"      | false
  letter     | "f"        | false
  digit      | "4"        | false
  acronym    | "DNA"      | false
  hyphenated | "type-A"   | false
  numbered   | "B2"       | false
}

// Whether a sentence ends there, after most words and after a title or an initial.
table Gap   | text: Str | ends: Bool | ends_if_shortened: Bool {
  space     | " "       | false      | false
  comma     | ", "      | false      | false
  stop      | ". "      | true       | false
  tight     | "."       | true       | false
  wrapped   | ".\n"     | true       | false
  bracketed | ".) “"    | true       | false
  paragraph | ".\n\n"   | true       | true
  apart     | " . "     | true       | true
  outside   | "). "     | true       | true
  dots      | "... "    | true       | true
  asked     | ".? "     | true       | true
  exclaimed | "! "      | true       | true
  colon     | ": "      | true       | true
}

test "a word keeps its capital just if it's somewhere that doesn't start a sentence" {
  (before, gap) = (each(Before.all), each(Gap.all))
  place = "{before.text}{gap.text}Okonkwo spoke. "
  transcript = each(place + place, "Okonkwo spoke. {place}", "{place} Okonkwo spoke.")
  ends = if before.is_shortened { gap.ends_if_shortened } else { gap.ends }
  name = if ends { "okonkwo" } else { "Okonkwo" }
  expect repeats(transcript).has("{name} 2") and repeats(transcript).has("{name} spoke 2")
}

test "a phrase has six words at most" {
  found = repeats("a b c d e f g. a b c d e f g")
  expect found.has("b c d e f g 2") and not found.has("a b c d e f g 2")
}

test "once it's in her list, a phrase is found wherever it was said" {
  for capital in "ABCDEFGHIJKLMNOPQRSTUVWXYZİÅΑΗΙΡΥΩЕИ".chars {
    for code in 0x300..0x370 {
      accent = Char.of(u32(code)) else panic("these are the combining accents")
      talk = talk_of("{capital}{accent}abc. ".repeat(2))
      [phrase] = repeated(talk) else panic("the word is repeated")
      expect savings.places(talk, Entry.new("x", phrase.text).long) == phrase.spans
    }
  }
}
