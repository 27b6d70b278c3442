import ./book { Entry }
import ./helpers { talk_of }
import ./savings

fn repeats(transcript: Str) -> List<Text> {
  repeated(talk_of(transcript)).map(phrase => "{phrase.text} {phrase.spans.size}")
}

test "words and phrases that are said twice are found" {
  expect repeats("Red blood cells, red blood, cells once")
    == ["red 2", "blood 2", "cells 2", "red blood 2"]
}

test "a phrase doesn't cross punctuation or a paragraph" {
  expect repeats("go on. go, on. go\n\non") == ["go 3", "on 3"]
}

test "a phrase that overlaps itself is counted once" {
  expect repeats("ha ha ha") == ["ha 3"]
  expect repeats("ha ha ha ha ha") == ["ha 5", "ha ha 2"]
}

test "a name keeps its capitals" {
  expect repeats("Golgi. Ask Golgi") == ["Golgi 2"]
  expect repeats("DNA. DNA. I'm. I'm") == ["DNA 2", "I'm 2"]
}

test "a capital that only starts a sentence is dropped" {
  expect repeats("In short. (In short)").has("in short 2")
  expect repeats("İzmir. İzmir") == ["İzmir 2"]
}

test "a phrase has six words at most" {
  found = repeats("a b c d e f g. a b c d e f g")
  expect found.has("b c d e f g 2") and not found.has("a b c d e f g 2")
}

test "once it's in her list, a phrase is found wherever it was said" {
  for capital in "ABCDEFGHIJKLMNOPQRSTUVWXYZİÅΑΗΙΡΥΩЕИ".chars {
    for code in 0x300..0x370 {
      accent = Char.of(u32(code)) else panic("these are the combining accents")
      talk = talk_of("{capital}{accent}abc. ".repeat(2))
      [phrase] = repeated(talk) else panic("the word is repeated")
      expect savings.places(talk, Entry.new("x", phrase.text).long) == phrase.spans
    }
  }
}
