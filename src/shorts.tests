import ./helpers { book_of, talk_of }

fn short_for(phrase: Str, rest_of_talk: Str = "", pairs: [(Str, Str)] = []) -> Text? {
  invent(phrase, talk_of("{phrase} {rest_of_talk}"), book_of(pairs))?.short
}

test "a phrase gets its initials, and a word its consonants" {
  expect short_for("Cell membrane") == "cm" and short_for("in other words") == "iow"
  expect short_for("membrane") == "mbr" and short_for("cell") == "cl"
  expect short_for("don't know") == "dk" and short_for("idea") == "id"
}

test "a word of the talk is passed over, in any case and as a part of another" {
  expect short_for("cell membrane", each("5 cm", "CM.", "'cm'", "cm-long", "cm's")) == "cmb"
}

test "a word of the talk is passed over, though it's set with a ligature" {
  expect short_for("fluid", "8 \u{fb02} oz") == "fd"
}

test "a word of the talk is passed over, though its capital and accent have no one character" {
  expect short_for("\u{1e96}alva", "H\u{331}l") == "\u{1e96}a"
}

test "a short form that she has is passed over" {
  expect short_for("cell membrane", "cmb", [("CM", "centimetre")]) == "cme"
}

test "an everyday word is passed over, though the talk doesn't have it" {
  expect short_for("active transport") == "atr"
}

test "a number is the last resort" { expect short_for("we do a", "wda") == "wda2" }

test "a word that's short already gets none" { expect short_for(each("the", "a", "été")) is none }

test "any word of any talk can be tried, and its short form expands" (transcript: Text) {
  talk = Talk.parse(transcript) else return
  var book = Book.new()
  for word in talk.words {
    entry = invent(talk.text(word.span), talk, book) else continue
    book.add(entry)
    expect talk.starts_of(entry.short).is_empty()
    expect book.expansion(entry.short.char_list()) is not none
  }
}
