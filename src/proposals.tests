import ./helpers { book_of, talk_of }

fn advice_for(transcript: Str, pairs: [(Str, Str)] = [], pace: Pace = Pace.new()) -> List<Text> {
  advise(talk_of(transcript), book_of(pairs), pace).proposals.map(proposal => {
    "{proposal.entry.short} = {proposal.entry.long}, {proposal.keys_saved}"
  })
}

test "a phrase is proposed, and its words aren't proposed again for the same places" {
  expect advice_for("Cell membrane. A cell membrane.") == ["cm = cell membrane, 22"]
}

test "a word of a phrase is credited only with the places where it stands alone" {
  transcript = "cell membrane, ".repeat(4) + "membrane, membrane"
  expect advice_for(transcript) == ["cm = cell membrane, 44", "mbr = membrane, 10"]
}

test "a longer phrase is credited only with what it adds to her own list" {
  expect advice_for("the cell membrane, the cell membrane", [("cm", "cell membrane")])
    == ["tcm = the cell membrane, 6"]
}

test "a phrase that she has isn't proposed, even if hers is longer" {
  expect advice_for("Membrane, membrane", [("membr", "membrane")]).is_empty()
}

test "phrases with the same initials get different short forms" {
  expect advice_for("cell membrane, cell membrane, cubic metre, cubic metre")
    == ["cm = cell membrane, 22", "cmt = cubic metre, 16"]
}

test "what costs her the most time comes first, though it has fewer keys" {
  transcript = "rhythm, rhythm, interesting, interesting"
  expect advice_for(transcript) == ["int = interesting, 16", "rhy = rhythm, 6"]

  var pace = Pace.new()
  pace.record("interesting", 1s)
  pace.record("rhythm", 8s)
  expect advice_for(transcript, pace: pace) == ["rhy = rhythm, 6", "int = interesting, 16"]
}

test "a talk with no repeats gets no proposals, and one with many gets twelve" {
  expect advice_for("Nothing here happens twice.").is_empty()
  many = List.filled_by(30, index => "subject{index}, subject{index}").join(", ")
  expect advice_for(many).size == 12
}

// Several of these are what would be invented for the others.
table Piece | text: Str {
  cell      | "cell "
  membrane  | "Membrane "
  phrase    | "cell membrane "
  comma     | "metre, "
  initials  | "CM "
  joined    | "cl-mbr "
  quoted    | "'cmb' "
}

type Transcript = List<Piece> where 1 <= it.size <= 30

table Short {
  cm
  cl
  mbr
  mc
}

test "no proposal clashes, and each claims what it adds to those before it" (
  pieces: Transcript,
  hers: List<(Short, Piece)>,
) {
  transcript = pieces.map(piece => piece.text).join("")
  talk = talk_of(transcript)
  var book = Book.new()
  for (short, piece) in hers {
    if not book.has(short.name) { book.add(Entry.new(short.name, piece.text)) }
  }

  spoken = transcript.lower_ascii().split_in(ascii_set(" ,-'")).list()
  for proposal in advise(talk, book, Pace.new()).proposals {
    expect not spoken.has(proposal.entry.short)
    before = savings.keys_saved(talk, book)
    book.add(proposal.entry)
    expect savings.keys_saved(talk, book) - before == proposal.keys_saved
    expect proposal.time_saved == 200ms * proposal.keys_saved
  }
}

test "a phrase isn't proposed if it would only bring back the Backspaces that hers avoids" {
  hers = [("so", "someone"), ("sosoitt", "so, so, it")]
  expect advice_for("so, so, it was. so, so, it was.", hers).is_empty()
}

test "any text that's said twice can be reviewed" (text: Text) {
  talk = Talk.parse("{text} {text}") else return
  for proposal in advise(talk, Book.new(), Pace.new()).proposals {
    expect savings.places(talk, proposal.entry.long).size >= 2
  }
}
