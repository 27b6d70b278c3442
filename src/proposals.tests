// Which phrases are proposed, and with what short forms. Their order is in ranking.tests, and the
// rules for finding and spelling a phrase are in phrases.tests.
import ./helpers { book_skipping_taken, talk_of }
import ./sittings { Sitting, Taken, printed, rows_for }

// Several of these are what would be invented for the others.
table Piece | text: Str {
  cell      | "cell "
  membrane  | "Membrane "
  phrase    | "cell membrane "
  comma     | "metre, "
  initials  | "CM "
  joined    | "cl-mbr "
  quoted    | "'cmb' "
}

type Transcript = List<Piece> where 1 <= it.size <= 30

table Short {
  cm
  cl
  mbr
  mc
}

fn book_from(pairs: [(Short, Piece)]) -> Book {
  book_skipping_taken(pairs.map(((short, piece)) => Entry.new(short.name, piece.text)))
}

// A phrase that's passed over shows no sign of it, so this looks at each one before every row.
fn expect_safe_estimates(talk: Talk, hers: Book) {
  var book = copy hers
  for row in advise(talk, hers, Pace.new()).map(row => some(row)) + [none] {
    plan = savings.plan(talk, book)
    for candidate in candidates_in(talk, book, Pace.new()) {
      keys = estimate(candidate, plan.uses) else continue
      var grown = copy book
      grown.add(candidate.entry else panic("it has an estimate"))
      expect 0 < keys <= savings.keys_saved(talk, grown) - plan.keys_saved()
    }

    if row is some(chosen) { book.add(chosen.entry) }
  }
}

// ## What's proposed

test "a phrase is proposed, and its words aren't proposed again for the same places" {
  expect rows_for("Cell membrane. A cell membrane.") == ["cm = cell membrane, 2×, 22"]
}

test "a talk with no repeats gets no proposals, and one with many gets twelve" {
  expect rows_for("Nothing here happens twice.").is_empty()
  many = List.filled_by(30, index => "subject{index}, subject{index}").join(", ")
  expect rows_for(many).size == 12
}

test "a phrase that she has isn't proposed, even if hers is longer" {
  expect rows_for("Membrane, membrane", [("membr", "membrane")]).is_empty()
}

test "a phrase isn't proposed a second time, though a numbered short form would be shorter" {
  transcript = "cold map, calm map, cute map, cool map, city map, cave map, ".repeat(2)
  expect rows_for(transcript).filter(row => row.contains("city")) == ["cmap = city map, 2×, 8"]
}

test "each row is for a phrase that neither her list nor another row has" (sitting: Sitting) {
  hers = sitting.book()
  var known = Set.of(hers.entries().map(entry => entry.long.lower_ascii()))
  for row in advise(sitting.talk(), hers, sitting.pace()) {
    expect not known.has(row.entry.long.lower_ascii())
    known.add(row.entry.long.lower_ascii())
  }
}

test "a phrase isn't proposed if it would only bring back the Backspaces that hers avoids" {
  hers = [("so", "someone"), ("sosoitt", "so, so, it")]
  expect rows_for("so, so, it was. so, so, it was.", hers).is_empty()
}

test "a phrase that turns out to save nothing is passed over, and the review goes on" {
  talk = talk_of("Cell membrane, organism, cell membrane, organism.")
  var candidates = candidates_in(talk, Book.new(), Pace.new())

  // As happened with an accent once, its entry doesn't spell what was said.
  edit wrong = candidates.first_where(each_one => each_one.subject.phrase.text == "cell membrane")
    else panic("it's said twice")
  wrong.entry = Entry.new("cm", "cell wall")
  rows = choose_rows(candidates, talk, Book.new())
  expect printed(rows) == ["mbr = membrane, 2×, 10", "org = organism, 2×, 10", "cl = cell, 2×, 4"]
}

test "phrases with the same initials get different short forms" {
  expect rows_for("cell membrane, cell membrane, cubic metre, cubic metre")
    == ["cm = cell membrane, 2×, 22", "cmt = cubic metre, 2×, 16"]
}

test "no proposed short form is hers or in the talk, and each claims what it adds to those before it" (
  pieces: Transcript,
  hers: List<(Short, Piece)>,
) {
  transcript = pieces.map(piece => piece.text).join("")
  talk = talk_of(transcript)
  var book = book_from(hers)
  spoken = transcript.lower_ascii().split_in(ascii_set(" ,-'")).list()
  for proposal in advise(talk, book, Pace.new()) {
    expect not spoken.has(proposal.entry.short)
    before = savings.keys_saved(talk, book)
    book.add(proposal.entry)
    expect savings.keys_saved(talk, book) - before == proposal.keys_saved
    expect proposal.time_saved == 200ms * proposal.keys_saved
  }
}

// ## Capitals, quotes and numbers, as they reach a row

test "a name keeps its capital after a title or an initial" {
  expect rows_for("We thank Dr. Okonkwo today. Please ask Prof. Okonkwo later.")
    == ["okn = Okonkwo, 2×, 8"]
  expect rows_for("It was John F. Kennedy today. Ask Robert F. Kennedy later.")
    == ["knd = Kennedy, 2×, 8"]
}

test "a word that only ever starts a sentence is proposed in small letters" {
  expect rows_for("It grew. Mitochondria make it. Mitochondria sell it.")
    == ["mtc = mitochondria, 2×, 18"]
}

test "a word is proposed even if its first letter and accent would join without the capital" {
  expect rows_for("H\u{331}anukkah. H\u{331}anukkah.") == ["\u{1e96}nk = \u{1e96}anukkah, 2×, 12"]
}

test "a phrase isn't proposed with the single quotes around it" {
  straight = "Say 'cell membrane' now. Write 'cell membrane' too. "
    + "A cell membrane leaks. My cell membrane holds."
  expect rows_for(straight) == ["cm = cell membrane, 2×, 22"]
  expect rows_for("We say ‘cell membrane’ here. They say ‘cell membrane’ too.")
    == ["cl = cell, 2×, 4"]
}

test "an apostrophe inside a word doesn't stop it from being proposed" {
  expect rows_for("We don't know. They don't care.") == ["dn = don't, 2×, 6"]
}

test "a number isn't proposed, and nor is a phrase that begins with one" {
  number = each("2000", "-2000", "٢٠٠٠")
  expect rows_for("About {number} came. Then {number} more left.").is_empty()
  expect rows_for("Add 500 grams now. Weigh 500 grams later.") == ["gr = grams, 2×, 6"]
}

test "a phrase may have a number after its first word" {
  expect rows_for("See page 12 of it. Read page 12 again.") == ["p1 = page 12, 2×, 10"]
}

// ## The estimate that picks a phrase

test "any text that's said twice can be reviewed" (text: Text) {
  talk = Talk.parse("{text} {text}") else return
  expect_safe_estimates(talk, Book.new())
  for proposal in advise(talk, Book.new(), Pace.new()) {
    expect talk.places(proposal.entry.long).size >= 2
  }
}

test "an estimate is never more than the real saving, however the phrases overlap" (
  pieces: Transcript,
  hers: List<(Short, Piece)>,
) {
  expect_safe_estimates(talk_of(pieces.map(piece => piece.text).join("")), book_from(hers))
}

// Capitals, accents and marks that change when they're folded, lowered or composed.
table Scrap   | text: Str {
  space       | " "
  word        | "cell "
  short       | "so "
  stop        | ". "
  dash        | "- "
  apostrophe  | "’"
  letters     | "ase"
  dotted      | "İ"
  dotless     | "ı"
  sharp       | "ẞ"
  sigma       | "Σ"
  final_sigma | "ς"
  digraph     | "ǅ"
  cherokee    | "Ꭰ"
  capital     | "H"
  macron      | "\u{331}"
  acute       | "\u{301}"
  iota        | "\u{345}"
  jamo        | "\u{1100}"
  jamo_vowel  | "\u{1161}"
}

type Scraps = List<Scrap> where it.size <= 12

fn joined(scraps: [Scrap]) -> Text { scraps.map(scrap => scrap.text).join("") }

test "an estimate is never more than the real saving, however the words are spelled" (
  said: Scraps,
  between: Scraps,
  hers: List<(Taken, Scraps)>,
) {
  phrase = joined(said) + "ology"
  book = book_skipping_taken(
    hers.map(((short, scraps)) => Entry.new(short.name, joined(scraps) + phrase))
  )

  // The talk has each of her phrases as it was drawn, before her list tidied it.
  var transcript = "{phrase}. {joined(between)}"
  for _, drawn in hers.group_by(((short, _)) => short) {
    transcript.add(" {joined(drawn[0].1)}{phrase}.")
  }

  expect_safe_estimates(talk_of("{transcript} {phrase}. {phrase}."), book)
}
