import unicode
import ./helpers { book_of, book_skipping_taken, talk_of }

fn advice_for(transcript: Str, pairs: [(Str, Str)] = [], pace: Pace = Pace.new()) -> List<Text> {
  advise(talk_of(transcript), book_of(pairs), pace).map(proposal => {
    "{proposal.entry.short} = {proposal.entry.long}, {proposal.keys_saved}"
  })
}

test "a phrase is proposed, and its words aren't proposed again for the same places" {
  expect advice_for("Cell membrane. A cell membrane.") == ["cm = cell membrane, 22"]
}

test "a word of a phrase is credited only with the places where it stands alone" {
  transcript = "cell membrane, ".repeat(4) + "membrane, membrane"
  expect advice_for(transcript) == ["cm = cell membrane, 44", "mbr = membrane, 10"]
}

test "a longer phrase is credited only with what it adds to her own list" {
  expect advice_for("the cell membrane, the cell membrane", [("cm", "cell membrane")])
    == ["tcm = the cell membrane, 6"]
}

test "a phrase that she has isn't proposed, even if hers is longer" {
  expect advice_for("Membrane, membrane", [("membr", "membrane")]).is_empty()
}

test "phrases with the same initials get different short forms" {
  expect advice_for("cell membrane, cell membrane, cubic metre, cubic metre")
    == ["cm = cell membrane, 22", "cmt = cubic metre, 16"]
}

test "what costs her the most time comes first, though it has fewer keys" {
  transcript = "rhythm, rhythm, interesting, interesting"
  expect advice_for(transcript) == ["int = interesting, 16", "rhy = rhythm, 6"]

  var pace = Pace.new()
  pace.record("interesting", 1s)
  pace.record("rhythm", 8s)
  expect advice_for(transcript, pace: pace) == ["rhy = rhythm, 6", "int = interesting, 16"]
}

test "a talk with no repeats gets no proposals, and one with many gets twelve" {
  expect advice_for("Nothing here happens twice.").is_empty()
  many = List.filled_by(30, index => "subject{index}, subject{index}").join(", ")
  expect advice_for(many).size == 12
}

// The whole review of a talk that she hasn't typed, with an empty list.
fn rows_for(transcript: Str) -> List<Text> {
  advise(talk_of(transcript), Book.new(), Pace.new()).map(row => {
    "{row.entry.short} = {row.entry.long}, {row.times_said}×, {row.keys_saved}"
  })
}

test "a name keeps its capital after a title or an initial" {
  expect rows_for("We thank Dr. Okonkwo today. Please ask Prof. Okonkwo later.")
    == ["okn = Okonkwo, 2×, 8"]
  expect rows_for("It was John F. Kennedy today. Ask Robert F. Kennedy later.")
    == ["knd = Kennedy, 2×, 8"]
}

test "a word that only ever starts a sentence is proposed in small letters" {
  expect rows_for("It grew. Mitochondria make it. Mitochondria sell it.")
    == ["mtc = mitochondria, 2×, 18"]
}

test "a phrase isn't proposed with the single quotes around it" {
  straight = "Say 'cell membrane' now. Write 'cell membrane' too. "
    + "A cell membrane leaks. My cell membrane holds."
  expect rows_for(straight) == ["cm = cell membrane, 2×, 22"]
  expect rows_for("We say ‘cell membrane’ here. They say ‘cell membrane’ too.")
    == ["cl = cell, 2×, 4"]
}

test "an apostrophe inside a word doesn't stop it from being proposed" {
  expect rows_for("We don't know. They don't care.") == ["dn = don't, 2×, 6"]
}

test "a number isn't proposed, and nor is a phrase that begins with one" {
  number = each("2000", "-2000", "٢٠٠٠")
  expect rows_for("About {number} came. Then {number} more left.").is_empty()
  expect rows_for("Add 500 grams now. Weigh 500 grams later.") == ["gr = grams, 2×, 6"]
}

test "a phrase may have a number after its first word" {
  expect rows_for("See page 12 of it. Read page 12 again.") == ["p1 = page 12, 2×, 10"]
}

table Said | text: Str   | is_clean: Bool {
  plain    | "membrane"  | true
  inside   | "o'clock"   | true
  hyphened | "pre-"      | true
  opening  | "'cell"     | false
  closing  | "students'" | false
  both     | "'n'"       | false
  doubled  | "don't''"   | false
  alone    | "'"         | false
}

type Sentence = List<Said> where it.size <= 8

test "the phrases on offer are all those with no apostrophe at the edge of a word" (
  sentence: Sentence,
) {
  var clean = Set<Text>()
  for start in 0..sentence.size {
    for end in start + 1..=min(start + 6, sentence.size) {
      run = sentence[start..end]
      if run.all(said => said.is_clean) { clean.add(run.map(said => said.text).join(" ")) }
    }
  }

  apostrophe = each("'", "’", "\u{2bc}")
  text = sentence.map(said => said.text).join(" ").replace("'", apostrophe)
  talk = talk_of("So, {text}, {text}.")
  expect Set.of(phrases.repeated(talk).map(phrase => phrase.text.replace(apostrophe, "'"))) == clean
  for row in advise(talk, Book.new(), Pace.new()) {
    expect clean.has(row.entry.long.replace(apostrophe, "'"))
  }
}

// `lead` is the kind of its first letter or digit, if it has one.
type Lead = letter | digit

table Token    | text: Str        | lead: Lead? {
  word         | "grams"          | :letter
  formula      | "h2so4"          | :letter
  dashed       | "-ology"         | :letter
  numeral      | "二千五百"       | :letter
  number       | "2000"           | :digit
  ordinal      | "21st"           | :digit
  negative     | "-273"           | :digit
  underscored  | "_1945"          | :digit
  quoted       | "-\u{2bc}90s"    | :digit
  arabic       | "٢٠٠٠"           | :digit
  accented     | "\u{301}500"     | :digit
  accent_alone | "\u{301}\u{302}" | none
}

type Tokens = List<Token> where it.size <= 8

test "the phrases on offer are all those whose first letter or digit isn't a digit" (
  tokens: Tokens,
) {
  var wanted = Set<Text>()
  for start in 0..tokens.size {
    for end in start + 1..=min(start + 6, tokens.size) {
      run = tokens[start..end]
      if run.filter_map(token => token.lead).first() == :digit { continue }
      wanted.add(run.map(token => token.text).join(" "))
    }
  }

  text = tokens.map(token => token.text).join(" ")
  talk = talk_of("So, {text}, {text}.")
  expect Set.of(phrases.repeated(talk).map(phrase => phrase.text)) == wanted
  for row in advise(talk, Book.new(), Pace.new()) { expect wanted.has(row.entry.long) }
}

test "no script's digits begin a proposal" {
  for code in 0..=0x10ffff {
    digit = Char.of(u32(code)) else continue
    if unicode.category(digit) is not :decimal_number { continue }
    expect rows_for("{digit}{digit}abcd, ".repeat(2)).is_empty()
  }
}

// Several of these are what would be invented for the others.
table Piece | text: Str {
  cell      | "cell "
  membrane  | "Membrane "
  phrase    | "cell membrane "
  comma     | "metre, "
  initials  | "CM "
  joined    | "cl-mbr "
  quoted    | "'cmb' "
}

type Transcript = List<Piece> where 1 <= it.size <= 30

table Short {
  cm
  cl
  mbr
  mc
}

fn book_from(pairs: [(Short, Piece)]) -> Book {
  book_skipping_taken(pairs.map(((short, piece)) => Entry.new(short.name, piece.text)))
}

test "no proposal clashes, and each claims what it adds to those before it" (
  pieces: Transcript,
  hers: List<(Short, Piece)>,
) {
  transcript = pieces.map(piece => piece.text).join("")
  talk = talk_of(transcript)
  var book = book_from(hers)
  spoken = transcript.lower_ascii().split_in(ascii_set(" ,-'")).list()
  for proposal in advise(talk, book, Pace.new()) {
    expect not spoken.has(proposal.entry.short)
    before = savings.keys_saved(talk, book)
    book.add(proposal.entry)
    expect savings.keys_saved(talk, book) - before == proposal.keys_saved
    expect proposal.time_saved == 200ms * proposal.keys_saved
  }
}

test "a phrase isn't proposed if it would only bring back the Backspaces that hers avoids" {
  hers = [("so", "someone"), ("sosoitt", "so, so, it")]
  expect advice_for("so, so, it was. so, so, it was.", hers).is_empty()
}

test "any text that's said twice can be reviewed" (text: Text) {
  talk = Talk.parse("{text} {text}") else return
  expect_safe_estimates(talk, Book.new())
  for proposal in advise(talk, Book.new(), Pace.new()) {
    expect savings.places(talk, proposal.entry.long).size >= 2
  }
}

const two_phrases = "Active transport, for example. Active transport, for example. For example."

test "a phrase whose initials are an everyday word is ranked by the short form that it gets" {
  expect advice_for(two_phrases) == ["fe = for example, 27", "atr = active transport, 26"]
  expect advice_for("in the, ".repeat(4) + "that, ".repeat(7))
    == ["th = that, 14", "ith = in the, 12"]
}

test "a phrase moves down if her list or the talk has its initials" {
  transcript = "Cell membrane, cell membrane. Glycolysis, glycolysis, glycolysis."
  expect advice_for(transcript) == ["cm = cell membrane, 22", "gly = glycolysis, 21"]

  moved: List<Text> = ["gly = glycolysis, 21", "cmb = cell membrane, 20"]
  expect advice_for(transcript, [("cm", "centimetre")]) == moved
  expect advice_for(transcript + " Five cm.") == moved
}

test "a phrase moves down if a row above takes its initials" {
  expect advice_for("cell membrane, cubic metre, ".repeat(3) + "organism, ".repeat(5))
    == ["cm = cell membrane, 33", "org = organism, 25", "cmt = cubic metre, 24"]
}

test "the last row of a full table goes to the phrase that saves more" {
  terms = "photosynthesis, respiration, chloroplast, glycolysis, nucleotide, ribosomes, "
    + "chromosome, fermentation, evolution, organism, homeostasis, "
  rows = advice_for(terms.repeat(6) + two_phrases)
  expect rows.size == 12 and rows[10..] == ["org = organism, 30", "fe = for example, 27"]
  expect not rows.any(row => row.contains("transport"))
}

test "a word moves up if its short form has fewer letters than usual" {
  expect advice_for("rhythm, ".repeat(5) + "people, ".repeat(4))
    == ["pl = people, 16", "rhy = rhythm, 15"]
}

test "a phrase moves up if it spares her a Backspace" {
  expect advice_for("organism, organism, so long, so long", [("so", "someone")])
    == ["sl = so long, 12", "org = organism, 10"]
}

test "of two that save the same time, more keys come first, then fewer words, then the earlier" {
  var pace = Pace.new()
  pace.record("rhythm", 1800ms)
  pace.record("ribosomes", 450ms)
  pace.record("of", 1150ms)
  rows = advise(talk_of("rhythm, ribosomes, ".repeat(2)), Book.new(), pace)
  expect rows.map(row => (row.keys_saved, row.time_saved)) == [(12, 1500ms), (6, 1500ms)]

  expect advice_for("so long, organism, molecule, ".repeat(2))
    == ["org = organism, 10", "mlc = molecule, 10", "sl = so long, 10"]
}

// Many of these save about the same. Some share initials or words, or have them as a word, and
// the maps use up their short forms of letters.
table Term         | text: Str {
  cell_membrane    | "cell membrane"
  cubic_metre      | "cubic metre"
  membrane         | "membrane"
  active_transport | "active transport"
  for_example      | "for example"
  so_long          | "so long"
  cm               | "cm"
  that             | "that"
  people           | "people"
  rhythm           | "rhythm"
  organism         | "organism"
  organelle        | "organelle"
  glycolysis       | "glycolysis"
  ribosomes        | "ribosomes"
  evolution        | "evolution"
  chromosome       | "chromosome"
  nucleotide       | "nucleotide"
  coastal_map      | "coastal map"
  curious_map      | "curious map"
  colored_map      | "colored map"
  central_map      | "central map"
  crooked_map      | "crooked map"
  compact_map      | "compact map"
}

table Taken {
  cm
  fe
  org
  so
  that
}

type Times = Int where 0 <= it <= 5
type Skipped = Int where 0 <= it <= 23
type Tenths = Int where 0 <= it <= 40

// A talk, her list, and the terms that she has typed. The talk skips the first few terms, so that
// the table isn't always full.
data Sitting {
  times: [Times; 23],
  skipped: Skipped,
  hers: List<(Taken, Term?)>,
  typed: List<(Term, Tenths)>,
}

fn Sitting.talk(self) -> Talk {
  // Drawn numbers lean toward 0, which here is twice, so that most terms are repeated.
  var transcript = "Well, "
  for index, term in Term.all {
    if index < @skipped { continue }

    transcript.add("{term.text}, ".repeat((@times[index] + 2) % 6))
  }

  talk_of(transcript)
}

fn Sitting.book(self) -> Book {
  book_skipping_taken(@hers.map(((short, term)) => Entry.new(short.name, term?.text else "unsaid")))
}

fn Sitting.pace(self) -> Pace {
  var pace = Pace.new()
  for (term, tenths) in @typed {
    for word in term.text.words() { pace.record(word, 100ms * tenths) }
  }

  pace
}

fn overlaps_any(talk: Talk, phrase: Str, book: Book) -> Bool {
  others = book.entries().flat_map(entry => savings.places(talk, entry.long))
  savings.places(talk, phrase)
    .any(span => others.any(other => span.start < other.end and other.start < span.end))
}

// The time and keys that each phrase would show as the next row, if it overlaps nothing in `book`.
fn rivals(talk: Talk, book: Book, pace: Pace) -> List<(Duration, Int)> {
  before = savings.keys_saved(talk, book)
  var found = List<(Duration, Int)>()
  for phrase in phrases.repeated(talk) {
    if overlaps_any(talk, phrase.text, book) { continue }
    var grown = copy book
    grown.add(shorts.invent(phrase.text, talk, book) else continue)
    keys = savings.keys_saved(talk, grown) - before
    found.push((pace.key_time(phrase.keys) * keys, keys))
  }

  found
}

test "no phrase that overlaps nothing would save more in a row's place" (sitting: Sitting) {
  (talk, pace) = (sitting.talk(), sitting.pace())
  var book = sitting.book()
  rows = advise(talk, book, pace)
  for row in rows {
    for rival in rivals(talk, book, pace) { expect rival <= (row.time_saved, row.keys_saved) }
    book.add(row.entry)
  }

  expect rows.size == 12 or rivals(talk, book, pace).is_empty()
}

test "a numbered short form that saves more goes above the longer ones that were made first" {
  transcript = "cold map, calm map, cute map, cool map, city map, cave map, ".repeat(2)
  expect advice_for(transcript)[2..6] == [
    "cma = cute map, 10",
    "cm2 = cave map, 10",
    "cmpp = cool map, 8",
    "cmap = city map, 8",
  ]
}

test "a phrase isn't proposed a second time, though a numbered short form would be shorter" {
  transcript = "cold map, calm map, cute map, cool map, city map, cave map, ".repeat(2)
  expect advice_for(transcript).filter(row => row.contains("city")) == ["cmap = city map, 8"]
}

test "each row is for a phrase that neither her list nor another row has" (sitting: Sitting) {
  hers = sitting.book()
  var known = Set.of(hers.entries().map(entry => entry.long.lower_ascii()))
  for row in advise(sitting.talk(), hers, sitting.pace()) {
    expect not known.has(row.entry.long.lower_ascii())
    known.add(row.entry.long.lower_ascii())
  }
}

test "a row that overlaps no other phrase saves no more than the row above" (sitting: Sitting) {
  talk = sitting.talk()
  rows = advise(talk, sitting.book(), sitting.pace())
  for at in 1..rows.size {
    var others = sitting.book()
    for other in rows[..at] + rows[at + 1..] { others.add(other.entry) }
    (above, row) = (rows[at - 1], rows[at])
    if overlaps_any(talk, row.entry.long, others) { continue }
    expect (row.time_saved, row.keys_saved) <= (above.time_saved, above.keys_saved)
  }
}

test "wherever a row ends up, it counts just what it adds to those above" (sitting: Sitting) {
  talk = sitting.talk()
  var book = sitting.book()
  for row in advise(talk, book, sitting.pace()) {
    before = savings.keys_saved(talk, book)
    book.add(row.entry)
    expect savings.keys_saved(talk, book) - before == row.keys_saved
  }
}

test "a row that saves more only because of the one above stays below it" {
  // Either one gives up her own abbreviation, and the first pays for that.
  expect advice_for("negative x, y squared, ".repeat(2), [("xy", "x, y")])
    == ["nx = negative x, 12", "ys = y squared, 14"]
}

test "a word is proposed even if its first letter and accent would join without the capital" {
  expect advice_for("H\u{331}anukkah. H\u{331}anukkah.") == ["\u{1e96}nk = \u{1e96}anukkah, 12"]
}

test "a phrase that turns out to save nothing is passed over, and the review goes on" {
  talk = talk_of("Cell membrane, organism, cell membrane, organism.")
  var candidates = candidates_in(talk, Book.new(), Pace.new())

  // As happened with an accent once, its entry doesn't spell what was said.
  edit wrong = candidates.first_where(each_one => each_one.subject.phrase.text == "cell membrane")
    else panic("it's said twice")
  wrong.entry = Entry.new("cm", "cell wall")
  rows = choose_rows(candidates, talk, Book.new())
  expect rows.map(row => "{row.entry.short} {row.keys_saved}").join(", ") == "mbr 10, org 10, cl 4"
}

// A phrase that's passed over shows no sign of it, so this looks at each one before every row.
fn expect_safe_estimates(talk: Talk, hers: Book) {
  var book = copy hers
  for row in advise(talk, hers, Pace.new()).map(row => some(row)) + [none] {
    plan = savings.plan(talk, book)
    for candidate in candidates_in(talk, book, Pace.new()) {
      keys = estimate(candidate, plan.uses) else continue
      var grown = copy book
      grown.add(candidate.entry else panic("it has an estimate"))
      expect 0 < keys <= savings.keys_saved(talk, grown) - plan.keys_saved()
    }

    if row is some(chosen) { book.add(chosen.entry) }
  }
}

// Capitals, accents and marks that change when they're folded, lowered or composed.
table Scrap   | text: Str {
  space       | " "
  word        | "cell "
  short       | "so "
  stop        | ". "
  dash        | "- "
  apostrophe  | "’"
  letters     | "ase"
  dotted      | "İ"
  dotless     | "ı"
  sharp       | "ẞ"
  sigma       | "Σ"
  final_sigma | "ς"
  digraph     | "ǅ"
  cherokee    | "Ꭰ"
  capital     | "H"
  macron      | "\u{331}"
  acute       | "\u{301}"
  iota        | "\u{345}"
  jamo        | "\u{1100}"
  jamo_vowel  | "\u{1161}"
}

type Scraps = List<Scrap> where it.size <= 12

fn joined(scraps: [Scrap]) -> Text { scraps.map(scrap => scrap.text).join("") }

test "an estimate is never more than the real saving, however the words are spelled" (
  said: Scraps,
  between: Scraps,
  hers: List<(Taken, Scraps)>,
) {
  phrase = joined(said) + "ology"
  book = book_skipping_taken(
    hers.map(((short, scraps)) => Entry.new(short.name, joined(scraps) + phrase))
  )

  // The talk has each of her phrases as it was drawn, before her list tidied it.
  var transcript = "{phrase}. {joined(between)}"
  for _, drawn in hers.group_by(((short, _)) => short) {
    transcript.add(" {joined(drawn[0].1)}{phrase}.")
  }

  expect_safe_estimates(talk_of("{transcript} {phrase}. {phrase}."), book)
}

test "an estimate is never more than the real saving, however the phrases overlap" (
  pieces: Transcript,
  hers: List<(Short, Piece)>,
) {
  expect_safe_estimates(talk_of(pieces.map(piece => piece.text).join("")), book_from(hers))
}

// The talk's rows, once the one that has the short form `was` has `short` in its place.
fn rows_after(transcript: Str, was: Str, short: Str) -> List<Text> {
  talk = talk_of(transcript)
  var rows = advise(talk, Book.new(), Pace.new())
  edit changed = rows.first_where(row => row.entry.short == was) else panic("it's proposed")
  changed.entry = Entry.new(short, changed.entry.long)
  ranking.reranked(rows, talk, Book.new()).map(row => "{row.entry.short} {row.keys_saved}")
}

test "a row moves down with a longer short form, and up with a shorter one" {
  transcript = "cell membrane, glycolysis, organism, ".repeat(2)
  expect rows_after(transcript, "cm", "cellmem") == ["gly 14", "cellmem 12", "org 10"]
  expect rows_after(transcript, "org", "o") == ["cm 22", "gly 14", "o 14"]
  expect rows_after(transcript, "gly", "glycolysisss") == ["cm 22", "org 10", "glycolysisss 0"]
}

test "the rows that overlap a changed one are counted again" {
  transcript = "cell membrane, ".repeat(4) + "membrane, membrane, " + "organism, ".repeat(5)
  expect rows_after(transcript, "cm", "cmem") == ["cmem 36", "org 25", "mbr 10"]
  expect rows_after(transcript, "cm", "cellme") == ["mbr 30", "org 25", "cellme 8"]
  expect rows_after(transcript, "mbr", "m") == ["cm 44", "org 25", "m 14"]
}

test "rows that are ranked again with the same short forms come out as they were" (
  sitting: Sitting,
) {
  (talk, book) = (sitting.talk(), sitting.book())
  rows = advise(talk, book, sitting.pace())
  expect ranking.reranked(rows.reversed(), talk, book) == rows
}

type Letters = Int where 1 <= it <= 14
type Renames = List<(u8, Letters)> where it.size <= 4

test "whatever short forms she chooses, rows that overlap nothing stay in order" (
  sitting: Sitting,
  renames: Renames,
) {
  (talk, hers) = (sitting.talk(), sitting.book())
  var rows = advise(talk, hers, sitting.pace())
  if rows.is_empty() { return }
  for step, (pick, letters) in renames {
    at = pick % rows.size
    rows[at].entry = rows[at].entry.with_short("{"q".repeat(letters - 1)}{step}")
    rows = ranking.reranked(rows, talk, hers)
    for index, row in rows {
      var others = Book.new()
      for entry in all_but(index, rows, hers) { others.add(entry) }
      if overlaps_any(talk, row.entry.long, others) { continue }
      for above in rows[..index] { expect row.time_saved <= above.time_saved }
    }
  }
}

fn all_but(at: Int, rows: [Proposal], hers: Book) -> List<Entry> {
  hers.entries() + (rows[..at] + rows[at + 1..]).map(row => row.entry)
}
