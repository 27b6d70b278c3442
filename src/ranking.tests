// What each row counts, and where it stands. Which phrases are proposed is in proposals.tests.
import ./helpers { talk_of }
import ./pace { Pace }
import ./phrases
import ./proposals { advise }
import ./shorts
import ./sittings { Sitting, printed, rows_for }

const two_phrases = "Active transport, for example. Active transport, for example. For example."

// The talk's rows, once the one that has the short form `was` has `short` in its place.
fn rows_after(transcript: Str, was: Str, short: Str) -> List<Text> {
  talk = talk_of(transcript)
  var rows = advise(talk, Book.new(), Pace.new())
  edit changed = rows.first_where(row => row.entry.short == was) else panic("it's proposed")
  changed.entry = Entry.new(short, changed.entry.long)
  printed(reranked(rows, talk, Book.new()))
}

fn all_but(at: Int, rows: [Proposal], hers: Book) -> List<Entry> {
  hers.entries() + (rows[..at] + rows[at + 1..]).map(row => row.entry)
}

fn overlaps_any(talk: Talk, phrase: Str, book: Book) -> Bool {
  others = book.entries().flat_map(entry => talk.places(entry.long))
  talk.places(phrase)
    .any(span => others.any(other => span.start < other.end and other.start < span.end))
}

// The time and keys that each phrase would show as the next row, if it overlaps nothing in `book`.
fn rivals(talk: Talk, book: Book, pace: Pace) -> List<(Duration, Int)> {
  before = savings.keys_saved(talk, book)
  var found = List<(Duration, Int)>()
  for phrase in phrases.repeated(talk) {
    if overlaps_any(talk, phrase.text, book) { continue }
    var grown = copy book
    grown.add(shorts.invent(phrase.text, talk, book) else continue)
    keys = savings.keys_saved(talk, grown) - before
    found.push((pace.key_time(phrase.keys) * keys, keys))
  }

  found
}

// ## What a row counts

test "a word of a phrase is credited only with the places where it stands alone" {
  transcript = "cell membrane, ".repeat(4) + "membrane, membrane"
  expect rows_for(transcript) == ["cm = cell membrane, 4×, 44", "mbr = membrane, 6×, 10"]
}

test "a longer phrase is credited only with what it adds to her own list" {
  expect rows_for("the cell membrane, the cell membrane", [("cm", "cell membrane")])
    == ["tcm = the cell membrane, 2×, 6"]
}

test "wherever a row ends up, it counts just what it adds to those above" (sitting: Sitting) {
  talk = sitting.talk()
  var book = sitting.book()
  for row in advise(talk, book, sitting.pace()) {
    before = savings.keys_saved(talk, book)
    book.add(row.entry)
    expect savings.keys_saved(talk, book) - before == row.keys_saved
  }
}

// ## The order as the review opens

test "what costs her the most time comes first, though it has fewer keys" {
  transcript = "rhythm, rhythm, interesting, interesting"
  expect rows_for(transcript) == ["int = interesting, 2×, 16", "rhy = rhythm, 2×, 6"]

  var pace = Pace.new()
  pace.record("interesting", 1s)
  pace.record("rhythm", 8s)
  expect rows_for(transcript, pace: pace) == ["rhy = rhythm, 2×, 6", "int = interesting, 2×, 16"]
}

test "of two that save the same time, more keys come first, then fewer words, then the earlier" {
  var pace = Pace.new()
  pace.record("rhythm", 1800ms)
  pace.record("ribosomes", 450ms)
  pace.record("of", 1150ms)
  rows = advise(talk_of("rhythm, ribosomes, ".repeat(2)), Book.new(), pace)
  expect rows.map(row => (row.keys_saved, row.time_saved)) == [(12, 1500ms), (6, 1500ms)]

  expect rows_for("so long, organism, molecule, ".repeat(2))
    == ["org = organism, 2×, 10", "mlc = molecule, 2×, 10", "sl = so long, 2×, 10"]
}

test "a phrase whose initials are an everyday word is ranked by the short form that it gets" {
  expect rows_for(two_phrases) == ["fe = for example, 3×, 27", "atr = active transport, 2×, 26"]
  expect rows_for("in the, ".repeat(4) + "that, ".repeat(7))
    == ["th = that, 7×, 14", "ith = in the, 4×, 12"]
}

test "a phrase moves down if her list or the talk has its initials" {
  transcript = "Cell membrane, cell membrane. Glycolysis, glycolysis, glycolysis."
  expect rows_for(transcript) == ["cm = cell membrane, 2×, 22", "gly = glycolysis, 3×, 21"]

  moved: List<Text> = ["gly = glycolysis, 3×, 21", "cmb = cell membrane, 2×, 20"]
  expect rows_for(transcript, [("cm", "centimetre")]) == moved
  expect rows_for(transcript + " Five cm.") == moved
}

test "a phrase moves down if a row above takes its initials" {
  expect rows_for("cell membrane, cubic metre, ".repeat(3) + "organism, ".repeat(5))
    == ["cm = cell membrane, 3×, 33", "org = organism, 5×, 25", "cmt = cubic metre, 3×, 24"]
}

test "a word moves up if its short form has fewer letters than usual" {
  expect rows_for("rhythm, ".repeat(5) + "people, ".repeat(4))
    == ["pl = people, 4×, 16", "rhy = rhythm, 5×, 15"]
}

test "a phrase moves up if it spares her a Backspace" {
  expect rows_for("organism, organism, so long, so long", [("so", "someone")])
    == ["sl = so long, 2×, 12", "org = organism, 2×, 10"]
}

test "the last row of a full table goes to the phrase that saves more" {
  terms = "photosynthesis, respiration, chloroplast, glycolysis, nucleotide, ribosomes, "
    + "chromosome, fermentation, evolution, organism, homeostasis, "
  rows = rows_for(terms.repeat(6) + two_phrases)
  expect rows.size == 12 and rows[10..] == ["org = organism, 6×, 30", "fe = for example, 3×, 27"]
  expect not rows.any(row => row.contains("transport"))
}

test "a numbered short form that saves more goes above the longer ones that were made first" {
  transcript = "cold map, calm map, cute map, cool map, city map, cave map, ".repeat(2)
  expect rows_for(transcript)[2..6] == [
    "cma = cute map, 2×, 10",
    "cm2 = cave map, 2×, 10",
    "cmpp = cool map, 2×, 8",
    "cmap = city map, 2×, 8",
  ]
}

test "a row that saves more only because of the one above stays below it" {
  // Either one gives up her own abbreviation, and the first pays for that.
  expect rows_for("negative x, y squared, ".repeat(2), [("xy", "x, y")])
    == ["nx = negative x, 2×, 12", "ys = y squared, 2×, 14"]
}

test "no phrase that overlaps nothing would save more in a row's place" (sitting: Sitting) {
  (talk, pace) = (sitting.talk(), sitting.pace())
  var book = sitting.book()
  rows = advise(talk, book, pace)
  for row in rows {
    for rival in rivals(talk, book, pace) { expect rival <= (row.time_saved, row.keys_saved) }
    book.add(row.entry)
  }

  expect rows.size == 12 or rivals(talk, book, pace).is_empty()
}

test "a row that overlaps no other phrase saves no more than the row above" (sitting: Sitting) {
  talk = sitting.talk()
  rows = advise(talk, sitting.book(), sitting.pace())
  for at in 1..rows.size {
    var others = sitting.book()
    for other in rows[..at] + rows[at + 1..] { others.add(other.entry) }
    (above, row) = (rows[at - 1], rows[at])
    if overlaps_any(talk, row.entry.long, others) { continue }
    expect (row.time_saved, row.keys_saved) <= (above.time_saved, above.keys_saved)
  }
}

// ## After a change of short form

test "a row moves down with a longer short form, and up with a shorter one" {
  transcript = "cell membrane, glycolysis, organism, ".repeat(2)
  expect rows_after(transcript, "cm", "cellmem")
    == ["gly = glycolysis, 2×, 14", "cellmem = cell membrane, 2×, 12", "org = organism, 2×, 10"]
  expect rows_after(transcript, "org", "o")
    == ["cm = cell membrane, 2×, 22", "gly = glycolysis, 2×, 14", "o = organism, 2×, 14"]
  expect rows_after(transcript, "gly", "glycolysisss")
    == ["cm = cell membrane, 2×, 22", "org = organism, 2×, 10", "glycolysisss = glycolysis, 2×, 0"]
}

test "the rows that overlap a changed one are counted again" {
  transcript = "cell membrane, ".repeat(4) + "membrane, membrane, " + "organism, ".repeat(5)
  expect rows_after(transcript, "cm", "cmem")
    == ["cmem = cell membrane, 4×, 36", "org = organism, 5×, 25", "mbr = membrane, 6×, 10"]
  expect rows_after(transcript, "cm", "cellme")
    == ["mbr = membrane, 6×, 30", "org = organism, 5×, 25", "cellme = cell membrane, 4×, 8"]
  expect rows_after(transcript, "mbr", "m")
    == ["cm = cell membrane, 4×, 44", "org = organism, 5×, 25", "m = membrane, 6×, 14"]
}

test "rows that are ranked again with the same short forms come out as they were" (
  sitting: Sitting,
) {
  (talk, book) = (sitting.talk(), sitting.book())
  rows = advise(talk, book, sitting.pace())
  expect reranked(rows.reversed(), talk, book) == rows
}

type Letters = Int where 1 <= it <= 14
type Renames = List<(u8, Letters)> where it.size <= 4

test "whatever short forms she chooses, rows that overlap nothing stay in order" (
  sitting: Sitting,
  renames: Renames,
) {
  (talk, hers) = (sitting.talk(), sitting.book())
  var rows = advise(talk, hers, sitting.pace())
  if rows.is_empty() { return }
  for step, (pick, letters) in renames {
    at = pick % rows.size
    rows[at].entry = rows[at].entry.with_short("{"q".repeat(letters - 1)}{step}")
    rows = reranked(rows, talk, hers)
    for index, row in rows {
      var others = Book.new()
      for entry in all_but(index, rows, hers) { others.add(entry) }
      if overlaps_any(talk, row.entry.long, others) { continue }
      for above in rows[..index] { expect row.time_saved <= above.time_saved }
    }
  }
}
