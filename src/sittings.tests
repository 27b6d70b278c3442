// What the tests of proposals.stet and ranking.stet share: a way to print rows, and generated
// reviews.
import ./book { Book, Entry }
import ./helpers { book_of, book_skipping_taken, talk_of }
import ./pace { Pace }
import ./proposals
import ./ranking { Proposal }
import ./talk { Talk }

// Each row's entry, the times that it's said and the keys that it saves.
pub fn printed(rows: [Proposal]) -> List<Text> {
  rows.map(row => "{row.entry.short} = {row.entry.long}, {row.times_said}×, {row.keys_saved}")
}

pub fn rows_for(transcript: Str, pairs: [(Str, Str)] = [], pace: Pace = Pace.new()) -> List<Text> {
  printed(proposals.advise(talk_of(transcript), book_of(pairs), pace))
}

// Many of these save about the same. Some share initials or words, or have them as a word, and
// the maps use up their short forms of letters.
pub table Term     | text: Str {
  cell_membrane    | "cell membrane"
  cubic_metre      | "cubic metre"
  membrane         | "membrane"
  active_transport | "active transport"
  for_example      | "for example"
  so_long          | "so long"
  cm               | "cm"
  that             | "that"
  people           | "people"
  rhythm           | "rhythm"
  organism         | "organism"
  organelle        | "organelle"
  glycolysis       | "glycolysis"
  ribosomes        | "ribosomes"
  evolution        | "evolution"
  chromosome       | "chromosome"
  nucleotide       | "nucleotide"
  coastal_map      | "coastal map"
  curious_map      | "curious map"
  colored_map      | "colored map"
  central_map      | "central map"
  crooked_map      | "crooked map"
  compact_map      | "compact map"
}

pub table Taken {
  cm
  fe
  org
  so
  that
}

pub type Times = Int where 0 <= it <= 5
pub type Skipped = Int where 0 <= it <= 23
pub type Tenths = Int where 0 <= it <= 40

// A talk, her list, and the terms that she has typed. The talk skips the first few terms, so that
// the table isn't always full.
pub data Sitting {
  times: [Times; 23],
  skipped: Skipped,
  hers: List<(Taken, Term?)>,
  typed: List<(Term, Tenths)>,
}

pub fn Sitting.talk(self) -> Talk {
  // Drawn numbers lean toward 0, which here is twice, so that most terms are repeated.
  var transcript = "Well, "
  for index, term in Term.all {
    if index < @skipped { continue }

    transcript.add("{term.text}, ".repeat((@times[index] + 2) % 6))
  }

  talk_of(transcript)
}

pub fn Sitting.book(self) -> Book {
  book_skipping_taken(@hers.map(((short, term)) => Entry.new(short.name, term?.text else "unsaid")))
}

pub fn Sitting.pace(self) -> Pace {
  var pace = Pace.new()
  for (term, tenths) in @typed {
    for word in term.text.words() { pace.record(word, 100ms * tenths) }
  }

  pace
}
