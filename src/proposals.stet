// Chooses the abbreviations that would save the trainee the most time on a talk.
import ./book { Book, Entry }
import ./overlaps { Use }
import ./pace { Pace }
import ./phrases
import ./ranking { Proposal, Ranking, Subject, adds_up, are_sound, entries_of }
import ./savings
import ./shorts
import ./talk { Talk }
import ./words

// As many as she can learn in one sitting.
const max_proposals = 12

// `entry` is what the phrase would get as the next row, if it can have a short form at all.
data Candidate { subject: Subject, entry: Entry? }

pub fn advise(talk: Talk, book: Book, pace: Pace) -> List<Proposal> {
  // A short form is free: it isn't hers, a word of the talk, or another proposal's.
  claim every proposal in result {
    not book.has(proposal.entry.short) and not talk.says(proposal.entry.short)
  }

  claim every later in 0..result.size {
    every earlier in 0..later { result[earlier].entry.short != result[later].entry.short }
  }

  // No number that she types can turn into something else because of a proposal.
  claim every proposal in result { not shorts.begins_with_digit(proposal.entry.short) }

  // Each saves something, and together they claim just what adopting them all would save.
  claim every proposal in result { proposal.keys_saved > 0 }
  claim if book.plus(entries_of(result)) returns grown
      and savings.keys_saved(talk, book) returns before
      and savings.keys_saved(talk, grown) returns after {
    result.sum(proposal => proposal.keys_saved) == after - before
  }

  // So do the first few, however many, which is to say that each counts what it adds to those
  // above.
  claim every count in 0..=result.size { adds_up(result[..count], talk, book) }

  choose_rows(candidates_in(talk, book, pace), talk, book)
}

fn choose_rows(take offered: List<Candidate>, talk: Talk, book: Book) -> List<Proposal> {
  proved require every candidate in offered { may_be_proposed(candidate.entry, talk, book) }
  claim are_sound(result, talk, book)
  claim every proposal in result { proposal.keys_saved > 0 }
  claim every proposal in result { not shorts.begins_with_digit(proposal.entry.short) }

  var candidates = offered, chosen = Ranking.new(talk, book)
  while chosen.rows.size < max_proposals {
    invariant every candidate in candidates { may_be_proposed(candidate.entry, talk, chosen.grown) }
    invariant every proposal in chosen.rows { proposal.keys_saved > 0 }
    invariant every proposal in chosen.rows { not shorts.begins_with_digit(proposal.entry.short) }

    // An estimate picks the phrase, but what's claimed for it is counted over the whole talk.
    // If the count finds nothing, she loses that one proposal and not her whole review.
    index = most_promising(candidates, chosen.plan.uses) else break
    best = candidates.remove(index)
    entry = best.entry else panic("only a short form can save keys")
    next = chosen.plus(Frozen.of(best.subject), entry, talk, book)
    if next.rows[chosen.rows.size].keys_saved <= 0 { continue }

    chosen = next
    replace_taken(edit candidates, talk, chosen.grown)
  }

  ranking.in_order(chosen.rows, talk, book)
}

// Its short form isn't hers or a word of the talk, and couldn't be taken for a number.
spec fn may_be_proposed(entry: Entry?, talk: Talk, book: Book) -> Bool {
  if entry is some(made) {
    not book.has(made.short)
      and not talk.says(made.short)
      and not shorts.begins_with_digit(made.short)
  }
}

// The repeated phrases that she doesn't have yet.
fn candidates_in(talk: Talk, book: Book, pace: Pace) -> List<Candidate> {
  claim every candidate in result { may_be_proposed(candidate.entry, talk, book) }

  known = Set.of(book.entries().map(entry => words.fold(entry.long.char_list())))
  var candidates = List<Candidate>()
  for phrase in take phrases.repeated(talk) {
    spelling = words.fold(phrase.text.char_list())
    if known.has(spelling) { continue }
    entry = shorts.invent(phrase.text, talk, book)
    undos = spelling.words().filter(word => book.has(word)).size
    key_time = pace.key_time(phrase.keys)
    subject = Subject { phrase, undos, key_time, found_at: candidates.size }
    candidates.push(Candidate { subject, entry })
  }

  candidates
}

// A phrase whose short form has just gone to a row gets another.
fn replace_taken(edit candidates: [Candidate], talk: Talk, book: Book) {
  for edit candidate in candidates {
    if candidate.entry is some(entry) and book.has(entry.short) {
      candidate.entry = shorts.invent(candidate.subject.phrase.text, talk, book)
    }
  }
}

// Returns the index of the next row's candidate, or none if none has an estimate.
fn most_promising(candidates: [Candidate], uses: [Use]) -> Int? {
  claim if result is some(index) {
    0 <= index < candidates.size and candidates[index].entry is not none
  }

  var best: Int? = none, most = (0s, 0, 0)
  for index, candidate in candidates {
    promise = candidate.subject.promise(estimate(candidate, uses) else continue)
    if best is none or promise > most { (best, most) = (index, promise) }
  }

  best
}

// The keys that its short form would save, less those that the uses it displaces are saving now.
// That's exact if it displaces none. It's none unless the short form would help in two places.
fn estimate(candidate: Candidate, uses: [Use]) -> Int? {
  found = ranking.gains(candidate.subject, try candidate.entry, uses)
  if found.size >= 2 { found.sum() } else { none }
}
