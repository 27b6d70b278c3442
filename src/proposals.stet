// Chooses the abbreviations that would save the trainee the most time on a talk.
part proofs/proposals

import ./book { Book, Entry }
import ./pace { Pace }
import ./phrases { Phrase }
import ./savings { Use }
import ./shorts
import ./talk { Talk }
import ./words { Span }

// As many as she can learn in one sitting.
const max_proposals = 12

// What a phrase is ranked by, whichever short form it has. `undos` counts its words that are also
// her short forms, each of which costs a Backspace by hand. `found_at` settles ties.
pub data Subject { phrase: Phrase, undos: Int, key_time: Duration, found_at: Size }

// The savings are on top of her own list and the proposals before this one.
pub data Proposal {
  subject: Frozen<Subject>,
  entry: Entry,
  times_said: Size,
  keys_saved: Int,
  time_saved: Duration,
}

// `book` is her list as it would be with all of the proposals.
pub data Advice { proposals: List<Proposal>, book: Book }

// `entry` is what the phrase would get as the next row, if it can have a short form at all.
data Candidate { subject: Subject, entry: Entry? }

pub fn advise(talk: Talk, book: Book, pace: Pace) -> Advice {
  spec proposed = result.proposals

  // A short form is new: it isn't hers, a word of the talk, or another proposal's.
  claim every proposal in proposed {
    not book.has(proposal.entry.short) and not talk.says(proposal.entry.short)
  }

  claim every later in 0..proposed.size {
    every earlier in 0..later { proposed[earlier].entry.short != proposed[later].entry.short }
  }

  // No number that she types can turn into something else because of a proposal.
  claim every proposal in proposed { not shorts.begins_with_digit(proposal.entry.short) }

  // Each saves something, and together they claim just what adopting them all would save.
  claim every proposal in proposed { proposal.keys_saved > 0 }
  claim proposed.sum(proposal => proposal.keys_saved)
    == savings.keys_saved(talk, result.book) - savings.keys_saved(talk, book)
  claim result.book.extends(book, entries_of(proposed))

  // So do the first few, however many, which is to say that each counts what it adds to those
  // above.
  claim every count in 0..=proposed.size { adds_up(proposed[..count], talk, book) }

  choose_rows(candidates_in(talk, book, pace), talk, book)
}

pub spec fn entries_of(rows: [Proposal]) -> [Entry] { rows.map(row => row.entry) }

pub spec fn adds_up(rows: [Proposal], talk: Talk, book: Book) -> Bool {
  savings.would_add(entries_of(rows), rows.sum(row => row.keys_saved), talk, book)
}

// No short form is a word of the talk, hers, or another row's.
pub spec fn are_new(rows: [Proposal], talk: Talk, book: Book) -> Bool {
  (every row in rows { not talk.says(row.entry.short) }) and book.has_room_for(entries_of(rows))
}

// What holds of the rows, whether their short forms were proposed or she chose them.
pub spec fn are_sound(rows: [Proposal], talk: Talk, book: Book) -> Bool {
  are_new(rows, talk, book) and every count in 0..=rows.size { adds_up(rows[..count], talk, book) }
}

fn choose_rows(take offered: List<Candidate>, talk: Talk, book: Book) -> Advice {
  proved require every candidate in offered { is_new(candidate.entry, talk, book) }
  claim are_sound(result.proposals, talk, book)
  claim every proposal in result.proposals { proposal.keys_saved > 0 }
  claim every proposal in result.proposals { not shorts.begins_with_digit(proposal.entry.short) }
  claim result.book.extends(book, entries_of(result.proposals))
  claim result.proposals.sum(proposal => proposal.keys_saved)
    == savings.keys_saved(talk, result.book) - savings.keys_saved(talk, book)

  var candidates = offered
  var proposals = List<Proposal>(), grown = book, plan = savings.plan(talk, book)
  proof savings.counted_once([], 0, talk, book, book)
  while proposals.size < max_proposals {
    invariant grown.extends(book, entries_of(proposals))
    invariant every candidate in candidates { is_new(candidate.entry, talk, grown) }
    invariant are_sound(proposals, talk, book)
    invariant every proposal in proposals { not shorts.begins_with_digit(proposal.entry.short) }
    invariant plan.keys_saved() == savings.keys_saved(talk, grown)
    invariant proposals.sum(proposal => proposal.keys_saved)
      == plan.keys_saved() - savings.keys_saved(talk, book)

    // An estimate picks the phrase, but what's claimed for it is counted over the whole talk.
    // If the count finds nothing, she loses that one proposal and not her whole review.
    index = most_promising(candidates, plan.uses) else break
    best = candidates.remove(index)
    entry = best.entry else panic("only a short form can save keys")
    next = grown.plus([entry])
    next_plan = savings.plan(talk, next)
    keys_saved = next_plan.keys_saved() - plan.keys_saved()
    if keys_saved <= 0 { continue }

    spec above = proposals
    proposals.push(row_for(Frozen.of(best.subject), entry, keys_saved))
    prove entries_of(proposals) == entries_of(above) + [entry]
    proof savings.counted_once(
      entries_of(proposals),
      proposals.sum(row => row.keys_saved),
      talk,
      book,
      next,
    )
    (grown, plan) = (next, next_plan)
    replace_taken(edit candidates, talk, grown)
  }

  Advice { proposals: in_order(proposals, talk, book), book: grown }
}

// Counts these rows and puts them in order again, as `advise` does, but keeps every one of them.
pub fn reranked(rows: [Proposal], talk: Talk, book: Book) -> List<Proposal> {
  proved require are_new(rows, talk, book)
  claim are_sound(result, talk, book)
  claim is_permutation(entries_of(result), entries_of(rows))

  var waiting = copy rows, ranked = List<Proposal>(), grown = book, plan = savings.plan(talk, book)
  proof savings.counted_once([], 0, talk, book, book)
  while waiting.find_max_by(row => promise(row, plan.uses)) is some(index) {
    invariant is_permutation(entries_of(ranked) + entries_of(waiting), entries_of(rows))
    invariant grown.extends(book, entries_of(ranked))
    invariant are_new(waiting, talk, grown)
    invariant are_sound(ranked, talk, book)
    invariant ranked.sum(row => row.keys_saved)
      == plan.keys_saved() - savings.keys_saved(talk, book)

    best = waiting.remove(index)
    next = grown.plus([best.entry])
    next_plan = savings.plan(talk, next)
    spec above = ranked
    ranked.push(row_for(best.subject, best.entry, next_plan.keys_saved() - plan.keys_saved()))
    prove entries_of(ranked) == entries_of(above) + [best.entry]
    proof savings.counted_once(
      entries_of(ranked),
      ranked.sum(row => row.keys_saved),
      talk,
      book,
      next,
    )
    (grown, plan) = (next, next_plan)
  }

  in_order(ranked, talk, book)
}

fn row_for(subject: Frozen<Subject>, entry: Entry, keys_saved: Int) -> Proposal {
  time_saved = subject.key_time * keys_saved
  Proposal { subject, entry, times_said: subject.phrase.spans.size, keys_saved, time_saved }
}

// The row with the most of this goes next, which is how `most_promising` picks too.
fn promise(row: Proposal, uses: [Use]) -> (Duration, Int, Int) {
  keys = gains(row.subject.value, row.entry, uses).sum()
  (row.subject.key_time * keys, keys, -row.subject.found_at)
}

// A row can turn out to save more than those that were chosen before it. They may have left it a
// numbered short form that's shorter than theirs, or its estimate may have been low. It moves up
// past each one that saves less, so long as that doesn't change what the two of them save.
fn in_order(take chosen: List<Proposal>, talk: Talk, book: Book) -> List<Proposal> {
  proved require are_sound(chosen, talk, book)
  claim is_permutation(result, old chosen) and are_sound(result, talk, book)

  var rows = chosen
  for next in 1..rows.size {
    invariant is_permutation(rows, old chosen) and are_sound(rows, talk, book)

    for at in reverse 1..=next {
      (above, row) = (rows[at - 1], rows[at])
      if (row.time_saved, row.keys_saved) <= (above.time_saved, above.keys_saved) { break }
      if not saves_as_much_after(rows[..at - 1], row, talk, book) { break }
      spec before = rows
      rows.swap(at - 1, at)
      proof still_sound(before, rows, at, talk, book)
    }
  }

  rows
}

fn saves_as_much_after(above: [Proposal], row: Proposal, talk: Talk, book: Book) -> Bool {
  proved require book.has_room_for(entries_of(above + [row])) and adds_up(above, talk, book)
  claim if result { adds_up(above + [row], talk, book) }

  before = book.plus(above.map(proposal => proposal.entry))
  after = before.plus([row.entry])
  is_same = savings.keys_saved(talk, after) - savings.keys_saved(talk, before) == row.keys_saved
  prove entries_of(above + [row]) == entries_of(above) + [row.entry]
  prove if is_same { adds_up(above + [row], talk, book) } by {
    savings.counted_once(
      entries_of(above + [row]),
      (above + [row]).sum(each_row => each_row.keys_saved),
      talk,
      book,
      after,
    )
  }

  is_same
}

spec fn is_new(entry: Entry?, talk: Talk, book: Book) -> Bool {
  if entry is some(made) {
    not book.has(made.short)
      and not talk.says(made.short)
      and not shorts.begins_with_digit(made.short)
  }
}

// The repeated phrases that she doesn't have yet.
fn candidates_in(talk: Talk, book: Book, pace: Pace) -> List<Candidate> {
  claim every candidate in result { is_new(candidate.entry, talk, book) }

  known = Set.of(book.entries().map(entry => words.fold(entry.long.char_list())))
  var candidates = List<Candidate>()
  for phrase in take phrases.repeated(talk) {
    spelling = words.fold(phrase.text.char_list())
    if known.has(spelling) { continue }
    entry = shorts.invent(phrase.text, talk, book)
    undos = spelling.words().filter(word => book.has(word)).size
    key_time = pace.key_time(phrase.keys)
    subject = Subject { phrase, undos, key_time, found_at: candidates.size }
    candidates.push(Candidate { subject, entry })
  }

  candidates
}

// A phrase whose short form has just gone to a row gets another.
fn replace_taken(edit candidates: [Candidate], talk: Talk, book: Book) {
  for edit candidate in candidates {
    if candidate.entry is some(entry) and book.has(entry.short) {
      candidate.entry = shorts.invent(candidate.subject.phrase.text, talk, book)
    }
  }
}

// Returns the index of the first one that would save the most time, and then the most keys.
fn most_promising(candidates: [Candidate], uses: [Use]) -> Int? {
  claim if result is some(index) {
    0 <= index < candidates.size and candidates[index].entry is not none
  }

  var best: Int? = none, most = (0s, 0)
  for index, candidate in candidates {
    keys = estimate(candidate, uses) else continue
    worth = (candidate.subject.key_time * keys, keys)
    if best is none or worth > most { (best, most) = (index, worth) }
  }

  best
}

// The keys that its short form would save, less those that the uses it displaces are saving now.
// That's exact if it displaces none. It's none unless the short form would help in two places.
fn estimate(candidate: Candidate, uses: [Use]) -> Int? {
  found = gains(candidate.subject, try candidate.entry, uses)
  if found.size >= 2 { found.sum() } else { none }
}

// The estimate for each place where the short form would help.
fn gains(subject: Subject, entry: Entry, uses: [Use]) -> List<Int> {
  short_size = entry.short.char_count()
  subject.phrase.spans
    .map(span => span.end - span.start - short_size + subject.undos - displaced(span, uses))
    .filter(gain => gain > 0)
}

fn displaced(span: Span, uses: [Use]) -> Int {
  first = uses.partition_point(use => use.end < span.start)
  end = uses.partition_point(use => use.start <= span.end)
  uses[first..end].sum(use => use.gain())
}
