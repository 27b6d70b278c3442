// Counts what each row of the review saves, and puts the rows in order. It's the same when they're
// first chosen and after she has changed a short form.
part proofs/ranking

import ./book { Book, Entry }
import ./overlaps { Use }
import ./phrases { Phrase }
import ./savings { Plan }
import ./talk { Talk }
import ./words { Span }

// What a phrase is ranked by, whichever short form it has. `undos` counts its words that are also
// her short forms, each of which costs a Backspace by hand. `found_at` settles ties.
pub data Subject { phrase: Phrase, undos: Int, key_time: Duration, found_at: Size }

// The savings are on top of her own list and the proposals before this one.
pub data Proposal {
  subject: Frozen<Subject>,
  entry: Entry,
  times_said: Size,
  keys_saved: Int,
  time_saved: Duration,
}

pub spec fn entries_of(rows: [Proposal]) -> [Entry] { rows.map(row => row.entry) }

pub spec fn adds_up(rows: [Proposal], talk: Talk, book: Book) -> Bool {
  savings.would_add(entries_of(rows), rows.sum(row => row.keys_saved), talk, book)
}

// No short form is a word of the talk, hers, or another row's.
pub spec fn have_free_shorts(rows: [Proposal], talk: Talk, book: Book) -> Bool {
  (every row in rows { not talk.says(row.entry.short) }) and book.has_room_for(entries_of(rows))
}

// What holds of the rows, whether their short forms were proposed or she chose them.
pub spec fn are_sound(rows: [Proposal], talk: Talk, book: Book) -> Bool {
  have_free_shorts(rows, talk, book)
    and every count in 0..=rows.size { adds_up(rows[..count], talk, book) }
}

// The rows that have been counted so far. `grown` is her list as it would be with all of them, and
// `plan` is how she'd then type the talk.
pub type Ranking {
  pub readonly rows: List<Proposal>,
  pub readonly grown: Book,
  pub readonly plan: Plan,
}

// Each row is counted for this talk, on top of this list and the rows before it.
pub spec fn Ranking.is_counted_for(self, talk: Talk, book: Book) -> Bool {
  are_sound(@rows, talk, book)
    and @grown.extends(book, entries_of(@rows))
    and (if savings.keys_saved(talk, @grown) returns after { @plan.keys_saved() == after })
    and if savings.keys_saved(talk, book) returns before {
      @rows.sum(row => row.keys_saved) == @plan.keys_saved() - before
    }
}

pub fn Ranking.new(talk: Talk, book: Book) -> Ranking {
  claim result.is_counted_for(talk, book) and result.rows == [] and identical(result.grown, book)

  plan = savings.plan(talk, book)
  proof savings.counted_once([], 0, talk, book, book)
  Ranking { rows: [], grown: book, plan }
}

// The ranking with this as its next row, which is counted over the whole talk.
pub fn Ranking.plus(
  self,
  subject: Frozen<Subject>,
  entry: Entry,
  talk: Talk,
  book: Book,
) -> Ranking {
  proved require @is_counted_for(talk, book)
  proved require not @grown.has(entry.short) and not talk.says(entry.short)
  claim result.is_counted_for(talk, book) and result.grown.extends(@grown, [entry])
  claim result.rows.last() is some(row) and row.entry == entry and result.rows == @rows + [row]

  grown = @grown.plus([entry])
  plan = savings.plan(talk, grown)
  keys_saved = plan.keys_saved() - @plan.keys_saved()
  time_saved = subject.key_time * keys_saved
  var rows = copy @rows
  rows.push(Proposal {
    subject,
    entry,
    times_said: subject.phrase.spans.size,
    keys_saved,
    time_saved,
  })

  prove entries_of(rows) == entries_of(@rows) + [entry]
  proof savings.counted_once(entries_of(rows), rows.sum(row => row.keys_saved), talk, book, grown)
  Ranking { rows, grown, plan }
}

// The phrase with the most of this is the next row: the most time, then the most keys, and then
// the first that was found.
pub fn Subject.promise(self, keys: Int) -> (Duration, Int, Int) {
  (@key_time * keys, keys, -@found_at)
}

// The estimate for each place where the short form would help.
pub fn gains(subject: Subject, entry: Entry, uses: [Use]) -> List<Int> {
  short_size = entry.short.char_count()
  subject.phrase.spans
    .map(span => span.end - span.start - short_size + subject.undos - displaced(span, uses))
    .filter(gain => gain > 0)
}

fn displaced(span: Span, uses: [Use]) -> Int {
  first = uses.partition_point(use => use.end < span.start)
  end = uses.partition_point(use => use.start <= span.end)
  uses[first..end].sum(use => use.gain)
}

// Counts these rows and puts them in order again, and keeps every one of them.
pub fn reranked(rows: [Proposal], talk: Talk, book: Book) -> List<Proposal> {
  proved require have_free_shorts(rows, talk, book)
  claim are_sound(result, talk, book)
  claim is_permutation(entries_of(result), entries_of(rows))

  var waiting = copy rows, ranked = Ranking.new(talk, book)
  while waiting.find_max_by(row => row.promise(ranked.plan.uses)) is some(index) {
    invariant is_permutation(entries_of(ranked.rows) + entries_of(waiting), entries_of(rows))

    best = waiting.remove(index)
    ranked = ranked.plus(best.subject, best.entry, talk, book)
  }

  in_order(ranked.rows, talk, book)
}

fn Proposal.promise(self, uses: [Use]) -> (Duration, Int, Int) {
  @subject.promise(gains(@subject.value, @entry, uses).sum())
}

// A row can turn out to save more than those that were chosen before it. They may have left it a
// numbered short form that's shorter than theirs, or its estimate may have been low. It moves up
// past each one that saves less, so long as that doesn't change what the two of them save.
pub fn in_order(take chosen: List<Proposal>, talk: Talk, book: Book) -> List<Proposal> {
  proved require are_sound(chosen, talk, book)
  claim is_permutation(result, old chosen) and are_sound(result, talk, book)

  var rows = chosen
  for next in 1..rows.size {
    invariant is_permutation(rows, old chosen) and are_sound(rows, talk, book)

    for at in reverse 1..=next {
      (above, row) = (rows[at - 1], rows[at])
      if (row.time_saved, row.keys_saved) <= (above.time_saved, above.keys_saved) { break }
      if not saves_as_much_after(rows[..at - 1], row, talk, book) { break }
      spec before = rows
      rows.swap(at - 1, at)
      proof still_sound(before, rows, at, talk, book)
    }
  }

  rows
}

fn saves_as_much_after(above: [Proposal], row: Proposal, talk: Talk, book: Book) -> Bool {
  proved require book.has_room_for(entries_of(above + [row])) and adds_up(above, talk, book)
  claim if result { adds_up(above + [row], talk, book) }

  before = book.plus(above.map(proposal => proposal.entry))
  after = before.plus([row.entry])
  is_same = savings.keys_saved(talk, after) - savings.keys_saved(talk, before) == row.keys_saved
  prove entries_of(above + [row]) == entries_of(above) + [row.entry]
  prove if is_same { adds_up(above + [row], talk, book) } by {
    savings.counted_once(
      entries_of(above + [row]),
      (above + [row]).sum(each_row => each_row.keys_saved),
      talk,
      book,
      after,
    )
  }

  is_same
}
