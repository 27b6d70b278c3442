// Chooses the abbreviations that would save the trainee the most time on a talk.
import ./book { Book, Entry }
import ./pace { Pace }
import ./phrases { Phrase }
import ./savings { Use }
import ./shorts
import ./talk { Talk }
import ./words { Span }

// As many as she can learn in one sitting.
const max_proposals = 12

// The savings are on top of her own list and the proposals before this one.
pub data Proposal { entry: Entry, times_said: Size, keys_saved: Int, time_saved: Duration }

// `book` is her list as it would be with all of the proposals.
pub data Advice { proposals: List<Proposal>, book: Book }

pub fn advise(talk: Talk, book: Book, pace: Pace) -> Advice {
  spec proposed = result.proposals

  // A short form is new: it isn't hers, a word of the talk, or another proposal's.
  claim every proposal in proposed {
    not book.has(proposal.entry.short)
      and every word in talk.words { word.key != proposal.entry.short }
  }

  claim every later in 0..proposed.size {
    every earlier in 0..later { proposed[earlier].entry.short != proposed[later].entry.short }
  }

  // Each saves something, and together they claim just what adopting them all would save.
  claim every proposal in proposed { proposal.keys_saved > 0 }
  claim proposed.sum(proposal => proposal.keys_saved)
    == savings.keys_saved(talk, result.book) - savings.keys_saved(talk, book)
  claim is_extended(result.book, book, proposed)

  known = Set.of(book.entries().map(entry => words.fold(entry.long.char_list())))
  candidates =
    phrases.repeated(talk).filter(phrase => not known.has(words.fold(phrase.text.char_list())))

  var proposals = List<Proposal>(), grown = book, plan = savings.plan(talk, book)
  while proposals.size < max_proposals {
    invariant is_extended(grown, book, proposals)
    invariant every proposal in proposals { not book.has(proposal.entry.short) }
    invariant plan.keys_saved() == savings.keys_saved(talk, grown)
    invariant proposals.sum(proposal => proposal.keys_saved)
      == plan.keys_saved() - savings.keys_saved(talk, book)

    // An estimate picks the phrase, but what's claimed for it is counted over the whole talk.
    (phrase, entry) = most_promising(candidates, talk, grown, plan.uses, pace) else break
    var next = grown
    next.add(entry) catch _ { panic("an invented short form is free") }
    next_plan = savings.plan(talk, next)
    keys_saved = next_plan.keys_saved() - plan.keys_saved()
    if keys_saved <= 0 { panic("an estimate is never more than the real saving") }

    time_saved = pace.key_time(phrase.keys) * keys_saved
    proposals.push(Proposal { entry, times_said: phrase.spans.size, keys_saved, time_saved })
    (grown, plan) = (next, next_plan)
  }

  Advice { proposals, book: grown }
}

// `grown` has the entries of `book`, the proposed ones, and no others.
spec fn is_extended(grown: Book, book: Book, proposals: [Proposal]) -> Bool {
  grown.long_forms.size == book.long_forms.size + proposals.size
    and (every short, long in book.long_forms { grown.long_forms.get(short) == long })
    and every proposal in proposals {
      grown.long_forms.get(proposal.entry.short) == proposal.entry.long
    }
}

fn most_promising(
  candidates: [Phrase],
  talk: Talk,
  book: Book,
  uses: [Use],
  pace: Pace,
) -> (Phrase, Entry)? {
  claim if result is some((_, entry)) {
    not book.has(entry.short) and every word in talk.words { word.key != entry.short }
  }

  var ranked = List<(Duration, Int, Size)>()
  for index, phrase in candidates {
    if estimate(phrase, shorts.usual_size(phrase.text.char_list()), uses) is some(keys) {
      ranked.push((pace.key_time(phrase.keys) * keys, keys, index))
    }
  }

  ranked.sort_by(((time, keys, _)) => (-time, -keys))
  for (_, _, index) in ranked {
    phrase = candidates[index]
    entry = shorts.invent(phrase.text, talk, book) else continue
    if estimate(phrase, entry.short.char_count(), uses) is not none { return (phrase, entry) }
  }

  none
}

// The keys that a short form for the phrase would save, less those that the uses it displaces are
// saving now. It's none unless that would help in two places.
fn estimate(phrase: Phrase, short_size: Int, uses: [Use]) -> Int? {
  gains = phrase.spans
    .map(span => span.end - span.start - short_size - displaced(span, uses))
    .filter(gain => gain > 0)
  if gains.size >= 2 { gains.sum() } else { none }
}

fn displaced(span: Span, uses: [Use]) -> Int {
  first = uses.partition_point(use => use.end < span.start)
  end = uses.partition_point(use => use.start <= span.end)
  uses[first..end].sum(use => use.gain())
}
