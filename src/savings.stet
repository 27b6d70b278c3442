// How many keys a list of abbreviations saves on a talk. It's counted from one way of typing the
// whole talk, in which each character is typed by hand or comes from a single expansion.
part proofs/savings

import ./book { Book, Entry }
import ./overlaps { Use, are_apart, total_gain }
import ./talk { Talk, Word }
import ./words { Span }

// `undos` counts the words that are typed by hand but are also short forms. Each costs a Backspace.
pub data Plan { uses: List<Use>, undos: Size }

pub fn Plan.keys_saved(self) -> Int { @uses.sum(use => chars_saved(use)) - @undos }

// The key that ends the word is pressed either way, so it isn't counted.
fn chars_saved(use: Use) -> Int { use.end - use.start - use.short.char_count() }

// Her list has the short form, and the search finds its phrase there. It gains the characters
// that she doesn't type, and the Backspace for each clash among them.
spec fn is_possible(use: Use, talk: Talk, book: Book) -> Bool {
  book.long_forms.get(use.short) is some(long)
    and talk.places(long).has(Span { start: use.start, end: use.end })
    and use.gain == gain_of(use, talk, book)
}

spec fn gain_of(use: Use, talk: Talk, book: Book) -> Int {
  use.end - use.start - use.short.char_count() + clashes_in(use.start, use.end, talk, book)
}

// The word is also one of her short forms, so it expands if she types it by hand.
spec fn is_clash(word: Word, talk: Talk, book: Book) -> Bool {
  book.long_forms.has(word.spelling(talk.chars))
}

spec fn clashes_in(start: Int, end: Int, talk: Talk, book: Book) -> Int {
  talk.words.count(word => is_clash(word, talk, book) and start <= word.span.start < end)
}

spec fn covers(use: Use, word: Word) -> Bool { use.start <= word.span.start < use.end }

// Returns the way of typing the talk that takes the fewest keys, without editing an expansion.
pub fn plan(talk: Talk, book: Book) -> Plan {
  claim every use in result.uses { use.works(talk.chars, book) }
  claim are_apart(result.uses)

  // There's a Backspace for each clash that's left to type by hand, and for nothing else.
  claim result.undos == talk.words.count(word => {
    is_clash(word, talk, book) and not result.uses.any(use => covers(use, word))
  })

  // No other choice among the places that are found would gain more.
  claim every use in result.uses { is_possible(use, talk, book) }
  claim every other: List<Use> {
    if are_apart(other) and every use in other { is_possible(use, talk, book) } {
      total_gain(other) <= total_gain(result.uses)
    }
  }

  claim result.keys_saved()
    == total_gain(result.uses) - talk.words.count(word => is_clash(word, talk, book))

  clashes = clash_starts(talk, book)
  var possible = List<Use>()
  for short, long in book.long_forms {
    invariant every use in possible { use.works(talk.chars, book) }
    invariant every use in possible { is_possible(use, talk, book) }
    invariant every use: Use {
      if is_possible(use, talk, book) and not _rest.has(use.short) { possible.has(use) }
    }

    invariant every use in possible { use.gain == gain_of(use, talk, book) }

    possible.append(talk.places(long).map(span => {
      gain = span.end - span.start - short.char_count() + count_inside(span, clashes)
      Use { start: span.start, end: span.end, short, gain }
    }))
  }

  possible.sort_by_int(use => use.start)
  uses = overlaps.choose(possible)
  proof covered_once(uses, talk, book)
  Plan { uses, undos: clashes.size - uses.sum(use => use.gain - chars_saved(use)) }
}

// Where each clash starts, in order.
fn clash_starts(talk: Talk, book: Book) -> List<Size> {
  claim result.is_sorted()
  claim result.size == talk.words.count(word => is_clash(word, talk, book))
  claim every span: Span {
    result.count(at => span.start <= at < span.end) == clashes_in(span.start, span.end, talk, book)
  }

  shorts = book.long_forms.keys()
  starts = shorts.flat_map(short => copy talk.starts_of(short))
  prove every span: Span {
    starts.count(at => span.start <= at < span.end) == clashes_in(span.start, span.end, talk, book)
  } by {
    found_once_each(starts, shorts, talk, book, span.start, span.end)
  }

  starts.sorted()
}

// However its phrases overlap, a list never saves more keys than the talk has.
pub fn keys_saved(talk: Talk, book: Book) -> Int {
  claim result <= talk.chars.size

  best = plan(talk, book)
  proof fit_in_talk(best.uses, talk.chars.size)
  best.keys_saved()
}

// Once she has adopted these entries, in any order, her list saves this many more keys.
pub spec fn would_add(entries: [Entry], keys: Int, talk: Talk, book: Book) -> Bool {
  opaque
  every grown: Book {
    if grown.extends(book, entries)
        and keys_saved(talk, book) returns before
        and keys_saved(talk, grown) returns after {
      keys == after - before
    }
  }
}

// One list that has these entries settles it for all of them.
pub proof fn counted_once(entries: [Entry], keys: Int, talk: Talk, book: Book, grown: Book) {
  require grown.extends(book, entries)
  require if keys_saved(talk, book) returns before {
    keys_saved(talk, grown) returns _ and keys == keys_saved(talk, grown) - before
  }

  claim would_add(entries, keys, talk, book)

  prove every other: Book {
    if other.extends(book, entries)
        and keys_saved(talk, grown) returns _
        and keys_saved(talk, other) returns total {
      total == keys_saved(talk, grown)
    }
  } by {
    order_is_ignored(talk, other, grown)
  }
}

fn count_inside(span: Span, positions: [Size]) -> Int {
  proved require positions.is_sorted()
  claim result == positions.count(at => span.start <= at < span.end)

  positions.partition_point(at => at < span.end) - positions.partition_point(at => at < span.start)
}
