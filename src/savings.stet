// How many keys a list of abbreviations saves on a talk. It's counted from one way of typing the
// whole talk, in which each character is typed by hand or comes from a single expansion.
part proofs/savings

import ./book { Book, Entry }
import ./talk { Talk, Word }
import ./words { is_word_char }

// Typing `short` in place of the talk's characters from `start` up to `end`. `undos_avoided` counts
// the words there that are also short forms, and `uncounted` any characters that aren't to count as
// saved.
pub data Use { start: Size, end: Size, short: Text, undos_avoided: Size, uncounted: Size = 0 }
  where start < end

// The key that ends the word is pressed either way, so it isn't counted.
pub fn Use.keys_saved(self) -> Int { @end - @start - @uncounted - @short.char_count() }

pub fn Use.gain(self) -> Int { @keys_saved() + @undos_avoided }

// `undos` counts the words that are typed by hand but are also short forms. Each costs a Backspace.
pub data Plan { uses: List<Use>, undos: Size }

pub fn Plan.keys_saved(self) -> Int { @uses.sum(use => use.keys_saved()) - @undos }

// The short form would be a whole word there, a key follows to expand it, and it gives the talk's
// own text, capitals aside.
pub spec fn works(use: Use, chars: [Char], book: Book) -> Bool {
  words.stands_alone(chars, use.start, use.end)
    and use.end < chars.size
    and book.long_forms.get(use.short) is some(long)
    and words.fold(chars[use.start..use.end]) == words.fold(long.char_list())
}

pub spec fn are_apart(uses: [Use]) -> Bool {
  every later in 0..uses.size {
    every earlier in 0..later { uses[earlier].end < uses[later].start }
  }
}

pub spec fn is_in_order(uses: [Use]) -> Bool {
  every later in 0..uses.size {
    every earlier in 0..later { uses[earlier].start <= uses[later].start }
  }
}

pub spec fn total_gain(uses: [Use]) -> Int {
  uses.sum(use => use.end - use.start - use.uncounted - use.short.char_count() + use.undos_avoided)
}

// Her list has the short form, and the search finds its phrase there.
spec fn is_possible(use: Use, talk: Talk, book: Book) -> Bool {
  book.long_forms.get(use.short) is some(long)
    and talk.places(long).has(words.Span { start: use.start, end: use.end })
    and use.undos_avoided == clashes_in(use.start, use.end, talk, book)
    and use.uncounted == 0
}

// The word is also one of her short forms, so it expands if she types it by hand.
spec fn is_clash(word: Word, talk: Talk, book: Book) -> Bool {
  book.long_forms.has(word.spelling(talk.chars))
}

spec fn clashes_in(start: Int, end: Int, talk: Talk, book: Book) -> Int {
  talk.words.count(word => is_clash(word, talk, book) and start <= word.span.start < end)
}

spec fn covers(use: Use, word: Word) -> Bool { use.start <= word.span.start < use.end }

// Returns the way of typing the talk that takes the fewest keys, without editing an expansion.
pub fn plan(talk: Talk, book: Book) -> Plan {
  claim every use in result.uses { works(use, talk.chars, book) }
  claim are_apart(result.uses)

  // There's a Backspace for each clash that's left to type by hand, and for nothing else.
  claim result.undos == talk.words.count(word => {
    is_clash(word, talk, book) and not result.uses.any(use => covers(use, word))
  })

  // No other choice among the places that are found would gain more.
  claim every use in result.uses { is_possible(use, talk, book) }
  claim every other: List<Use> {
    if are_apart(other) and every use in other { is_possible(use, talk, book) } {
      total_gain(other) <= total_gain(result.uses)
    }
  }

  claim result.keys_saved()
    == total_gain(result.uses) - talk.words.count(word => is_clash(word, talk, book))

  clashes = clash_starts(talk, book)
  var possible = List<Use>()
  for short, long in book.long_forms {
    invariant every use in possible { works(use, talk.chars, book) }
    invariant every use in possible { is_possible(use, talk, book) }
    invariant every use: Use {
      if is_possible(use, talk, book) and not _rest.has(use.short) { possible.has(use) }
    }

    invariant every use in possible {
      use.undos_avoided == clashes_in(use.start, use.end, talk, book)
    }

    possible.append(talk.places(long).map(span => {
      Use { start: span.start, end: span.end, short, undos_avoided: count_inside(span, clashes) }
    }))
  }

  possible.sort_by_int(use => use.start)
  uses = choose(possible)
  proof covered_once(uses, talk, book)
  Plan { uses, undos: clashes.size - uses.sum(use => use.undos_avoided) }
}

// Where each clash starts, in order.
fn clash_starts(talk: Talk, book: Book) -> List<Size> {
  claim result.is_sorted()
  claim result.size == talk.words.count(word => is_clash(word, talk, book))
  claim every span: words.Span {
    result.count(at => span.start <= at < span.end) == clashes_in(span.start, span.end, talk, book)
  }

  shorts = book.long_forms.keys()
  starts = shorts.flat_map(short => copy talk.starts_of(short))
  prove every span: words.Span {
    starts.count(at => span.start <= at < span.end) == clashes_in(span.start, span.end, talk, book)
  } by {
    found_once_each(starts, shorts, talk, book, span.start, span.end)
  }

  starts.sorted()
}

// However its phrases overlap, a list never saves more keys than the talk has.
pub fn keys_saved(talk: Talk, book: Book) -> Int {
  claim result <= talk.chars.size

  best = plan(talk, book)
  proof fit_in_talk(best.uses, talk.chars.size)
  best.keys_saved()
}

// Once she has adopted these entries, in any order, her list saves this many more keys.
pub spec fn would_add(entries: [Entry], keys: Int, talk: Talk, book: Book) -> Bool {
  opaque
  every grown: Book {
    if grown.extends(book, entries)
        and keys_saved(talk, book) returns before
        and keys_saved(talk, grown) returns after {
      keys == after - before
    }
  }
}

// One list that has these entries settles it for all of them.
pub proof fn counted_once(entries: [Entry], keys: Int, talk: Talk, book: Book, grown: Book) {
  require grown.extends(book, entries)
  require if keys_saved(talk, book) returns before {
    keys_saved(talk, grown) returns _ and keys == keys_saved(talk, grown) - before
  }

  claim would_add(entries, keys, talk, book)

  prove every other: Book {
    if other.extends(book, entries)
        and keys_saved(talk, grown) returns _
        and keys_saved(talk, other) returns total {
      total == keys_saved(talk, grown)
    }
  } by {
    order_is_ignored(talk, other, grown)
  }
}

fn count_inside(span: words.Span, positions: [Size]) -> Int {
  proved require positions.is_sorted()
  claim result == positions.count(at => span.start <= at < span.end)

  positions.partition_point(at => at < span.end) - positions.partition_point(at => at < span.start)
}

// Picks the uses that gain the most without overlapping, from ones that are in order of their
// start.
pub fn choose(possible: [Use]) -> List<Use> {
  proved require is_in_order(possible)
  claim are_apart(result) and every use in result { possible.has(use) }
  claim every other: List<Use> {
    if are_apart(other) and every use in other { possible.has(use) } {
      total_gain(other) <= total_gain(result)
    }
  }

  // `best[i]` is the most that can be gained from `possible[i..]`.
  var best = List.filled(possible.size + 1, 0)
  for i, use in reverse possible {
    invariant is_table(best, possible, i)

    next = possible.partition_point(other => other.start <= use.end)
    best[i] = max(best[i + 1], use.gain() + best[next])
  }

  prove every other: List<Use> {
    if are_apart(other) and every use in other { possible.has(use) } {
      total_gain(other) <= best[0]
    }
  } by {
    none_gains_more(best, possible, 0, other)
  }

  var chosen = List<Use>(), free_from = 0
  spec var resume_at = 0
  for i, use in possible {
    invariant every taken in chosen { taken.end < free_from and possible.has(taken) }
    invariant 0 <= resume_at <= possible.size
    invariant every k, other in possible { (k < resume_at) == (other.start < free_from) }
    invariant total_gain(chosen) + best[max(i, resume_at)] == best[0]

    if use.start >= free_from and best[i] > best[i + 1] {
      chosen.push(use)
      free_from = use.end + 1
      spec resume_at = first_after(use, possible)
    }
  }

  chosen
}
