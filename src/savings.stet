// How many keys a list of abbreviations saves on a talk. It's counted from one way of typing the
// whole talk, in which each character is typed by hand or comes from a single expansion.
part proofs/savings

import ./book { Book, Entry }
import ./talk { Talk, Word }
import ./words { is_word_char }

// Typing `short` in place of the talk's characters from `start` up to `end`. `undos_avoided` counts
// the words there that are also short forms, and `uncounted` any characters that aren't to count as
// saved.
pub data Use { start: Size, end: Size, short: Text, undos_avoided: Size, uncounted: Size = 0 }
  where start < end

// The key that ends the word is pressed either way, so it isn't counted.
pub fn Use.keys_saved(self) -> Int { @end - @start - @uncounted - @short.char_count() }

pub fn Use.gain(self) -> Int { @keys_saved() + @undos_avoided }

// `undos` counts the words that are typed by hand but are also short forms. Each costs a Backspace.
pub data Plan { uses: List<Use>, undos: Size }

pub fn Plan.keys_saved(self) -> Int { @uses.sum(use => use.keys_saved()) - @undos }

// The short form would be a whole word there, a key follows to expand it, and it gives the talk's
// own text, capitals aside.
pub spec fn works(use: Use, chars: [Char], book: Book) -> Bool {
  words.stands_alone(chars, use.start, use.end)
    and use.end < chars.size
    and book.long_forms.get(use.short) is some(long)
    and words.fold(chars[use.start..use.end]) == words.fold(long.char_list())
}

pub spec fn are_apart(uses: [Use]) -> Bool {
  every later in 0..uses.size {
    every earlier in 0..later { uses[earlier].end < uses[later].start }
  }
}

pub spec fn is_in_order(uses: [Use]) -> Bool {
  every later in 0..uses.size {
    every earlier in 0..later { uses[earlier].start <= uses[later].start }
  }
}

pub spec fn total_gain(uses: [Use]) -> Int {
  uses.sum(use => use.end - use.start - use.uncounted - use.short.char_count() + use.undos_avoided)
}

// Her list has the short form, and `places` finds its phrase there.
spec fn is_possible(use: Use, talk: Talk, book: Book) -> Bool {
  book.long_forms.get(use.short) is some(long)
    and places(talk, long).has(words.Span { start: use.start, end: use.end })
    and use.undos_avoided == clashes_in(use.start, use.end, talk, book)
    and use.uncounted == 0
}

// The word is also one of her short forms, so it expands if she types it by hand.
spec fn is_clash(word: Word, talk: Talk, book: Book) -> Bool {
  book.long_forms.has(word.spelling(talk.chars))
}

spec fn clashes_in(start: Int, end: Int, talk: Talk, book: Book) -> Int {
  talk.words.count(word => is_clash(word, talk, book) and start <= word.span.start < end)
}

spec fn covers(use: Use, word: Word) -> Bool { use.start <= word.span.start < use.end }

// Returns the way of typing the talk that takes the fewest keys, without editing an expansion.
pub fn plan(talk: Talk, book: Book) -> Plan {
  claim every use in result.uses { works(use, talk.chars, book) }
  claim are_apart(result.uses)

  // There's a Backspace for each clash that's left to type by hand, and for nothing else.
  claim result.undos == talk.words.count(word => {
    is_clash(word, talk, book) and not result.uses.any(use => covers(use, word))
  })

  // No other choice among the places that are found would gain more.
  claim every use in result.uses { is_possible(use, talk, book) }
  claim every other: List<Use> {
    if are_apart(other) and every use in other { is_possible(use, talk, book) } {
      total_gain(other) <= total_gain(result.uses)
    }
  }

  claim result.keys_saved()
    == total_gain(result.uses) - talk.words.count(word => is_clash(word, talk, book))

  clashes = clash_starts(talk, book)
  var possible = List<Use>()
  for short, long in book.long_forms {
    invariant every use in possible { works(use, talk.chars, book) }
    invariant every use in possible { is_possible(use, talk, book) }
    invariant every use: Use {
      if is_possible(use, talk, book) and not _rest.has(use.short) { possible.has(use) }
    }

    invariant every use in possible {
      use.undos_avoided == clashes_in(use.start, use.end, talk, book)
    }

    possible.append(places(talk, long).map(span => {
      Use { start: span.start, end: span.end, short, undos_avoided: count_inside(span, clashes) }
    }))
  }

  possible.sort_by_int(use => use.start)
  uses = choose(possible)
  proof covered_once(uses, talk, book)
  Plan { uses, undos: clashes.size - uses.sum(use => use.undos_avoided) }
}

// Where each clash starts, in order.
fn clash_starts(talk: Talk, book: Book) -> List<Size> {
  claim result.is_sorted()
  claim result.size == talk.words.count(word => is_clash(word, talk, book))
  claim every span: words.Span {
    result.count(at => span.start <= at < span.end) == clashes_in(span.start, span.end, talk, book)
  }

  shorts = book.long_forms.keys()
  starts = shorts.flat_map(short => copy talk.starts_of(short))
  prove every span: words.Span {
    starts.count(at => span.start <= at < span.end) == clashes_in(span.start, span.end, talk, book)
  } by {
    found_once_each(starts, shorts, talk, book, span.start, span.end)
  }

  starts.sorted()
}

// However its phrases overlap, a list never saves more keys than the talk has.
pub fn keys_saved(talk: Talk, book: Book) -> Int {
  claim result <= talk.chars.size

  best = plan(talk, book)
  proof fit_in_talk(best.uses, talk.chars.size)
  best.keys_saved()
}

// Once she has adopted these entries, in any order, her list saves this many more keys.
pub spec fn would_add(entries: [Entry], keys: Int, talk: Talk, book: Book) -> Bool {
  opaque
  every grown: Book {
    if grown.extends(book, entries)
        and keys_saved(talk, book) returns before
        and keys_saved(talk, grown) returns after {
      keys == after - before
    }
  }
}

// One list that has these entries settles it for all of them.
pub proof fn counted_once(entries: [Entry], keys: Int, talk: Talk, book: Book, grown: Book) {
  require grown.extends(book, entries)
  require if keys_saved(talk, book) returns before {
    keys_saved(talk, grown) returns _ and keys == keys_saved(talk, grown) - before
  }

  claim would_add(entries, keys, talk, book)

  prove every other: Book {
    if other.extends(book, entries)
        and keys_saved(talk, grown) returns _
        and keys_saved(talk, other) returns total {
      total == keys_saved(talk, grown)
    }
  } by {
    order_is_ignored(talk, other, grown)
  }
}

// Returns each place where the talk has this phrase as whole words.
pub fn places(talk: Talk, phrase: Str) -> List<words.Span> {
  places_in(talk.chars, talk.starts, phrase)
}

// The same for any text. `word_starts` has where each of its words starts, in order, by its
// folded spelling.
pub fn places_in(
  chars: [Char],
  word_starts: Map<Text, List<Size>>,
  phrase: Str,
) -> List<words.Span> {
  claim every span in result {
    words.stands_alone(chars, span.start, span.end)
      and span.end < chars.size
      and words.fold(chars[span.start..span.end]) == words.fold(phrase.char_list())
  }

  letters = phrase.char_list()
  wanted = words.fold(letters)
  breaks = breaks_in(letters)
  possible_starts(chars, word_starts, letters).filter_map(start => {
    if start > 0 and is_word_char(chars[start - 1]) { return none }
    end = try end_after(breaks, chars, start)
    if words.fold(chars[start..end]) != wanted { return none }
    words.Span { start, end }
  })
}

// A phrase is looked up by its rarest word, since a great many phrases begin with a common one, and
// is kept where its others are said too. One that has no word is tried wherever its first mark is.
fn possible_starts(
  chars: [Char],
  word_starts: Map<Text, List<Size>>,
  phrase: [Char],
) -> List<Size> {
  var others = landmarks(phrase, word_starts)
  if others.find_min_by(word => word.said_at.size) is some(index) {
    rarest = others.remove(index)
    return rarest.said_at.filter_map(at => {
      start = try start_before(rarest.breaks_before, chars, at)
      if others.all(word => word.is_in_place(chars, start)) { start } else { none }
    })
  }

  mark = words.fold_char(phrase.first() else return [])
  var starts = List<Size>()
  for at, char in chars {
    if words.fold_char(char) == mark { starts.push(at) }
  }

  starts
}

// A word of a phrase. `said_at` is where the text has it, in order, and `breaks_before` counts the
// spaces and punctuation marks before it in the phrase.
data Landmark { said_at: [Size], breaks_before: Size }

// Whether the text has this word where a phrase that began at `start` would.
fn Landmark.is_in_place(self, chars: [Char], start: Size) -> Bool {
  var at = start
  if @breaks_before > 0 {
    at = (end_after(@breaks_before - 1, chars, start) else return false) + 1
  }

  @said_at.get(@said_at.partition_point(said => said < at)) == at
}

// The phrase's first word, and each that follows a space. A lone dash or quote isn't a word. One
// that follows a mark is left out, since it would begin with that mark's accent if she typed it
// apart, as she may for "≠".
fn landmarks(phrase: [Char], word_starts: Map<Text, List<Size>>) -> List<Landmark> {
  var found = List<Landmark>()
  for span in words.spans(phrase) {
    word = phrase[span.start..span.end]
    if words.key(word).is_empty() { continue }
    if found.is_empty() or phrase[span.start - 1] == ' ' {
      said_at: [Size] = word_starts.get(words.fold(word)) else []
      found.push(Landmark { said_at, breaks_before: breaks_in(phrase[..span.start]) })
    }
  }

  found
}

fn breaks_in(chars: [Char]) -> Size { chars.count(char => not is_word_char(char)) }

// Where a phrase would start, if it has this many spaces and punctuation marks before `at`.
fn start_before(breaks: Size, chars: [Char], at: Size) -> Size? {
  var start = at
  for _ in 0..breaks {
    if start == 0 { return none }
    start = words.last_word_start(chars[..start - 1])
  }

  start
}

// Where a phrase would end, if it has this many spaces and punctuation marks. Its length doesn't
// tell, since a letter may take more characters as a capital.
fn end_after(breaks: Size, chars: [Char], start: Size) -> Size? {
  claim if result is some(end) { start <= end < chars.size and not is_word_char(chars[end]) }

  var passed = 0
  for at in start..chars.size {
    if is_word_char(chars[at]) { continue }
    if passed == breaks { return at }
    passed += 1
  }

  none
}

fn count_inside(span: words.Span, positions: [Size]) -> Int {
  proved require positions.is_sorted()
  claim result == positions.count(at => span.start <= at < span.end)

  positions.partition_point(at => at < span.end) - positions.partition_point(at => at < span.start)
}

// Picks the uses that gain the most without overlapping, from ones that are in order of their
// start.
pub fn choose(possible: [Use]) -> List<Use> {
  proved require is_in_order(possible)
  claim are_apart(result) and every use in result { possible.has(use) }
  claim every other: List<Use> {
    if are_apart(other) and every use in other { possible.has(use) } {
      total_gain(other) <= total_gain(result)
    }
  }

  // `best[i]` is the most that can be gained from `possible[i..]`.
  var best = List.filled(possible.size + 1, 0)
  for i, use in reverse possible {
    invariant is_table(best, possible, i)

    next = possible.partition_point(other => other.start <= use.end)
    best[i] = max(best[i + 1], use.gain() + best[next])
  }

  prove every other: List<Use> {
    if are_apart(other) and every use in other { possible.has(use) } {
      total_gain(other) <= best[0]
    }
  } by {
    none_gains_more(best, possible, 0, other)
  }

  var chosen = List<Use>(), free_from = 0
  spec var resume_at = 0
  for i, use in possible {
    invariant every taken in chosen { taken.end < free_from and possible.has(taken) }
    invariant 0 <= resume_at <= possible.size
    invariant every k, other in possible { (k < resume_at) == (other.start < free_from) }
    invariant total_gain(chosen) + best[max(i, resume_at)] == best[0]

    if use.start >= free_from and best[i] > best[i + 1] {
      chosen.push(use)
      free_from = use.end + 1
      spec resume_at = first_after(use, possible)
    }
  }

  chosen
}
