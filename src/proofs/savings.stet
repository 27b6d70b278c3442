// The lemmas behind the claims of savings.stet.
part of savings

proof fn fit_in_talk(uses: [Use], size: Int) {
  require size >= 0 and are_apart(uses) and every use in uses { use.start <= use.end <= size }
  claim uses.sum(use => use.keys_saved()) <= size

  if uses.last() is some(last) { fit_in_talk(uses[..uses.size - 1], last.start) }
}

// Looking up each short form finds every clash once, since a word has only one spelling.
proof fn found_once_each(
  starts: [Size],
  shorts: [Text],
  talk: Talk,
  book: Book,
  start: Int,
  end: Int,
) {
  require shorts == book.long_forms.keys()
  require starts == shorts.flat_map(short => talk.starts_of(short))
  claim starts.count(at => start <= at < end) == clashes_in(start, end, talk, book)
  claim starts.size == talk.words.count(word => is_clash(word, talk, book))

  spellings_are_apart(shorts, talk, start, end)
  prove every word in talk.words {
    is_clash(word, talk, book) == shorts.any(short => short == word.spelling(talk.chars))
  }
}

proof fn spellings_are_apart(shorts: [Text], talk: Talk, start: Int, end: Int) {
  require every later in 0..shorts.size {
    every earlier in 0..later { shorts[earlier] != shorts[later] }
  }

  claim shorts.flat_map(short => talk.starts_of(short)).count(at => start <= at < end)
    == talk.words.count(
      word => shorts.any(short => short == word.spelling(talk.chars))
        and start <= word.span.start < end
    )

  claim shorts.flat_map(short => talk.starts_of(short)).size
    == talk.words.count(word => shorts.any(short => short == word.spelling(talk.chars)))

  if shorts.last() is some(last) {
    rest = shorts[..shorts.size - 1]
    spellings_are_apart(rest, talk, start, end)
    flat_map_join(rest, [last], short => talk.starts_of(short))
    prove talk.starts_of(last).count(at => start <= at < end) == talk.words.count(
      word => last == word.spelling(talk.chars) and start <= word.span.start < end
    )
  }
}

// Uses that are apart never spare her the same Backspace.
proof fn covered_once(uses: [Use], talk: Talk, book: Book) {
  require are_apart(uses)
  require every use in uses {
    use.undos_avoided == clashes_in(use.start, use.end, talk, book)
  }

  claim talk.words.count(word => is_clash(word, talk, book)) - uses.sum(use => use.undos_avoided)
    == talk.words.count(
      word => is_clash(word, talk, book) and not uses.any(use => covers(use, word))
    )

  if uses.size > 0 { covered_once(uses[..uses.size - 1], talk, book) }
}

// The index of the first one that could follow `use`.
spec fn first_after(use: Use, possible: [Use]) -> Int {
  claim 0 <= result <= possible.size
  claim if is_in_order(possible) {
    every k, other in possible { (k < result) == (other.start <= use.end) }
  }

  possible.find_where(other => other.start > use.end) else possible.size
}

// From `first` on, each entry of `best` is the better of taking that use and passing it over.
spec fn is_table(best: [Int], possible: [Use], first: Int) -> Bool {
  best.size == possible.size + 1
    and best[possible.size] == 0
    and every i in max(first, 0)..possible.size {
      best[i]
        == max(best[i + 1], total_gain([possible[i]]) + best[first_after(possible[i], possible)])
    }
}

proof fn none_gains_more(best: [Int], possible: [Use], first: Int, other: [Use]) {
  require is_in_order(possible), is_table(best, possible, 0), 0 <= first <= possible.size
  require are_apart(other), every use in other { possible[first..].has(use) }
  claim total_gain(other) <= best[first]
  decreases possible.size - first

  if first == possible.size { return }
  if other.size > 0 and other[0] == possible[first] {
    none_gains_more(best, possible, first_after(possible[first], possible), other[1..])
  } else {
    none_gains_more(best, possible, first + 1, other)
  }
}

// What a list saves doesn't depend on the order of its entries.
proof fn order_is_ignored(talk: Talk, a: Book, b: Book) {
  require every short, long in a.long_forms { b.long_forms.get(short) == long }
  require every short, long in b.long_forms { a.long_forms.get(short) == long }
  claim if keys_saved(talk, a) returns by_a and keys_saved(talk, b) returns by_b { by_a == by_b }

  // For the reader: the two lists have the same clashes, and so the same possible uses.
  prove every word in talk.words { is_clash(word, talk, a) == is_clash(word, talk, b) }
  prove every use: Use {
    clashes_in(use.start, use.end, talk, a) == clashes_in(use.start, use.end, talk, b)
  }

  prove every short: Text { a.long_forms.get(short) == b.long_forms.get(short) }
  prove every use: Use { is_possible(use, talk, a) == is_possible(use, talk, b) }

  if plan(talk, a) returns first and plan(talk, b) returns second {
    prove total_gain(first.uses) <= total_gain(second.uses)
    prove total_gain(second.uses) <= total_gain(first.uses)
    prove talk.words.count(word => is_clash(word, talk, a))
      == talk.words.count(word => is_clash(word, talk, b))
    prove first.keys_saved() == second.keys_saved()
    prove if keys_saved(talk, a) returns total { total == first.keys_saved() }
    prove if keys_saved(talk, b) returns total { total == second.keys_saved() }
  }

  prove if keys_saved(talk, a) returns _ { plan(talk, a) returns _ }
  prove if keys_saved(talk, b) returns _ { plan(talk, b) returns _ }
}
