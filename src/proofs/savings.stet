// The lemmas behind the claims of savings.stet.
part of savings

proof fn fit_in_talk(uses: [Use], size: Int) {
  require size >= 0 and are_apart(uses) and every use in uses { use.start <= use.end <= size }
  claim uses.sum(use => chars_saved(use)) <= size

  if uses.last() is some(last) { fit_in_talk(uses[..uses.size - 1], last.start) }
}

// Looking up each short form finds every clash once, since a word has only one spelling.
proof fn found_once_each(
  starts: [Size],
  shorts: [Text],
  talk: Talk,
  book: Book,
  start: Int,
  end: Int,
) {
  require shorts == book.long_forms.keys()
  require starts == shorts.flat_map(short => talk.starts_of(short))
  claim starts.count(at => start <= at < end) == clashes_in(start, end, talk, book)
  claim starts.size == talk.words.count(word => is_clash(word, talk, book))

  spellings_are_apart(shorts, talk, start, end)
  prove every word in talk.words {
    is_clash(word, talk, book) == shorts.any(short => short == word.spelling(talk.chars))
  }
}

proof fn spellings_are_apart(shorts: [Text], talk: Talk, start: Int, end: Int) {
  require every later in 0..shorts.size {
    every earlier in 0..later { shorts[earlier] != shorts[later] }
  }

  claim shorts.flat_map(short => talk.starts_of(short)).count(at => start <= at < end)
    == talk.words.count(
      word => shorts.any(short => short == word.spelling(talk.chars))
        and start <= word.span.start < end
    )

  claim shorts.flat_map(short => talk.starts_of(short)).size
    == talk.words.count(word => shorts.any(short => short == word.spelling(talk.chars)))

  if shorts.last() is some(last) {
    rest = shorts[..shorts.size - 1]
    spellings_are_apart(rest, talk, start, end)
    flat_map_join(rest, [last], short => talk.starts_of(short))
    prove talk.starts_of(last).count(at => start <= at < end) == talk.words.count(
      word => last == word.spelling(talk.chars) and start <= word.span.start < end
    )
  }
}

// Uses that are apart never spare her the same Backspace.
proof fn covered_once(uses: [Use], talk: Talk, book: Book) {
  require are_apart(uses)
  require every use in uses { use.gain == gain_of(use, talk, book) }

  claim talk.words.count(word => is_clash(word, talk, book))
      - uses.sum(use => use.gain - (use.end - use.start - use.short.char_count()))
    == talk.words.count(
      word => is_clash(word, talk, book) and not uses.any(use => covers(use, word))
    )

  if uses.size > 0 { covered_once(uses[..uses.size - 1], talk, book) }
}

// What a list saves doesn't depend on the order of its entries.
proof fn order_is_ignored(talk: Talk, a: Book, b: Book) {
  require every short, long in a.long_forms { b.long_forms.get(short) == long }
  require every short, long in b.long_forms { a.long_forms.get(short) == long }
  claim if keys_saved(talk, a) returns by_a and keys_saved(talk, b) returns by_b { by_a == by_b }

  // For the reader: the two lists have the same clashes, and so the same possible uses.
  prove every word in talk.words { is_clash(word, talk, a) == is_clash(word, talk, b) }
  prove every use: Use {
    clashes_in(use.start, use.end, talk, a) == clashes_in(use.start, use.end, talk, b)
  }

  prove every short: Text { a.long_forms.get(short) == b.long_forms.get(short) }
  prove every use: Use { is_possible(use, talk, a) == is_possible(use, talk, b) }

  if plan(talk, a) returns first and plan(talk, b) returns second {
    prove total_gain(first.uses) <= total_gain(second.uses)
    prove total_gain(second.uses) <= total_gain(first.uses)
    prove talk.words.count(word => is_clash(word, talk, a))
      == talk.words.count(word => is_clash(word, talk, b))
    prove first.keys_saved() == second.keys_saved()
    prove if keys_saved(talk, a) returns total { total == first.keys_saved() }
    prove if keys_saved(talk, b) returns total { total == second.keys_saved() }
  }

  prove if keys_saved(talk, a) returns _ { plan(talk, a) returns _ }
  prove if keys_saved(talk, b) returns _ { plan(talk, b) returns _ }
}
