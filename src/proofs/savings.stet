// The lemmas behind the claims of savings.stet.
part of savings

proof fn fit_in_talk(uses: [Use], size: Int) {
  require size >= 0 and are_apart(uses) and every use in uses { use.start <= use.end <= size }
  claim uses.sum(use => use.keys_saved()) <= size

  if uses.last() is some(last) { fit_in_talk(uses[..uses.size - 1], last.start) }
}

// Looking up each short form finds every clash once, since a word has only one spelling.
proof fn found_once_each(
  starts: [Size],
  shorts: [Text],
  talk: Talk,
  book: Book,
  start: Int,
  end: Int,
) {
  require shorts == book.long_forms.keys()
  require starts == shorts.flat_map(short => talk.starts_of(short))
  claim starts.count(at => start <= at < end) == clashes_in(start, end, talk, book)
  claim starts.size == talk.words.count(word => is_clash(word, talk, book))

  spellings_are_apart(shorts, talk, start, end)
  prove every word in talk.words {
    is_clash(word, talk, book) == shorts.any(short => short == word.spelling(talk.chars))
  }
}

proof fn spellings_are_apart(shorts: [Text], talk: Talk, start: Int, end: Int) {
  require every later in 0..shorts.size {
    every earlier in 0..later { shorts[earlier] != shorts[later] }
  }

  claim shorts.flat_map(short => talk.starts_of(short)).count(at => start <= at < end)
    == talk.words.count(
      word => shorts.any(short => short == word.spelling(talk.chars))
        and start <= word.span.start < end
    )

  claim shorts.flat_map(short => talk.starts_of(short)).size
    == talk.words.count(word => shorts.any(short => short == word.spelling(talk.chars)))

  if shorts.last() is some(last) {
    rest = shorts[..shorts.size - 1]
    spellings_are_apart(rest, talk, start, end)
    flat_map_join(rest, [last], short => talk.starts_of(short))
    prove talk.starts_of(last).count(at => start <= at < end) == talk.words.count(
      word => last == word.spelling(talk.chars) and start <= word.span.start < end
    )
  }
}

// Uses that are apart never spare her the same Backspace.
proof fn covered_once(uses: [Use], talk: Talk, book: Book) {
  require are_apart(uses)
  require every use in uses {
    use.undos_avoided == clashes_in(use.start, use.end, talk, book)
  }

  claim talk.words.count(word => is_clash(word, talk, book)) - uses.sum(use => use.undos_avoided)
    == talk.words.count(
      word => is_clash(word, talk, book) and not uses.any(use => covers(use, word))
    )

  if uses.size > 0 { covered_once(uses[..uses.size - 1], talk, book) }
}
