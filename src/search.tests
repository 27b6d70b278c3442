import ./book { Entry }
import ./helpers { talk_of }
import ./pieces { Piece, Transcript, joined }
import ./talk { Talk }

type LongPhrase = List<Piece> where 1 <= it.size <= 6

// The talk has the phrase among other words, and some of its words more often than others.
fn talk_around(phrase: Str, pieces: Transcript) -> Talk {
  talk_of("{joined(pieces)}{phrase} zed {phrase} {joined(pieces)}")
}

test "a phrase is found wherever it stands as whole words, and nowhere else" (
  pieces: Transcript,
  said: LongPhrase,
) {
  phrase = Entry.new("x", joined(said)).long
  talk = talk_around(phrase, pieces)
  chars = talk.chars
  var wanted = List<Span>()
  for start in 0..chars.size {
    for end in start + 1..chars.size {
      if (start > 0 and is_word_char(chars[start - 1])) or is_word_char(chars[end]) { continue }
      if words.fold(chars[start..end]) == words.fold(phrase.char_list()) {
        wanted.push(Span { start, end })
      }
    }
  }

  expect talk.places(phrase) == wanted
}

test "a phrase is tried in no more places than any of its words is said" (
  pieces: Transcript,
  said: LongPhrase,
) {
  phrase = Entry.new("x", joined(said)).long
  talk = talk_around(phrase, pieces)
  tried = talk.index.possible_starts(talk.chars, phrase.char_list())
  for word in phrase.lower_ascii().words() {
    times = talk.starts_of(word).size
    expect times == 0 or tried.size <= times
  }
}
