// Finds the words and phrases that a talk repeats.
import unicode
import ./talk { Talk }
import ./words { Span }

// A longer repeat is seldom something that she could recognize in time to abbreviate it.
const max_words = 6

// The full stop of one of these, or of an initial, doesn't end a sentence.
const titles: List<Text> = ["Dr", "Mr", "Mrs", "Ms", "Prof", "St"]

// `spans` are the places where it's said. They don't overlap, and there are at least two.
pub data Phrase { text: Text, keys: List<Text>, spans: List<Span> }

// A phrase is words with only a space between each and the next, and no apostrophe at their edges.
// It doesn't begin with a number.
pub fn repeated(talk: Talk) -> List<Phrase> {
  var found = List<Phrase>(), firsts = List.filled_by(talk.words.size, index => Size(index))
  firsts.retain(first => not has_outer_apostrophe(talk, first))
  for size in 1..=max_words {
    var by_spelling = Map<Text, List<Size>>()
    for first in firsts {
      span = span_of(talk, first, size)
      by_spelling.get_or_insert(words.fold(talk.chars[span.start..span.end]), []).push(first)
    }

    // Only a phrase that repeats can begin a longer one that does.
    firsts = []
    for _, places in by_spelling {
      spans = without_overlaps(places.map(first => span_of(talk, first, size)))
      if spans.size < 2 or begins_with_number(talk, spans[0]) { continue }
      keys = talk.words[places[0]..places[0] + size].map(word => word.key)
      found.push(Phrase { text: plainest_spelling(talk, spans), keys, spans })
      firsts.extend(places.filter(first => runs_on(talk, first + size - 1)))
    }
  }

  found
}

fn span_of(talk: Talk, first: Size, size: Int) -> Span {
  Span { start: talk.words[first].span.start, end: talk.words[first + size - 1].span.end }
}

fn runs_on(talk: Talk, index: Size) -> Bool {
  index + 1 < talk.words.size
    and talk.gap_after(index) == [' ']
    and not has_outer_apostrophe(talk, index + 1)
}

// One that begins or ends a word may be a quote mark, which doesn't belong in her captions.
fn has_outer_apostrophe(talk: Talk, index: Size) -> Bool {
  span = talk.words[index].span
  words.is_apostrophe(talk.chars[span.start]) or words.is_apostrophe(talk.chars[span.end - 1])
}

// Its short form would look like another number, and expand when she typed that one.
fn begins_with_number(talk: Talk, span: Span) -> Bool {
  talk.chars[span.start..span.end].first_where(char => words.is_letter_or_digit(char))
      is some(first)
    and unicode.is_digit(first)
}

fn without_overlaps(spans: [Span]) -> List<Span> {
  var kept = List<Span>()
  for span in spans {
    if kept.last() is some(last) and last.end > span.start { continue }
    kept.push(span)
  }

  kept
}

// The spelling with the fewest capitals, less one that's only there to start a sentence.
fn plainest_spelling(talk: Talk, spans: [Span]) -> Text {
  plainest = spans.min_by(span => capitals(talk.chars[span.start..span.end]))
    else panic("a phrase is said somewhere")
  var letters = copy talk.chars[plainest.start..plainest.end]
  first_word = letters[..letters.find(' ') else letters.size]

  // The capital stays if the word wouldn't match the talk without it. The small form of Turkish İ
  // is a different letter when it's compared.
  small = unicode.lower_char(letters[0])
  lowered = [small] + first_word[1..]
  has_capital = small != letters[0] and words.fold(lowered) == words.fold(first_word)
  if has_capital and starts_sentence(talk, plainest.start) and not is_name(talk, first_word) {
    letters[0] = small
  }

  Text.from_chars(letters)
}

fn capitals(chars: [Char]) -> Int { chars.count(char => unicode.is_upper(char)) }

// Such as "DNA", "I", or a word that has a capital in the middle of a sentence.
fn is_name(talk: Talk, word: [Char]) -> Bool {
  spelling = words.fold(word)
  if capitals(word) > 1 or spelling.cut('\'').0 == "i" { return true }
  talk.starts_of(spelling)
    .any(at => unicode.is_upper(talk.chars[at]) and not starts_sentence(talk, at))
}

fn starts_sentence(talk: Talk, at: Size) -> Bool {
  previous = talk.chars[..at].find_last_where(char => words.is_alphanumeric(char)) else return true
  var end = previous + 1
  if talk.chars[end] == '.' {
    word = talk.chars[words.last_word_start(talk.chars[..end])..end]
    if titles.has(Text.from_chars(word)) or is_initial(word) { end += 1 }
  }

  talk.chars[end..at].any(char => char is '.' | '?' | '!' | ':' | '\n')
}

// One capital letter, with any accents that don't join it.
fn is_initial(word: [Char]) -> Bool {
  unicode.is_upper(word[0]) and word[1..].all(char => words.is_accent(char))
}
