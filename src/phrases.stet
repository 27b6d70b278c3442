// Finds the words and phrases that a talk repeats.
import unicode
import ./talk { Talk }
import ./words { Span }

// A longer repeat is seldom something that she could recognize in time to abbreviate it.
const max_words = 6

// `spans` are the places where it's said. They don't overlap, and there are at least two.
pub data Phrase { text: Text, keys: List<Text>, spans: List<Span> }

// A phrase is words with only a space between each and the next.
pub fn repeated(talk: Talk) -> List<Phrase> {
  var found = List<Phrase>(), firsts = List.filled_by(talk.words.size, index => Size(index))
  for size in 1..=max_words {
    var by_spelling = Map<Text, List<Size>>()
    for first in firsts {
      span = span_of(talk, first, size)
      by_spelling.get_or_insert(words.fold(talk.chars[span.start..span.end]), []).push(first)
    }

    // Only a phrase that repeats can begin a longer one that does.
    firsts = []
    for _, places in by_spelling {
      spans = without_overlaps(places.map(first => span_of(talk, first, size)))
      if spans.size < 2 { continue }
      keys = talk.words[places[0]..places[0] + size].map(word => word.key)
      found.push(Phrase { text: plainest_spelling(talk, spans), keys, spans })
      firsts.extend(places.filter(first => runs_on(talk, first + size - 1)))
    }
  }

  found
}

fn span_of(talk: Talk, first: Size, size: Int) -> Span {
  Span { start: talk.words[first].span.start, end: talk.words[first + size - 1].span.end }
}

fn runs_on(talk: Talk, index: Size) -> Bool {
  index + 1 < talk.words.size and talk.gap_after(index) == [' ']
}

fn without_overlaps(spans: [Span]) -> List<Span> {
  var kept = List<Span>()
  for span in spans {
    if kept.last() is some(last) and last.end > span.start { continue }
    kept.push(span)
  }

  kept
}

// A name keeps its capitals, and a word that only has one at the start of a sentence loses it.
fn plainest_spelling(talk: Talk, spans: [Span]) -> Text {
  capitals =
    spans.map(span => talk.chars[span.start..span.end].count(char => unicode.is_upper(char)))
  talk.text(spans[capitals.find_min_by(count => count) else panic("a phrase is said somewhere")])
}
