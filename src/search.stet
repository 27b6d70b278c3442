// Finds a word or a phrase in a text, such as the talk or her captions.
import ./words { Span, is_word_char }

// Where each word of a text starts, in order, by its folded spelling.
pub type WordIndex { pub readonly starts: Map<Text, List<Size>> }

pub spec fn spelling_at(span: Span, chars: [Char]) -> [u8] {
  if span.end <= chars.size { words.fold(chars[span.start..span.end]).bytes } else { [] }
}

pub spec fn starts_among(chars: [Char], spans: [Span], spelling: Str) -> [Size] {
  spans.filter(span => spelling_at(span, chars) == spelling).map(span => span.start)
}

// `spans` are the text's words, in order.
pub fn WordIndex.new(chars: [Char], spans: [Span]) -> WordIndex {
  claim every spelling: Text {
    (result.starts.get(spelling) else []) == starts_among(chars, spans, spelling)
  }

  var starts = Map<Text, List<Size>>()
  for at, span in spans {
    invariant every spelling: Text {
      (starts.get(spelling) else []) == starts_among(chars, spans[..at], spelling)
    }

    starts.get_or_insert(words.fold(chars[span.start..span.end]), []).push(span.start)
  }

  WordIndex { starts }
}

pub fn WordIndex.starts_of(self, spelling: Str) -> [Size] {
  from self

  @starts.get(spelling) else []
}

// Returns each place where the text has this phrase as whole words. `chars` is the text that was
// indexed.
pub fn WordIndex.places(self, chars: [Char], phrase: Str) -> List<Span> {
  claim every span in result {
    words.stands_alone(chars, span.start, span.end)
      and span.end < chars.size
      and words.fold(chars[span.start..span.end]) == words.fold(phrase.char_list())
  }

  letters = phrase.char_list()
  wanted = words.fold(letters)
  breaks = breaks_in(letters)
  @possible_starts(chars, letters).filter_map(start => {
    if start > 0 and is_word_char(chars[start - 1]) { return none }
    end = try end_after(breaks, chars, start)
    if words.fold(chars[start..end]) != wanted { return none }
    Span { start, end }
  })
}

// A phrase is looked up by its rarest word, since a great many phrases begin with a common one, and
// is kept where its others are said too. One that has no word is tried wherever its first mark is.
fn WordIndex.possible_starts(self, chars: [Char], phrase: [Char]) -> List<Size> {
  var others = @landmarks(phrase)
  if others.find_min_by(word => word.said_at.size) is some(index) {
    rarest = others.remove(index)
    return rarest.said_at.filter_map(at => {
      start = try start_before(rarest.breaks_before, chars, at)
      if others.all(word => word.is_in_place(chars, start)) { start } else { none }
    })
  }

  mark = words.fold_char(phrase.first() else return [])
  var starts = List<Size>()
  for at, char in chars {
    if words.fold_char(char) == mark { starts.push(at) }
  }

  starts
}

// A word of a phrase. `said_at` is where the text has it, in order, and `breaks_before` counts the
// spaces and punctuation marks before it in the phrase.
data Landmark { said_at: [Size], breaks_before: Size }

// Whether the text has this word where a phrase that began at `start` would.
fn Landmark.is_in_place(self, chars: [Char], start: Size) -> Bool {
  var at = start
  if @breaks_before > 0 {
    at = (end_after(@breaks_before - 1, chars, start) else return false) + 1
  }

  @said_at.get(@said_at.partition_point(said => said < at)) == at
}

// The phrase's first word, and each that follows a space. A lone dash or quote isn't a word. One
// that follows a mark is left out, since it would begin with that mark's accent if she typed it
// apart, as she may for "≠".
fn WordIndex.landmarks(self, phrase: [Char]) -> List<Landmark> {
  var found = List<Landmark>()
  for span in words.spans(phrase) {
    word = phrase[span.start..span.end]
    if words.key(word).is_empty() { continue }
    if found.is_empty() or phrase[span.start - 1] == ' ' {
      said_at = @starts_of(words.fold(word))
      found.push(Landmark { said_at, breaks_before: breaks_in(phrase[..span.start]) })
    }
  }

  found
}

fn breaks_in(chars: [Char]) -> Size { chars.count(char => not is_word_char(char)) }

// Where a phrase would start, if it has this many spaces and punctuation marks before `at`.
fn start_before(breaks: Size, chars: [Char], at: Size) -> Size? {
  var start = at
  for _ in 0..breaks {
    if start == 0 { return none }
    start = words.last_word_start(chars[..start - 1])
  }

  start
}

// Where a phrase would end, if it has this many spaces and punctuation marks. Its length doesn't
// tell, since a letter may take more characters as a capital.
fn end_after(breaks: Size, chars: [Char], start: Size) -> Size? {
  claim if result is some(end) { start <= end < chars.size and not is_word_char(chars[end]) }

  var passed = 0
  for at in start..chars.size {
    if is_word_char(chars[at]) { continue }
    if passed == breaks { return at }
    passed += 1
  }

  none
}
