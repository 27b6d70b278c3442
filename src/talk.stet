// A transcript, split into words.
import unicode
import ./search { WordIndex }
import ./words { Span }

pub data Word { span: Span, key: Text }

// The talk's words from `first` up to `end`.
pub data Stretch { first: Size, end: Size } where first < end

pub fn Stretch.size(self) -> Size { @end - @first }

pub type Talk {
  // What a typist would type to copy the talk. Each stretch of whitespace is one character, which
  // is a line break after a paragraph and a space elsewhere. The text ends in one.
  pub readonly chars: List<Char>,
  pub readonly words: List<Word>,
  // The key of each word, and of each part of one, such as the "ray" of "x-ray".
  vocabulary: Set<Text>,
  pub readonly index: WordIndex,
}
  claim @words.size > 0
  claim every word in @words { words.is_whole_word(@chars, word.span.start, word.span.end) }
  claim every word in @words {
    word.key == words.key(@chars[word.span.start..word.span.end])
  }
  claim every later in 0..@words.size {
    every earlier in 0..later { @words[earlier].span.end < @words[later].span.start }
  }
  claim every span: Span {
    if words.is_whole_word(@chars, span.start, span.end)
        and not words.key(@chars[span.start..span.end]).is_empty() {
      any word in @words { word.span == span }
    }
  }
  claim every spelling: Text {
    (@index.starts.get(spelling) else []) == starts_in(@chars, @words, spelling)
  }
  claim every span: Span {
    if words.is_whole_word(@chars, span.start, span.end) {
      @vocabulary.has(words.key(@chars[span.start..span.end]))
    }
  }

pub spec fn Word.spelling(self, chars: [Char]) -> [u8] { search.spelling_at(@span, chars) }

pub spec fn starts_in(chars: [Char], spoken: [Word], spelling: Str) -> [Size] {
  spoken.filter(word => word.spelling(chars) == spelling).map(word => word.span.start)
}

// Returns none if the transcript has no words.
pub fn Talk.parse(transcript: Str) -> Talk? {
  chars = tidied(transcript).char_list()
  found = words.spans(chars).map(span => Word { span, key: words.key(chars[span.start..span.end]) })
  spoken = found.filter(word => not word.key.is_empty())
  if spoken.is_empty() { return none }

  var vocabulary = parts_of_words(chars)
  vocabulary.extend(found.map(word => word.key))

  index = WordIndex.new(chars, spoken.map(word => word.span))
  prove every spelling: Text {
    (index.starts.get(spelling) else []) == starts_in(chars, spoken, spelling)
  } by {
    same_starts(chars, spoken, spelling)
  }

  Talk { chars, words: spoken, vocabulary, index }
}

// The index knows the words only by their spans.
proof fn same_starts(chars: [Char], spoken: [Word], spelling: Str) {
  claim search.starts_among(chars, spoken.map(word => word.span), spelling)
    == starts_in(chars, spoken, spelling)

  if spoken.size > 0 { same_starts(chars, spoken[..spoken.size - 1], spelling) }
}

// Returns where each word that's spelled this way starts, in order.
pub fn Talk.starts_of(self, spelling: Str) -> [Size] {
  claim result == starts_in(@chars, @words, spelling)

  @index.starts_of(spelling)
}

// A whole word is spelled just this way, capitals aside, so it would expand if this were a short
// form. Unlike a key, a spelling tells "well" from "we'll".
pub fn Talk.has_spelling(self, spelling: Str) -> Bool { not @starts_of(spelling).is_empty() }

// Returns each place where the talk has this phrase as whole words.
pub fn Talk.places(self, phrase: Str) -> List<Span> { @index.places(@chars, phrase) }

// A whole word of the text has this key. It doesn't go by `words`, in case that has missed one.
pub spec fn Talk.says(self, key: Str) -> Bool {
  any span: Span {
    words.is_whole_word(@chars, span.start, span.end)
      and words.key(@chars[span.start..span.end]) == key
  }
}

// A word has this key, or a part of one does, such as the "ray" of "x-ray".
pub fn Talk.has_word_or_part(self, key: Str) -> Bool {
  claim if @says(key) { result }
  claim if any word in @words { word.key == key } { result }

  @vocabulary.has(key)
}

pub fn Talk.has_whole_word(self, key: Str) -> Bool {
  claim result == @says(key)

  @has_word_or_part(key)
    and words.spans(@chars).any(span => words.key(@chars[span.start..span.end]) == key)
}

pub fn Talk.whole(self) -> Stretch { Stretch { first: 0, end: @words.size } }

pub fn Talk.text(self, span: Span) -> Text { Text.from_chars(@chars[span.start..span.end]) }

// The punctuation and whitespace between this word and the next.
pub fn Talk.gap_after(self, index: Size) -> [Char] {
  next_start = if @words.get(index + 1) is some(next) { next.span.start } else { @chars.size }
  @chars[@words[index].span.end..next_start]
}

// The word with the punctuation that belongs to it on either side, and the whitespace after that.
pub fn Talk.punctuated(self, index: Size) -> Text {
  Text.from_chars(@chars[@opening(index)..@opening(index + 1)])
}

// Where these words are in `chars`, with their punctuation.
pub fn Talk.extent(self, stretch: Stretch) -> Span {
  Span { start: @cut_before(stretch.first), end: @cut_before(stretch.end) }
}

// A bullet or a dash that starts a paragraph belongs to it, though a space follows.
fn Talk.cut_before(self, index: Size) -> Size {
  if index > 0 and @gap_after(index - 1).find_last_where(char => char == '\n') is some(at) {
    return @words[index - 1].span.end + at + 1
  }

  @opening(index)
}

// Where a word starts, counting an opening quote or bracket.
fn Talk.opening(self, index: Size) -> Size {
  if index == 0 { return 0 }
  gap = @gap_after(index - 1)
  space = gap.find_last_where(char => char.is_space())
  @words[index - 1].span.end + if space is some(at) { at + 1 } else { gap.size }
}

fn parts_of_words(chars: [Char]) -> Set<Text> {
  var parts = Set<Text>()
  for part in chars.split_where(char => not words.is_alphanumeric(char)) {
    parts.add(words.fold(part))
  }

  parts
}

fn tidied(transcript: Str) -> Text {
  // Two hyphens are a typewriter's dash, which would otherwise join the words on either side.
  visible = words.typable(transcript).replace("--", "—")
  var text = ""
  for line in visible.lines() {
    pieces = unicode.split_where(line, char => is_blank(char)).filter(piece => not piece.is_empty())
    for piece in pieces { text.add("{piece} ") }
    if pieces.is_empty() and text.pop() is not none { text.push('\n') }
  }

  text
}

fn is_blank(char: Char) -> Bool { char.is_space() or unicode.category(char) is :control }
