// One try at keeping up with a talk, or with part of it. It keeps a clock of its own, which the
// caller moves on.
part proofs/practice

import ./book { Book }
import ./editor { Editor }
import ./pace { Pace }
import ./score { Caption, Fate, Gauges, Match }
import ./speech { Cue, Speed }
import ./talk { Stretch, Talk }
import ./words { Span, is_word_char }

pub const countdown = 3s

// How long a word stays on the screen after it's said.
pub const glimpse = 4s

pub type Keystroke = char(Char) | backspace | delete_word

// `extra_keys` is 1 if she ended the word with two hyphens, and not with a single key.
type Timing { time: Duration, extra_keys: Size }

// A caption, where its word is in the editor, and how long it took if she typed it in full.
type Typed { caption: Caption, span: Span, took: Timing? }

// A whole word that a later key has ended, and that's more than a lone dash or quote.
spec fn is_scored(span: Span, chars: [Char]) -> Bool {
  words.is_whole_word(chars, span.start, span.end)
    and span.end < chars.size
    and not words.key(chars[span.start..span.end]).is_empty()
}

// Each is a word of the captions, they're in order, and none that ends by `end` is missing.
spec fn are_words_of(typed: [Typed], chars: [Char], end: Int) -> Bool {
  (every word in typed {
    is_scored(word.span, chars)
      and word.caption.key == words.key(chars[word.span.start..word.span.end])
  })
    and (every later in 0..typed.size {
      every earlier in 0..later { typed[earlier].span.end < typed[later].span.start }
    })
    and every span: Span {
      if span.end <= end and is_scored(span, chars) {
        any word in typed { word.span == span }
      }
    }
}

pub type Practice {
  pub readonly played: Stretch,
  // These are counted from the first word that's played.
  pub readonly cues: Frozen<List<Cue>>,
  pub readonly editor: Editor = Editor.new(),
  // The first word is said at 0.
  pub readonly clock: Duration = -countdown,
  pub readonly keys_pressed: Size = 0,
  last_key_at: Duration = -countdown,
  // When she typed the first letter of the word that she's on.
  word_begun_at: Duration? = none,
  typed: List<Typed> = [],
  pub readonly matches: List<Match> = [],
}
  claim @cues.value.size == @played.size()
  claim are_words_of(@typed, @editor.chars, @editor.chars.size)
  claim speech.are_in_order(@cues.value) and score.are_in_order(@matches)
  claim every pair in @matches {
    score.is_earned(pair, @cues.value, @typed.map(word => word.caption))
  }
  claim @last_key_at <= @clock and every word in @typed { word.caption.at <= @clock }

pub fn Practice.new(talk: Talk, played: Stretch, speed: Speed) -> Practice {
  require played.end <= talk.words.size

  // The words that can be scored are just those that are played.
  claim result.played == played
  claim every index, cue in result.cues.value { cue.key == talk.words[played.first + index].key }

  Practice { played, cues: Frozen.of(speech.schedule(talk, played, speed)) }
}

pub fn Practice.advance(edit self, time: Duration) {
  require time >= 0s

  @clock += time
}

pub fn Practice.press(edit self, key: Keystroke, book: Book) {
  // A word counts from the key that ended it, and is never backdated.
  claim @clock == old @clock
  claim every word in @typed { (old @typed).has(word) or word.caption.at == @clock }

  @keys_pressed += 1
  @last_key_at = @clock
  @apply(key, book)
}

// Nobody types a space after their last word, so this ends it for her. That word isn't timed,
// since it lacks a key that the others have.
pub fn Practice.finish(edit self, book: Book) {
  @word_begun_at = none
  @apply(:char(' '), book)
}

// Edits the captions, forgets the words that this has reopened, and scores those that it has ended.
fn Practice.apply(edit self, key: Keystroke, book: Book) {
  spec before = @editor.chars
  spec typed_before = @typed
  var unchanged = words.last_word_start(@editor.chars)
  is_dash = key is :char(pressed) and @editor.would_make_dash(pressed)
  match key {
    :char(char) => {
      is_between_words = unchanged == @editor.chars.size
      @editor.press(char, book)
      if is_word_char(char) and not is_dash {
        if is_between_words { @word_begun_at = @clock }
        return
      }
    }
    :backspace => unchanged = @editor.backspace()
    :delete_word => {
      @editor.delete_word()
      unchanged = @editor.chars.size
    }
  }

  while @typed.last() is some(last) and last.span.end >= unchanged { _ = @typed.pop() }

  proof kept_words(typed_before, @typed, before, @editor.chars, unchanged)
  begun_at = if @editor.has_just_expanded() { none } else { @word_begun_at }
  extra_keys = if is_dash { 1 } else { 0 }
  took = begun_at.map(time => Timing { time: @last_key_at - time, extra_keys })
  take_in(edit @typed, @editor.chars, @last_key_at, took)
  if words.last_word_start(@editor.chars) == @editor.chars.size { @word_begun_at = none }
  @matches = score.align(@cues.value, @typed.map(word => word.caption))
}

// Adds the words that have been ended since the last of those that are there.
fn take_in(edit typed: List<Typed>, chars: [Char], at: Duration, took: Timing?) {
  proved require are_words_of(typed, chars, typed.last()?.span.end else 0)
  claim are_words_of(typed, chars, chars.size)
  claim (old typed).is_prefix_of(typed)
    and every word in typed[(old typed).size..] { word.caption.at == at }

  scanned = typed.last()?.span.end else 0
  found = words.spans(chars[scanned..])
  prove every span: Span {
    if span.end > scanned and words.is_whole_word(chars, span.start, span.end) {
      span.start >= scanned
        and found.has(Span { start: span.start - scanned, end: span.end - scanned })
    }
  }

  for index, in_rest in found {
    invariant are_words_of(
      typed,
      chars,
      if index > 0 { scanned + found[index - 1].end } else { scanned },
    )
    invariant every word in typed {
      word.span.end <= if index > 0 { scanned + found[index - 1].end } else { scanned }
    }

    span = Span { start: scanned + in_rest.start, end: scanned + in_rest.end }
    key = words.key(chars[span.start..span.end])
    if span.end < chars.size and not key.is_empty() {
      typed.push(Typed { caption: Caption { key, at }, span, took })
    }
  }
}

pub fn Practice.gauges(self) -> Gauges {
  spec cues = @cues.value
  spec oldest_waiting = range_list(0, cues.size)
    .first_where(cue => score.fate_of(cue, cues, @matches, @clock) == :waiting)

  claim result.caught + result.dropped + result.waiting == cues.count(cue => cue.at <= @clock)
  claim result.caught == score.count_with(:caught, cues, @matches, @clock)
  claim result.dropped == score.count_with(:dropped, cues, @matches, @clock)
  claim result.waiting == score.count_with(:waiting, cues, @matches, @clock)
  claim result.delay == if oldest_waiting is some(cue) { @clock - cues[cue].at } else { 0s }

  Gauges.read(@cues.value, @matches, @clock)
}

pub fn Practice.is_over(self) -> Bool {
  claim result == every cue in 0..@cues.value.size {
    score.fate_of(cue, @cues.value, @matches, @clock) is some(:caught | :dropped)
  }

  @gauges().settled() == @cues.value.size
}

// What has become of a word that has been said.
pub fn Practice.fate(self, cue: Size) -> Fate {
  claim if score.fate_of(cue, @cues.value, @matches, @clock) is some(fate) { result == fate }

  proof score.all_in_order(@matches)
  if cue >= @gauges().settled() { return :waiting }
  found = @matches[@matches.partition_point(pair => pair.cue < cue)..]
  if found.first()?.cue == cue { :caught } else { :dropped }
}

pub fn Practice.is_visible(self, cue: Size) -> Bool { 0s <= @clock - @cues.value[cue].at < glimpse }

// How long after each word she caught it. It's none if she caught none.
pub fn Practice.average_delay(self) -> Duration? {
  if @matches.is_empty() { return none }
  var total = 0s
  for pair in @matches {
    total += @typed[pair.caption].caption.at - @cues.value[pair.cue].at
  }

  total / @matches.size
}

// This goes by the words that she caught, since the others may be anything.
pub fn Practice.pace(self) -> Pace {
  var measured = Pace.new()
  for pair in @matches {
    word = @typed[pair.caption]
    took = word.took else continue
    spelling = Text.from_chars(@editor.chars[word.span.start..word.span.end])
    measured.record(spelling, took.time, took.extra_keys)
  }

  measured
}
