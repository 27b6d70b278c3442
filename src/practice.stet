// One try at keeping up with a talk. It keeps a clock of its own, which the caller moves on.
import ./book { Book }
import ./editor { Editor }
import ./pace { Pace }
import ./score { Caption, Fate, Gauges, Match }
import ./speech { Cue, Speed }
import ./talk { Talk }
import ./words { is_word_char }

pub const countdown = 3s

// How long a word stays on the screen after it's said.
pub const glimpse = 4s

pub type Keystroke = char(Char) | backspace | delete_word

// A caption, where its word ends in the editor, and how long it took if she typed it in full.
type Typed { caption: Caption, end: Size, took: Duration? }

pub type Practice {
  pub readonly cues: Frozen<List<Cue>>,
  pub readonly editor: Editor = Editor.new(),
  // The talk starts at 0.
  pub readonly clock: Duration = -countdown,
  pub readonly keys_pressed: Size = 0,
  last_key_at: Duration = -countdown,
  // When she typed the first letter of the word that she's on.
  word_begun_at: Duration? = none,
  typed: List<Typed> = [],
  matches: List<Match> = [],
}
  claim speech.are_in_order(@cues.value) and score.are_in_order(@matches)
  claim every pair in @matches {
    score.is_earned(pair, @cues.value, @typed.map(word => word.caption))
  }
  claim @last_key_at <= @clock and every word in @typed { word.caption.at <= @clock }

pub fn Practice.new(talk: Talk, speed: Speed) -> Practice {
  Practice { cues: Frozen.of(speech.schedule(talk, speed)) }
}

pub fn Practice.advance(edit self, time: Duration) {
  require time >= 0s

  @clock += time
}

pub fn Practice.press(edit self, key: Keystroke, book: Book) {
  @keys_pressed += 1
  @last_key_at = @clock
  match key {
    :char(char) => {
      is_between_words = words.last_word_start(@editor.chars) == @editor.chars.size
      @editor.press(char, book)
      if not is_word_char(char) {
        @rescore(@editor.chars.size)
      } else if is_between_words {
        @word_begun_at = @clock
      }
    }
    :backspace => @rescore(@editor.backspace())
    :delete_word => {
      @editor.delete_word()
      @rescore(@editor.chars.size)
    }
  }
}

// Nobody types a space after their last word, so this ends it for her.
pub fn Practice.finish(edit self, book: Book) {
  @editor.press(' ', book)
  @rescore(@editor.chars.size)
}

// Forgets the words that an edit has reopened, and takes in those that the last key has ended. The
// first `unchanged` characters are as they were.
fn Practice.rescore(edit self, unchanged: Size) {
  while @typed.last() is some(last) and last.end >= unchanged { _ = @typed.pop() }

  scanned = @typed.last()?.end else 0
  rest = @editor.chars[scanned..]
  for span in words.spans(rest) {
    key = words.key(rest[span.start..span.end])
    if span.end < rest.size and not key.is_empty() {
      begun_at = if @editor.has_just_expanded() { none } else { @word_begun_at }
      took = begun_at.map(time => @last_key_at - time)
      @typed.push(Typed {
        caption: Caption { key, at: @last_key_at },
        end: scanned + span.end,
        took,
      })
    }
  }

  if words.last_word_start(rest) == rest.size { @word_begun_at = none }
  @matches = score.align(@cues.value, @typed.map(word => word.caption))
}

pub fn Practice.gauges(self) -> Gauges {
  spec cues = @cues.value

  claim result.caught + result.dropped + result.waiting == cues.count(cue => cue.at <= @clock)
  claim result.caught == score.count_with(:caught, cues, @matches, @clock)
  claim result.dropped == score.count_with(:dropped, cues, @matches, @clock)
  claim result.waiting == score.count_with(:waiting, cues, @matches, @clock)

  Gauges.read(@cues.value, @matches, @clock)
}

pub fn Practice.is_over(self) -> Bool {
  claim result == every cue in 0..@cues.value.size {
    score.fate_of(cue, @cues.value, @matches, @clock) is some(:caught | :dropped)
  }

  @gauges().settled() == @cues.value.size
}

// What has become of a word that has been said.
pub fn Practice.fate(self, cue: Size) -> Fate {
  claim if score.fate_of(cue, @cues.value, @matches, @clock) is some(fate) { result == fate }

  proof score.all_in_order(@matches)
  if cue >= @gauges().settled() { return :waiting }
  found = @matches[@matches.partition_point(pair => pair.cue < cue)..]
  if found.first()?.cue == cue { :caught } else { :dropped }
}

pub fn Practice.is_visible(self, cue: Size) -> Bool { 0s <= @clock - @cues.value[cue].at < glimpse }

// How long after each word she caught it. It's none if she caught none.
pub fn Practice.average_delay(self) -> Duration? {
  if @matches.is_empty() { return none }
  var total = 0s
  for pair in @matches {
    total += @typed[pair.caption].caption.at - @cues.value[pair.cue].at
  }

  total / @matches.size
}

// This goes by the words that she caught, since the others may be anything.
pub fn Practice.pace(self) -> Pace {
  var measured = Pace.new()
  for pair in @matches {
    word = @typed[pair.caption]
    if word.took is some(time) { measured.record(word.caption.key, time) }
  }

  measured
}
