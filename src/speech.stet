// When each word of a talk is spoken. A speaker says a few words quickly, and then takes a breath.
import ./talk { Stretch, Talk }

// Words a minute, on average over the talk, pauses included.
pub type Speed = Int where it >= 1

// One for each word that's played. Words that are said in one breath have the same `burst`.
pub data Cue { key: Text, at: Duration, burst: Size }

pub spec fn are_in_order(cues: [Cue]) -> Bool {
  every later in 0..cues.size {
    every earlier in 0..later { cues[earlier].at <= cues[later].at }
  }
}

// Time is counted in beats, each as long as it takes to say a letter.
pub table Pause | beats: Int {
  breath        | 6
  clause        | 9
  sentence      | 16
  paragraph     | 26
}

const max_burst_words = 8

// Without punctuation to go by, a speaker with this many words behind her breathes before a word
// that starts a new thought.
const min_burst_words = 4

const openers: List<Text> = [
  "and", "as", "because", "but", "for", "from", "if", "in", "into", "or", "so", "that", "to",
  "until", "when", "where", "which", "while", "who", "with",
]

pub fn schedule(talk: Talk, played: Stretch, speed: Speed) -> List<Cue> {
  require played.end <= talk.words.size
  claim result.size == played.size()
    and every index, cue in result { cue.key == talk.words[played.first + index].key }
  claim are_in_order(result)

  spoken = talk.words[played.first..played.end]
  var starts = List<(Int, Size)>(), beat = 0, burst: Size = 0, burst_words = 0
  for index, word in spoken {
    invariant every later in 0..starts.size {
      0 <= starts[later].0 < beat
        and every earlier in 0..later { starts[earlier].0 <= starts[later].0 }
    }

    starts.push((beat, burst))
    beat += 1 + word.span.end - word.span.start
    burst_words += 1
    if pause_after(talk, played.first + index, burst_words) is some(pause) {
      beat += pause.beats
      burst += 1
      burst_words = 0
    }
  }

  total = length(played, speed).micros()
  List.filled_by(starts.size, index => {
    (start, its_burst) = starts[index]
    micros = total.mul_div(start, beat, :half_even) else panic("a word starts within the talk")
    Cue { key: spoken[index].key, at: micros * 1us, burst: its_burst }
  })
}

pub fn length(played: Stretch, speed: Speed) -> Duration { 1m * played.size() / speed }

// The pause that ends a burst at this word, if any. `burst_words` counts the word itself.
pub fn pause_after(talk: Talk, index: Size, burst_words: Int) -> Pause? {
  gap = talk.gap_after(index)
  if gap.has('\n') { return :paragraph }

  // The point in "3.5" has no space after it, and isn't a pause.
  if gap.has(' ') and gap.any(char => char is '.' | '?' | '!' | '…') { return :sentence }
  if gap.has(' ') and gap.any(char => char is ',' | ';' | ':') or gap.has('—') { return :clause }

  is_before_opener = talk.words.get(index + 1) is some(next) and openers.has(next.key)
  if burst_words >= max_burst_words or (burst_words >= min_burst_words and is_before_opener) {
    return :breath
  }

  none
}
