// How long the trainee takes over a key, in general and in each word that she has typed in full.
import ./words

// This is 60 words a minute, for someone who hasn't typed anything to go by.
const assumed_key_time = 200ms

// The time from a word's first letter to the key that ends it, corrections included.
data Effort { time: Duration = 0s, presses: Size = 0 }

pub type Pace { overall: Effort = Effort {}, by_word: Map<Text, Effort> = Map() }

pub fn Pace.new() -> Pace { Pace {} }

// `word` is as she typed it, since its apostrophes and hyphens took time too. So did any
// `extra_keys`, beyond the one that it usually takes to end a word.
pub fn Pace.record(edit self, word: Str, time: Duration, extra_keys: Size = 0) {
  chars = word.char_list()
  presses = chars.size + extra_keys
  @overall.add(time, presses)
  @by_word.get_or_insert(words.key(chars), Effort {}).add(time, presses)
}

fn Effort.add(edit self, time: Duration, presses: Size) {
  @time += time
  @presses += presses
}

pub fn Pace.usual_key_time(self) -> Duration {
  if @overall.presses == 0 { assumed_key_time } else { @overall.time / @overall.presses }
}

// The time for a key in a phrase of these words. Each word also counts as typed once at her usual
// pace, so that a single stumble doesn't decide.
pub fn Pace.key_time(self, keys: [Text]) -> Duration {
  require keys.size > 0 and keys.all(key => not key.is_empty())

  var phrase = Effort {}
  for key in keys {
    letters = key.char_count()
    measured = @by_word.get(key) else Effort {}
    time = measured.time + @usual_key_time() * letters
    phrase.add(time * letters / (measured.presses + letters), letters)
  }

  phrase.time / phrase.presses
}
