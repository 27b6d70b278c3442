// How long the trainee takes over a key, in general and in each word that she has typed in full.

// This is 60 words a minute, for someone who hasn't typed anything to go by.
const assumed_key_time = 200ms

// The time from a word's first letter to the key that ends it, corrections included.
data Effort { time: Duration = 0s, letters: Size = 0 }

pub type Pace { overall: Effort = Effort {}, by_word: Map<Text, Effort> = Map() }

pub fn Pace.new() -> Pace { Pace {} }

pub fn Pace.record(edit self, key: Str, time: Duration) {
  @overall.add(time, key.char_count())
  @by_word.get_or_insert(key, Effort {}).add(time, key.char_count())
}

fn Effort.add(edit self, time: Duration, letters: Size) {
  @time += time
  @letters += letters
}

pub fn Pace.usual_key_time(self) -> Duration {
  if @overall.letters == 0 { assumed_key_time } else { @overall.time / @overall.letters }
}

// The time for a key in a phrase of these words. Each word also counts as typed once at her usual
// pace, so that a single stumble doesn't decide.
pub fn Pace.key_time(self, keys: [Text]) -> Duration {
  require keys.size > 0 and keys.all(key => not key.is_empty())

  var phrase = Effort {}
  for key in keys {
    letters = key.char_count()
    measured = @by_word.get(key) else Effort {}
    time = measured.time + @usual_key_time() * letters
    phrase.add(time * letters / (measured.letters + letters), letters)
  }

  phrase.time / phrase.letters
}
