// What has become of each word of the talk, over all of her runs since the program started.
import ./passages
import ./practice { Practice }
import ./score { Fate }
import ./talk { Stretch, Talk }

pub type Progress {
  pub readonly passages: List<Stretch>,
  // One for each of the talk's words, from the latest run that caught or dropped it.
  pub readonly results: List<Fate?>,
  last_said: Size? = none,
}

pub fn Progress.new(talk: Talk) -> Progress {
  Progress { passages: passages.cut(talk), results: List.filled(talk.words.size, none) }
}

pub fn Progress.record(edit self, practice: Practice) {
  spec played = practice.played

  // A word takes what this run made of it, unless it wasn't said or is still waiting.
  claim every word, now in @results {
    fate = score.fate_of(word - played.first, practice.cues.value, practice.matches, practice.clock)
    now == if fate is some(:caught | :dropped) { fate } else { (old @results)[word] }
  }

  // Nothing changes outside what it played.
  claim @results.size == (old @results).size and @passages == old @passages
  claim every word, now in @results {
    if word < played.first or word >= played.end { now == (old @results)[word] }
  }

  first = practice.played.first
  gauges = practice.gauges()
  for cue in 0..gauges.settled() { @results[first + cue] = practice.fate(cue) }

  if gauges.spoken() > 0 { @last_said = first + gauges.spoken() - 1 }
}

pub fn Progress.count(self, fate: Fate, passage: Stretch) -> Size {
  @results[passage.first..passage.end].count(result => result == fate)
}

// The index of the passage with the last word that was said, or else of the first.
pub fn Progress.latest(self) -> Size {
  word = @last_said else return 0
  @passages.partition_point(passage => passage.end <= word)
}

// The index of the first passage with the most dropped words. It's none if no passage has any.
pub fn Progress.worst(self) -> Size? {
  dropped = @passages.map(passage => @count(:dropped, passage))
  most = try dropped.max()
  if most > 0 { dropped.find(most) } else { none }
}
