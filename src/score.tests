// One word is said each second, from 0.
fn cues_of(text: Str) -> List<Cue> {
  keys = text.words().list()
  List.filled_by(keys.size, index => Cue { key: keys[index], at: 1s * index, burst: 0 })
}

fn gauges(said: Str, typed: Str, now: Duration) -> Gauges {
  cues = cues_of(said)
  Gauges.read(cues, align(cues, typed.words().map(key => Caption { key, at: now })), now)
}

test "the delay is the age of the oldest word that's still to type" {
  expect gauges("a b c d e", "a", 3500ms)
    == Gauges { caught: 1, dropped: 0, waiting: 3, delay: 2500ms }
  expect gauges("a b c", "a b", 1500ms) == Gauges { caught: 2, dropped: 0, waiting: 0, delay: 0s }
}

test "a word that's skipped or misspelled is dropped" {
  expect gauges("a b c d", each("a c", "a bb c"), 3s)
    == Gauges { caught: 2, dropped: 1, waiting: 1, delay: 0s }
}

test "a word is dropped after ten seconds, and can't be typed late or before it's said" {
  expect gauges("a b", "a", 10s).caught == 1
  expect gauges("a b", "", 10s).dropped == 0
  expect gauges("a b", "a", 10001ms) == Gauges { caught: 0, dropped: 1, waiting: 1, delay: 9001ms }
  expect gauges("a b", "b", 999ms).caught == 0
}

test "a stray word doesn't cost the words that it jumped over" {
  expect gauges("we saw it in the lab", "we the saw it in the lab", 6s).caught == 6
}

test "typing a word twice doesn't catch it twice" { expect gauges("a b", "a a a", 2s).caught == 1 }

table Key {
  a
  b
  c
}

type Gap = Int where 0 <= it <= 6
type Timeline = List<(Key, Gap)> where it.size <= 7

fn times(timeline: Timeline) -> List<Duration> {
  List.filled_by(timeline.size, index => 1s * timeline[..index + 1].sum(((_, gap)) => gap))
}

// Tries every way of pairing them.
fn most_caught(cues: [Cue], captions: [Caption]) -> Int {
  if cues.is_empty() or captions.is_empty() { return 0 }
  lateness = captions[0].at - cues[0].at
  if cues[0].key == captions[0].key and 0s <= lateness <= 10s {
    return 1 + most_caught(cues[1..], captions[1..])
  }

  max(most_caught(cues[1..], captions), most_caught(cues, captions[1..]))
}

test "she gets all the credit she can, and each word is counted once" (
  said: Timeline,
  typed: Timeline,
  wait: Gap,
) {
  cues = List.filled_by(said.size, i => Cue { key: said[i].0.name, at: times(said)[i], burst: 0 })
  captions = List.filled_by(typed.size, i => Caption { key: typed[i].0.name, at: times(typed)[i] })
  now = (times(typed).last() else 0s) + 1s * wait
  matches = align(cues, captions)

  var caught = 0, dropped = 0, waiting = 0
  for index, cue in cues {
    if matches.any(pair => pair.cue == index) {
      caught += 1
    } else if now - cue.at > 10s or matches.any(pair => pair.cue > index) {
      dropped += 1
    } else if cue.at <= now {
      waiting += 1
    }
  }

  shown = Gauges.read(cues, matches, now)
  expect caught == most_caught(cues, captions)
  expect shown.caught == caught and shown.dropped == dropped and shown.waiting == waiting
}
