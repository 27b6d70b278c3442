import ./helpers { talk_of }

fn cues_of(talk: Talk, speed: Speed) -> List<Cue> { schedule(talk, talk.whole(), speed) }

fn bursts(transcript: Str) -> List<Text> {
  cues_of(talk_of(transcript), 120)
    .chunks_by(cue => cue.burst)
    .map(cues => cues.map(cue => cue.key).join(" "))
}

test "a burst ends at punctuation, but not inside a number" {
  expect bursts("Right, it is 3.5 metres. Why—you ask?\n\nWell")
    == ["right", "it is 3 5 metres", "why", "you ask", "well"]
}

test "the full stop of a title or an initial ends a burst too" {
  expect bursts("Ask Dr. Okonkwo or F. Kennedy") == ["ask dr", "okonkwo or f", "kennedy"]
}

test "a long clause is broken before a new thought, or else after eight words" {
  expect bursts("salt and water cross the wall because they are small")
    == ["salt and water cross the wall", "because they are small"]
  expect bursts("a b c d e f g h i j") == ["a b c d e f g h", "i j"]
}

test "a long word takes longer to say, and a sentence ends in a longer pause than a clause" {
  cues = cues_of(talk_of("cat mitochondria cat, cat. cat"), 120)
  gaps = List.filled_by(4, index => cues[index + 1].at - cues[index].at)
  expect gaps[0] < gaps[1] and gaps[0] < gaps[2] < gaps[3]
}

test "the talk averages the speed that was asked for" {
  talk = talk_of("One two, three four five. ".repeat(60))
  expect length(talk.whole(), 150) == 2m
  expect cues_of(talk, 150)[150].at == 1m
}

test "words come in order, from the start, at any speed" (transcript: Text, speed: Speed) {
  talk = Talk.parse(transcript) else return
  times = cues_of(talk, speed).map(cue => cue.at)
  expect times.size == talk.words.size and times[0] == 0s and times.is_sorted()
  expect times[times.size - 1] <= length(talk.whole(), speed)
}

test "part of a talk is timed as it would be if it were the whole" {
  middle = "Salt and water cross the wall because they are small, and sugar can't."
  talk = talk_of("Unquestionably extraordinary.\n\n{middle}\n\nSo it is.")
  played = Stretch { first: 2, end: 15 }
  expect schedule(talk, played, 60) == cues_of(talk_of("{middle}\n\n"), 60)
  expect length(played, 60) == 13s
}
