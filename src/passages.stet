// Cuts a talk into passages, each short enough to read on one screen and to practise alone.
import ./speech { Pause }
import ./talk { Stretch, Talk }

// With this many words, a passage ends at the next sentence's end, or else the next burst's.
const words_to_end_at_sentence = 40
const words_to_end_at_burst = 80

pub fn cut(talk: Talk) -> List<Stretch> {
  // They follow one another from the talk's first word to its last.
  claim are_joined(result) and result.last()?.end == talk.words.size

  // No word is left out or in two of them, and they have nothing but the talk's words.
  claim every word: Int {
    count_with(word, result) == if 0 <= word < talk.words.size { 1 } else { 0 }
  }

  var passages = List<Stretch>(), first: Size = 0, burst_words = 0
  for index in 0..talk.words.size {
    invariant are_joined(passages) and first == (passages.last()?.end else 0) and first <= index
    invariant every word: Int {
      count_with(word, passages) == if 0 <= word < first { 1 } else { 0 }
    }

    burst_words += 1
    pause = speech.pause_after(talk, index, burst_words) else continue
    burst_words = 0
    passage = Stretch { first, end: index + 1 }
    if ends_passage(pause, passage.size()) {
      passages.push(passage)
      first = passage.end
    }
  }

  if first < talk.words.size { passages.push(Stretch { first, end: talk.words.size }) }
  passages
}

fn ends_passage(pause: Pause, word_count: Size) -> Bool {
  match pause {
    :paragraph => true
    :sentence => word_count >= words_to_end_at_sentence
    :clause | :breath => word_count >= words_to_end_at_burst
  }
}

spec fn are_joined(passages: [Stretch]) -> Bool {
  every at, passage in passages {
    passage.first == if at == 0 { 0 } else { passages[at - 1].end }
  }
}

spec fn count_with(word: Int, passages: [Stretch]) -> Int {
  passages.count(passage => passage.first <= word < passage.end)
}
