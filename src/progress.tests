import ./book { Book }
import ./helpers { talk_of }
import ./practice { countdown }

const transcript = "One two three.\n\nFour five six.\n\nSeven eight nine."

// She types the keys this long after the first word, at 120 words a minute, and then finishes.
fn run(first: Size, end: Size, after: Duration, keys: Str) -> Practice {
  var practice = Practice.new(talk_of(transcript), Stretch { first, end }, 120)
  practice.advance(countdown + after)
  for char in keys.chars { practice.press(:char(char), Book.new()) }
  practice.finish(Book.new())
  practice
}

fn Progress.marks(self) -> Text {
  @results.map(fate => if fate is some(known) { known.name[..1] } else { "-" }).join("")
}

test "a word keeps the result of the latest run that caught or dropped it" {
  var progress = Progress.new(talk_of(transcript))
  expect progress.marks() == "---------"
  progress.record(run(0, 9, 5s, "one three five eight"))
  expect progress.marks() == "cdcdcddc-"
  progress.record(run(3, 6, 1m, ""))
  expect progress.marks() == "cdcddddc-"

  // The first run never says "three", and the second leaves "eight" waiting.
  progress.record(run(0, 3, 500ms, "two"))
  progress.record(run(6, 9, 2s, "seven"))
  expect progress.marks() == "dccdddcc-"
}

test "the latest passage has the last word that any run said" {
  var progress = Progress.new(talk_of(transcript))
  expect progress.latest() == 0
  progress.record(run(6, 9, 0s, ""))
  expect progress.latest() == 2
  progress.record(run(3, 6, 1m, ""))
  expect progress.latest() == 1
  progress.record(run(0, 9, -1s, ""))
  expect progress.latest() == 1
}

test "the worst passage is the earliest of those with the most dropped words, if any has one" {
  var progress = Progress.new(talk_of(transcript))
  progress.record(run(0, 3, 5s, "one two three"))
  expect progress.worst() is none
  progress.record(run(0, 9, 5s, "one three six nine"))
  expect progress.worst() == 1
}

table Said {
  one
  three
  four
  six
  seven
  nine
}

data Attempt { first: u8, size: u8, half_seconds: u8, typed: List<Said> }
type Attempts = List<Attempt> where it.size <= 6

test "whatever she types, a run marks just as many words as it scores, and none that it didn't play" (
  attempts: Attempts,
) {
  var progress = Progress.new(talk_of(transcript))
  for attempt in attempts {
    first = Int(attempt.first % 9)
    end = first + 1 + Int(attempt.size) % (9 - first)
    keys = attempt.typed.map(word => word.name).join(" ")
    practice = run(first, end, 500ms * Int(attempt.half_seconds % 32) - 1s, keys)

    var alone = Progress.new(talk_of(transcript))
    alone.record(practice)
    expect alone.marks().count("c") == practice.gauges().caught
    expect alone.marks().count("d") == practice.gauges().dropped

    before = copy progress.results
    progress.record(practice)
    for word, fate in alone.results {
      expect fate is none or first <= word < end
      expect progress.results[word] == (fate else before[word])
    }
  }
}
