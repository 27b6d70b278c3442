import ./helpers { sample, talk_of }

fn sizes(transcript: Str) -> List<Size> { cut(talk_of(transcript)).map(passage => passage.size()) }

test "a passage ends with its paragraph, however short" {
  expect sizes("One.\n\nTwo\nthree\n\n* * *\n\nFour\n\n") == [1, 2, 1]
  expect sizes(sample) == [47, 51, 47, 46, 51, 48]
}

test "a long paragraph is cut at a sentence from 40 words, and at any burst from 80" {
  expect sizes("one two three four five. ".repeat(20)) == [40, 40, 20]
  expect sizes("word ".repeat(200)) == [80, 80, 40]
  expect sizes("word, ".repeat(79) + "word ".repeat(9)) == [87, 1]
}

test "only a mark that ends both a sentence and a burst ends a passage of 40" {
  before = "word ".repeat(39)
  expect sizes("{before}end{each(". ", "? ", "! ", "… ", ".” ")}next") == [40, 1]
  expect sizes("{before}3{each(", ", "; ", ": ", "—", ".", " ")}5") == [41]
  expect sizes("{"word ".repeat(38)}end. next") == [40]
}

// Each comes after some plain words.
table Ending | text: Str {
  opener     | " because "
  comma      | ", "
  dash       | "--"
  point      | "."
  stop       | ". "
  question   | "?) "
  paragraph  | "\n\n"
}

type Clauses = List<(u8, Ending)> where 1 <= it.size <= 12

test "a passage ends with the first burst that may end it" (clauses: Clauses) {
  talk = talk_of(clauses.map(((size, end)) => "word ".repeat(size % 50) + "end{end.text}").join(""))
  cues = speech.schedule(talk, talk.whole(), 100)
  var expected: List<Size> = [0]
  for index in 0..cues.size {
    expected[expected.size - 1] += 1
    if index + 1 == cues.size or cues[index + 1].burst == cues[index].burst { continue }
    gap = Text.from_chars(talk.gap_after(index))
    enough = if gap.has('\n') { 1 } else if gap == ". " or gap == "?) " { 40 } else { 80 }
    if expected[expected.size - 1] >= enough { expected.push(0) }
  }

  expect cut(talk).map(passage => passage.size()) == expected
}
