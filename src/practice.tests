import ./helpers { book_of, keystroke, sample, talk_of }

fn my_book() -> Book { book_of([("cm", "cell membrane"), ("a", "and")]) }

fn practice_of(talk: Talk, speed: Speed) -> Practice { Practice.new(talk, talk.whole(), speed) }

// At 120 words a minute, a short talk has been said two seconds in.
fn started(transcript: Str) -> Practice {
  var practice = practice_of(talk_of(transcript), 120)
  practice.advance(countdown + 2s)
  practice
}

fn Practice.type_keys(edit self, keys: Str, book: Book = my_book()) {
  for key in keys.chars { @press(keystroke(key), book) }
}

fn Practice.fates(self) -> List<Fate> { List.filled_by(@gauges().spoken(), cue => @fate(cue)) }

test "nothing is said during the countdown, and a word is only shown briefly" {
  var practice = practice_of(talk_of("Hello there"), 120)
  expect practice.gauges().spoken() == 0 and not practice.is_visible(0)
  practice.advance(countdown)
  expect practice.is_visible(0) and not practice.is_visible(1)
  practice.advance(glimpse)
  expect not practice.is_visible(0) and practice.is_visible(1)
}

test "a run of part of the talk says and scores only its own words" {
  var practice = Practice.new(talk_of("one two three four five"), Stretch { first: 1, end: 4 }, 120)
  practice.advance(countdown + 2s)
  practice.type_keys("one three five ")
  expect practice.fates() == [:dropped, :caught, :waiting]
  practice.type_keys("four ")
  expect practice.is_over() and practice.gauges().spoken() == 3
}

test "an abbreviation catches each word that it stands for" {
  var practice = started("The cell membrane leaks.")
  practice.type_keys("cm ")
  expect practice.fates() == [:dropped, :caught, :caught, :waiting]
  expect practice.keys_pressed == 3 and not practice.is_over()
  practice.type_keys("leaks.")
  expect practice.is_over()
}

test "a word with a typeset hyphen or apostrophe is caught by the ones on her keyboard" {
  var practice = started("x\u{2011}ray don\u{2bc}t")
  practice.type_keys("x-ray don't ")
  expect practice.fates() == [:caught, :caught]
}

test "a ligature or an invisible character in the transcript costs her no word" {
  var practice = started("\u{fb01}rst ⚠\u{fe0f} mem\u{2060}brane")
  practice.type_keys("first membrane ")
  expect practice.fates() == [:caught, :caught]
}

test "a word counts once it's ended, and no longer when it's reopened" {
  var practice = started("one two")
  practice.type_keys("one")
  expect practice.fates() == [:waiting, :waiting]
  practice.type_keys(" twp <<o ")
  expect practice.fates() == [:caught, :caught]
  practice.type_keys(each("<", "^"))
  expect practice.fates() == [:caught, :waiting]
}

test "undoing an expansion scores what was typed instead" {
  var practice = started("a cat and")
  practice.type_keys("a <")
  expect practice.fates() == [:caught, :waiting, :waiting]
}

test "two hyphens are a dash, and one still joins a word" {
  for (keys, captions) in [
    ("cm--", "cell membrane—"),
    ("cm--<", "cm—"),
    ("cm--<<", "cm"),
    ("x-cm--", "x-cm—"),
    ("a---b", "a—-b"),
    ("cm-x ", "cm-x "),
    ("cm-y<-", "cell membrane—"),
    ("--", "—"),
  ] {
    var practice = started("Anything.")
    practice.type_keys(keys, book_of([("cm", "cell membrane")]))
    expect Text.from_chars(practice.editor.chars) == captions
  }
}

test "a correction doesn't make the words before it late" {
  var practice = started("one two")
  practice.type_keys("one t")
  practice.advance(1m)
  practice.type_keys("<")
  expect practice.fates() == [:caught, :dropped]
}

test "a last word with no space after it counts from when it was typed" {
  var practice = started("cell membrane")
  practice.type_keys("cm")
  practice.advance(1m)
  practice.finish(my_book())
  expect practice.fates() == [:caught, :caught] and practice.keys_pressed == 2
}

test "her pace counts corrections, but not waits, expansions or words that weren't said" {
  var practice = started("cell membrane leak")
  for keys in ["c", "m", " x", "x ", "l", "x<", "ea", "k "] {
    practice.type_keys(keys)
    practice.advance(1s)
  }

  expect practice.gauges().caught == 3 and practice.pace().usual_key_time() == 3s / 4
}

test "her pace leaves out a word that she never ended, and counts an apostrophe as a key" {
  var practice = started("don't I")
  for char in "don't I".chars {
    practice.advance(300ms)
    practice.press(:char(char), my_book())
  }

  practice.finish(my_book())
  expect practice.gauges().caught == 2
  expect practice.pace().key_time(["dont"]) == 300ms and practice.pace().key_time(["i"]) == 300ms
}

table Said   | text: Str {
  letter     | "I "
  plain      | "leak "
  apostrophe | "don't "
  hyphens    | "up-to-date, "
  quoted     | "('so') "
  dash       | "well--"
  lone_dash  | "so -- "
}

type Sentence = List<Said> where 1 <= it.size <= 4

test "someone who types at a steady pace is measured at it, wherever she stops" (
  sentence: Sentence,
  untyped: u8,
) {
  transcript = sentence.map(said => said.text).join("")
  typed = transcript[..transcript.size - untyped % transcript.size]
  var practice = started(transcript)
  for char in typed.chars {
    practice.advance(100ms)
    practice.press(:char(char), my_book())
  }

  practice.finish(my_book())
  has_ended_a_word = [" ", ",", ")", "--"].any(ending => typed.contains(ending))
  for cue in practice.cues.value {
    expect practice.pace().key_time([cue.key]) == if has_ended_a_word { 100ms } else { 200ms }
  }
}

table Step | keys: Str {
  short    | "cm"
  letter   | "a"
  word     | "cell"
  dash     | "-"
  space    | " "
  stop     | "."
  back     | "<"
  erase    | "^"
  wait     | ""
}

test "whatever she types, the words that are scored are those on the screen" (steps: List<Step>) {
  var practice = started("A cell, and a cell membrane. And a cell membrane - a cm.")
  for step in steps {
    practice.type_keys(step.keys)
    if step is :wait { practice.advance(1500ms) }

    shown = Text.from_chars(practice.editor.chars).replace(".", " ").replace("—", " ")
    pieces = shown.replace("-", "").split(' ').list()
    ended = pieces[..pieces.size - 1].filter(piece => not piece.is_empty())
    expect practice.typed.map(word => word.caption.key).join(" ") == ended.join(" ")

    gauges = practice.gauges()
    expect gauges.spoken() == practice.cues.value.count(cue => cue.at <= practice.clock)
    expect gauges.caught == practice.fates().count(fate => fate is :caught)
    expect gauges.dropped == practice.fates().count(fate => fate is :dropped)
  }
}

test "whatever she types, two hyphens expand and score just as a dash does" (
  steps: List<(Step, Bool)>,
) {
  var with_dashes = started("A cell--and a cell membrane--and a cell-a membrane - a cm.")
  var with_hyphens = copy with_dashes, dashes = 0
  for (step, has_dash) in steps {
    if step is :wait {
      with_dashes.advance(1500ms)
      with_hyphens.advance(1500ms)
    }

    with_dashes.type_keys(step.keys)
    with_hyphens.type_keys(step.keys)

    // After a hyphen, the first of the two would make the dash.
    if has_dash and with_dashes.editor.chars.last() != '-' {
      with_dashes.type_keys("—")
      with_hyphens.type_keys("--")
      dashes += 1
    }

    expect with_hyphens.editor == with_dashes.editor
    expect with_hyphens.fates() == with_dashes.fates()
    expect with_hyphens.average_delay() == with_dashes.average_delay()
    expect with_hyphens.keys_pressed == with_dashes.keys_pressed + dashes
  }
}

table Scrap  | text: Str {
  word       | "cell"
  hyphen     | "-"
  hyphens    | "--"
  typeset    | "\u{2010}"
  dash       | "—"
  apostrophe | "'"
  stop       | "."
  spaced     | " b"
}

type Scraps = List<Scrap> where it.size <= 12

test "someone who copies a transcript key for key gets the talk's text, and drops nothing" (
  scraps: Scraps,
) {
  transcript = "So{scraps.map(scrap => scrap.text).join("")} "
  var practice = started(transcript)
  practice.advance(5s)
  practice.type_keys(transcript, Book.new())

  talk = talk_of(transcript)
  expect practice.editor.chars == talk.chars and practice.gauges().caught == talk.words.size
}

test "someone who types each word of the sample as it's said drops none, and has no delay" {
  talk = talk_of(sample)
  var practice = practice_of(talk, each(60, 250))
  for index in 0..talk.words.size {
    practice.advance(practice.cues.value[index].at - practice.clock)
    for char in talk.punctuated(index).chars { practice.press(:char(char), Book.new()) }
    expect practice.gauges() == Gauges { caught: index + 1, dropped: 0, waiting: 0, delay: 0s }
  }

  expect practice.is_over() and practice.average_delay() == 0s
}
