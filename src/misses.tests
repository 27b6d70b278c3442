import ./helpers { book_of, type_into }

// The captions of a run, which ends her last word for her.
fn captioned(keys: [Char], book: Book) -> Editor {
  var editor = Editor.new()
  type_into(edit editor, keys + [' '], book)
  editor
}

fn summary(missed: [Missed]) -> Text {
  missed.map(row => "{row.entry.short} {row.times}× {row.keys}").join(", ")
}

fn missed_in(keys: Str, pairs: [(Str, Str)]) -> Text {
  book = book_of(pairs)
  summary(tally(captioned(keys.char_list(), book), book, book))
}

test "an abbreviation counts only if she had it in the run, and still has it unchanged" {
  had = book_of([("bc", "because"), ("cm", "cell membrane")])
  keys = "the cell membrane leaks because the cm is thin. Because Cell membrane "
  captions = captioned(keys.char_list(), had)
  expect summary(tally(captions, had, had)) == "cm 2× 22, bc 2× 10"

  other = each(("lk", "leaks"), ("bc", "leaks"), ("bc", "Because"), ("cos", "because"))
  expect summary(tally(captions, had, book_of([("cm", "cell membrane"), other]))) == "cm 2× 22"
}

test "ties go in the order of her list as it is now" {
  had = book_of([("a", "one"), ("b", "two"), ("c", "six")])
  has = book_of([("b", "two"), ("c", "six"), ("a", "one")])
  captions = captioned("one six two".char_list(), had)
  expect summary(tally(captions, had, has)) == "b 1× 2, c 1× 2, a 1× 2"
}

test "a miss is whole words, and of those that overlap the dearest choice counts" {
  pairs = [("cm", "cell membrane"), ("mp", "membrane protein"), ("cl", "cell")]
  expect missed_in("cell membrane protein ", pairs) == "mp 1× 14, cl 1× 2"
  expect missed_in("cl membrane ", pairs) == ""
  expect missed_in(each("cell, membrane ", "cell membranes x-cell "), pairs) == "cl 1× 2"
}

test "a miss is in the final captions, with nothing from an expansion" {
  pairs = [("cm", "cell membrane")]
  expect missed_in(each("cm ^^cell membrane ", "cell membrane"), pairs) == "cm 1× 11"
  expect missed_in(each("cell membrane ^^", "cm x<<<e ", "cm ^membrane ", "cm", ""), pairs) == ""
}

test "a short form whose expansion she undid is by hand" {
  expect missed_in("one cm <wide", [("cm", "cell membrane"), ("w", "cm wide")]) == "w 1× 6"
}

test "a short form that's no shorter than its phrase is never missed" {
  expect missed_in("so it is", [("ss", "so"), ("itt", "it")]) == ""
}

test "a phrase with no word in it can be missed, even in captions that have none" {
  expect missed_in("♪♪♪♪", [("m", "♪♪♪♪")]) == "m 1× 3"
}

test "there's no miss where the short form couldn't have given the same captions as cheaply" {
  pairs = [("cm", "cell membrane"), ("eg", "for example,"), ("lg", "[laughter]")]
  expect missed_in(each("cell  membrane", "cell\nmembrane"), pairs) == ""
  expect missed_in(each("for example,lg ", "eg[laughter] "), pairs) == ""
  expect missed_in("for example,[laughter]", pairs) == "eg 1× 10"
  expect missed_in("eg [laughter]", pairs) == "lg 1× 8"
}

test "a miss costs no more than its phrase's length, nor than the characters that she typed" {
  expect missed_in("cafe\u{301}", [("c", "café")]) == "c 1× 3"
  expect missed_in("\u{1e96}an", [("h", "H\u{331}an")]) == "h 1× 2"
}

test "a miss is found though she typed an accent apart, in any of its words or marks" {
  expect missed_in("le cafe\u{301} le le", [("c", "le café")]) == "c 1× 6"
  expect missed_in("a=\u{338}b a a", [("n", "a≠b")]) == "n 1× 2"
}

// These overlap, have marks at their edges, and have short forms among their words.
const awkward: List<(Text, Text)> = [
  ("x", "bee"),
  ("y", "bee bee"),
  ("z", "sea, bee,"),
  ("q", "(bee) x"),
  ("w", "sea -"),
  ("v", "—sea"),
  ("sea", "sea bee"),
]

table Step | keys: Str {
  bee      | "bee "
  capital  | "Bee"
  clash    | "sea <"
  marks    | "sea,< bee,"
  bracket  | "(bee) x <"
  dashed   | "-sea <"
  x        | "x"
  y        | "y "
  z        | "z"
  q        | "q "
  w        | "w .<<"
  space    | " "
  hyphen   | "-"
  back     | "<"
  erase    | "^"
}

type Steps = List<Step> where it.size <= 14

fn keys_of(steps: [Step]) -> List<Char> { steps.map(step => step.keys).join("").char_list() }

fn awkward_book() -> Book {
  book_of(awkward.map(((short, long)) => (short[..], long[..])))
}

fn expect_fewer_keys(steps: [Step]) {
  book = awkward_book()

  // The last key stands for the end of the run. `history[n]` is what the captions were after n.
  keys = keys_of(steps) + [' ']
  var captions = Editor.new(), history = List.filled(1, List<Char>())
  for key in keys {
    type_into(edit captions, [key], book)
    history.push(captions.chars)
  }

  // She presses the same keys, but for those that took her from each miss's start to its end.
  var better = List<Char>(), resume_at = 0
  for use in find(captions, book, book) {
    begun = history.find_last_where(chars => chars == captions.chars[..use.start])
      else panic("she never stood at its start")
    better.extend(keys[resume_at..begun] + use.short.char_list() + [captions.chars[use.end]])
    resume_at = history.find_last_where(chars => chars == captions.chars[..use.end + 1])
      else panic("she never stood at its end")
  }

  better.extend(keys[resume_at..])
  var retyped = Editor.new()
  type_into(edit retyped, better, book)
  expect words.fold(retyped.chars) == words.fold(captions.chars)
  expect better.size <= keys.size - tally(captions, book, book).sum(row => row.keys)
}

test "she really could have typed the same captions in as many fewer keys as she's told" (
  steps: Steps,
) {
  expect_fewer_keys(steps)
}

test "so she could after any three steps" {
  for first in Step.all {
    for second in Step.all {
      for third in Step.all { expect_fewer_keys([first, second, third]) }
    }
  }
}

// Tries every abbreviation at every place, from the end backward.
fn dearest(captions: Editor, book: Book) -> Int {
  chars = captions.chars
  var most = List.filled(chars.size + 1, 0)
  for at in reverse 0..chars.size {
    most[at] = most[at + 1]
    if at > 0 and words.is_word_char(chars[at - 1]) { continue }
    for short, long in book.long_forms {
      end = at + long.char_count()
      if end >= chars.size or words.is_word_char(chars[end]) { continue }
      if captions.by_hand[at..end + 1].has(false) { continue }
      if Text.from_chars(chars[at..end]).lower_ascii() != long { continue }
      most[at] = max(most[at], long.char_count() - short.size + most[end + 1])
    }
  }

  most[0]
}

test "no other choice of misses costs more" (steps: Steps) {
  book = awkward_book()
  captions = captioned(keys_of(steps), book)
  missed = tally(captions, book, book)
  expect missed.sum(row => row.keys) == dearest(captions, book)
  expect missed.all(
    row => row.keys == row.times * (row.entry.long.char_count() - row.entry.short.size)
  )
}
