import unicode
import ./book { Entry }
import ./editor { Editor }
import ./helpers { book_of, book_skipping_taken, talk_of }
import ./pieces { Piece, Transcript, joined }
import ./words { is_word_char }

fn saved(transcript: Str, pairs: [(Str, Str)]) -> Int {
  keys_saved(talk_of(transcript), book_of(pairs))
}

test "a saving counts characters and the spaces inside a phrase, but not the key that ends it" {
  expect saved("Cell membrane, cell\nmembrane", [("cm", "cell membrane")]) == 22
  expect saved("été", [("é", "été")]) == 2
}

test "a phrase inside a longer one isn't counted twice" {
  pairs = [("cm", "cell membrane"), ("mb", "membrane")]
  expect saved("cell membrane", pairs) == 11
  expect saved("cell membrane and membrane", pairs) == 17
}

test "of phrases that overlap, the better one counts" {
  expect saved("the cell membrane", [("tc", "the cell"), ("cm", "cell membrane")]) == 11
  expect saved("very very very", [("vv", "very very")]) == 7
}

test "part of a word, or a phrase with punctuation in its way, saves nothing" {
  transcript = "cell membranes, subcell membrane, cell membrane's, cell. Membrane cell\n\nmembrane"
  expect saved(transcript, [("cm", "cell membrane")]) == 0
}

test "a phrase may have punctuation of its own" {
  pairs = [("eg", "for example,"), ("lg", "[laughter]")]
  expect saved("For example, [laughter] for example. Laughter", pairs) == 18
}

test "a phrase may start with a lone dash or quote, and one that's a single mark saves nothing" {
  expect saved("- next slide, - next slide", [("ns", "- next slide")]) == 20
  expect saved("up → down - out", [("ar", "→"), ("ln", "-")]) == 0
}

test "a phrase of her own is counted, though a word of it ends in an apostrophe" {
  expect saved("Students’ union, students' union", [("su", "students’ union")]) == 26
}

test "an abbreviation that stands for no word at all is counted too" {
  expect saved("♪♪♪♪ Hello ♪♪♪♪ and ... so...", [("m", "♪♪♪♪"), ("e", "...")]) == 8
}

test "a short form that's also a real word costs a Backspace, unless a phrase covers it" {
  expect saved("so it is so", [("so", "someone")]) == -2
  expect saved("so it is so", [("so", "someone"), ("si", "so it")]) == 2
}

// Each mark that can be inside a word, and what she might type for it.
table Mark        | text: Str  | typed: Str {
  hyphen_minus    | "-"        | "-"
  hyphen          | "\u{2010}" | "-"
  no_break_hyphen | "\u{2011}" | "-"
  straight        | "'"        | "'"
  curly           | "’"        | "'"
  modifier        | "\u{2bc}"  | "'"
  underscore      | "_"        | "_"
  non_joiner      | "\u{200c}" | "\u{200c}"
  zero_joiner     | "\u{200d}" | "\u{200d}"
}

type Marks = List<Mark> where 1 <= it.size <= 3

test "a word is one word, and the same one, however the marks inside it are set" (marks: Marks) {
  word = marks.map(mark => "cm{mark.text}").join("") + "cm"
  talk = talk_of(word)
  expect talk.words.map(said => said.key) == ["cm".repeat(marks.size + 1)]

  // Her spelling of it is counted, and the short form inside it neither expands nor costs a key.
  hers = marks.map(mark => "cm{mark.typed}").join("") + "cm"
  expect saved(word, [("x", hers)]) == hers.char_count() - 1
  book = book_of([("cm", "cell membrane")])
  var editor = Editor.new()
  for char in talk.chars { editor.press(char, book) }
  expect editor.chars == talk.chars and keys_saved(talk, book) == 0
}

test "an accented letter is the same whole or in parts, and small or capital" {
  for code in 0..=0x10ffff {
    char = Char.of(u32(code)) else continue
    whole = Text.from_chars([char])
    parts = unicode.nfd(whole).char_list()
    if parts.size == 1 or not unicode.is_letter(char) { continue }

    capital = [unicode.upper_char(parts[0])] + parts[1..]
    spellings = [whole, Text.from_chars(parts), Text.from_chars(capital)]
    talk = talk_of(spellings.map(spelling => "{spelling}x {spelling}y").join(", "))
    for spelling in spellings {
      entry = Entry.new(spelling, "{spelling}x {spelling}y")
      expect entry.short == Entry.new(whole, "x").short
      expect entry.short == Entry.new(entry.short, "x").short
      expect book_of([(whole, "x")]).expansion(spelling.char_list()) is not none
      expect talk_of(spelling).has_word_or_part(Entry.new(whole, "x").short)
      expect talk.places(entry.long).size == 3
    }
  }
}

table Short {
  a
  bee
  x
  yy
}

type Phrase = List<Piece> where 1 <= it.size <= 3

fn book_from(pairs: [(Short, Phrase)], ending: Str) -> Book {
  book_skipping_taken(
    pairs.map(((short, phrase)) => Entry.new(short.name, joined(phrase) + ending))
  )
}

// Types the talk into the real editor as the plan says. Returns the text, and the keys that it
// took.
fn type_out(talk: Talk, book: Book) -> (Text, Int) {
  uses = plan(talk, book).uses
  var editor = Editor.new(), keys = 0, at = 0
  while at < talk.chars.size {
    use = uses.first_where(each_use => each_use.start == at)
    if use is some(used) {
      for char in used.short.chars {
        editor.press(char, book)
        keys += 1
      }

      at = used.end
    }

    editor.press(talk.chars[at], book)
    keys += 1
    if use is none and editor.has_just_expanded() {
      _ = editor.backspace()
      keys += 1
    }

    at += 1
  }

  (Text.from_chars(editor.chars), keys)
}

// Tries every short form at every place, going by what the editor does with it.
fn fewest_keys(talk: Talk, book: Book) -> Int {
  chars = talk.chars.map(char => char.lower_ascii())
  var fewest = List.filled(chars.size + 1, 1000)
  fewest[0] = 0
  for at in 0..chars.size {
    if at > 0 and is_word_char(chars[at - 1]) { continue }
    var end = at
    while is_word_char(chars[end]) { end += 1 }
    undo = if book.has(Text.from_chars(chars[at..end])) { 1 } else { 0 }
    fewest[end + 1] = min(fewest[end + 1], fewest[at] + end + 1 - at + undo)

    for short, long in book.long_forms {
      after = at + long.char_count()
      if after >= chars.size or is_word_char(chars[after]) { continue }
      if Text.from_chars(chars[at..after]) != long.lower_ascii() { continue }
      fewest[after + 1] = min(fewest[after + 1], fewest[at] + short.size + 1)
    }
  }

  fewest[chars.size]
}

test "typing the talk takes exactly the keys that are claimed, and no way takes fewer" (
  pieces: Transcript,
  pairs: List<(Short, Phrase)>,
) {
  // The talk has each phrase, so that they're all used.
  book = book_from(pairs, ending: each("a", "", "..."))
  talk = talk_of("{joined(pieces)}a {book.long_forms.values().join(" ")} {joined(pieces)}")
  (text, keys) = type_out(talk, book)
  expect text.lower_ascii() == Text.from_chars(talk.chars).lower_ascii()
  expect keys == talk.chars.size - keys_saved(talk, book)
  expect keys == fewest_keys(talk, book)
}
