import system { FakeDisk }
import tasks
import ./helpers { book_of }
import ./words

with Fs, Disk, FileInfo, FileControl = FakeDisk.new()

fn cm() -> Entry { Entry.new("cm", "cell membrane") }

test "a missing file is an empty list, and the first entry creates it" {
  expect load("list").entries().is_empty()
  expect add("list", [cm()]).entries() == [cm()]
  expect io.read_text("list") == "cm = cell membrane\n"
}

test "a short form expands as she wrote it, though its capital and accent have no one character" {
  short = "H\u{331}n"
  saved = add("list", [Entry.new(short, "holiday")])
  expect saved.expansion(short.char_list()) == "Holiday".char_list()
}

test "her own comments and spacing survive a change" {
  io.save("list", "\u{feff}# Biology\r\nBC=because\r\n\r\neq = a = b")
  expect add("list", [cm()]).entries()
    == book_of([("bc", "because"), ("eq", "a = b"), ("cm", "cell membrane")]).entries()
  _ = remove("list", Entry.new("bc", "because"))
  expect io.read_text("list") == "\u{feff}# Biology\r\n\r\neq = a = b\ncm = cell membrane\n"
}

test "a short form that another copy has saved isn't replaced or deleted" {
  io.save("list", "cm = centimetre\n")
  expect add("list", [Entry.new("bc", "because"), cm()]) fails Taken { short: "cm" }
  _ = remove("list", cm())
  expect io.read_text("list") == "cm = centimetre\n"
}

test "a file that's damaged is reported, and left alone" {
  text = "bc = because\n{each("shopping", "w/ = with", "x =", "BC = before Christ")}\n"
  io.save("list", text)
  expect load("list") fails Damaged { line_number: 2, .. }
  expect add("list", [cm()]) fails Damaged { line_number: 2, .. }
  expect remove("list", Entry.new("bc", "because")) fails Damaged { line_number: 2, .. }
  expect io.read_text("list") == text
}

test "a file that isn't UTF-8 is left alone" {
  latin_1 = concat(["bc = because\ncf = caf", [0xe9]])
  io.save("list", latin_1)
  expect add("list", [cm()]) fails io.Error { reason: :not_utf8, .. }
  expect remove("list", Entry.new("bc", "because")) fails io.Error { reason: :not_utf8, .. }
  expect io.read("list") == latin_1
}

test "a file that can be loaded can be deleted from, even with two byte-order marks" {
  io.save("list", "\u{feff}\u{feff}bc = because\ncm = cell membrane\n")
  expect load("list").has("bc")
  expect remove("list", cm()).entries() == [Entry.new("bc", "because")]
}

// Each is the start or the end of another.
table Short {
  c
  cm
  m
}

table Long | text: Str {
  cell     | "cell"
  membrane | "cell membrane"
  equation | "c = cell"
}

type Step = add(Short, Long) | remove(Short, Long)
type Steps = List<Step> where it.size <= 12

test "the file agrees with a plain list, whatever is added and deleted" (steps: Steps) {
  io.save("list", each("m = cell", "\u{feff}M=cell\r\n# c = cell\r\n", "\n  m = cell\n# cm = cell"))
  var model = [Entry.new("m", "cell")] + List<Entry>()
  for step in steps {
    match step {
      :add(short, long) => {
        entry = Entry.new(short.name, long.text)
        if model.any(other => other.short == entry.short) {
          expect add("list", [entry]) fails Taken { short: named } and named == entry.short
        } else {
          model.push(entry)
          expect add("list", [entry]).entries() == model
        }
      }
      :remove(short, long) => {
        entry = Entry.new(short.name, long.text)
        model.retain(other => other != entry)
        expect remove("list", entry).entries() == model
      }
    }

    expect load("list").entries() == model
  }
}

type Line = entry | comment | blank

// Each is one line end or more, to someone who looks at the file in an editor.
table Ending | text: Str                              | line_feeds: Int {
  lf         | "\n"                                   | 1
  crlf       | "\r\n"                                 | 1
  cr         | "\r"                                   | 0
  padded_cr  | " \r\t"                                | 0
  doubled    | "\r\r\n"                               | 1
  reversed   | "\n\r"                                 | 1
  wide_space | "\r\u{a0}\r\n"                         | 1
  line_mark  | "\u{2028}"                             | 0
  paragraph  | " \u{2029} "                           | 0
  next_line  | "\u{85}"                               | 0
  form_feed  | "\u{c}"                                | 0
  tab_down   | "\u{b}"                                | 0
  page       | "\n\u{c}\n"                            | 2
  all_marks  | "\u{2028}\u{2029}\u{85}\u{c}\u{b}\r\n" | 1
}

type Lines = List<(Line, Ending)> where it.size <= 6

fn commonplace(ending: Str) -> Text {
  Text.from_chars(ending.char_list().filter(char => char is ' ' | '\t' | '\r' | '\n' | '\u{c}'))
}

test "whatever its line ends, a file gives every abbreviation that she sees in it, or is refused" (
  lines: Lines,
) {
  var text = each("", "\u{feff}") + "", seen = List<Entry>()
  var line_number = 1, written_on = List<Int>()
  for index, (line, ending) in lines {
    if line is not :blank { written_on.push(line_number) }
    if line is :entry { seen.push(Entry.new("w{index}", "word")) }
    text.add(match line {
      :entry => "w{index} = word"
      :comment => "# Biology"
      :blank => ""
    })

    // The file takes a line of only wide spaces or rare breaks for a mistake, so they only follow
    // other text.
    text.add(if line is :blank { commonplace(ending.text) } else { ending.text })
    line_number += ending.line_feeds
  }

  io.save("list", text)
  if written_on.first_where(number => written_on.count(other => other == number) > 1)
      is some(shared) {
    expect load("list") fails Damaged { line_number: named, reason }
      and named == shared
      and reason.contains("line ends")
    expect add("list", [cm()]) fails Damaged { .. }
    for entry in seen { expect remove("list", entry) fails Damaged { .. } }
    expect io.read_text("list") == text
    return
  }

  expect load("list").entries() == seen
  expect add("list", [cm()]).entries() == seen + [cm()]
  for index, entry in seen {
    expect remove("list", entry).entries() == seen[index + 1..] + [cm()]
  }
}

test "of all whitespace, just what can end a line is a mistake inside one, and none is ever saved" {
  // These are Unicode's mandatory breaks, but for the line feed.
  breaks = "\r\u{b}\u{c}\u{85}\u{2028}\u{2029}".char_list()
  for code in 0..=0x10ffff {
    char = Char.of(u32(code)) else continue
    if char == '\n' or not (char.is_space() or breaks.has(char)) { continue }
    line = "cm = cell{char}membrane\n"
    if breaks.has(char) {
      expect parse(line) fails Damaged { line_number: 1, .. }
    } else {
      expect parse(line).entries() == [cm()]
    }

    expect edited("", :add([Entry.new("cm", "cell{char}membrane")])) == "cm = cell membrane\n"
  }
}

test "any entry reads back as it was saved" (letters: List<Char>, long: Text) {
  short = Text.from_chars(letters.filter(char => words.is_alphanumeric(char))) + "x"
  entry = Entry.new(short, long) catch book.Refusal.no_long { return }
  _ = add("list", [entry])
  expect load("list").entries() == [entry]
}

test "copies that save at the same time lose nothing" {
  _ = add("list", [cm()])
  simulate(only: [], () => {
    _ = tasks.map(["a", "b", "c"], short => add("list", [Entry.new(short, "word")]))
  })

  expect load("list").long_forms.keys().sorted() == ["a", "b", "c", "cm"]
}

test "copies that add and delete at the same time lose only what's deleted" {
  _ = add("list", [cm(), Entry.new("x", "word"), Entry.new("y", "word")])
  simulate(only: [], () => {
    _ = tasks.map(["a", "x", "y"], short => {
      entry = Entry.new(short, "word")
      saved = if short == "a" { add("list", [entry]) } else { remove("list", entry) }
      expect saved.has("cm") and saved.has(short) == (short == "a")
    })
  })

  expect load("list").long_forms.keys().sorted() == ["a", "cm"]
}

test "a power cut leaves the old list or the new one, whether she adds or deletes" {
  bc = Entry.new("bc", "because")
  is_adding = each(true, false)
  before: List<Entry> = if is_adding { [cm()] } else { [bc, cm()] }
  after: List<Entry> = if is_adding { [cm(), bc] } else { [cm()] }
  _ = add("list", before)
  Disk.power_loss_after = each(0..12)
  was_saved = {
    _ = if is_adding { add("list", [bc]) } else { remove("list", bc) }
    true
  } catch io.Error(_) {
    false
  }

  Disk.restart(each(0..10))
  entries = load("list").entries()
  expect entries == after or (entries == before and not was_saved)
}
