import system { FakeDisk }
import tasks
import ./helpers { book_of }
import ./words

with Fs, Disk, FileInfo, FileControl = FakeDisk.new()

fn cm() -> Entry { Entry.new("cm", "cell membrane") }

test "a missing file is an empty list, and the first entry creates it" {
  expect load("list").entries().is_empty()
  expect add("list", [cm()]).entries() == [cm()]
  expect io.read_text("list") == "cm = cell membrane\n"
}

test "her own comments and spacing survive a change" {
  io.save("list", "\u{feff}# Biology\r\nBC=because\r\n\r\neq = a = b")
  expect add("list", [cm()]).entries()
    == book_of([("bc", "because"), ("eq", "a = b"), ("cm", "cell membrane")]).entries()
  _ = remove("list", Entry.new("bc", "because"))
  expect io.read_text("list") == "\u{feff}# Biology\r\n\r\neq = a = b\ncm = cell membrane\n"
}

test "a short form that another copy has saved isn't replaced or deleted" {
  io.save("list", "cm = centimetre\n")
  expect add("list", [Entry.new("bc", "because"), cm()]) fails book.Refusal.taken
  _ = remove("list", cm())
  expect io.read_text("list") == "cm = centimetre\n"
}

test "a file that's damaged is reported, and left alone" {
  text = "bc = because\n{each("shopping", "w/ = with", "x =", "BC = before Christ")}\n"
  io.save("list", text)
  expect load("list") fails Damaged { line_number: 2, .. }
  expect add("list", [cm()]) fails Damaged { line_number: 2, .. }
  expect remove("list", Entry.new("bc", "because")) fails Damaged { line_number: 2, .. }
  expect io.read_text("list") == text
}

test "any entry reads back as it was saved" (letters: List<Char>, long: Text) {
  short = Text.from_chars(letters.filter(char => words.is_alphanumeric(char))) + "x"
  entry = Entry.new(short, long) catch book.Refusal.no_long { return }
  _ = add("list", [entry])
  expect load("list").entries() == [entry]
}

test "copies that save at the same time lose nothing" {
  _ = add("list", [cm()])
  simulate(only: [], () => {
    _ = tasks.map(["a", "b", "c"], short => add("list", [Entry.new(short, "word")]))
  })

  expect load("list").long_forms.keys().sorted() == ["a", "b", "c", "cm"]
}

test "a power cut leaves the old list or the new one" {
  _ = add("list", [cm()])
  Disk.power_loss_after = each(0..12)
  added = Entry.new("bc", "because")
  was_saved = {
    _ = add("list", [added])
    true
  } catch io.Error(_) {
    false
  }

  Disk.restart(each(0..10))
  entries = load("list").entries()
  expect entries == [cm(), added] or (entries == [cm()] and not was_saved)
}
