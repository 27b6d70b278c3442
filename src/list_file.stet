// The file that holds the trainee's abbreviations, with a line such as "cm = cell membrane" for
// each. She may edit it herself or have two copies of the program open, so a change is made to the
// lines that the file has at that moment, and leaves the others as they are.
import io
import system
import unicode
import ./book { Book, Entry }

pub data Damaged { line_number: Int, reason: Text }

pub Damaged is Shown {
  fn text(self) -> LogLine { "line {@line_number}: {system.unquoted_line(@reason)}" }
}

// The file already has this short form.
pub data Taken { short: Text }

pub fn load(path: Path) -> Book {
  parse(io.read_text(path) catch io.Error { reason: :missing, .. } { "" })
}

// Adds all of the entries or none, and returns what the file then holds. If it has several of their
// short forms, it fails with the first.
pub fn add(path: Path, entries: [Entry]) -> Book { save(path, :add(entries)) }

pub fn remove(path: Path, entry: Entry) -> Book { save(path, :remove(entry)) }

type Change = add([Entry]) | remove(Entry)

// The new text is written only if it can be read back.
fn save(path: Path, change: Change) -> Book {
  var saved = Book.new()
  io.update(path, contents => {
    text = edited((contents else []).utf8() else fail io.error(path, :not_utf8), change)
    saved = parse(text)
    text.into_bytes()
  })

  saved
}

fn edited(text: Str, change: Change) -> Text {
  // A file with a mistake is never written over.
  claim if succeeds { parse(text) succeeds }

  // No abbreviation is lost or replaced, but the one that she deletes.
  claim if succeeds and parse(text) returns before and parse(result) returns after {
    every entry: Entry {
      if change is :remove(deleted) {
        after.holds(entry) == (before.holds(entry) and entry != deleted)
      } else {
        after.holds(entry) or not before.holds(entry)
      }
    }
  }

  var listed = parse(text)
  match change {
    :add(entries) => {
      for entry in entries {
        listed.add(entry) catch book.Refusal.taken { fail Taken { short: entry.short } }
      }

      with_lines_for(entries, text)
    }
    :remove(entry) => without_line_for(entry, text)
  }
}

fn with_lines_for(entries: [Entry], text: Str) -> Text {
  claim every line in text.parts('\n') { line.size == 0 or result.parts('\n').has(line) }
  claim every entry: Entry {
    if lists(text, entry) { lists(result, entry) }
  }

  var ended = copy text
  if not ended.is_empty() and not ended.ends_with("\n") { ended.push('\n') }
  added = entries.map(entry => "{entry.short} = {entry.long}\n").join("")
  proof if not ended.is_empty() {
    body = ended.bytes[..ended.size - 1]
    prove ended.bytes + added.bytes == body + ['\n'] + added.bytes
  }

  ended + added
}

fn without_line_for(entry: Entry, text: Str) -> Text {
  claim if succeeds {
    every other: Entry {
      lists(result, other) == (lists(text, other) and other != entry)
    }
  }

  lines = text.split('\n').list()
  kept = lines.filter(line => parse_line(line) != entry)
  rest = kept.join("\n")
  prove every line in lines { not line.has('\n') }
  prove every line in lines { entry_on(line) == parse_line(line) }
  prove every line in lines { kept.has(line) == (entry_on(line) != entry) }

  // For the reader: the new text splits into just the lines that were kept.
  proof split_again(kept)
  prove if kept.size > 0 { rest.parts('\n') == kept } else { rest.parts('\n') == [[]] }
  prove lines == text.parts('\n')
  prove every line in kept { lines.has(line) and entry_on(line) != entry }
  prove every line in rest.parts('\n') {
    line.size == 0 or (text.parts('\n').has(line) and entry_on(line) != entry)
  }

  rest
}

// One of the file's lines gives this entry.
spec fn lists(text: Str, entry: Entry) -> Bool {
  any line in text.parts('\n') { entry_on(line) == entry }
}

spec fn entry_on(line: [u8]) -> Entry? {
  opaque

  claim if line.size == 0 { result is none }

  if is_utf8(line) and parse_line(line) returns found { found } else { none }
}

fn parse(text: Str) -> Book {
  claim if succeeds {
    every entry: Entry { result.holds(entry) == lists(text, entry) }
  }

  var saved = Book.new()
  lines = text.split('\n').list()
  for index, line in lines {
    invariant every entry: Entry {
      saved.holds(entry) == any done in text.parts('\n')[..index] { entry_on(done) == entry }
    }

    {
      if parse_line(line) is some(entry) { saved.add(entry) }
    } catch refusal {
      fail Damaged { line_number: index + 1, reason: refusal.message }
    }
  }

  saved
}

// Returns none for a blank line or a comment.
fn parse_line(line: Str) -> Entry? {
  claim if line.is_empty() { succeeds and result is none }

  // A byte-order mark may start any line of a file that was joined from several.
  var content = line
  while content.strip_prefix("\u{feff}") is some(rest) { content = rest }

  // She sees two lines here, so taking them as one would hide the second, or delete it too.
  if unicode.trim(content).chars.any(char => breaks_line(char)) { fail book.Refusal.line_ends }

  content = content.trim()
  if content.is_empty() or content.starts_with("#") { return none }
  (short, some(long)) = content.cut('=') else fail book.Refusal.no_long
  Entry.new(short, long)
}

// An editor may start a new line at any of these, as it does at a line feed.
fn breaks_line(char: Char) -> Bool {
  char is '\r' | '\u{b}' | '\u{c}' | '\u{85}' | '\u{2028}' | '\u{2029}'
}

proof fn split_again(lines: [[u8]]) {
  require every line in lines { not line.has('\n') }
  claim if lines.size > 0 { lines.join("\n").parts('\n') == lines }
}
