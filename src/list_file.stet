// The file that holds the trainee's abbreviations, with a line such as "cm = cell membrane" for
// each. She may edit it herself or have two copies of the program open, so a change is made to the
// lines that the file has at that moment, and leaves the others as they are.
import io
import system
import ./book { Book, Entry }

pub data Damaged { line_number: Int, reason: Text }

pub Damaged is Shown {
  fn text(self) -> LogLine { "line {@line_number}: {system.unquoted_line(@reason)}" }
}

pub fn load(path: Path) -> Book {
  parse(io.read_text(path) catch io.Error { reason: :missing, .. } { "" })
}

// Adds all of the entries or none, and returns what the file then holds.
pub fn add(path: Path, entries: [Entry]) -> Book {
  change(path, text => {
    var saved = parse(text), lines = copy text
    if not lines.is_empty() and not lines.ends_with("\n") { lines.push('\n') }
    for entry in entries {
      saved.add(entry)
      lines.add("{entry.short} = {entry.long}\n")
    }

    lines
  })
}

pub fn remove(path: Path, entry: Entry) -> Book {
  change(path, text => {
    _ = parse(text)
    text.split('\n').filter(line => parse_line(line) != entry).join("\n")
  })
}

fn change<E>(path: Path, edited: readonly fn(Str) -> Text fails E) -> Book {
  var saved = Book.new()
  io.update(path, contents => {
    text = edited((contents else []).utf8() else fail io.error(path, :not_utf8))
    saved = parse(text)
    text.into_bytes()
  })

  saved
}

fn parse(text: Str) -> Book {
  var saved = Book.new()
  for index, line in text.lines() {
    {
      if parse_line(line) is some(entry) { saved.add(entry) }
    } catch refusal {
      fail Damaged { line_number: index + 1, reason: refusal.message }
    }
  }

  saved
}

// Returns none for a blank line or a comment.
fn parse_line(line: Str) -> Entry? {
  content = line.trim_prefix("\u{feff}").trim()
  if content.is_empty() or content.starts_with("#") { return none }
  (short, some(long)) = content.cut('=') else fail book.Refusal.no_long
  Entry.new(short, long)
}
