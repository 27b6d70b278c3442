// What the tests of several modules share.
import ./book { Book, Entry }
import ./editor { Editor }
import ./practice { Keystroke }
import ./talk { Talk }

const sample_file: [u8] = embed "../talks/cells.txt"

pub const sample: Text = sample_file.utf8_lossy()

pub fn talk_of(transcript: Str) -> Talk { Talk.parse(transcript) else panic("it has no words") }

pub fn book_of(pairs: [(Str, Str)]) -> Book {
  var book = Book.new()
  for (short, long) in pairs { book.add(Entry.new(short, long)) }
  book
}

// Generated entries may repeat a short form, and then the first one has it.
pub fn book_skipping_taken(entries: [Entry]) -> Book {
  var book = Book.new()
  for entry in entries {
    if not book.has(entry.short) { book.add(entry) }
  }

  book
}

// In a test's keys, < is Backspace and ^ deletes a word.
pub table keystroke(key: Char) -> Keystroke {
  '<'  => :backspace
  '^'  => :delete_word
  else => :char(key)
}

pub fn type_into(edit editor: Editor, keys: [Char], book: Book) {
  for key in keys {
    match keystroke(key) {
      :char(char) => editor.press(char, book)
      :backspace => _ = editor.backspace()
      :delete_word => editor.delete_word()
    }
  }
}
