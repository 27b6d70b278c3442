import ./book { Book, Entry }
import ./talk { Talk }

pub fn talk_of(transcript: Str) -> Talk { Talk.parse(transcript) else panic("it has no words") }

pub fn book_of(pairs: [(Str, Str)]) -> Book {
  var book = Book.new()
  for (short, long) in pairs { book.add(Entry.new(short, long)) }
  book
}
