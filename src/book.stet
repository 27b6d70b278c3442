// The trainee's personal abbreviations.
import unicode
import ./words

pub table Refusal | message: Str {
  bad_short       | "a short form is one word, of letters and digits"
  no_long         | "say what the short form stands for"
  taken           | "you already have that short form"
  line_ends       | "the line ends have to be LF or CRLF, not a carriage return alone or other break"
}

// `short` has no capitals, so that it matches however it's typed.
pub type Entry { pub readonly short: Text, pub readonly long: Text }

pub fn Entry.new(short: Str, long: Str) -> Entry {
  form = short_form(short)
  phrase = unicode.words(words.typable(long)).list().join(" ")
  if phrase.is_empty() { fail Refusal.no_long }
  Entry { short: form, long: phrase }
}

pub fn Entry.with_short(self, typed: Str) -> Entry {
  Entry { short: short_form(typed), long: @long }
}

fn short_form(typed: Str) -> Text {
  letters = unicode.nfc(unicode.trim(typed)).char_list()
  if letters.is_empty() or not letters.all(char => words.is_alphanumeric(char)) {
    fail Refusal.bad_short
  }

  words.fold(letters)
}

// What each short form stands for, in the order that they were added.
pub type Book { pub readonly long_forms: Map<Text, Text> = Map() }

pub fn Book.new() -> Book { Book {} }

pub fn Book.has(self, short: Str) -> Bool { @long_forms.has(short) }

pub spec fn Book.holds(self, entry: Entry) -> Bool { @long_forms.get(entry.short) == entry.long }

pub fn Book.entries(self) -> List<Entry> { @long_forms.map((short, long) => Entry { short, long }) }

pub fn Book.add(edit self, entry: Entry) {
  claim fails == (old self).has(entry.short)
  claim if succeeds { @long_forms.get(entry.short) == entry.long }
  claim every short, long in old @long_forms { @long_forms.get(short) == long }
  claim every short, _ in @long_forms { (old self).has(short) or short == entry.short }

  if @has(entry.short) { fail Refusal.taken }
  @long_forms[entry.short] = entry.long
}

// None of their short forms is in the book, or among them twice.
pub spec fn Book.has_room_for(self, entries: [Entry]) -> Bool {
  every later in 0..entries.size {
    not @has(entries[later].short)
      and every earlier in 0..later { entries[earlier].short != entries[later].short }
  }
}

// This has all that `book` has, these entries, and no others.
pub spec fn Book.extends(self, book: Book, entries: [Entry]) -> Bool {
  (every short, long in book.long_forms { @long_forms.get(short) == long })
    and (every entry in entries { @long_forms.get(entry.short) == entry.long })
    and every short, _ in @long_forms {
      book.has(short) or any entry in entries { entry.short == short }
    }
}

// The book as it would be with these too.
pub fn Book.plus(self, entries: [Entry]) -> Book {
  proved require @has_room_for(entries)
  claim result.extends(self, entries)

  var grown = copy self
  for entry in entries { grown.long_forms[entry.short] = entry.long }

  grown
}

// Returns what a word stands for, with a capital if it was typed with one.
pub fn Book.expansion(self, word: [Char]) -> List<Char>? {
  claim (result is not none) == (word.size > 0 and @has(words.fold(word)))

  // It's her own long form, letter for letter, but for a capital that carries over.
  claim if result is some(given) {
    @long_forms.get(words.fold(word)) is some(long)
      and given.size == long.char_list().size
      and every at, char in long.char_list() {
        given[at]
          == if at == 0 and unicode.is_upper(word[0]) { unicode.title_char(char) } else { char }
      }
  }

  first = try word.first()
  var long = (try @long_forms.get(words.fold(word))).char_list()
  if unicode.is_upper(first) and long.size > 0 { long[0] = unicode.title_char(long[0]) }
  long
}
