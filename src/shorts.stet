// Makes up short forms that are easy to guess: a phrase's initials, or a word's consonants.
import unicode
import ./book { Book, Entry }
import ./talk { Talk }
import ./words

// A short form that saves less than this each time isn't worth remembering.
const min_keys_saved = 2

// This talk may not use these, but the next one will.
const everyday_text = """
  ad ah am an as at ax be by do eh go ha he hi if in is it me mr ms my no of oh ok on or ox so to tv
  uh um up us we ace act add age ago aid aim air all and ant any arc are arm art ash ask ate bad bag
  ban bar bat bed bet bid big bin bit box boy bus but buy can cap car cat cry cup cut dam day did
  die dig dim dip dog dot dry due ear eat egg end era eye fan far fat fed fee few fit fix fly for
  fry fun gap gas get god got gun gut guy gym had has hat her hid him hip his hit hot how ice ill
  ink inn ion its job key kid lab law lay led leg let lid lie lip lit log lot low mad man map mat
  may men met mix mrs mud net new nor not now nut oak odd off oil old one opt our out owe own pan
  pay pen per pet pin pit pop pot put ran rat raw red rid rod row run sad sat saw say sea see set
  sex she shy sin sir sit six sky son spy sum sun tap tax tea ten the tie tin tip ton too top try
  two use van war was way web wet who why win wit won yes yet you also area into item that this
  them then they what when with
  """

const everyday_words: Set<Text> = Set.of(everyday_text.words().map(word => "{word}"))

// Returns none if the phrase is too short to be worth a short form, or all of its forms are taken.
pub fn invent(phrase: Str, talk: Talk, book: Book) -> Entry? {
  claim if result is some(entry) { not book.has(entry.short) and not talk.says(entry.short) }
  claim if result is some(entry) { not begins_with_digit(entry.short) }

  forms = ideas(phrase)
  for form in forms {
    if form.char_count() > 1 and usable(form, phrase, talk, book) is some(entry) { return entry }
  }

  for number in 2..100 {
    if usable("{forms[0]}{number}", phrase, talk, book) is some(entry) { return entry }
  }

  none
}

fn usable(short: Str, phrase: Str, talk: Talk, book: Book) -> Entry? {
  entry = Entry.new(short, phrase) catch _ { panic("an idea is made of a phrase's letters") }
  is_worthwhile = entry.short.char_count() + min_keys_saved <= phrase.char_count()
  if is_worthwhile and has_no_other_meaning(entry.short, talk, book) { entry } else { none }
}

// Any talk may have a number, as it may an everyday word.
fn has_no_other_meaning(short: Str, talk: Talk, book: Book) -> Bool {
  not book.has(short)
    and not talk.has_word_or_part(short)
    and not everyday_words.has(short)
    and not begins_with_digit(short)
}

pub fn begins_with_digit(short: Str) -> Bool {
  short.chars.first() is some(first) and unicode.is_digit(first)
}

// How long the phrase's short form is if the first idea for it is free.
fn usual_size(word_count: Int, char_count: Int) -> Int {
  if word_count > 1 { word_count } else if char_count <= 5 { 2 } else { 3 }
}

// Returns short forms for a phrase of words, the best first.
fn ideas(phrase: Str) -> List<Text> {
  parts = phrase.words().map(word => words.key(word.char_list()).char_list())
  last = parts[parts.size - 1]
  lead = parts[..parts.size - 1].map(part => part[0])

  // Each word but the last gives its initial, and the last gives as many letters as it takes.
  consonants = skeleton(last)
  fewest = usual_size(parts.size, phrase.char_count()) - lead.size
  var endings = List<List<Char>>()
  for size in fewest..fewest + 3 {
    endings.push(consonants.first_items(size))
    if size > 1 {
      endings.push(consonants.first_items(size - 1) + last[1..].last_items(1))
    }

    endings.push(last.first_items(size))
  }

  endings.map(ending => Text.from_chars(lead) + Text.from_chars(ending))
}

// The first letter and the consonants after it, with none twice in a row.
fn skeleton(word: [Char]) -> List<Char> {
  var letters = word[..1] + word[1..].filter(char => char is not 'a' | 'e' | 'i' | 'o' | 'u')
  letters.dedup()
  letters
}
