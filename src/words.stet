// What a word is. The talk, the editor and the proposals all use this one definition.
import unicode

// The characters from `start` up to `end`.
pub data Span { start: Size, end: Size } where start < end

pub fn is_alphanumeric(char: Char) -> Bool { is_letter_or_digit(char) or is_accent(char) }

pub fn is_letter_or_digit(char: Char) -> Bool {
  (unicode.is_letter(char) and not is_apostrophe(char)) or unicode.is_digit(char)
}

pub fn is_accent(char: Char) -> Bool { unicode.category(char) is :nonspacing_mark | :spacing_mark }

// Unicode counts the last of these as a letter.
pub fn is_apostrophe(char: Char) -> Bool { char is '\'' | '’' | '\u{2bc}' }

// The keyboard's, a typesetter's, and one that doesn't break a line.
fn is_hyphen(char: Char) -> Bool { char is '-' | '\u{2010}' | '\u{2011}' }

// These hold a word together, so that "don't" and "x-ray" are each one word. The last two have no
// width, and are typed inside words in Persian and in Indian scripts.
pub fn is_joiner(char: Char) -> Bool {
  is_apostrophe(char) or is_hyphen(char) or char is '_' | '\u{200c}' | '\u{200d}'
}

pub fn is_word_char(char: Char) -> Bool {
  claim if char is '\'' | '-' { result }

  is_joiner(char) or is_alphanumeric(char)
}

// No word goes on past either end of the span.
pub spec fn stands_alone(chars: [Char], start: Int, end: Int) -> Bool {
  0 <= start <= end <= chars.size
    and (start == 0 or not is_word_char(chars[start - 1]))
    and (end == chars.size or not is_word_char(chars[end]))
}

pub spec fn is_whole_word(chars: [Char], start: Int, end: Int) -> Bool {
  stands_alone(chars, start, end) and every at in start..end { is_word_char(chars[at]) }
}

// Returns where the word at the end of `chars` starts, which is their size if they don't end in
// one.
pub fn last_word_start(chars: [Char]) -> Size {
  claim is_whole_word(chars, result, chars.size)

  var start = chars.size
  while start > 0 and is_word_char(chars[start - 1]) { start -= 1 }

  start
}

// Returns each run of word characters, in order.
pub fn spans(chars: [Char]) -> List<Span> {
  claim every span in result { is_whole_word(chars, span.start, span.end) }
  claim every span: Span {
    if is_whole_word(chars, span.start, span.end) { result.has(span) }
  }

  claim every later in 0..result.size {
    every earlier in 0..later { result[earlier].end < result[later].start }
  }

  var found = List<Span>()
  for at, char in chars {
    invariant every span in found {
      span.end <= at and is_whole_word(chars, span.start, span.end)
    }

    invariant every span: Span {
      if span.end <= at and is_whole_word(chars, span.start, span.end) { found.has(span) }
    }

    end = at + 1
    if is_word_char(char) and (end == chars.size or not is_word_char(chars[end])) {
      found.push(Span { start: last_word_start(chars[..end]), end })
    }
  }

  found
}

// The text as a typist would copy it from the page, with no ligatures and nothing that can't be
// seen. A zero-width space is a break between words.
pub fn typable(text: Str) -> Text {
  var plain = ""
  for char in text.chars {
    if char is 'ﬀ'..='ﬆ' {
      plain.add(unicode.nfkc(Text.from_chars([char])))
    } else if char == '\u{200b}' {
      plain.push(' ')
    } else if is_joiner(char) or not unicode.is_default_ignorable(char) {
      plain.push_char(char)
    }
  }

  unicode.nfc(plain)
}

// Gives capital and small letters one form, and so too every apostrophe and every hyphen.
pub fn fold_char(char: Char) -> Char {
  if is_apostrophe(char) { return '\'' }
  if is_hyphen(char) { return '-' }

  // Unicode would turn this one accent, the Greek iota subscript, into a letter.
  if char == '\u{345}' { char } else { unicode.fold_char(char) }
}

// An accent is joined to its letter first, in case it was typed apart. It's joined again afterward,
// since a few accented letters, such as "ẖ", are one character only when they're small.
pub fn fold(chars: [Char]) -> Text {
  // Accents start at U+0300. Most words have none, and a review compares a great many.
  if chars.all(char => char < '\u{300}') { return fold_each(chars) }

  unicode.nfc(fold_each(unicode.nfc(Text.from_chars(chars)).char_list()))
}

fn fold_each(chars: [Char]) -> Text {
  var folded = ""
  for char in chars { folded.push_char(fold_char(char)) }

  folded
}

// What a word is compared by when it's scored, so that "Dont" is as good as "don't". It's empty for
// a lone dash or quote.
pub fn key(word: [Char]) -> Text { fold(word.filter(char => not is_joiner(char))) }
