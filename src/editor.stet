// The captions that the trainee types. An abbreviation expands as soon as she ends the word.
import ./book { Book }
import ./words { is_word_char, last_word_start }

// What was typed from `start` on, before the last key expanded it.
type Undo { start: Size, typed: List<Char> }

pub type Editor { pub readonly chars: List<Char> = [], undo: Undo? = none }
  claim if @undo is some(undo) { undo.start <= @chars.size }

pub fn Editor.new() -> Editor { Editor {} }

pub fn Editor.has_just_expanded(self) -> Bool { @undo is not none }

pub fn Editor.press(edit self, char: Char, book: Book) {
  spec before = old @chars
  spec word_start = last_word_start(before)
  spec word = before[word_start..]

  // Nothing before the last whole word ever changes.
  claim @chars.size > word_start and @chars[..word_start] == before[..word_start]

  // A key that goes on with the word never expands it, and nor does any key after another word.
  claim if is_word_char(char) or not book.has(words.fold(word)) { @chars == before + [char] }

  // A short form that's ended always expands.
  claim if not is_word_char(char) and book.expansion(word) is some(long) {
    @chars == before[..word_start] + long + [char]
  }

  @undo = none
  if not is_word_char(char) {
    start = last_word_start(@chars)
    if book.expansion(@chars[start..]) is some(long) {
      @undo = Undo { start, typed: @chars[start..] + [char] }
      @chars.truncate(start)
      @chars.extend(long)
    }
  }

  @chars.push(char)
}

// Straight after an expansion, this puts back what was typed, which is how to write a real word
// that is also a short form. Returns how many characters are left as they were.
pub fn Editor.backspace(edit self) -> Size {
  claim result <= @chars.size and result <= (old @chars).size
  claim @chars[..result] == (old @chars)[..result]

  undo = @undo.take() else {
    _ = @chars.pop()
    return @chars.size
  }

  @chars.truncate(undo.start)
  @chars.extend(undo.typed)
  undo.start
}

// Deletes the last word, and whatever follows it.
pub fn Editor.delete_word(edit self) {
  @undo = none
  end = if @chars.find_last_where(char => is_word_char(char)) is some(last) { last + 1 } else { 0 }
  @chars.truncate(last_word_start(@chars[..end]))
}
