// The captions that the trainee types. An abbreviation expands as soon as she ends the word.
import ./book { Book }
import ./words { is_word_char, last_word_start }

// What was typed from `start` on, before the last key expanded it.
type Undo { start: Size, typed: List<Char>, by_hand: List<Bool> }

pub type Editor {
  pub readonly chars: List<Char> = [],
  // For each character, whether she typed it by hand. The key that sets off an expansion counts as
  // part of that, since she had to press it to get one.
  pub readonly by_hand: List<Bool> = [],
  undo: Undo? = none,
}
  claim @by_hand.size == @chars.size
  claim if @undo is some(undo) {
    undo.start <= @chars.size and undo.by_hand.size == undo.typed.size
  }

pub fn Editor.new() -> Editor { Editor {} }

pub fn Editor.has_just_expanded(self) -> Bool { @undo is not none }

// What the captions would be if the last key hadn't expanded anything.
pub spec fn Editor.as_typed(self) -> [Char] {
  if @undo is some(undo) { @chars[..undo.start] + undo.typed } else { @chars }
}

// Two of the keyboard's hyphens are a dash, as they are in a transcript.
pub fn Editor.would_make_dash(self, key: Char) -> Bool { key == '-' and @chars.last() == '-' }

pub fn Editor.press(edit self, key: Char, book: Book) {
  // All that's claimed of a second hyphen is what's claimed of a dash, without the first.
  spec is_dash = key == '-' and (old @chars).last() == '-'
  spec before = if is_dash { (old @chars)[..(old @chars).size - 1] } else { old @chars }
  spec char = if is_dash { '—' } else { key }
  spec word_start = last_word_start(before)
  spec word = before[word_start..]

  // Nothing before the last whole word ever changes.
  claim @chars.size > word_start and @chars[..word_start] == before[..word_start]

  // A key that goes on with the word never expands it, and nor does any key after another word.
  claim if is_word_char(char) or not book.has(words.fold(word)) { @chars == before + [char] }

  // A short form that's ended always expands.
  claim if not is_word_char(char) and book.expansion(word) is some(long) {
    @chars == before[..word_start] + long + [char]
  }

  // An expansion can always be undone, and nothing else is mistaken for one.
  claim @has_just_expanded() == (not is_word_char(char) and book.expansion(word) is not none)
  claim @as_typed() == before + [char]
  claim if @undo is some(undo) { undo.start == word_start }

  // No character of an expansion is by hand. Any other key is, unless it makes a dash of one.
  claim @by_hand
    == if @has_just_expanded() {
      (old @by_hand)[..word_start] + range_list(word_start, @chars.size).map(_ => false)
    } else if is_dash {
      old @by_hand
    } else {
      old @by_hand + [true]
    }

  @undo = none
  var meant = key, is_by_hand = true
  if @would_make_dash(key) {
    _ = @chars.pop()
    is_by_hand = @by_hand.remove(@chars.size)
    meant = '—'
  }

  if not is_word_char(meant) {
    start = last_word_start(@chars)
    if book.expansion(@chars[start..]) is some(long) {
      by_hand = @by_hand.split_off(start) + [is_by_hand]
      @undo = Undo { start, typed: @chars[start..] + [meant], by_hand }
      @chars.truncate(start)
      @chars.extend(long)
      @by_hand.grow_by(long.size, false)
      is_by_hand = false
    }
  }

  @chars.push(meant)
  @by_hand.push(is_by_hand)
}

// Adds a character just as it is, with no expansion and no dash.
pub fn Editor.push(edit self, char: Char) {
  @undo = none
  @chars.push(char)
  @by_hand.push(true)
}

// Straight after an expansion, this puts back what was typed, which is how to write a real word
// that is also a short form. Returns how many characters are left as they were.
pub fn Editor.backspace(edit self) -> Size {
  spec before = old @chars

  claim if (old self).has_just_expanded() {
    @chars == (old self).as_typed()
  } else {
    @chars == before[..max(before.size - 1, 0)]
  }

  claim not @has_just_expanded()

  // Words after these are scored again as if they were new, so the count mustn't be too low either.
  claim result <= @chars.size and result <= before.size
  claim @chars[..result] == before[..result] and @by_hand[..result] == (old @by_hand)[..result]
  claim result == if old @undo is some(undo) { undo.start } else { @chars.size }

  undo = @undo.take() else {
    _ = @chars.pop()
    _ = @by_hand.pop()
    return @chars.size
  }

  @chars.truncate(undo.start)
  @chars.extend(undo.typed)
  @by_hand.truncate(undo.start)
  @by_hand.extend(undo.by_hand)
  undo.start
}

// Deletes the last word, and whatever follows it.
pub fn Editor.delete_word(edit self) {
  spec before = old @chars

  claim @chars.is_prefix_of(before) and not @has_just_expanded()
  claim @by_hand.is_prefix_of(old @by_hand)

  // What goes is one whole word, and no other word character. If there's no word, it all goes.
  claim if before.any(char => is_word_char(char)) {
    any end in @chars.size + 1..=before.size {
      words.is_whole_word(before, @chars.size, end)
        and every at in end..before.size { not is_word_char(before[at]) }
    }
  } else {
    @chars.is_empty()
  }

  @undo = none
  end = if @chars.find_last_where(char => is_word_char(char)) is some(last) { last + 1 } else { 0 }
  @chars.truncate(last_word_start(@chars[..end]))
  @by_hand.truncate(@chars.size)
}
