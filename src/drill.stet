// Flash cards for abbreviations. She sees a phrase, and types its short form as she would in a
// talk.
import random { Rng }
import ./book { Book, Entry }
import ./editor { Editor }
import ./practice { Keystroke }
import ./words

// A card is learned when she recalls it this many times in a row without being shown.
pub const recalls_to_learn = 2

pub data Card { entry: Entry, is_revealed: Bool, recalls: Size = 0 }

// `right` has the phrase and not its short form, since the next card may be the same one.
pub type Feedback = right(Text, Duration) | wrong(Text)

pub type Drill {
  // The cards left in this round, with the one that's being asked at the end.
  round: List<Card> = [],
  next_round: List<Card>,
  rng: Rng,
  asked_at: Duration,
  pub readonly card_count: Size,
  pub readonly rounds_begun: Size = 0,
  // Her wrong answers and peeks, which the screen calls misses.
  pub readonly slips: Size = 0,
  pub readonly answer: Editor = Editor.new(),
  pub readonly feedback: Feedback? = none,
}

// Short forms that are new to her are shown in the first round.
pub fn Drill.new(entries: [Entry], are_new: Bool, now: Duration) -> Drill {
  var drill = Drill {
    next_round: entries.map(entry => Card { entry, is_revealed: are_new }),
    // The moment of a key press is random enough to shuffle cards by.
    rng: random.new(now.micros()),
    asked_at: now,
    card_count: entries.size,
  }

  drill.deal()
  drill
}

// It's none when they're all learned.
pub fn Drill.card(self) -> Card? { @round.last() }

pub fn Drill.learned(self) -> Size { @card_count - @round.size - @next_round.size }

// Returns the recalls that she has made toward learning the cards, and the number that it takes.
pub fn Drill.progress(self) -> (Size, Size) {
  partial = @round.sum(card => card.recalls) + @next_round.sum(card => card.recalls)
  (@learned() * recalls_to_learn + partial, @card_count * recalls_to_learn)
}

pub fn Drill.press(edit self, key: Keystroke, book: Book, now: Duration) {
  if @round.is_empty() { return }
  match key {
    :char(char) if words.is_word_char(char) => @answer.push(char)
    :char(_) => if not @answer.chars.is_empty() { @judge(book, now) }
    :backspace => _ = @answer.backspace()
    :delete_word => @answer.delete_word()
  }
}

// Needing to be shown counts as a slip, and the card starts over.
pub fn Drill.reveal_answer(edit self) {
  edit card = @round.last() else return
  if not card.is_revealed { @slips += 1 }
  card.is_revealed = true
  card.recalls = 0
}

// Any of her short forms for the phrase is right. After a wrong one, the card stays up until she
// has typed it correctly.
fn Drill.judge(edit self, book: Book, now: Duration) {
  typed = replace(edit @answer, Editor.new()).chars
  var card = @card() else panic("a card is being asked")
  wanted = words.fold(card.entry.long.char_list())
  if book.expansion(typed).map(long => words.fold(long)) != wanted {
    @feedback = :wrong(Text.from_chars(typed))
    return @reveal_answer()
  }

  @feedback = :right(card.entry.long, now - @asked_at)
  @asked_at = now
  _ = @round.pop()
  if not card.is_revealed { card.recalls += 1 }
  card.is_revealed = false
  if card.recalls < recalls_to_learn { @next_round.push(card) }
  if @round.is_empty() { @deal() }
}

fn Drill.deal(edit self) {
  @round = replace(edit @next_round, [])
  @rng.shuffle(edit @round)
  @rounds_begun += 1
}
