import ./helpers { book_of, keystroke }

fn my_book() -> Book {
  book_of([
    ("cm", "cell membrane"),
    ("bc", "because"),
    ("iow", "in other words"),
    ("cos", "because"),
  ])
}

fn Drill.type_keys(edit self, keys: Str, now: Duration = 0s) {
  for key in keys.chars { @press(keystroke(key), my_book(), now) }
}

fn drill_of(short: Str, are_new: Bool) -> Drill {
  Drill.new(my_book().entries().filter(entry => entry.short == short), are_new, 0s)
}

test "a new card is shown once, and then has to be recalled twice" {
  var drill = drill_of("cm", true)
  expect drill.card()?.is_revealed == true
  drill.type_keys("cm ")
  expect drill.card()?.is_revealed == false and drill.progress() == (0, 2)
  drill.type_keys("CM.", 2s)
  expect drill.progress() == (1, 2) and drill.feedback is some(:right(_, time)) and time == 2s
  drill.type_keys("  cx<m\n")
  expect drill.card() is none and drill.learned() == 1 and drill.slips == 0
}

test "typing the phrase in full, or another short form, is one slip and starts the card over" {
  var drill = drill_of("cm", false)
  drill.type_keys("cm {each("cell membrane", "bc", "cms")} ")
  expect drill.slips == 1 and drill.progress() == (0, 2) and drill.card()?.is_revealed == true
  drill.type_keys("cm cm ")
  expect drill.learned() == 0
}

test "any of her short forms for the phrase will do" {
  var drill = drill_of("bc", false)
  drill.type_keys("cos bc ")
  expect drill.learned() == 1
}

type Move = answer | fumble | peek

test "a drill ends just when each card has been recalled twice running" (
  moves: List<Move>,
  seed: u16,
) {
  entries = my_book().entries()[..3]
  var drill = Drill.new(entries, true, 1ms * Int(seed)), streaks = Map<Text, Int>()
  for move in moves + List.filled(9, Move.answer) {
    card = drill.card() else break
    edit streak = streaks.get_or_insert(card.entry.short, 0)
    streak = if move is :answer and not card.is_revealed { streak + 1 } else { 0 }
    match move {
      :answer => drill.type_keys("{card.entry.short} ")
      :fumble => drill.type_keys("oops ")
      :peek => drill.reveal_answer()
    }
  }

  expect drill.card() is none and entries.all(entry => streaks.get(entry.short) == 2)
}
