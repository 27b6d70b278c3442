import ./helpers { book_of, type_into }

fn edited(keys: Str) -> Editor {
  book = book_of([("cm", "cell membrane"), ("é", "énergie"), ("rec", "cm"), ("p", "pre-")])
  var editor = Editor.new()
  type_into(edit editor, keys.char_list(), book)
  editor
}

fn typed(keys: Str) -> Text { Text.from_chars(edited(keys).chars) }

// The captions, with # for each character that she didn't type by hand.
fn by_hand(keys: Str) -> Text {
  editor = edited(keys)
  Text.from_chars(List.filled_by(editor.chars.size, at => if editor.by_hand[at] {
    editor.chars[at]
  } else {
    '#'
  }))
}

test "a short form expands at a space, punctuation or a new line" {
  expect typed("cm") == "cm"
  expect typed("the cm is (cm), cm\n") == "the cell membrane is (cell membrane), cell membrane\n"
}

test "a short form inside a longer word is left alone" {
  word = each("acm", "cms", "acme", "cm2", "10cm", "cm's", "cm-long", "x-cm", "o'cm", "cm_a", "écm")
  expect typed("{word} ") == "{word} "
}

test "a short form isn't ended by the invisible mark that Persian has inside its words" {
  expect typed("cm\u{200c}s ") == "cm\u{200c}s "
}

test "a capital carries over" { expect typed("Cm. É ") == "Cell membrane. Énergie " }

test "a short form expands when its accent comes as a key of its own" {
  expect typed("e\u{301} E\u{301} ") == "énergie Énergie "
}

test "an expansion isn't expanded again" { expect typed("rec  ") == "cm  " }

test "Backspace undoes an expansion, but only straight after it" {
  expect typed("5 Cm.< ok") == "5 Cm. ok"
  expect typed("cm <<s ") == "cms "
  expect typed("cm a<<") == "cell membrane"
  expect typed("<<a") == "a"
}

test "a word that's corrected or rejoined is judged as it stands" {
  expect typed("cx<m ") == "cell membrane "
  expect typed("a <cm ") == "acm "
}

test "a word can be deleted" {
  expect typed("one two, ^") == "one "
  expect typed("cm ^<") == "cell"
  expect typed("? ^^") == ""
}

test "what's left of an expansion is never by hand, and what she types in its place is" {
  expect by_hand("a cm is") == "a ##############is"
  expect by_hand("cm x<<<e ") == "############e "
  expect by_hand("cm ^membrane") == "#####membrane"
  expect by_hand("a--p x<<-") == "a—####"
}

test "undoing an expansion leaves the word by hand only if it was before" {
  expect by_hand("5 cm <wide") == "5 cm wide"
  expect by_hand("cm--<") == "cm—"
  expect typed("rec x<< <") == "cm " and by_hand("rec x<< <") == "## "
}

table Piece | text: Str {
  short     | "cm"
  capital   | "É"
  chained   | "rec"
  hyphen    | "-"
  space     | " "
  stop      | "."
}

test "she can write any text but two hyphens, by a Backspace after each expansion" (
  pieces: List<Piece>,
) {
  text = pieces.map(piece => piece.text).join("")
  book = book_of([("cm", "cell membrane"), ("é", "énergie"), ("rec", "cm")])
  var editor = Editor.new()
  for key in text.chars {
    editor.press(key, book)
    if editor.has_just_expanded() { _ = editor.backspace() }
  }

  expect Text.from_chars(editor.chars) == text.replace("--", "—")
}
