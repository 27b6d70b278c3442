import ./helpers { book_of }

test "an entry is tidied" {
  entry = Entry.new(" CM ", "  cell \t membrane\n")
  expect entry.short == "cm" and entry.long == "cell membrane"
}

test "an entry needs one word and what it stands for" {
  expect Entry.new(each("", "c m", "w/", "c-m"), "with") fails Refusal.bad_short
  expect Entry.new("cm", " ") fails Refusal.no_long
}

test "a short form can't be added twice, even in capitals" {
  var book = book_of([("cm", "cell membrane")])
  expect book.add(Entry.new("Cm", "centimetre")) fails Refusal.taken
  expect book.entries() == [Entry.new("cm", "cell membrane")]
}
