test "with nothing to go by, she types 60 words a minute" {
  expect Pace.new().key_time(["any", "words"]) == 200ms
}

test "a word that she's slow at is slower than one that she hasn't typed" {
  var pace = Pace.new()
  pace.record("easy", 400ms)
  pace.record("hard", 2s)
  expect pace.usual_key_time() == 300ms and pace.key_time(["new"]) == 300ms
  expect pace.key_time(["easy"]) == 200ms and pace.key_time(["hard"]) == 400ms
  expect pace.key_time(["hard", "four"]) == 350ms
}
