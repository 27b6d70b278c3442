import io
import system { FakeDisk }
import ./trainee {
  Trainee, down, end_key, escape, home_key, lecture, left, page_down, page_up, right, squeezed, up,
}

with Fs, Disk, FileInfo, FileControl = FakeDisk.new()

const three_passages = "One two three.\n\nFour five six.\n\nSeven eight nine."

// `counts` has what follows each row's words, and `selected` is the passage that's shown whole.
fn expect_three_passages(screen: Str, counts: [Str], selected: Str) {
  for index, text in three_passages.split_text("\n\n") {
    expect squeezed(screen).contains(squeezed("│ {index + 1} {text} {counts[index]} │"))
  }

  expect squeezed(screen).contains("│ {selected} │")
}

test "the passages show what she dropped, and she can play the worst one again" {
  var trainee = Trainee.new(three_passages)
  _ = trainee.caption("\r", "one two three four seven ")
  expect_three_passages(trainee.press("p"), ["3 0", "1 2", "1 2"], "Seven ×eight ×nine.")
  expect_three_passages(trainee.press("w"), ["3 0", "1 2", "1 2"], "Four ×five ×six.")

  expect trainee.caption("\r", "one four five six ").contains("Caught 3 (100%) Dropped 0")
  expect_three_passages(trainee.press("p"), ["3 0", "3 0", "1 2"], "Four five six.")
  expect_three_passages(trainee.press("w"), ["3 0", "3 0", "1 2"], "Seven ×eight ×nine.")

  // "Nine" is still waiting when she finishes.
  _ = trainee.press("\r")
  _ = trainee.wait(5s)
  _ = trainee.press("seven eight {escape}")
  expect squeezed(trainee.press("\t")).contains("Caught 2 (100%) Dropped 0")
  expect_three_passages(trainee.press("p"), ["3 0", "3 0", "2 1"], "Seven eight ×nine.")
}

test "before any run no passage has a result, and f plays from one to the end at her speed" {
  var trainee = Trainee.new(three_passages)
  expect_three_passages(trainee.press("{left.repeat(6)}p"), ["", "", ""], "One two three.")
  expect_three_passages(trainee.press("{down}w"), ["", "", ""], "Four five six.")
  start = trainee.press("f")
  expect start.contains("Hands on the keys: 3") and start.contains("0:00 / 0:06")
  expect squeezed(trainee.wait(3s)).contains("│ Four │")
  ended = trainee.wait(1m)
  expect ended.contains("6 of 6") and ended.contains("end of the talk")
  expect_three_passages(trainee.press("\tp"), ["", "0 3", "0 3"], "×Seven ×eight ×nine.")
}

test "a passage is played with the list as it is now, and the first screen still plays it all" {
  var trainee = Trainee.new(three_passages)
  _ = trainee.press("p")
  io.save("list", "ott = one two three\n")
  _ = trainee.press("\r")
  _ = trainee.wait(5s)
  expect trainee.press("ott ").contains("end of the passage")
  _ = trainee.press("\t{escape}")
  expect trainee.press("\r").contains("│ _")
  expect trainee.wait(1m).contains("9 of 9")
}

test "the keys move through the passages" {
  var trainee = Trainee.new("Word.\n\n".repeat(50))
  _ = trainee.press("p")
  for (key, number) in [
    (up, 1),
    (down, 2),
    (page_down, 9),
    (up, 8),
    (end_key, 50),
    (page_up, 43),
    (home_key, 1),
  ] {
    screen = squeezed(trainee.press(key))
    expect screen.contains("Passage {number} ") and screen.contains("│ {number} Word.")
  }
}

test "a passage is shown with its own punctuation, and none of its neighbours'" {
  var trainee = Trainee.new("\"So.\"\n\n- (Quite so.)\n\n- Yes")
  _ = trainee.sit_out()
  expect squeezed(trainee.press("p{up}")).contains("│ - (×Quite ×so.) │")
  expect squeezed(trainee.press(up)).contains("│ \"×So.\" │")
}

test "the longest passage can be read whole, however long its words are" {
  (letters, pages) = each((1, 1), (6, 1), (7, 2), (30, 4), (100, 9))
  spoken = List.filled_by(87, index => "{"w".repeat(letters)}{index}")
  var trainee = Trainee.new(spoken[..79].join(", ") + ", " + spoken[79..].join(" ") + "\n\nEnd")
  _ = trainee.sit_out()
  var screen = trainee.press("p{up}"), read = ""
  for _ in 0..pages {
    read.add(screen.cut_text("dropped word)").1 else "")
    screen = trainee.press(right)
  }

  expect screen.contains("page 1 of {pages}") == (pages > 1)
  text = read.lines().filter(line => line.contains("│")).join("").replace("│", "")
  expect text.replace(" ", "").replace(",", "") == spoken.map(word => "×{word}").join("")
}

test "Left turns back through a passage's pages, and she returns to it at the first" {
  var trainee = Trainee.new("{"w".repeat(30)} ".repeat(60) + "\n\nEnd.")
  expect trainee.press("p").contains("Passage 1, page 1 of 3")
  expect trainee.press(left).contains("Passage 1, page 3 of 3")
  expect trainee.press(left).contains("Passage 1, page 2 of 3")
  expect trainee.press("{down}{up}").contains("Passage 1, page 1 of 3")
}

test "after one passage, the proposals are still for the whole talk" {
  var trainee = Trainee.new("The cell membrane leaks. A cell membrane holds.\n\nIt is one cm wide.")
  screen = trainee.caption(each("p\r", "p{down}\r"), "")
  expect screen.contains("[ ] cmb cell membrane 2× 20") and screen.count("[ ]") == 1
}

test "Esc goes from the passages to where she came from, and not to an earlier review" {
  var trainee = Trainee.new(lecture)
  expect trainee.press("p{escape}").contains("Ready when you are")
  _ = trainee.sit_out()
  review = trainee.press("{down} ")
  expect trainee.press("p{escape}") == review
  _ = trainee.caption("p\r", "")
  _ = trainee.press(escape)
  expect trainee.press("p{escape}").contains("Ready when you are")
}
