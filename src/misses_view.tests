import io
import system { FakeDisk }
import ./helpers { sample }
import ./trainee { Trainee, escape, squeezed }

with Fs, Disk, FileInfo, FileControl = FakeDisk.new()

const two_of_each = "the cell membrane leaks because the cm is thin. Because Cell membrane "

test "the review says what her misses cost, whether or not she caught those words" {
  var trainee = Trainee.new("Quite so.", [("bc", "because"), ("cm", "cell membrane")])
  expect trainee.caption("\r", two_of_each).contains("4 misses cost you 32 keys.")
  _ = trainee.press(escape)
  expect trainee.caption("\r", "cell membrane").contains("1 miss cost you 11 keys.")
  _ = trainee.press(escape)
  expect trainee.caption("\r", "bc cm").contains("You missed no short forms.")
}

test "an abbreviation that comes or goes during the run isn't missed" {
  var trainee = Trainee.new("Quite so.", [("bc", "because"), ("cm", "cell membrane")])
  _ = trainee.press("\r{two_of_each}")
  io.save("list", "cm = cell membrane\nlk = leaks\n")
  expect trainee.press("{escape}").contains("Paused")
  expect trainee.press("\t").contains("2 misses cost you 22 keys.")
}

test "m lists what she missed, dearest first, and d drills just those" {
  pairs = [("bc", "because"), ("qs", "quite so"), ("cm", "cell membrane")]
  var trainee = Trainee.new("Quite so.", pairs)
  review = trainee.caption("\r", two_of_each)
  listed = squeezed(trainee.press("m"))
  expect listed.contains("│ cm cell membrane 2× 22 │ │ bc because 2× 10 │ │ │")
  expect squeezed(trainee.press(escape)) == review

  var screen = trainee.press("md")
  expect screen.contains("Learned 0 of 2")
  for _ in 0..4 {
    :drill(cards) = trainee.state.screen else panic("she hasn't left the drill")
    screen = trainee.press(if cards.card()?.entry.short == "cm" { "cm " } else { "bc " })
  }

  expect screen.contains("All learned, with 0 misses")
  expect squeezed(trainee.press(escape)) == review
}

test "m does nothing if she had no misses" {
  var trainee = Trainee.new("Quite so.", [("qs", "quite so")])
  review = trainee.sit_out()
  expect trainee.press("m") == review and not review.contains("m misses")
}

test "her ticks and her list are kept through the misses, their drill and the passages" {
  var trainee = Trainee.new(sample, [("bc", "because")])
  _ = trainee.caption("\r", "because ")
  review = trainee.press(" ")
  expect review.contains("[x] cg") and review.count("[x]") == 1

  drill = trainee.press("md")
  expect drill.contains("Learned 0 of 1") and not drill.contains("bc")
  expect trainee.press(escape) == review
  expect trainee.press("p").contains("Passages") and trainee.press(escape) == review
  expect io.read_text("list") == "bc = because\n"

  // The drill of what she adopts still leads to the first screen.
  expect trainee.press("\r").contains("Type cg")
  expect trainee.press(escape).contains("2 abbreviations")
}
