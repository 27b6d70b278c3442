import system { FakeDisk }
import ./trainee { Trainee, escape, squeezed }

with Fs, Disk, FileInfo, FileControl = FakeDisk.new()

test "words appear as they're said, a burst to a line, and then fade" {
  var trainee = Trainee.new("Good morning, everyone. Today it rains on the plain.")
  expect trainee.press("\r").contains("Hands on the keys: 3")
  first = trainee.wait(3s)
  expect first.contains("Good") and not first.contains("morning")
  expect trainee.wait(2s).lines().any(line => line.starts_with(" │ everyone."))
  faded = trainee.wait(3s)
  expect faded.contains("____ ________") and not faded.contains("Good")
  expect trainee.press("morning ").contains("×××× ········")
}

test "an abbreviation expands on the spot, and the gauges follow" {
  var trainee = Trainee.new("The cell membrane leaks.", [("cm", "cell membrane")])
  _ = trainee.press("\r")
  expect trainee.wait(6s).contains("3.0 s, 4 words")
  screen = trainee.press("Cm ")
  expect screen.contains("Cell membrane _") and screen.contains("1 of 4 (25%)")
  expect trainee.press("\x7f").contains("Cm _")
  expect trainee.press("\x17").contains("│ _")
}

test "Ctrl-H is Backspace, Alt-Backspace deletes a word, and a paste is ignored" {
  var trainee = Trainee.new("Quite so.", [("cm", "cell membrane")])
  expect trainee.press("\rcm \x08").contains("│ cm _")
  expect trainee.press("one two\x1b\x7f").contains("│ cm one _")
  trainee.session.send_event(:paste("cm "))
  expect trainee.press("").contains("│ cm one _")
  _ = trainee.press(escape)
  expect trainee.press("\t").contains("Keys pressed 12 ")
}

test "a dash that's typed as two hyphens catches the words on both sides, and is two keys" {
  var trainee = Trainee.new("the cell membrane--the border", [("cm", "cell membrane")])
  _ = trainee.press("\r")
  _ = trainee.wait(6s)
  expect trainee.press("the cm--the border ").contains("│ the cell membrane—the border _")
  screen = squeezed(trainee.press("\t"))
  expect screen.contains("Caught 5 (100%) Dropped 0") and screen.contains("Keys pressed 19")
  expect screen.contains("Your list saves 11 keys of the 29 in the whole talk.")
}

test "a pause stops the clock, hides the words and takes no typing" {
  var trainee = Trainee.new("Quite so.")
  _ = trainee.press("\r")
  _ = trainee.wait(4s)
  expect not trainee.press(escape).contains("Quite")
  _ = trainee.wait(1h)
  _ = trainee.press("xyz")
  resumed = trainee.press(escape)
  expect resumed.contains("1.0 s, 2 words") and not resumed.contains("xyz")
}

test "typing on after the end isn't taken for commands" {
  var trainee = Trainee.new("Quite so.")
  _ = trainee.press("\r\t")
  expect trainee.wait(1m).contains("That's the end")
  expect trainee.press("quite so\r\r").contains("That's the end")
  expect not trainee.press("\t").contains("That's the end")
}

test "the captions scroll to keep the cursor in view" {
  var trainee = Trainee.new("Quite so.")
  expect trainee.press("\rfirst{"\r".repeat(30)}last").contains("last_")
  expect not trainee.press("").contains("first")
}
