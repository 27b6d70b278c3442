import io
import system { FakeDisk }
import ./trainee { Trainee, down, escape }

with Fs, Disk, FileInfo, FileControl = FakeDisk.new()

test "an abbreviation that she adds is saved, and expands in the next run" {
  var trainee = Trainee.new("Quite so.")
  expect trainee.press("a").contains("no abbreviations yet")
  expect trainee.press("aqs\rquite so\r").contains("quite so")
  expect io.read_text("list") == "qs = quite so\n"
  expect trainee.press(escape).contains("1 abbreviation")
  expect trainee.press("\rqs ").contains("quite so _")
}

test "two hyphens stay as they are on the list screen and in the drill" {
  var trainee = Trainee.new("Quite so.")
  _ = trainee.press("aayn\ryes--no\r")
  expect io.read_text("list") == "yn = yes--no\n"
  expect trainee.press("\ryn--").contains("> yn--_")
}

test "an entry that's refused stays in the form, with the reason" {
  var trainee = Trainee.new("Quite so.", [("qs", "quite so")])
  refused = trainee.press("aaQS\rquestions\r")
  expect refused.contains("Not saved: you already have that short form.")
    and refused.contains("questions")
  expect not trainee.press(escape).contains("already have")
  expect io.read_text("list") == "qs = quite so\n"
}

test "an abbreviation is deleted only after y" {
  var trainee = Trainee.new("Quite so.", [("qs", "quite so"), ("bc", "because")])
  _ = trainee.press("a{down}x{escape}")
  expect trainee.press("y").contains("because")
  expect not trainee.press("xy").contains("because")
  expect io.read_text("list") == "qs = quite so\n"
}

test "a save that fails is reported, and can be tried again" {
  var trainee = Trainee.new("Quite so.")
  Fs.free_bytes = 0
  expect trainee.press("aaqs\rquite so\r").contains("Not saved")
    and not trainee.state.book.has("qs")
  Fs.free_bytes = 1 << 20
  expect not trainee.press("\r").contains("Not saved") and trainee.state.book.has("qs")
}

test "a list that she has spoiled meanwhile isn't written over, and she's told the line" {
  var trainee = Trainee.new("Quite so.", [("qs", "quite so")])
  io.save("list", "qs = quite so\nshopping\n")
  screen = trainee.press(each("axy", "aabc\rbecause\r"))
  expect screen.contains("mistake on line 2") and trainee.state.book.has("qs")
  expect io.read_text("list") == "qs = quite so\nshopping\n"
}
