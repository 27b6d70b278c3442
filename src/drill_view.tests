import system { FakeDisk }
import ./trainee { Trainee, down, escape }

with Fs, Disk, FileInfo, FileControl = FakeDisk.new()

test "what she adopts is drilled, in the speaker's own words" {
  var trainee =
    Trainee.new("It is said that a very thin cell membrane leaks. Cell membrane! Cell membrane!")
  _ = trainee.sit_out()
  expect trainee.press(" \r").contains("Type cm, then Space.")
  recall = trainee.press("cm ")
  expect recall.contains("Yes: cell membrane") and recall.contains("Type its short form")
  expect trainee.press("cm ")
    .contains("…said that a very thin cell membrane leaks. Cell membrane!…")
  expect trainee.press("cell ").contains("No, it isn't cell.")
  expect trainee.press("cm cm cm q\r").contains("All learned, with 1 miss.")
  expect trainee.press(escape).contains("1 abbreviation")
}

test "her own abbreviations can be drilled, even ones that aren't in the talk" {
  var trainee = Trainee.new("Quite so.", [("qs", "quite so"), ("bc", "because")])
  expect trainee.press("ad").contains("Learned 0 of 2")
  _ = trainee.press(escape)
  screen = trainee.press("a{down}\r")
  expect screen.contains("Learned 0 of 1") and screen.contains("because")
  expect trainee.press("\t").contains("Type bc")
}

test "one that she has just added can be drilled alone, and two peeks at it are one miss" {
  var trainee = Trainee.new("Quite so.", [("qs", "quite so")])
  card = trainee.press("aabc\rbecause\r\r")
  expect card.contains("Learned 0 of 1") and card.contains("because")
  expect trainee.press("\t\txx\x17bc bc bc ").contains("All learned, with 1 miss.")
}

test "the answer isn't on the screen when the same card is asked again" {
  var trainee = Trainee.new("Quite so.", [("qs", "quite so")])
  again = trainee.press("a\rqs ")
  expect again.contains("Type its short form") and not again.contains("qs")
}

type Reply = answer | fumble | peek
type Replies = List<Reply> where it.size <= 12

test "while she's asked to recall a phrase, no short form for it is on the screen" (
  replies: Replies,
) {
  pairs = [("bc", "because"), ("cos", "because"), ("qs", "quite so")]
  var trainee = Trainee.new("Quite so, because.", pairs[..each(1..=3)])
  var screen = trainee.press("ad")
  for reply in replies {
    :drill(cards) = trainee.state.screen else panic("she hasn't left the drill")
    card = cards.card() else break
    if not card.is_revealed {
      for (short, long) in pairs {
        expect long != card.entry.long or not screen.words().has(short)
      }
    }

    screen = trainee.press(match reply {
      :answer => "{card.entry.short} "
      :fumble => "oops "
      :peek => "\t"
    })
  }
}
