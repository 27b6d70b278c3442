// The first screen, and what holds across screens. Each other screen has its tests beside it.
import io
import system { FakeDisk }
import ./helpers { talk_of }
import ./list_file
import ./savings
import ./trainee { Trainee, escape, lecture, left, right }

with Fs, Disk, FileInfo, FileControl = FakeDisk.new()

test "the arrows set the speed, which stays above zero" {
  var trainee = Trainee.new("word ".repeat(130))
  expect trainee.press(right).contains("130 words, lasting 1:00")
  expect trainee.press(left.repeat(20)).contains(" 10 words a minute")
}

test "she's warned of a short form that is a word in this talk" {
  var trainee = Trainee.new("So, don't.", [("so", "someone"), ("t", "the")])
  expect trainee.press("").contains("words in this talk: so ")
  expect trainee.press("a").count("a word in this talk") == 1
}

test "a list that's spoiled between screens is reported, and she goes on with the one she had" {
  var trainee = Trainee.new("Quite so.", [("qs", "quite so")])
  io.save("list", "shopping\n")
  screen = if each(true, false) { trainee.sit_out() } else { trainee.press("a") }
  expect screen.contains("can't be read: line 1") and trainee.state.book.has("qs")

  io.save("list", "bc = because\n")
  _ = trainee.press(escape)
  mended = trainee.press("a")
  expect mended.contains("because") and not mended.contains("can't be read")
}

// The last three change the file behind the program's back.
type Move = enter | abbreviations | escape | finish | add_line | change_line | empty_file
type Moves = List<Move> where it.size <= 16

test "a run, a review and the list screen each open with what the file has then" (moves: Moves) {
  var trainee = Trainee.new(lecture)
  for move in moves {
    before = copy trainee.state.screen
    match move {
      :enter => _ = trainee.press("\r")
      :abbreviations => if before is :home { _ = trainee.press("a") }
      :escape => _ = trainee.press(escape)
      :finish => _ = trainee.wait(1h) + trainee.press("\t")
      :add_line => io.save("list", "cm = centimetre\nmbr = member\n")
      :change_line => io.save("list", "cm = cell membrane\n")
      :empty_file => io.save("list", "")
    }

    saved = list_file.load("list")
    match (before, trainee.state.screen) {
      (:home, :live(_) | :list(_)) => expect trainee.state.book == saved
      (:live(_), :review(review)) => {
        expect review.saved_already == savings.keys_saved(talk_of(lecture), saved)
        expect not review.choices.any(choice => saved.has(choice.proposal.entry.short))
      }
      else => {}
    }
  }
}

type Action = listed(u8) | type_short | type_word | pass_time | resize(u8, u8)
type Start = home | review | review_with_a_miss
type Actions = List<Action> where it.size <= 40

test "no keys or sizes break a screen, and the list that she uses is the saved one" (
  actions: Actions,
) {
  var trainee = Trainee.new(lecture, [("bc", "because")])
  _ = match each(Start.all) {
    :home => trainee.press("")
    :review => trainee.sit_out()
    :review_with_a_miss => trainee.caption("\r", "because ")
  }

  for action in actions {
    match action {
      :listed(choice) => {
        events = trainee.session.active_events()
        trainee.session.send_event(events[choice % events.size])
      }
      :type_short => trainee.session.send_keys("cm ")
      :type_word => trainee.session.send_keys("membrane \x7f")
      :pass_time => trainee.session.advance(4s)
      :resize(columns, rows) => trainee.session.resize((Int(columns), Int(rows % 50)))
    }

    _ = trainee.press("")
    expect trainee.state.book.entries() == list_file.load("list").entries()
  }
}
