import io
import system { FakeDisk }
import ./book { Entry }
import ./helpers { sample, talk_of }
import ./list_file
import ./savings

with Fs, Disk, FileInfo, FileControl = FakeDisk.new()

const escape = "\x1b"
const up = "\x1b[A"
const down = "\x1b[B"
const left = "\x1b[D"
const right = "\x1b[C"
const page_up = "\x1b[5~"
const page_down = "\x1b[6~"
const home_key = "\x1b[H"
const end_key = "\x1b[F"

// The program, with no terminal.
type Trainee { state: App, session: ui.Session }

fn Trainee.new(transcript: Str, pairs: [(Str, Str)] = []) -> Trainee {
  saved = list_file.add("list", pairs.map(((short, long)) => Entry.new(short, long)))
  state = App.new("talk.txt", talk_of(transcript), 120, saved)
  Trainee { state, session: ui.Session.new((80, 24)) }
}

// Each of these returns the text on the screen afterward.
fn Trainee.press(edit self, keys: Str) -> Text {
  @session.send_keys(keys)
  @session
    .render((edit provider) => with ui.View = edit provider { show(edit @state, "list") })
    .text()
}

fn Trainee.wait(edit self, time: Duration) -> Text {
  @session.advance(time)
  @press("")
}

test "the arrows set the speed, which stays above zero" {
  var trainee = Trainee.new("word ".repeat(130))
  expect trainee.press(right).contains("130 words, lasting 1:00")
  expect trainee.press(left.repeat(20)).contains(" 10 words a minute")
}

test "words appear as they're said, a burst to a line, and then fade" {
  var trainee = Trainee.new("Good morning, everyone. Today it rains on the plain.")
  expect trainee.press("\r").contains("Hands on the keys: 3")
  first = trainee.wait(3s)
  expect first.contains("Good") and not first.contains("morning")
  expect trainee.wait(2s).lines().any(line => line.starts_with(" │ everyone."))
  faded = trainee.wait(3s)
  expect faded.contains("____ ________") and not faded.contains("Good")
  expect trainee.press("morning ").contains("×××× ········")
}

test "an abbreviation expands on the spot, and the gauges follow" {
  var trainee = Trainee.new("The cell membrane leaks.", [("cm", "cell membrane")])
  _ = trainee.press("\r")
  expect trainee.wait(6s).contains("3.0 s, 4 words")
  screen = trainee.press("Cm ")
  expect screen.contains("Cell membrane _") and screen.contains("1 of 4 (25%)")
  expect trainee.press("\x7f").contains("Cm _")
  expect trainee.press("\x17").contains("│ _")
}

test "a pause stops the clock, hides the words and takes no typing" {
  var trainee = Trainee.new("Quite so.")
  _ = trainee.press("\r")
  _ = trainee.wait(4s)
  expect not trainee.press(escape).contains("Quite")
  _ = trainee.wait(1h)
  _ = trainee.press("xyz")
  resumed = trainee.press(escape)
  expect resumed.contains("1.0 s, 2 words") and not resumed.contains("xyz")
}

test "typing on after the end isn't taken for commands" {
  var trainee = Trainee.new("Quite so.")
  _ = trainee.press("\r\t")
  expect trainee.wait(1m).contains("That's the end")
  expect trainee.press("quite so\r\r").contains("That's the end")
  expect not trainee.press("\t").contains("That's the end")
}

test "the captions scroll to keep the cursor in view" {
  var trainee = Trainee.new("Quite so.")
  expect trainee.press("\rfirst{"\r".repeat(30)}last").contains("last_")
  expect not trainee.press("").contains("first")
}

test "an abbreviation that she adds is saved, and expands in the next run" {
  var trainee = Trainee.new("Quite so.")
  expect trainee.press("a").contains("no abbreviations yet")
  expect trainee.press("aqs\rquite so\r").contains("quite so")
  expect io.read_text("list") == "qs = quite so\n"
  expect trainee.press(escape).contains("1 abbreviation")
  expect trainee.press("\rqs ").contains("quite so _")
}

test "an entry that's refused stays in the form, with the reason" {
  var trainee = Trainee.new("Quite so.", [("qs", "quite so")])
  refused = trainee.press("aaQS\rquestions\r")
  expect refused.contains("Not saved: you already have that short form.")
    and refused.contains("questions")
  expect not trainee.press(escape).contains("already have")
  expect io.read_text("list") == "qs = quite so\n"
}

test "a save that fails is reported, and can be tried again" {
  var trainee = Trainee.new("Quite so.")
  Fs.free_bytes = 0
  expect trainee.press("aaqs\rquite so\r").contains("Not saved")
    and not trainee.state.book.has("qs")
  Fs.free_bytes = 1 << 20
  expect not trainee.press("\r").contains("Not saved") and trainee.state.book.has("qs")
}

test "a list that she has spoiled meanwhile isn't written over, and she's told the line" {
  var trainee = Trainee.new("Quite so.", [("qs", "quite so")])
  io.save("list", "qs = quite so\nshopping\n")
  screen = trainee.press(each("axy", "aabc\rbecause\r"))
  expect screen.contains("mistake on line 2") and trainee.state.book.has("qs")
  expect io.read_text("list") == "qs = quite so\nshopping\n"
}

test "a list that's spoiled between screens is reported, and she goes on with the one she had" {
  var trainee = Trainee.new("Quite so.", [("qs", "quite so")])
  io.save("list", "shopping\n")
  screen = if each(true, false) { trainee.sit_out() } else { trainee.press("a") }
  expect screen.contains("can't be read: line 1") and trainee.state.book.has("qs")

  io.save("list", "bc = because\n")
  _ = trainee.press(escape)
  mended = trainee.press("a")
  expect mended.contains("because") and not mended.contains("can't be read")
}

test "an abbreviation is deleted only after y" {
  var trainee = Trainee.new("Quite so.", [("qs", "quite so"), ("bc", "because")])
  _ = trainee.press("a{down}x{escape}")
  expect trainee.press("y").contains("because")
  expect not trainee.press("xy").contains("because")
  expect io.read_text("list") == "qs = quite so\n"
}

test "she's warned of a short form that is a word in this talk" {
  var trainee = Trainee.new("So, don't.", [("so", "someone"), ("t", "the")])
  expect trainee.press("").contains("words in this talk: so ")
  expect trainee.press("a").count("a word in this talk") == 1
}

const lecture = "Cell membrane, cell membrane, cell membrane, cell membrane, membrane, membrane."

// Lets the whole talk go by, and opens the review.
fn Trainee.sit_out(edit self) -> Text {
  _ = @press("\r")
  _ = @wait(1h)
  @press("\t")
}

// The screen with one space wherever it has several.
fn squeezed(screen: Str) -> Text { screen.words().list().join(" ") }

test "the review reports the run, even one that's cut short" {
  var trainee = Trainee.new("Quite so, I think so too.", [("qt", "quite")])
  _ = trainee.press("\r")
  _ = trainee.wait(5500ms)
  _ = trainee.press("qt I{escape}")
  screen = squeezed(trainee.press("\t"))
  expect screen.contains("Caught 2 (67%) Dropped 1 Average delay 1.9 s │ │ Keys pressed 4")
  expect screen.contains("Your list saves 3 keys of the 26 in the whole talk.")
  expect screen.contains("repeats nothing more")
  expect trainee.press(" a\r{escape}").contains("Ready when you are")
}

test "a dash that's typed as two hyphens catches the words on both sides, and is two keys" {
  var trainee = Trainee.new("the cell membrane--the border", [("cm", "cell membrane")])
  _ = trainee.press("\r")
  _ = trainee.wait(6s)
  expect trainee.press("the cm--the border ").contains("│ the cell membrane—the border _")
  screen = squeezed(trainee.press("\t"))
  expect screen.contains("Caught 5 (100%) Dropped 0") and screen.contains("Keys pressed 19")
  expect screen.contains("Your list saves 11 keys of the 29 in the whole talk.")
}

test "two hyphens stay as they are on the list screen and in the drill" {
  var trainee = Trainee.new("Quite so.")
  _ = trainee.press("aayn\ryes--no\r")
  expect io.read_text("list") == "yn = yes--no\n"
  expect trainee.press("\ryn--").contains("> yn--_")
}

test "the total is counted afresh for the proposals that are ticked" {
  var trainee = Trainee.new(lecture)
  screen = squeezed(trainee.sit_out())
  expect screen.contains("[ ] cm cell membrane 4× 44 8.8 s")
  expect screen.contains("[ ] mbr membrane 6× 10 2.0 s")

  // With "cell membrane" left out, "membrane" helps in all six places.
  expect trainee.press("{down} ").contains("The 1 that you've ticked would save 30 keys.")
  expect trainee.press("a").contains("The 2 that you've ticked would save 54 keys.")
  expect trainee.press("a").contains("The 0 that you've ticked would save 0 keys.")
}

table Tick | keys: Str {
  this_row | " "
  next_row | "\x1b[B "
  all_rows | "a"
}

type Ticks = List<Tick> where it.size <= 6

test "the total on the screen is what the saved list then saves, whichever rows are ticked" (
  ticks: Ticks,
) {
  transcript = lecture + " So the cell wall, so the cell wall, the wall, the wall, the cell."
  var trainee = Trainee.new(transcript, [("so", "someone"), ("wl", "wall")])
  talk = talk_of(transcript)
  before = savings.keys_saved(talk, list_file.load("list"))
  _ = trainee.sit_out()
  screen = trainee.press(ticks.map(tick => tick.keys).join(""))
  _ = trainee.press("\r")

  adopted = list_file.load("list")
  keys = (savings.keys_saved(talk, adopted) - before).with_noun("key", "keys")
  expect screen.contains("The {adopted.long_forms.size - 2} that you've ticked would save {keys}.")
  expect screen.count("[x]") == adopted.long_forms.size - 2
}

test "only the ticked proposals are adopted, and the next review counts on them" {
  var trainee = Trainee.new(lecture)
  _ = trainee.sit_out()
  _ = trainee.press("\r \r{escape}")
  expect io.read_text("list") == "cm = cell membrane\n"
  screen = squeezed(trainee.sit_out())
  expect screen.contains("saves 44 keys") and screen.contains("mbr membrane 6× 10")
}

test "proposals that can't be saved aren't adopted" {
  var trainee = Trainee.new(lecture)
  _ = trainee.sit_out()
  io.save("list", "mbr = member\n")
  expect trainee.press("a\r").contains("Not saved") and not trainee.state.book.has("cm")
  expect io.read_text("list") == "mbr = member\n"
}

test "a short form that she has put in the file since the program started isn't proposed" {
  var trainee = Trainee.new(lecture)
  io.save("list", "cm = centimetre\n")
  expect squeezed(trainee.sit_out()).contains("[ ] cmb cell membrane")
  expect trainee.press(" \r").contains("Type cmb")
}

test "what she adopts is drilled, in the speaker's own words" {
  var trainee =
    Trainee.new("It is said that a very thin cell membrane leaks. Cell membrane! Cell membrane!")
  _ = trainee.sit_out()
  expect trainee.press(" \r").contains("Type cm, then Space.")
  recall = trainee.press("cm ")
  expect recall.contains("Yes: cell membrane") and recall.contains("Type its short form")
  expect trainee.press("cm ")
    .contains("…said that a very thin cell membrane leaks. Cell membrane!…")
  expect trainee.press("cell ").contains("No, it isn't cell.")
  expect trainee.press("cm cm cm q\r").contains("All learned, with 1 miss.")
  expect trainee.press(escape).contains("1 abbreviation")
}

test "the answer isn't on the screen when the same card is asked again" {
  var trainee = Trainee.new("Quite so.", [("qs", "quite so")])
  again = trainee.press("a\rqs ")
  expect again.contains("Type its short form") and not again.contains("qs")
}

type Reply = answer | fumble | peek
type Replies = List<Reply> where it.size <= 12

test "while she's asked to recall a phrase, no short form for it is on the screen" (
  replies: Replies,
) {
  pairs = [("bc", "because"), ("cos", "because"), ("qs", "quite so")]
  var trainee = Trainee.new("Quite so, because.", pairs[..each(1..=3)])
  var screen = trainee.press("ad")
  for reply in replies {
    :drill(cards) = trainee.state.screen else panic("she hasn't left the drill")
    card = cards.card() else break
    if not card.is_revealed {
      for (short, long) in pairs {
        expect long != card.entry.long or not screen.words().has(short)
      }
    }

    screen = trainee.press(match reply {
      :answer => "{card.entry.short} "
      :fumble => "oops "
      :peek => "\t"
    })
  }
}

test "her own abbreviations can be drilled, even ones that aren't in the talk" {
  var trainee = Trainee.new("Quite so.", [("qs", "quite so"), ("bc", "because")])
  expect trainee.press("ad").contains("Learned 0 of 2")
  _ = trainee.press(escape)
  screen = trainee.press("a{down}\r")
  expect screen.contains("Learned 0 of 1") and screen.contains("because")
  expect trainee.press("\t").contains("Type bc")
}

const three_passages = "One two three.\n\nFour five six.\n\nSeven eight nine."

// Starts a run with these keys, types once a few seconds' words are said, and waits for the end.
fn Trainee.caption(edit self, start: Str, keys: Str) -> Text {
  _ = @press(start)
  _ = @wait(8s)
  _ = @press(keys)
  _ = @wait(1h)
  squeezed(@press("\t"))
}

// `counts` has what follows each row's words, and `selected` is the passage that's shown whole.
fn expect_three_passages(screen: Str, counts: [Str], selected: Str) {
  for index, text in three_passages.split_text("\n\n") {
    expect squeezed(screen).contains(squeezed("│ {index + 1} {text} {counts[index]} │"))
  }

  expect squeezed(screen).contains("│ {selected} │")
}

test "the passages show what she dropped, and she can play the worst one again" {
  var trainee = Trainee.new(three_passages)
  _ = trainee.caption("\r", "one two three four seven ")
  expect_three_passages(trainee.press("p"), ["3 0", "1 2", "1 2"], "Seven ×eight ×nine.")
  expect_three_passages(trainee.press("w"), ["3 0", "1 2", "1 2"], "Four ×five ×six.")

  expect trainee.caption("\r", "one four five six ").contains("Caught 3 (100%) Dropped 0")
  expect_three_passages(trainee.press("p"), ["3 0", "3 0", "1 2"], "Four five six.")
  expect_three_passages(trainee.press("w"), ["3 0", "3 0", "1 2"], "Seven ×eight ×nine.")

  // "Nine" is still waiting when she finishes.
  _ = trainee.press("\r")
  _ = trainee.wait(5s)
  _ = trainee.press("seven eight {escape}")
  expect squeezed(trainee.press("\t")).contains("Caught 2 (100%) Dropped 0")
  expect_three_passages(trainee.press("p"), ["3 0", "3 0", "2 1"], "Seven eight ×nine.")
}

test "before any run no passage has a result, and f plays from one to the end at her speed" {
  var trainee = Trainee.new(three_passages)
  expect_three_passages(trainee.press("{left.repeat(6)}p"), ["", "", ""], "One two three.")
  expect_three_passages(trainee.press("{down}w"), ["", "", ""], "Four five six.")
  start = trainee.press("f")
  expect start.contains("Hands on the keys: 3") and start.contains("0:00 / 0:06")
  expect squeezed(trainee.wait(3s)).contains("│ Four │")
  ended = trainee.wait(1m)
  expect ended.contains("6 of 6") and ended.contains("end of the talk")
  expect_three_passages(trainee.press("\tp"), ["", "0 3", "0 3"], "×Seven ×eight ×nine.")
}

test "a passage is played with the list as it is now, and the first screen still plays it all" {
  var trainee = Trainee.new(three_passages)
  _ = trainee.press("p")
  io.save("list", "ott = one two three\n")
  _ = trainee.press("\r")
  _ = trainee.wait(5s)
  expect trainee.press("ott ").contains("end of the passage")
  _ = trainee.press("\t{escape}")
  expect trainee.press("\r").contains("│ _")
  expect trainee.wait(1m).contains("9 of 9")
}

test "the keys move through the passages" {
  var trainee = Trainee.new("Word.\n\n".repeat(50))
  _ = trainee.press("p")
  for (key, number) in [
    (up, 1),
    (down, 2),
    (page_down, 9),
    (up, 8),
    (end_key, 50),
    (page_up, 43),
    (home_key, 1),
  ] {
    screen = squeezed(trainee.press(key))
    expect screen.contains("Passage {number} ") and screen.contains("│ {number} Word.")
  }
}

test "a passage is shown with its own punctuation, and none of its neighbours'" {
  var trainee = Trainee.new("\"So.\"\n\n- (Quite so.)\n\n- Yes")
  _ = trainee.sit_out()
  expect squeezed(trainee.press("p{up}")).contains("│ - (×Quite ×so.) │")
  expect squeezed(trainee.press(up)).contains("│ \"×So.\" │")
}

test "the longest passage can be read whole, however long its words are" {
  (letters, pages) = each((1, 1), (6, 1), (7, 2), (30, 4), (100, 9))
  spoken = List.filled_by(87, index => "{"w".repeat(letters)}{index}")
  var trainee = Trainee.new(spoken[..79].join(", ") + ", " + spoken[79..].join(" ") + "\n\nEnd")
  _ = trainee.sit_out()
  var screen = trainee.press("p{up}"), read = ""
  for _ in 0..pages {
    read.add(screen.cut_text("dropped word)").1 else "")
    screen = trainee.press(right)
  }

  expect screen.contains("page 1 of {pages}") == (pages > 1)
  text = read.lines().filter(line => line.contains("│")).join("").replace("│", "")
  expect text.replace(" ", "").replace(",", "") == spoken.map(word => "×{word}").join("")
}

test "after one passage, the proposals are still for the whole talk" {
  var trainee = Trainee.new("The cell membrane leaks. A cell membrane holds.\n\nIt is one cm wide.")
  screen = trainee.caption(each("p\r", "p{down}\r"), "")
  expect screen.contains("[ ] cmb cell membrane 2× 20") and screen.count("[ ]") == 1
}

test "Esc goes from the passages to where she came from, and not to an earlier review" {
  var trainee = Trainee.new(lecture)
  expect trainee.press("p{escape}").contains("Ready when you are")
  _ = trainee.sit_out()
  review = trainee.press("{down} ")
  expect trainee.press("p{escape}") == review
  _ = trainee.caption("p\r", "")
  _ = trainee.press(escape)
  expect trainee.press("p{escape}").contains("Ready when you are")
}

const two_of_each = "the cell membrane leaks because the cm is thin. Because Cell membrane "

test "the review says what her misses cost, whether or not she caught those words" {
  var trainee = Trainee.new("Quite so.", [("bc", "because"), ("cm", "cell membrane")])
  expect trainee.caption("\r", two_of_each).contains("4 misses cost you 32 keys.")
  _ = trainee.press(escape)
  expect trainee.caption("\r", "cell membrane").contains("1 miss cost you 11 keys.")
  _ = trainee.press(escape)
  expect trainee.caption("\r", "bc cm").contains("You missed no short forms.")
}

test "an abbreviation that comes or goes during the run isn't missed" {
  var trainee = Trainee.new("Quite so.", [("bc", "because"), ("cm", "cell membrane")])
  _ = trainee.press("\r{two_of_each}")
  io.save("list", "cm = cell membrane\nlk = leaks\n")
  expect trainee.press("{escape}").contains("Paused")
  expect trainee.press("\t").contains("2 misses cost you 22 keys.")
}

test "the review fits with twelve proposals, a long run's figures and a problem with her list" {
  numbers = List.filled_by(10_000, number => "{number}").join(" ")
  var trainee = Trainee.new(sample + numbers, [("bc", "because")])
  _ = trainee.press("\r")
  _ = trainee.wait(8s)
  _ = trainee.press("good {"because ".repeat(20)}")
  _ = trainee.wait(2h)
  (file, reason) = each(
    ("bc = because\n", ""),
    ("shopping\n", "say what the short form stands for"),
    ("\n".repeat(1999) + "a = b\u{2028}c = d\n", "or other break."),
  )
  io.save("list", file)

  screen = squeezed(trainee.press("\ta"))
  expect screen.count("[x]") == 12 and not screen.contains("…")
  expect screen.contains(reason) and screen.contains("can't be read") == not reason.is_empty()
  for text in [
    "How you did",
    "Dropped 10289",
    "20 misses cost you 100 keys.",
    "in the whole talk.",
    "the rows above.",
    "The 12 that",
    "m misses p passages escape leave",
  ] {
    expect screen.contains(text)
  }
}

test "m lists what she missed, dearest first, and d drills just those" {
  pairs = [("bc", "because"), ("qs", "quite so"), ("cm", "cell membrane")]
  var trainee = Trainee.new("Quite so.", pairs)
  review = trainee.caption("\r", two_of_each)
  listed = squeezed(trainee.press("m"))
  expect listed.contains("│ cm cell membrane 2× 22 │ │ bc because 2× 10 │ │ │")
  expect squeezed(trainee.press(escape)) == review

  var screen = trainee.press("md")
  expect screen.contains("Learned 0 of 2")
  for _ in 0..4 {
    :drill(cards) = trainee.state.screen else panic("she hasn't left the drill")
    screen = trainee.press(if cards.card()?.entry.short == "cm" { "cm " } else { "bc " })
  }

  expect screen.contains("All learned, with 0 misses")
  expect squeezed(trainee.press(escape)) == review
}

test "m does nothing if she had no misses" {
  var trainee = Trainee.new("Quite so.", [("qs", "quite so")])
  review = trainee.sit_out()
  expect trainee.press("m") == review and not review.contains("m misses")
}

test "her ticks and her list are kept through the misses, their drill and the passages" {
  var trainee = Trainee.new(sample, [("bc", "because")])
  _ = trainee.caption("\r", "because ")
  review = trainee.press(" ")
  expect review.contains("[x] cg") and review.count("[x]") == 1

  drill = trainee.press("md")
  expect drill.contains("Learned 0 of 1") and not drill.contains("bc")
  expect trainee.press(escape) == review
  expect trainee.press("p").contains("Passages") and trainee.press(escape) == review
  expect io.read_text("list") == "bc = because\n"

  // The drill of what she adopts still leads to the first screen.
  expect trainee.press("\r").contains("Type cg")
  expect trainee.press(escape).contains("2 abbreviations")
}

const clear_field = "\x15"

// In the review of the sample talk, with nothing typed in the run.
fn Trainee.reviewing_sample() -> Trainee {
  var trainee = Trainee.new(sample)
  _ = trainee.sit_out()
  trainee
}

// Selects the row that has this short form, and opens its box.
fn Trainee.open_box(edit self, short: Str) -> Text {
  :review(review) = @state.screen else panic("she's in the review")
  row = review.choices.find_where(choice => choice.proposal.entry.short == short)
    else panic("no row has it")
  squeezed(@press("{home_key}{down.repeat(row)}e"))
}

fn Trainee.enter_short(edit self, typed: Str) -> Text { squeezed(@press("{clear_field}{typed}\r")) }

fn Trainee.selected_row(edit self) -> Text {
  squeezed(ui.highlighted_text(@session.render((edit provider) => with ui.View = edit provider {
    show(edit @state, "list")
  })))
}

// The box is open, with this phrase above this text.
fn shows_box(screen: Str, phrase: Str, text: Str) -> Bool {
  screen.cut_text("Change the short form").1 is some(inside)
    and inside.cut_text("│ {phrase} │").1 is some(below)
    and below.contains(squeezed("│ {text} │"))
}

fn expect_tpr_is_chosen(edit trainee: Trainee) {
  screen = squeezed(trainee.press(""))
  expect trainee.selected_row() == "[x] tpr a transport protein 3× 48 9.6 s"
  expect screen.contains("The 1 that you've ticked would save 48 keys.")
  expect not screen.contains("Change the short form") and not screen.contains("Not changed")
  expect io.read_text("list") == "" and trainee.state.book.entries().is_empty()
}

test "e changes a row's short form, and hers is the one that's adopted and drilled" {
  var trainee = Trainee.reviewing_sample()
  expect shows_box(trainee.open_box("atp"), "a transport protein", "atp")
  _ = trainee.press("\x7f\x7f\x7ftpr\r")
  expect_tpr_is_chosen(edit trainee)

  card = trainee.press("\r")
  expect io.read_text("list") == "tpr = a transport protein\n"
  expect card.contains("Learned 0 of 1") and card.contains("Type tpr, then Space.")
  expect trainee.press("atp ").contains("No, it isn't atp.")
  _ = trainee.press(escape)
  expect trainee.press("\rtpr ").contains("│ a transport protein _")
}

test "a short form is tidied, and can be changed again" {
  var trainee = Trainee.reviewing_sample()
  _ = trainee.press(" ")
  _ = trainee.open_box("mlc")
  screen = trainee.enter_short(" MOL ")
  expect screen.contains("[x] mol molecules 5× 30 ")
  expect screen.contains("The 2 that you've ticked would save 130 keys.")

  expect shows_box(squeezed(trainee.press("e")), "molecules", "mol")
  expect trainee.enter_short("mcl").contains("[x] mcl molecules 5× 30 ")
  _ = trainee.press("\r")
  expect io.read_text("list") == "cg = concentration gradient\nmcl = molecules\n"
}

test "her own short forms may begin with a digit, and stand for a number" {
  var trainee = Trainee.new("See page 12 of it. Read page 12 again.")
  _ = trainee.press("aa2k\r2000\r")
  _ = trainee.press(escape)
  _ = trainee.sit_out()
  _ = trainee.open_box("p1")
  expect trainee.enter_short("42").contains("[x] 42 page 12 2× 10 ")
  _ = trainee.press("\r")
  expect io.read_text("list") == "2k = 2000\n42 = page 12\n"
}

test "Esc closes the box and changes nothing" {
  var trainee = Trainee.reviewing_sample()
  review = trainee.press("")
  _ = trainee.open_box("atp")
  _ = trainee.press("{clear_field}{each("amp", "t p\r")}")
  expect trainee.press(escape) == review
  expect trainee.selected_row() == "[ ] atp a transport protein 3× 48 9.6 s"
  reopened = squeezed(trainee.press("e"))
  expect shows_box(reopened, "a transport protein", "atp") and not reopened.contains("Not changed")
}

test "the box keeps what it can't take, and says why" {
  var trainee = Trainee.reviewing_sample()
  _ = trainee.open_box("atp")
  for (typed, reason) in [
    ("t p", "a short form is one word, of letters and digits"),
    ("t-p", "a short form is one word, of letters and digits"),
    ("", "a short form is one word, of letters and digits"),
    ("CG", "another row has that short form"),
    ("door", "that's a word in this talk"),
    ("atransportproteinxx", "a short form must be shorter than the phrase"),
  ] {
    screen = trainee.enter_short(typed)
    expect shows_box(screen, "a transport protein", typed) and screen.contains(reason)
  }

  _ = trainee.enter_short("tpr")
  expect_tpr_is_chosen(edit trainee)
}

test "the box takes a short form that saves keys, though a phrase that's left out would save more" {
  var trainee = Trainee.reviewing_sample()
  _ = trainee.open_box("dfs")
  screen = trainee.enter_short("diff")
  expect screen.contains("[ ] tc the cell 8× 18 3.6 s │ │ [x] diff diffusion 3× 15 3.0 s │ │ Each")
  expect screen.count("[ ]") == 11 and trainee.selected_row().starts_with("[x] diff ")
  expect screen.contains("The 1 that you've ticked would save 15 keys.")
}

test "the box refuses a short form that's as long as its phrase, if nothing else is wrong" {
  var trainee = Trainee.reviewing_sample()
  _ = trainee.open_box("tc")
  refused = trainee.enter_short("thecellx")
  expect shows_box(refused, "the cell", "thecellx")
  expect refused.contains("must be shorter than the phrase")
  expect trainee.enter_short("thecell").contains("[x] thecell the cell 8× 3 0.6 s │ │ Each")

  _ = trainee.open_box("dfs")
  expect trainee.enter_short("diffusion").contains("that's a word in this talk")
}

test "while the box is open, the review's keys don't work" {
  var trainee = Trainee.new(sample, [("bc", "because")])
  _ = trainee.caption("\r", "because ")
  review = trainee.press(" ")
  typed = trainee.press("e ampe{down}\t{page_down}{end_key}\r")
  expect shows_box(squeezed(typed), "concentration gradient", "cg ampe")
  expect trainee.enter_short("bc").contains("you already have that short form")
  expect trainee.press(escape) == review and io.read_text("list") == "bc = because\n"
  expect trainee.selected_row().starts_with("[x] cg ")
}

test "a row that moves stays selected, and a long short form is shown whole" {
  var trainee = Trainee.reviewing_sample()
  _ = trainee.open_box("cg")
  screen = trainee.enter_short("concentgradi")
  expect screen.contains("4× 52 10.4 s │ │ [x] concentgradi concentration gradient 5× 50 10.0 s")
  expect trainee.selected_row().starts_with("[x] concentgradi ")
  _ = trainee.press(down)
  expect trainee.selected_row().starts_with("[ ] atp ")

  _ = trainee.open_box("concentgradi")
  expect trainee.press("{clear_field}cg\r").contains("[x] cg       concentration gradient")
}

test "a change fits 80 by 24, and lasts as long as her ticks do" {
  var trainee = Trainee.new(sample, [("bc", "because")])
  _ = trainee.caption("\r", "because ")
  _ = trainee.open_box("tm")
  screen = trainee.enter_short("mt")
  expect screen.count("[ ]") == 11 and screen.contains("[x] mt the mitochondria 3× 42 ")
  expect screen.ends_with("space tick a all e edit enter adopt m misses p passages escape leave")
  for key in ["m", "p"] {
    expect not trainee.press(key).contains("How you did")
    expect squeezed(trainee.press(escape)) == screen
  }

  _ = trainee.press(escape)
  expect squeezed(trainee.sit_out()).contains("[ ] tm the mitochondria 3× 42 ")
  expect io.read_text("list") == "bc = because\n"
}

test "e does nothing if there are no proposals" {
  var trainee = Trainee.new("Hello there.")
  review = trainee.sit_out()
  expect trainee.press("e") == review and not review.contains("e edit")
}

test "a short form of hers that the file has gained meanwhile isn't adopted over it" {
  var trainee = Trainee.reviewing_sample()
  _ = trainee.open_box("atp")
  _ = trainee.enter_short("tpr")
  io.save("list", "tpr = temperature\n")
  expect trainee.press("\r").contains("Not saved: you already have the short form tpr.")
  _ = trainee.press("e")
  _ = trainee.enter_short("trp")
  expect trainee.press("\r").contains("Type trp")
  expect io.read_text("list") == "tpr = temperature\ntrp = a transport protein\n"
}

test "an adoption that fails names the short form, until she changes it" {
  var trainee = Trainee.reviewing_sample()
  _ = trainee.press("a")
  io.save("list", "mlc = my local college\n")
  refused = trainee.press("\r")
  expect refused.contains("Not saved: you already have the short form mlc.")
  expect refused.count("[x]") == 12 and io.read_text("list") == "mlc = my local college\n"

  _ = trainee.open_box("mlc")
  expect not trainee.enter_short("mol").contains("Not saved")
  _ = trainee.press("\r")
  saved = list_file.load("list").entries()
  expect saved.size == 13 and saved.has(Entry.new("mlc", "my local college"))
  expect saved.has(Entry.new("mol", "molecules"))
}

type Row = Int where 0 <= it < 12
type Rows = List<Row> where it.size <= 4

// What she does after a failed adoption, and whether it changes a short form or a tick.
table Sequel | keys: List<Text>        | is_change: Bool {
  tick       | [" "]                   | true
  tick_twice | [" ", " "]              | true
  tick_all   | ["a"]                   | true
  change     | ["e\x15qj\r"]           | true
  move       | ["\x1b[B"]              | false
  cancel     | ["e\x15qj", "\x1b"]     | false
  refused    | ["e\x15door\r", "\x1b"] | false
  passages   | ["p", "\x1b"]           | false
  try_again  | ["\r"]                  | false
}

test "a failed adoption names the topmost ticked row that's at fault, until a row changes" (
  first: Row,
  taken: Rows,
  unticked: Rows,
  sequel: Sequel,
) {
  var trainee = Trainee.reviewing_sample()
  _ = trainee.press("a")
  for row in Set.of(unticked.filter(row => row != first)) {
    _ = trainee.press("{home_key}{down.repeat(row)} ")
  }

  :review(review) = copy trainee.state.screen else panic("she's in the review")
  shorts = Set.of(taken + [first]).map(row => review.choices[row].proposal.entry.short)
  file = shorts.map(short => "{short.upper_ascii()} = something else\n").join("")
  io.save("list", file)
  at_fault = review.ticked().first_where(entry => shorts.has(entry.short))?.short
    else panic("the first is ticked")
  message = "Not saved: you already have the short form {at_fault}."

  var screen = trainee.press("\r")
  expect screen.contains(message) and screen.count("[x]") == review.ticked().size
  for keys in sequel.keys { screen = trainee.press(keys) }
  expect if sequel.is_change { not screen.contains("Not saved") } else { screen.contains(message) }
  expect io.read_text("list") == file
}

test "a problem with the file itself stays through a tick or a change" {
  var trainee = Trainee.new(lecture)
  io.save("list", "shopping\n")
  _ = trainee.sit_out()
  expect trainee.press(" ").contains("can't be read")
  expect trainee.press("e{clear_field}qj\r").contains("can't be read")
  _ = trainee.press("\r")
  expect trainee.press("a").contains("Not saved: your list has a mistake on line 1")
}

type Edits = List<(u8, Text, Bool)> where it.size <= 4

test "nothing is written until she adopts, and then just the ticked rows as they stand" (
  edits: Edits,
) {
  var trainee = Trainee.new(lecture + " The wall, the wall.", [("bc", "because")])
  _ = trainee.sit_out()
  for (row, typed, is_unticked) in edits {
    _ = trainee.press("{home_key}{down.repeat(row % 3)}e{clear_field}")
    trainee.session.send_event(:paste(typed))
    if trainee.press("\r").contains("Not changed") { _ = trainee.press(escape) }
    if is_unticked { _ = trainee.press(" ") }
    expect io.read_text("list") == "bc = because\n"
  }

  :review(review) = copy trainee.state.screen else panic("she hasn't left the review")
  ticked = review.choices.filter(choice => choice.is_ticked).map(choice => choice.proposal.entry)
  _ = trainee.press("\r")
  expect list_file.load("list").entries() == [Entry.new("bc", "because")] + ticked
  var drilled = List<Entry>()
  for _ in ticked {
    :drill(cards) = trainee.state.screen else panic("she's in the drill")
    entry = cards.card()?.entry else panic("there's a card for each")
    expect cards.card_count == ticked.size
    drilled.push(entry)
    expect trainee.press("{entry.short} ").contains("Yes: {entry.long}")
  }

  expect ticked.all(entry => drilled.has(entry))
}

type Action = listed(u8) | type_short | type_word | pass_time | resize(u8, u8)
type Start = home | review | review_with_a_miss
type Actions = List<Action> where it.size <= 40

test "no keys or sizes break a screen, and the list that she uses is the saved one" (
  actions: Actions,
) {
  var trainee = Trainee.new(lecture, [("bc", "because")])
  _ = match each(Start.all) {
    :home => trainee.press("")
    :review => trainee.sit_out()
    :review_with_a_miss => trainee.caption("\r", "because ")
  }

  for action in actions {
    match action {
      :listed(choice) => {
        events = trainee.session.active_events()
        trainee.session.send_event(events[choice % events.size])
      }
      :type_short => trainee.session.send_keys("cm ")
      :type_word => trainee.session.send_keys("membrane \x7f")
      :pass_time => trainee.session.advance(4s)
      :resize(columns, rows) => trainee.session.resize((Int(columns), Int(rows % 50)))
    }

    _ = trainee.press("")
    expect trainee.state.book.entries() == list_file.load("list").entries()
  }
}

// The last three change the file behind the program's back.
type Move = enter | abbreviations | escape | finish | add_line | change_line | empty_file
type Moves = List<Move> where it.size <= 16

test "a run, a review and the list screen each open with what the file has then" (moves: Moves) {
  var trainee = Trainee.new(lecture)
  for move in moves {
    before = copy trainee.state.screen
    match move {
      :enter => _ = trainee.press("\r")
      :abbreviations => if before is :home { _ = trainee.press("a") }
      :escape => _ = trainee.press(escape)
      :finish => _ = trainee.wait(1h) + trainee.press("\t")
      :add_line => io.save("list", "cm = centimetre\nmbr = member\n")
      :change_line => io.save("list", "cm = cell membrane\n")
      :empty_file => io.save("list", "")
    }

    saved = list_file.load("list")
    match (before, trainee.state.screen) {
      (:home, :live(_) | :list(_)) => expect trainee.state.book == saved
      (:live(_), :review(review)) => {
        expect review.saved_already == savings.keys_saved(talk_of(lecture), saved)
        expect not review.choices.any(choice => saved.has(choice.proposal.entry.short))
      }
      else => {}
    }
  }
}
