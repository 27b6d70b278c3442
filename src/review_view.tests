import io
import system { FakeDisk }
import ./book { Entry }
import ./helpers { sample, talk_of }
import ./savings
import ./trainee {
  Trainee, clear_field, down, end_key, escape, home_key, lecture, page_down, squeezed,
}

with Fs, Disk, FileInfo, FileControl = FakeDisk.new()

// In the review of the sample talk, with nothing typed in the run.
fn Trainee.reviewing_sample() -> Trainee {
  var trainee = Trainee.new(sample)
  _ = trainee.sit_out()
  trainee
}

// Selects the row that has this short form, and opens its box.
fn Trainee.open_box(edit self, short: Str) -> Text {
  :review(review) = @state.screen else panic("she's in the review")
  row = review.choices.find_where(choice => choice.proposal.entry.short == short)
    else panic("no row has it")
  squeezed(@press("{home_key}{down.repeat(row)}e"))
}

fn Trainee.enter_short(edit self, typed: Str) -> Text { squeezed(@press("{clear_field}{typed}\r")) }

// The box is open, with this phrase above this text.
fn shows_box(screen: Str, phrase: Str, text: Str) -> Bool {
  screen.cut_text("Change the short form").1 is some(inside)
    and inside.cut_text("│ {phrase} │").1 is some(below)
    and below.contains(squeezed("│ {text} │"))
}

fn expect_tpr_is_chosen(edit trainee: Trainee) {
  screen = squeezed(trainee.press(""))
  expect trainee.selected_row() == "[x] tpr a transport protein 3× 48 9.6 s"
  expect screen.contains("The 1 that you've ticked would save 48 keys.")
  expect not screen.contains("Change the short form") and not screen.contains("Not changed")
  expect io.read_text("list") == "" and trainee.state.book.entries().is_empty()
}

// ## The figures

test "the review reports the run, even one that's cut short" {
  var trainee = Trainee.new("Quite so, I think so too.", [("qt", "quite")])
  _ = trainee.press("\r")
  _ = trainee.wait(5500ms)
  _ = trainee.press("qt I{escape}")
  screen = squeezed(trainee.press("\t"))
  expect screen.contains("Caught 2 (67%) Dropped 1 Average delay 1.9 s │ │ Keys pressed 4")
  expect screen.contains("Your list saves 3 keys of the 26 in the whole talk.")
  expect screen.contains("repeats nothing more")
  expect trainee.press(" a\r{escape}").contains("Ready when you are")
}

test "a list that only costs her Backspaces is said to add keys" {
  var trainee = Trainee.new("So it is so.", [("so", "someone")])
  expect trainee.sit_out().contains("Your list adds 2 keys to the 13 in the whole talk.")
}

test "the review fits with twelve proposals, a long run's figures and a problem with her list" {
  numbers = List.filled_by(10_000, number => "{number}").join(" ")
  var trainee = Trainee.new(sample + numbers, [("bc", "because")])
  _ = trainee.press("\r")
  _ = trainee.wait(8s)
  _ = trainee.press("good {"because ".repeat(20)}")
  _ = trainee.wait(2h)
  (file, reason) = each(
    ("bc = because\n", ""),
    ("shopping\n", "say what the short form stands for"),
    ("\n".repeat(1999) + "a = b\u{2028}c = d\n", "or other break."),
  )
  io.save("list", file)

  screen = squeezed(trainee.press("\ta"))
  expect screen.count("[x]") == 12 and not screen.contains("…")
  expect screen.contains(reason) and screen.contains("can't be read") == not reason.is_empty()
  for text in [
    "How you did",
    "Dropped 10289",
    "20 misses cost you 100 keys.",
    "in the whole talk.",
    "the rows above.",
    "The 12 that",
    "m misses p passages escape leave",
  ] {
    expect screen.contains(text)
  }
}

test "the total is counted afresh for the proposals that are ticked" {
  var trainee = Trainee.new(lecture)
  screen = squeezed(trainee.sit_out())
  expect screen.contains("[ ] cm cell membrane 4× 44 8.8 s")
  expect screen.contains("[ ] mbr membrane 6× 10 2.0 s")

  // With "cell membrane" left out, "membrane" helps in all six places.
  expect trainee.press("{down} ").contains("The 1 that you've ticked would save 30 keys.")
  expect trainee.press("a").contains("The 2 that you've ticked would save 54 keys.")
  expect trainee.press("a").contains("The 0 that you've ticked would save 0 keys.")
}

table Tick | keys: Str {
  this_row | " "
  next_row | "\x1b[B "
  all_rows | "a"
}

type Ticks = List<Tick> where it.size <= 6

test "the total on the screen is what the saved list then saves, whichever rows are ticked" (
  ticks: Ticks,
) {
  transcript = lecture + " So the cell wall, so the cell wall, the wall, the wall, the cell."
  var trainee = Trainee.new(transcript, [("so", "someone"), ("wl", "wall")])
  talk = talk_of(transcript)
  before = savings.keys_saved(talk, list_file.load("list"))
  _ = trainee.sit_out()
  screen = trainee.press(ticks.map(tick => tick.keys).join(""))
  _ = trainee.press("\r")

  adopted = list_file.load("list")
  keys = (savings.keys_saved(talk, adopted) - before).with_noun("key", "keys")
  expect screen.contains("The {adopted.long_forms.size - 2} that you've ticked would save {keys}.")
  expect screen.count("[x]") == adopted.long_forms.size - 2
}

// ## The box for a short form

test "e changes a row's short form, and hers is the one that's adopted and drilled" {
  var trainee = Trainee.reviewing_sample()
  expect shows_box(trainee.open_box("atp"), "a transport protein", "atp")
  _ = trainee.press("\x7f\x7f\x7ftpr\r")
  expect_tpr_is_chosen(edit trainee)

  card = trainee.press("\r")
  expect io.read_text("list") == "tpr = a transport protein\n"
  expect card.contains("Learned 0 of 1") and card.contains("Type tpr, then Space.")
  expect trainee.press("atp ").contains("No, it isn't atp.")
  _ = trainee.press(escape)
  expect trainee.press("\rtpr ").contains("│ a transport protein _")
}

test "e does nothing if there are no proposals" {
  var trainee = Trainee.new("Hello there.")
  review = trainee.sit_out()
  expect trainee.press("e") == review and not review.contains("e edit")
}

test "a short form is tidied, and can be changed again" {
  var trainee = Trainee.reviewing_sample()
  _ = trainee.press(" ")
  _ = trainee.open_box("mlc")
  screen = trainee.enter_short(" MOL ")
  expect screen.contains("[x] mol molecules 5× 30 ")
  expect screen.contains("The 2 that you've ticked would save 130 keys.")

  expect shows_box(squeezed(trainee.press("e")), "molecules", "mol")
  expect trainee.enter_short("mcl").contains("[x] mcl molecules 5× 30 ")
  _ = trainee.press("\r")
  expect io.read_text("list") == "cg = concentration gradient\nmcl = molecules\n"
}

test "her own short forms may begin with a digit, and stand for a number" {
  var trainee = Trainee.new("See page 12 of it. Read page 12 again.")
  _ = trainee.press("aa2k\r2000\r")
  _ = trainee.press(escape)
  _ = trainee.sit_out()
  _ = trainee.open_box("p1")
  expect trainee.enter_short("42").contains("[x] 42 page 12 2× 10 ")
  _ = trainee.press("\r")
  expect io.read_text("list") == "2k = 2000\n42 = page 12\n"
}

test "Esc closes the box and changes nothing" {
  var trainee = Trainee.reviewing_sample()
  review = trainee.press("")
  _ = trainee.open_box("atp")
  _ = trainee.press("{clear_field}{each("amp", "t p\r")}")
  expect trainee.press(escape) == review
  expect trainee.selected_row() == "[ ] atp a transport protein 3× 48 9.6 s"
  reopened = squeezed(trainee.press("e"))
  expect shows_box(reopened, "a transport protein", "atp") and not reopened.contains("Not changed")
}

test "the box keeps what it can't take, and says why" {
  var trainee = Trainee.reviewing_sample()
  _ = trainee.open_box("atp")
  for (typed, reason) in [
    ("t p", "a short form is one word, of letters and digits"),
    ("t-p", "a short form is one word, of letters and digits"),
    ("", "a short form is one word, of letters and digits"),
    ("CG", "another row has that short form"),
    ("door", "that's a word in this talk"),
    ("atransportproteinxx", "a short form must be shorter than the phrase"),
  ] {
    screen = trainee.enter_short(typed)
    expect shows_box(screen, "a transport protein", typed) and screen.contains(reason)
  }

  _ = trainee.enter_short("tpr")
  expect_tpr_is_chosen(edit trainee)
}

test "the box takes a short form that saves keys, though a phrase that's left out would save more" {
  var trainee = Trainee.reviewing_sample()
  _ = trainee.open_box("dfs")
  screen = trainee.enter_short("diff")
  expect screen.contains("[ ] tc the cell 8× 18 3.6 s │ │ [x] diff diffusion 3× 15 3.0 s │ │ Each")
  expect screen.count("[ ]") == 11 and trainee.selected_row().starts_with("[x] diff ")
  expect screen.contains("The 1 that you've ticked would save 15 keys.")
}

test "the box refuses a short form that's as long as its phrase, if nothing else is wrong" {
  var trainee = Trainee.reviewing_sample()
  _ = trainee.open_box("tc")
  refused = trainee.enter_short("thecellx")
  expect shows_box(refused, "the cell", "thecellx")
  expect refused.contains("must be shorter than the phrase")
  expect trainee.enter_short("thecell").contains("[x] thecell the cell 8× 3 0.6 s │ │ Each")

  _ = trainee.open_box("dfs")
  expect trainee.enter_short("diffusion").contains("that's a word in this talk")
}

test "while the box is open, the review's keys don't work" {
  var trainee = Trainee.new(sample, [("bc", "because")])
  _ = trainee.caption("\r", "because ")
  review = trainee.press(" ")
  typed = trainee.press("e ampe{down}\t{page_down}{end_key}\r")
  expect shows_box(squeezed(typed), "concentration gradient", "cg ampe")
  expect trainee.enter_short("bc").contains("you already have that short form")
  expect trainee.press(escape) == review and io.read_text("list") == "bc = because\n"
  expect trainee.selected_row().starts_with("[x] cg ")
}

test "a row that moves stays selected, and a long short form is shown whole" {
  var trainee = Trainee.reviewing_sample()
  _ = trainee.open_box("cg")
  screen = trainee.enter_short("concentgradi")
  expect screen.contains("4× 52 10.4 s │ │ [x] concentgradi concentration gradient 5× 50 10.0 s")
  expect trainee.selected_row().starts_with("[x] concentgradi ")
  _ = trainee.press(down)
  expect trainee.selected_row().starts_with("[ ] atp ")

  _ = trainee.open_box("concentgradi")
  expect trainee.press("{clear_field}cg\r").contains("[x] cg       concentration gradient")
}

test "a change fits 80 by 24, and lasts as long as her ticks do" {
  var trainee = Trainee.new(sample, [("bc", "because")])
  _ = trainee.caption("\r", "because ")
  _ = trainee.open_box("tm")
  screen = trainee.enter_short("mt")
  expect screen.count("[ ]") == 11 and screen.contains("[x] mt the mitochondria 3× 42 ")
  expect screen.ends_with("space tick a all e edit enter adopt m misses p passages escape leave")
  for key in ["m", "p"] {
    expect not trainee.press(key).contains("How you did")
    expect squeezed(trainee.press(escape)) == screen
  }

  _ = trainee.press(escape)
  expect squeezed(trainee.sit_out()).contains("[ ] tm the mitochondria 3× 42 ")
  expect io.read_text("list") == "bc = because\n"
}

// ## Adopting

test "only the ticked proposals are adopted, and the next review counts on them" {
  var trainee = Trainee.new(lecture)
  _ = trainee.sit_out()
  _ = trainee.press("\r \r{escape}")
  expect io.read_text("list") == "cm = cell membrane\n"
  screen = squeezed(trainee.sit_out())
  expect screen.contains("saves 44 keys") and screen.contains("mbr membrane 6× 10")
}

test "a short form that she has put in the file since the program started isn't proposed" {
  var trainee = Trainee.new(lecture)
  io.save("list", "cm = centimetre\n")
  expect squeezed(trainee.sit_out()).contains("[ ] cmb cell membrane")
  expect trainee.press(" \r").contains("Type cmb")
}

type Edits = List<(u8, Text, Bool)> where it.size <= 4

test "nothing is written until she adopts, and then just the ticked rows as they stand" (
  edits: Edits,
) {
  var trainee = Trainee.new(lecture + " The wall, the wall.", [("bc", "because")])
  _ = trainee.sit_out()
  for (row, typed, is_unticked) in edits {
    _ = trainee.press("{home_key}{down.repeat(row % 3)}e{clear_field}")
    trainee.session.send_event(:paste(typed))
    if trainee.press("\r").contains("Not changed") { _ = trainee.press(escape) }
    if is_unticked { _ = trainee.press(" ") }
    expect io.read_text("list") == "bc = because\n"
  }

  :review(review) = copy trainee.state.screen else panic("she hasn't left the review")
  ticked = review.choices.filter(choice => choice.is_ticked).map(choice => choice.proposal.entry)
  _ = trainee.press("\r")
  expect list_file.load("list").entries() == [Entry.new("bc", "because")] + ticked
  var drilled = List<Entry>()
  for _ in ticked {
    :drill(cards) = trainee.state.screen else panic("she's in the drill")
    entry = cards.card()?.entry else panic("there's a card for each")
    expect cards.card_count == ticked.size
    drilled.push(entry)
    expect trainee.press("{entry.short} ").contains("Yes: {entry.long}")
  }

  expect ticked.all(entry => drilled.has(entry))
}

// ## An adoption that fails

test "proposals that can't be saved aren't adopted" {
  var trainee = Trainee.new(lecture)
  _ = trainee.sit_out()
  io.save("list", "mbr = member\n")
  expect trainee.press("a\r").contains("Not saved") and not trainee.state.book.has("cm")
  expect io.read_text("list") == "mbr = member\n"
}

test "a short form of hers that the file has gained meanwhile isn't adopted over it" {
  var trainee = Trainee.reviewing_sample()
  _ = trainee.open_box("atp")
  _ = trainee.enter_short("tpr")
  io.save("list", "tpr = temperature\n")
  expect trainee.press("\r").contains("Not saved: you already have the short form tpr.")
  _ = trainee.press("e")
  _ = trainee.enter_short("trp")
  expect trainee.press("\r").contains("Type trp")
  expect io.read_text("list") == "tpr = temperature\ntrp = a transport protein\n"
}

test "an adoption that fails names the short form, until she changes it" {
  var trainee = Trainee.reviewing_sample()
  _ = trainee.press("a")
  io.save("list", "mlc = my local college\n")
  refused = trainee.press("\r")
  expect refused.contains("Not saved: you already have the short form mlc.")
  expect refused.count("[x]") == 12 and io.read_text("list") == "mlc = my local college\n"

  _ = trainee.open_box("mlc")
  expect not trainee.enter_short("mol").contains("Not saved")
  _ = trainee.press("\r")
  saved = list_file.load("list").entries()
  expect saved.size == 13 and saved.has(Entry.new("mlc", "my local college"))
  expect saved.has(Entry.new("mol", "molecules"))
}

type Row = Int where 0 <= it < 12
type Rows = List<Row> where it.size <= 4

// What she does after a failed adoption, and whether it changes a short form or a tick.
table Sequel | keys: List<Text>        | is_change: Bool {
  tick       | [" "]                   | true
  tick_twice | [" ", " "]              | true
  tick_all   | ["a"]                   | true
  change     | ["e\x15qj\r"]           | true
  move       | ["\x1b[B"]              | false
  cancel     | ["e\x15qj", "\x1b"]     | false
  refused    | ["e\x15door\r", "\x1b"] | false
  passages   | ["p", "\x1b"]           | false
  try_again  | ["\r"]                  | false
}

test "a failed adoption names the topmost ticked row that's at fault, until a row changes" (
  first: Row,
  taken: Rows,
  unticked: Rows,
  sequel: Sequel,
) {
  var trainee = Trainee.reviewing_sample()
  _ = trainee.press("a")
  for row in Set.of(unticked.filter(row => row != first)) {
    _ = trainee.press("{home_key}{down.repeat(row)} ")
  }

  :review(review) = copy trainee.state.screen else panic("she's in the review")
  shorts = Set.of(taken + [first]).map(row => review.choices[row].proposal.entry.short)
  file = shorts.map(short => "{short.upper_ascii()} = something else\n").join("")
  io.save("list", file)
  at_fault = review.ticked().first_where(entry => shorts.has(entry.short))?.short
    else panic("the first is ticked")
  message = "Not saved: you already have the short form {at_fault}."

  var screen = trainee.press("\r")
  expect screen.contains(message) and screen.count("[x]") == review.ticked().size
  for keys in sequel.keys { screen = trainee.press(keys) }
  expect if sequel.is_change { not screen.contains("Not saved") } else { screen.contains(message) }
  expect io.read_text("list") == file
}

test "a failed adoption's message is the review's alone, and waits there for her" {
  var trainee = Trainee.new(sample, [("bc", "because")])
  _ = trainee.caption("\r", "because ")
  _ = trainee.press("a")
  io.save("list", "bc = because\nmlc = my local college\n")
  refused = trainee.press("\r")
  expect refused.contains("the short form mlc.") and refused.count("[x]") == 12
  for (key, title) in [("m", "Short forms that you missed"), ("d", "Drill")] {
    screen = trainee.press(key)
    expect screen.contains(title) and not screen.contains("Not saved")
  }

  expect trainee.press(escape) == refused
  _ = trainee.press(escape)
  listed = trainee.press("a")
  expect listed.contains("my local college") and not listed.contains("Not saved")
}

test "the message stays if the box gives a ticked row the short form that it has" {
  var trainee = Trainee.new(lecture)
  _ = trainee.sit_out()
  io.save("list", "cm = centimetre\n")
  refused = trainee.press(" \r")
  expect refused.contains("the short form cm.") and trainee.press("e\r") == refused
}

test "a problem with the file itself stays through a tick or a change" {
  var trainee = Trainee.new(lecture)
  io.save("list", "shopping\n")
  _ = trainee.sit_out()
  expect trainee.press(" ").contains("can't be read")
  expect trainee.press("e{clear_field}qj\r").contains("can't be read")
  _ = trainee.press("\r")
  expect trainee.press("a").contains("Not saved: your list has a mistake on line 1")
}
