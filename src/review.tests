import ./helpers { book_of, sample, talk_of }

// The review of a run in which she typed nothing.
fn review_of(transcript: Str, pairs: [(Str, Str)] = []) -> Review {
  (talk, hers) = (talk_of(transcript), book_of(pairs))
  Review.new(Practice.new(talk, talk.whole(), 100), Frozen.of(talk), hers, hers)
}

fn Review.select(edit self, short: Str) {
  @selected =
    @choices.find_where(choice => choice.proposal.entry.short == short) else panic("no row has it")
}

fn Review.summary(self) -> Text {
  @choices
    .map(choice => {
      row = choice.proposal
      "{if choice.is_ticked { "+" } else { "" }}{row.entry.short} {row.keys_saved}"
    })
    .join(", ")
}

const three_terms = "So, we'll x-ray. " + "Cell membrane, glycolysis, organism. ".repeat(2)

test "a changed row is ticked, and takes the selection with it when it moves" {
  var review = review_of(three_terms)
  review.select("gly")
  review.toggle()
  review.select("cm")
  review.change_short(" CellMem ")
  expect review.summary() == "+gly 14, +cellmem 12, org 10"
  expect review.selected == 1 and review.saved_by_ticked == 26
}

test "rows that come to save the same go back to the order in which they were found" {
  var review = review_of("Glycolysis, organism, molecule. ".repeat(2))
  expect review.summary() == "gly 14, org 10, mlc 10"
  for (was, short, rows) in [
    ("org", "orgm", "gly 14, mlc 10, +orgm 8"),
    ("orgm", "ogm", "gly 14, +ogm 10, mlc 10"),
    ("gly", "glyco", "+glyco 10, +ogm 10, mlc 10"),
  ] {
    review.select(was)
    review.change_short(short)
    expect review.summary() == rows
  }
}

test "a row can't have a short form that's hers, another row's or a word of the talk" {
  var review = review_of(three_terms, [("bc", "because")])
  before = copy review
  expect review.change_short(each("", " ", "c m", "c-m")) fails Refusal.bad_short
  expect review.change_short("BC") fails Refusal.taken
  expect review.change_short("Org") fails RowRefusal.other_row
  expect review.change_short(each("so", "Cell", "well", "xray")) fails RowRefusal.in_talk
  expect review == before
}

test "a row can have its own short form, an everyday word or a part of a word" {
  var review = review_of(three_terms)
  short = each("cm", "cat", "ray")
  review.change_short(short)
  expect review.ticked() == [Entry.new(short, "cell membrane")]
}

test "a short form that a row has given up is free for another" {
  var review = review_of(three_terms)
  review.change_short("mem")
  review.select("org")
  review.change_short("cm")
  expect review.summary() == "+mem 20, gly 14, +cm 12"
}

test "a row that's left with nothing to save stays" {
  var review = review_of("the cell, ".repeat(4) + "cell, ".repeat(9))
  expect review.summary() == "cl 26, tc 16"
  review.select("tc")
  review.change_short("thecel")
  expect review.summary() == "cl 26, +thecel 0"
}

test "a row can be made to save less than a phrase that's left out" {
  // "Comes from" is left out, and would save 16 keys.
  var review = review_of(sample)
  review.select("mlc")
  review.change_short("molecu")
  review.select("iow")
  review.change_short("inotwo")
  expect review.summary().ends_with("dfs 18, tc 18, +inotwo 16, +molecu 15")
}

test "a short form that's too long is refused for any other reason first" {
  var review = review_of(three_terms, [("bcbcbcbcbc", "because")])
  review.change_short("cellmembrane")
  review.select("org")
  before = copy review
  expect review.change_short("an organism") fails Refusal.bad_short
  expect review.change_short("bcbcbcbcbc") fails Refusal.taken
  expect review.change_short("cellmembrane") fails RowRefusal.other_row
  expect review.change_short("glycolysis") fails RowRefusal.in_talk
  expect review.change_short("organisms") fails RowRefusal.too_long
  expect review == before
}

test "whatever a row overlaps, it takes a new short form just if that has fewer characters" {
  var review = review_of(sample, [("uc", "up the concentration")])
  review.selected = each(0..12)
  size = review.choices[review.selected].proposal.entry.long.char_count()

  // The second is one character, of two bytes, once its accent has joined it.
  letter = each("q", "E\u{301}")
  expect review.change_short(letter.repeat(size + 1)) fails RowRefusal.too_long
  expect review.change_short(" {letter.repeat(size)} ") fails RowRefusal.too_long
  expect review.change_short(" {letter.repeat(size - 1)} ") succeeds
}

table Typed  | text: Str {
  one_letter | "q"
  capitals   | " ZZ "
  accented   | "E\u{301}q"
  four       | "memb"
  seven      | "concgra"
  too_long   | "abcdefghijklmnopqrstuvwxyz"
  a_row      | "tcm"
  hers       | "bc"
  said       | "cell"
  two_words  | "t p"
}

type Row = Int where 0 <= it < 12
type Step = tick(Row) | change(Row, Typed)
type Steps = List<Step> where it.size <= 8

// Each row's short form and tick, by its phrase.
fn Review.by_phrase(self) -> Map<Text, (Text, Bool)> {
  Map.of(@choices, choice => {
    (choice.proposal.entry.long, (choice.proposal.entry.short, choice.is_ticked))
  })
}

test "through any changes, only the selected row is touched and every figure is true" (
  steps: Steps,
) {
  var review = review_of(sample, [("bc", "because"), ("so", "sodium")])
  var expected = review.by_phrase()
  for step in steps {
    (:tick(row) | :change(row, _)) = step
    review.selected = row
    phrase = review.choices[row].proposal.entry.long
    edit wanted = expected.get(phrase) else panic("it was proposed")
    match step {
      :tick(_) => {
        review.toggle()
        wanted.1 = not wanted.1
      }
      :change(_, typed) => {
        review.change_short(typed.text)
        wanted = (Entry.new(typed.text, phrase).short, true)
      } catch _ {}
    }

    expect review.by_phrase() == expected
    expect review.choices[review.selected].proposal.entry.long == phrase
    expect_true_figures(review)
  }
}

fn expect_true_figures(review: Review) {
  var grown = copy review.book, adopted = copy review.book
  for choice in review.choices {
    row = choice.proposal
    before = savings.keys_saved(review.talk.value, grown)
    grown.add(row.entry)
    expect row.keys_saved == savings.keys_saved(review.talk.value, grown) - before
    expect row.keys_saved >= 0 and row.time_saved == 200ms * row.keys_saved
    if choice.is_ticked { adopted.add(row.entry) }
  }

  expect review.saved_by_ticked
    == savings.keys_saved(review.talk.value, adopted) - review.saved_already
}
