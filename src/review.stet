// What the trainee sees after a run: how she did, and the proposals that she can pick from.
import ./book { Book, Entry, Refusal }
import ./misses { Missed }
import ./practice { Practice }
import ./proposals
import ./ranking { Proposal }
import ./saved_list { Problem }
import ./savings
import ./score { Gauges }
import ./talk { Talk }

pub data Choice { proposal: Proposal, is_ticked: Bool = false }

// What she has typed in the box for the selected row, and why it was last refused.
pub data Draft { short: Text, problem: Text = "" }

// Why a row can't have a short form that's well made, and isn't in her list.
pub table RowRefusal | message: Str {
  other_row          | "another row has that short form"
  in_talk            | "that's a word in this talk"
  too_long           | "a short form must be shorter than the phrase"
}

pub type Review {
  pub readonly gauges: Gauges,
  pub readonly average_delay: Duration?,
  pub readonly keys_pressed: Size,
  pub readonly missed: List<Missed>,
  pub readonly choices: List<Choice>,
  // The keys that her own list saves on the whole talk, and that the ticked proposals would add.
  pub readonly saved_already: Int,
  pub readonly saved_by_ticked: Int = 0,
  pub selected: Size = 0,
  pub draft: Draft? = none,
  pub problem: Problem? = none,
  // What the figures are counted for.
  talk: Frozen<Talk>,
  book: Book,
}
  claim ranking.are_sound(rows_of(@choices), @talk.value, @book)
  claim @saved_already == savings.keys_saved(@talk.value, @book)
  claim savings.would_add(ticked_in(@choices), @saved_by_ticked, @talk.value, @book)

spec fn rows_of(choices: [Choice]) -> [Proposal] { choices.map(choice => choice.proposal) }

spec fn ticked_in(choices: [Choice]) -> [Entry] {
  choices.filter(choice => choice.is_ticked).map(choice => choice.proposal.entry)
}

spec fn has_row(choices: [Choice], entry: Entry, is_ticked: Bool) -> Bool {
  any choice in choices {
    choice.proposal.entry == entry and choice.is_ticked == is_ticked
  }
}

// It isn't hers, a word of the talk, or the short form of any row but the one at `at`.
spec fn is_free_for_row(short: Str, choices: [Choice], at: Int, talk: Talk, book: Book) -> Bool {
  not book.has(short)
    and not talk.says(short)
    and every index, choice in choices { index == at or choice.proposal.entry.short != short }
}

// `had` is her list as it was during the run.
pub fn Review.new(practice: Practice, talk: Frozen<Talk>, book: Book, had: Book) -> Review {
  claim identical(result.talk, talk) and identical(result.book, book)
  claim every choice in result.choices { choice.proposal.keys_saved > 0 }

  rows = proposals.advise(talk.value, book, practice.pace())
  choices = rows.map(proposal => Choice { proposal })
  saved_already = savings.keys_saved(talk.value, book)
  prove rows_of(choices) == rows
  prove ticked_in(choices) == []
  proof savings.counted_once([], 0, talk.value, book, book)
  Review {
    gauges: practice.gauges(),
    average_delay: practice.average_delay(),
    keys_pressed: practice.keys_pressed,
    missed: misses.tally(practice.editor, had, book),
    choices,
    saved_already,
    talk,
    book,
  }
}

// These are what Enter adopts.
pub fn Review.ticked(self) -> List<Entry> {
  claim result == ticked_in(@choices)

  ticked_entries(@choices)
}

fn ticked_entries(choices: [Choice]) -> List<Entry> {
  choices.filter(choice => choice.is_ticked).map(choice => choice.proposal.entry)
}

pub fn Review.toggle(edit self) {
  var choices = @choices
  choices[@selected].is_ticked = not choices[@selected].is_ticked
  @retick(choices)
}

pub fn Review.toggle_all(edit self) {
  is_ticked = not @choices.all(choice => choice.is_ticked)
  @retick(@choices.map(choice => Choice { ..choice, is_ticked }))
}

// Gives the selected row the short form that she typed, and ticks it. That changes what it saves,
// and what any rows that overlap it do, so they may all move.
pub fn Review.change_short(edit self, typed: Str) {
  spec before = old @choices
  spec at = old @selected

  claim if fails { identical(self, old self) }

  // It's taken just if it's well made, free, and shorter than the phrase.
  claim succeeds
    == (before[at].proposal.entry.with_short(typed) returns hers
      and is_free_for_row(hers.short, before, at, @talk.value, @book)
      and hers.short.char_count() < before[at].proposal.entry.long.char_count())

  // The row that's selected afterward has her short form for the same phrase, and is ticked.
  claim if succeeds {
    @choices.get(@selected) is some(changed)
      and changed.is_ticked
      and changed.proposal.entry.long == before[at].proposal.entry.long
      and before[at].proposal.entry.with_short(typed) returns hers
      and changed.proposal.entry == hers
  }

  // Each of the others keeps its phrase, its short form and its tick, and there are no new ones.
  claim @choices.size == before.size
  claim every index, choice in before {
    index == at or has_row(@choices, choice.proposal.entry, choice.is_ticked)
  }

  entry = @choices[@selected].proposal.entry.with_short(typed)
  var choices = copy @choices
  choices[@selected].proposal.entry = entry
  choices[@selected].is_ticked = true
  @check_short(entry)
  proof still_free(@choices, choices, @selected, @talk.value, @book)
  @retick(reranked(choices, @talk.value, @book))
  @selected =
    @choices.find_where(choice => choice.proposal.entry == entry) else panic("every row is kept")
}

// Fails unless this can take the selected row's place. Its length is the last reason that's given.
fn Review.check_short(self, entry: Entry) {
  spec is_free = is_free_for_row(entry.short, @choices, @selected, @talk.value, @book)
  claim (succeeds or fails RowRefusal.too_long) == is_free
  claim succeeds == (is_free and entry.short.char_count() < entry.long.char_count())

  short = entry.short
  if @book.has(short) { fail Refusal.taken }
  if @talk.has_whole_word(short) { fail RowRefusal.in_talk }
  for index, choice in @choices {
    if index != @selected and choice.proposal.entry.short == short { fail RowRefusal.other_row }
  }

  if short.char_count() >= entry.long.char_count() { fail RowRefusal.too_long }
}

// Each tick goes with its row.
fn reranked(choices: [Choice], talk: Talk, book: Book) -> List<Choice> {
  proved require ranking.have_free_shorts(rows_of(choices), talk, book)
  claim ranking.are_sound(rows_of(result), talk, book) and result.size == choices.size
  claim every choice in choices { has_row(result, choice.proposal.entry, choice.is_ticked) }

  ticked = ticked_entries(choices)
  rows = ranking.reranked(choices.map(choice => choice.proposal), talk, book)
  ranked = rows.map(proposal => Choice { proposal, is_ticked: ticked.has(proposal.entry) })
  prove rows_of(ranked) == rows
  prove every index, choice in choices {
    has_row(ranked, choice.proposal.entry, choice.is_ticked)
  } by {
    prove ranking.entries_of(rows_of(choices))[index] == choice.proposal.entry
    prove ranking.entries_of(rows).has(choice.proposal.entry)
    ticked_just_if_listed(choices, index, book)
  }

  ranked
}

// The rows' own figures can't be added up, since each depends on all of the rows above it.
fn Review.retick(edit self, take choices: List<Choice>) {
  proved require ranking.are_sound(rows_of(choices), @talk.value, @book)
  claim @choices == old choices

  ticked = ticked_entries(choices)

  // That a short form was taken is news only of the rows that she tried to adopt. A changed row is
  // ticked, so this covers a change of short form too.
  if @problem is some(:taken(_)) and ticked != @ticked() { @problem = none }

  proof some_have_room(choices, @book)
  grown = @book.plus(ticked)
  @saved_by_ticked = savings.keys_saved(@talk.value, grown) - @saved_already
  proof savings.counted_once(ticked, @saved_by_ticked, @talk.value, @book, grown)
  @choices = choices
}

proof fn some_have_room(choices: [Choice], book: Book) {
  require book.has_room_for(ranking.entries_of(rows_of(choices)))
  claim book.has_room_for(ticked_in(choices))
}

// No two rows have the same entry, so a row's entry tells whether it's ticked.
proof fn ticked_just_if_listed(choices: [Choice], index: Int, book: Book) {
  require 0 <= index < choices.size and book.has_room_for(ranking.entries_of(rows_of(choices)))
  claim ticked_in(choices).has(choices[index].proposal.entry) == choices[index].is_ticked
}

proof fn still_free(before: [Choice], after: [Choice], at: Int, talk: Talk, book: Book) {
  require 0 <= at < before.size == after.size and after == before.with_item_at(at, after[at])
  require ranking.have_free_shorts(rows_of(before), talk, book)
  require is_free_for_row(after[at].proposal.entry.short, before, at, talk, book)
  claim ranking.have_free_shorts(rows_of(after), talk, book)
}
