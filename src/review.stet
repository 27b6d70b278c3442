// What the trainee sees after a run: how she did, and the proposals that she can pick from.
import ./book { Book, Entry, Refusal }
import ./misses { Missed }
import ./practice { Practice }
import ./proposals { Proposal }
import ./savings
import ./score { Gauges }
import ./talk { Talk }

pub data Choice { proposal: Proposal, is_ticked: Bool = false }

// What she has typed in the box for the selected row, and why it was last refused.
pub data Draft { short: Text, problem: Text = "" }

// Why a row can't have a short form that's well made, and isn't in her list.
pub table Clash | message: Str {
  other_row     | "another row has that short form"
  in_talk       | "that's a word in this talk"
  outdone       | "too long, so a phrase that's left out would save more"
}

pub type Review {
  pub readonly gauges: Gauges,
  pub readonly average_delay: Duration?,
  pub readonly keys_pressed: Size,
  pub readonly missed: List<Missed>,
  pub readonly choices: List<Choice>,
  // The keys that her own list saves on the whole talk, and that the ticked proposals would add.
  pub readonly saved_already: Int,
  pub readonly saved_by_ticked: Int = 0,
  pub selected: Size = 0,
  pub draft: Draft? = none,
  // What the figures are counted for.
  talk: Frozen<Talk>,
  book: Book,
  best_left_out: Duration,
}
  claim proposals.are_sound(rows_of(@choices), @talk.value, @book)
  claim @saved_already == savings.keys_saved(@talk.value, @book)
  claim savings.would_add(ticked_in(@choices), @saved_by_ticked, @talk.value, @book)

spec fn rows_of(choices: [Choice]) -> [Proposal] { choices.map(choice => choice.proposal) }

spec fn ticked_in(choices: [Choice]) -> [Entry] {
  choices.filter(choice => choice.is_ticked).map(choice => choice.proposal.entry)
}

// `had` is her list as it was during the run.
pub fn Review.new(practice: Practice, talk: Frozen<Talk>, book: Book, had: Book) -> Review {
  claim identical(result.talk, talk) and identical(result.book, book)
  claim every choice in result.choices { choice.proposal.keys_saved > 0 }

  advice = proposals.advise(talk.value, book, practice.pace())
  choices = advice.proposals.map(proposal => Choice { proposal })
  saved_already = savings.keys_saved(talk.value, book)
  prove rows_of(choices) == advice.proposals
  prove ticked_in(choices) == []
  proof savings.counted_once([], 0, talk.value, book, book)
  Review {
    gauges: practice.gauges(),
    average_delay: practice.average_delay(),
    keys_pressed: practice.keys_pressed,
    missed: misses.tally(practice.editor, had, book),
    choices,
    saved_already,
    talk,
    book,
    best_left_out: advice.best_left_out,
  }
}

// These are what Enter adopts.
pub fn Review.ticked(self) -> List<Entry> {
  claim result == ticked_in(@choices)

  ticked_entries(@choices)
}

fn ticked_entries(choices: [Choice]) -> List<Entry> {
  choices.filter(choice => choice.is_ticked).map(choice => choice.proposal.entry)
}

pub fn Review.toggle(edit self) {
  var choices = @choices
  choices[@selected].is_ticked = not choices[@selected].is_ticked
  @retick(choices)
}

pub fn Review.toggle_all(edit self) {
  is_ticked = not @choices.all(choice => choice.is_ticked)
  @retick(@choices.map(choice => Choice { ..choice, is_ticked }))
}

// Gives the selected row the short form that she typed, and ticks it. That changes what it saves,
// and what any rows that overlap it do, so they may all move.
pub fn Review.change_short(edit self, typed: Str) {
  entry = @choices[@selected].proposal.entry.with_short(typed)
  var rows = @choices.map(choice => choice.proposal)
  others = (rows[..@selected] + rows[@selected + 1..]).map(row => row.entry)
  if @book.has(entry.short) { fail Refusal.taken }
  if others.any(other => other.short == entry.short) { fail Clash.other_row }
  if @talk.has_whole_word(entry.short) { fail Clash.in_talk }

  rows[@selected].entry = entry
  if proposals.is_outdone(rows[@selected], @book.entries() + others, @best_left_out, @talk.value) {
    fail Clash.outdone
  }

  ticked = @ticked() + [entry]
  ranked = proposals.reranked(rows, @talk.value, @book)
  @retick(ranked.map(proposal => Choice { proposal, is_ticked: ticked.has(proposal.entry) }))
  @selected = ranked.find_where(row => row.entry == entry) else panic("every row is kept")
}

// The rows' own figures can't be added up, since each depends on all of the rows above it.
fn Review.retick(edit self, take choices: List<Choice>) {
  proved require proposals.are_sound(rows_of(choices), @talk.value, @book)

  ticked = ticked_entries(choices)
  proof some_have_room(choices, @book)
  grown = @book.plus(ticked)
  @saved_by_ticked = savings.keys_saved(@talk.value, grown) - @saved_already
  proof savings.counted_once(ticked, @saved_by_ticked, @talk.value, @book, grown)
  @choices = choices
}

proof fn some_have_room(choices: [Choice], book: Book) {
  require book.has_room_for(proposals.entries_of(rows_of(choices)))
  claim book.has_room_for(ticked_in(choices))
}
