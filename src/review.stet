// What the trainee sees after a run: how she did, and the proposals that she can pick from.
import ./book { Book, Entry }
import ./practice { Practice }
import ./proposals { Proposal }
import ./savings
import ./score { Gauges }
import ./talk { Talk }

pub data Choice { proposal: Proposal, is_ticked: Bool = false }

pub type Review {
  pub readonly gauges: Gauges,
  pub readonly average_delay: Duration?,
  pub readonly keys_pressed: Size,
  pub readonly choices: List<Choice>,
  // The keys that her own list saves on the whole talk, and that the ticked proposals would add.
  pub readonly saved_already: Int,
  pub readonly saved_by_ticked: Int = 0,
  pub selected: Size = 0,
}

pub fn Review.new(practice: Practice, talk: Talk, book: Book) -> Review {
  advice = proposals.advise(talk, book, practice.pace())
  Review {
    gauges: practice.gauges(),
    average_delay: practice.average_delay(),
    keys_pressed: practice.keys_pressed,
    choices: advice.proposals.map(proposal => Choice { proposal }),
    saved_already: savings.keys_saved(talk, book),
  }
}

pub fn Review.ticked(self) -> List<Entry> {
  @choices.filter(choice => choice.is_ticked).map(choice => choice.proposal.entry)
}

pub fn Review.toggle(edit self, talk: Talk, book: Book) {
  @choices[@selected].is_ticked = not @choices[@selected].is_ticked
  @recount(talk, book)
}

pub fn Review.toggle_all(edit self, talk: Talk, book: Book) {
  is_ticked = not @choices.all(choice => choice.is_ticked)
  for edit choice in @choices { choice.is_ticked = is_ticked }
  @recount(talk, book)
}

// The rows' own figures can't be added up, since each depends on all of the rows above it.
fn Review.recount(edit self, talk: Talk, book: Book) {
  var grown = book
  for entry in @ticked() {
    grown.add(entry) catch _ { panic("a proposed short form is free") }
  }

  @saved_by_ticked = savings.keys_saved(talk, grown) - @saved_already
}
