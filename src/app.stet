// Which screen is showing, and how the trainee gets from one to another. There are no ports here,
// so the caller says what time it is.
import ./book { Book, Entry }
import ./drill { Drill }
import ./practice { Practice }
import ./progress { Progress }
import ./review { Review }
import ./saved_list { Problem }
import ./speech { Speed }
import ./talk { Stretch, Talk }

const speed_step = 10

pub data Live { practice: Practice, last_tick: Duration, is_paused: Bool = false }

pub data Form { short: Text = "", long: Text = "" }

pub type Dialog = adding(Form) | deleting(Entry)

pub data Browsing { selected: Size = 0, dialog: Dialog? = none, problem: Problem? = none }

// The passage that's selected, and the page of it that she's reading.
pub data Picking { selected: Size, page: Size = 0 }

pub type Screen =
  | home
  | live(Live)
  | review(Review)
  | drill(Drill)
  | list(Browsing)
  | passages(Picking)
  | misses(selected: Size)

pub data App {
  title: Text,
  talk: Frozen<Talk>,
  speed: Speed,
  book: Book,
  progress: Frozen<Progress>,
  screen: Screen = :home,
  // The review that she has stepped out of, and that Esc takes her back to.
  open_review: Review? = none,
}

pub fn App.new(title: Str, take talk: Talk, speed: Speed, book: Book) -> App {
  progress = Frozen.of(Progress.new(talk))
  App { title, talk: Frozen.of(talk), speed, book, progress }
}

// Her short forms that are also words in this talk, and so will expand when she doesn't want them
// to.
pub fn App.clashes(self) -> List<Text> {
  @book.long_forms.keys().filter(short => @talk.has_spelling(short))
}

pub fn App.speed_up(edit self) {
  if @speed.checked_add(speed_step) is some(faster) { @speed = faster }
}

pub fn App.slow_down(edit self) {
  if @speed > speed_step { @speed -= speed_step }
}

pub fn App.start(edit self, played: Stretch, now: Duration) {
  @open_review = none
  @screen = :live(Live { practice: Practice.new(@talk.value, played, @speed), last_tick: now })
}

// `had` is her list as it was during the run, before it was read again, and `problem` is why it
// couldn't be.
pub fn App.finish_run(edit self, had: Book, problem: Problem?) {
  :live(live) = edit @screen else panic("a run is under way")
  live.practice.finish(@book)
  @progress.edit_value(progress => progress.record(live.practice))
  var review = Review.new(live.practice, @talk, @book, had)
  review.problem = problem
  @screen = :review(review)
}

pub fn App.start_drill(edit self, entries: [Entry], now: Duration, are_new: Bool = false) {
  @screen = :drill(Drill.new(entries, are_new, now))
}

pub fn App.open_passages(edit self) {
  @step_to(:passages(Picking { selected: @progress.latest() }))
}

// If she's in the review, it's kept for her to go back to.
pub fn App.step_to(edit self, take screen: Screen) {
  if replace(edit @screen, screen) is :review(review) { @open_review = review }
}

pub fn App.go_back(edit self) {
  if @open_review.take() is some(review) { @screen = :review(review) } else { @go_home() }
}

pub fn App.go_home(edit self) { @screen = :home }

pub fn Picking.select(edit self, index: Size) {
  if index != @selected { self = Picking { selected: index } }
}

pub fn Live.tick(edit self, now: Duration) {
  if not @is_paused { @practice.advance(now - @last_tick) }
  @last_tick = now
}
